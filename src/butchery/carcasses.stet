// One real carcass that's being cut to a plan, and the weights that have been taken so far.
import ./accounts { Account, Column }
import ./pieces { Piece, account_of, is_output_weighed, output }
import ./plans { Plan }
import ./reports { Entry, Report, Row, entries, shows_all }
import ./totals { Totals, total }
import ./trees { CutId, carcass_id, is_child }
import ./weights { Tolerance, Weight }

part proofs/carcasses

// A cut's trim and moisture are what it lost while it was broken down into its children.
pub type Measure = weight | trim | moisture

// Copies share what's Frozen, so a batch of thousands holds the tree just once.
pub type Carcass {
  internal readonly plan: Frozen<Plan>,
  children: Frozen<List<List<CutId>>>,  // The planned children of each cut in the tree.
  readings: Map<(CutId, Measure), Weight> = Map(),
}
  claim @children.size == @plan.tree.cuts.size
  claim every id, listed in @children { listed == @plan.cuts_from(id) }

  // Every reading is one that the report will count, and count once.
  claim every id: CutId, measure: Measure {
    if @readings.get((id, measure)) is some(reading) { is_countable(@plan, id, measure, reading) }
  }

spec fn is_countable(plan: Plan, id: CutId, measure: Measure, reading: Weight) -> Bool {
  plan.made.has(id) and (measure is :weight or reading == 0 or not plan.is_finished(id))
}

pub type RecordError = unknown_cut(Text) | not_in_plan(Text) | not_broken_down(Text, Measure)

pub RecordError is Shown {
  fn text(self) -> Text {
    match self {
      :unknown_cut(name) => "there is no cut called \"{name}\""
      :not_in_plan(name) => "\"{name}\" isn't in the plan"
      :not_broken_down(name, measure) =>
        "\"{name}\" isn't broken down in this plan, so it has no {measure.name} of its own"
    }
  }
}

pub fn Carcass.new(take plan: Plan) -> Carcass {
  claim identical(result.plan.value, old plan) and result.readings.is_empty()

  children = plan.children()
  Carcass { plan: Frozen.of(plan), children: Frozen.of(children) }
}

// Records a reading, in place of any earlier one of the same measure for that cut.
pub fn Carcass.record(edit self, cut: Str, measure: Measure, reading: Weight) fails RecordError {
  claim if fails { identical(self, old self) } else { @recorded(cut, measure) == reading }

  // It's refused exactly when it would count for nothing, or count twice.
  claim succeeds == (@plan.tree.find(cut) is some(id) and is_countable(@plan, id, measure, reading))

  // No other reading changes.
  claim identical(@plan, old @plan)
  claim every other: CutId, kind: Measure {
    (@plan.tree.find(cut) == other and kind == measure)
      or @readings.get((other, kind)) == (old @readings).get((other, kind))
  }

  id = @plan.tree.find(cut) else fail :unknown_cut(cut)
  if not @plan.made.has(id) { fail :not_in_plan(cut) }
  if measure is not :weight and reading > 0 and @children[id].is_empty() {
    fail :not_broken_down(cut, measure)
  }

  @readings[(id, measure)] = reading
}

pub fn Carcass.recorded(self, cut: Str, measure: Measure) -> Weight? {
  @readings.get((try @plan.tree.find(cut), measure))
}

internal fn Carcass.weight_of(self, id: CutId) -> Weight? { @readings.get((id, :weight)) }

// Reports on whatever has been recorded so far.
pub fn Carcass.report(self, tolerance: Tolerance) -> Report {
  // It's balanced exactly when every planned cut is weighed, and no gap is above the tolerance.
  claim (result.verdict() is :balanced)
    == (@is_fully_weighed() and every id in @plan.made { @account(id).is_within(tolerance) })

  // Any larger gap is flagged, unless a cut that's still to be weighed could fill it.
  claim (result.verdict() is :unexplained)
    == any id in @plan.made { @account(id).is_unexplained(tolerance) }

  // Whatever the rules above say, a balanced carcass has lost no more than its parents may in all.
  claim if result.verdict() is :balanced { @is_all_there(tolerance) }

  // Each planned cut has one row, with its own readings, yields and balance. The lemma
  // `family_is_the_plan` shows that this list has each of them once.
  claim shows_all(result.rows, @plan.family(carcass_id).map(id => @entry(id)), tolerance)
  claim result.tolerance == tolerance

  // Whatever the verdict, every row that has no weight is asked for, in order.
  claim result.still_to_weigh()
    == result.rows.filter(row => row.weight is none).map(row => row.name)

  // Each total is what the planned cuts add to it, and together they're the carcass's weight.
  claim every column: Column {
    result.totals.get(column) == @plan.made.keys().sum(id => @account(id).share(column, tolerance))
  }

  claim if @weight(carcass_id) is some(weight) { result.totals.sum() == weight.units }
  claim result.totals.cuts.units == result.rows.sum(row => row.finished_weight())

  piece = @piece(carcass_id)
  proof plans.family_is_the_plan(@plan)
  proof same_entries(self, piece, carcass_id)
  prove every column: Column {
    total(piece, column, tolerance)
      == @plan.made.keys().sum(id => @account(id).share(column, tolerance))
  } by {
    same_total(self, piece, carcass_id, column, tolerance)
  }

  report = Report.of(piece, tolerance)
  proof rows_give_the_verdict(self, report.rows, tolerance)
  proof rows_give_the_cuts(self, report.rows, tolerance)
  prove if report.verdict() is :balanced { @is_all_there(tolerance) } by {
    small_gaps_lose_little(self, report.totals, tolerance)
  }

  report
}

// These say what the readings mean, with no use of `children` or of a Piece.
spec fn Carcass.weight(self, id: CutId) -> Weight? { @readings.get((id, :weight)) }
spec fn Carcass.trim(self, id: CutId) -> Weight { @readings.get((id, :trim)) else 0 }
spec fn Carcass.moisture(self, id: CutId) -> Weight { @readings.get((id, :moisture)) else 0 }

// The thousandths that came out of a cut.
spec fn Carcass.output(self, id: CutId) -> Int { @output_before(@plan.tree.cuts.size, id) }

// A cut's trim and moisture, and the weights of its children that are numbered below `end`. A child
// that wasn't weighed stands for what came out of it in turn.
spec fn Carcass.output_before(self, end: CutId, id: CutId) -> Int {
  decreases (max(@plan.tree.cuts.size - id, 0), end)

  if end == 0 { return @trim(id).units + @moisture(id).units }
  last: CutId = end - 1
  earlier = @output_before(last, id)
  if not (@plan.made.has(last) and is_child(@plan.tree.cuts, last, id)) { return earlier }
  earlier + (@weight(last)?.units else @output_before(@plan.tree.cuts.size, last))
}

spec fn Carcass.is_output_weighed(self, id: CutId) -> Bool {
  decreases @plan.tree.cuts.size - id

  @plan.cuts_from(id).size > 0 and every child in @plan.cuts_from(id) {
    @weight(child) is not none or @is_output_weighed(child)
  }
}

internal spec fn Carcass.has_unexplained_weight(self, tolerance: Tolerance) -> Bool {
  any id in @plan.made { @account(id).is_unexplained(tolerance) }
}

spec fn Carcass.is_fully_weighed(self) -> Bool {
  every id in @plan.made { @weight(id) is not none }
}

// Whether the finished cuts, trim and moisture come to the carcass's weight, give or take the
// tolerance of each weighed parent. This uses no gap or output, in case those are defined wrongly.
spec fn Carcass.is_all_there(self, tolerance: Tolerance) -> Bool {
  weight = @weight(carcass_id) else return false
  lost = weight.units - @plan.made.keys().sum(id => @found_at(id))
  max(lost, -lost) * 10_000 <= @plan.made.keys().sum(id => @allowance(id, tolerance))
}

spec fn Carcass.found_at(self, id: CutId) -> Int {
  if @plan.is_finished(id) {
    @weight(id)?.units else 0
  } else {
    @trim(id).units + @moisture(id).units
  }
}

// This is in ten-thousandths of a thousandth, so that a percentage needs no rounding.
spec fn Carcass.allowance(self, id: CutId, tolerance: Tolerance) -> Int {
  weight = @weight(id) else return 0
  if @plan.is_finished(id) { return 0 }
  match tolerance {
    :weight(limit) => limit.units * 10_000
    :percent(share) => share.units * weight.units
  }
}

spec fn Carcass.account(self, id: CutId) -> Account {
  Account {
    is_finished: @plan.is_finished(id),
    weight: @weight(id),
    trim: @trim(id),
    moisture: @moisture(id),
    output: @output(id),
    is_output_weighed: @is_output_weighed(id),
  }
}

spec fn Carcass.entry(self, id: CutId) -> Entry {
  cut = @plan.tree.cuts.get(id)
  Entry {
    name: cut?.name else "",
    depth: @plan.tree.depth(id),
    account: @account(id),
    parent: if cut?.parent is some(parent) { @weight(parent) } else { none },
    carcass: @weight(carcass_id),
  }
}

// Trim or moisture that wasn't recorded explains no weight, so any that there was shows as a gap.
fn Carcass.piece(self, id: CutId) -> Piece {
  claim @is_piece_for(result, id)

  Piece {
    name: @plan.tree.cuts[id].name,
    weight: @readings.get((id, :weight)),
    trim: @readings.get((id, :trim)) else 0,
    moisture: @readings.get((id, :moisture)) else 0,
    children: @children[id].map(child => @piece(child)),
  }
}
