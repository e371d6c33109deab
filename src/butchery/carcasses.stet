// One real carcass that's being cut to a plan, and the weights that have been taken so far.
import ./pieces { Piece }
import ./plans { Plan }
import ./reports { Report }
import ./trees { CutId, carcass_id, is_child }
import ./weights { Tolerance, Weight }

// A cut's trim and moisture are what it lost while it was broken down into its children.
pub type Measure = weight | trim | moisture

pub type Carcass {
  plan: Plan,
  children: List<List<CutId>>,  // The planned children of each cut in the tree.
  readings: Map<(CutId, Measure), Weight> = Map(),
}
  claim @children.size == @plan.tree.cuts.size
  claim every id, listed in @children { listed == @plan.cuts_from(id) }

  // Every reading is one that the report will count, and count once.
  claim every id: CutId, measure: Measure {
    if @readings.get((id, measure)) is some(reading) { is_countable(@plan, id, measure, reading) }
  }

spec fn is_countable(plan: Plan, id: CutId, measure: Measure, reading: Weight) -> Bool {
  plan.made.has(id) and (measure is :weight or reading == 0 or not plan.is_finished(id))
}

pub type RecordError = unknown_cut(Text) | not_in_plan(Text) | not_broken_down(Text, Measure)

pub RecordError is Shown {
  fn text(self) -> Text {
    match self {
      :unknown_cut(name) => "there is no cut called \"{name}\""
      :not_in_plan(name) => "\"{name}\" isn't in the plan"
      :not_broken_down(name, measure) =>
        "\"{name}\" isn't broken down in this plan, so it has no {measure.name} of its own"
    }
  }
}

pub fn Carcass.new(take plan: Plan) -> Carcass {
  claim identical(result.plan, old plan) and result.readings.is_empty()

  var children = List.filled(plan.tree.cuts.size, List<CutId>())
  for id, cut in plan.tree.cuts {
    invariant children.size == plan.tree.cuts.size
    invariant every parent, listed in children { listed == plan.cuts_before(id, parent) }

    if plan.made.has(id) and cut.parent is some(parent) { children[parent].push(id) }
  }

  Carcass { plan, children }
}

// Records a reading, in place of any earlier one of the same measure for that cut.
pub fn Carcass.record(edit self, cut: Str, measure: Measure, reading: Weight) fails RecordError {
  claim if fails { identical(self, old self) } else { @recorded(cut, measure) == reading }

  // It's refused exactly when it would count for nothing, or count twice.
  claim succeeds == (@plan.tree.find(cut) is some(id) and is_countable(@plan, id, measure, reading))

  // No other reading changes.
  claim identical(@plan, old @plan)
  claim every other: CutId, kind: Measure {
    (@plan.tree.find(cut) == other and kind == measure)
      or @readings.get((other, kind)) == (old @readings).get((other, kind))
  }

  id = @plan.tree.find(cut) else fail :unknown_cut(cut)
  if not @plan.made.has(id) { fail :not_in_plan(cut) }
  if measure is not :weight and reading > 0 and @children[id].is_empty() {
    fail :not_broken_down(cut, measure)
  }

  @readings[(id, measure)] = reading
}

pub fn Carcass.recorded(self, cut: Str, measure: Measure) -> Weight? {
  @readings.get((try @plan.tree.find(cut), measure))
}

// Reports on whatever has been recorded so far.
pub fn Carcass.report(self, tolerance: Tolerance) -> Report {
  Report.of(@piece(carcass_id), tolerance)
}

// Trim or moisture that wasn't recorded explains no weight, so any that there was shows as a gap.
fn Carcass.piece(self, id: CutId) -> Piece {
  Piece {
    name: @plan.tree.cuts[id].name,
    weight: @readings.get((id, :weight)),
    trim: @readings.get((id, :trim)) else 0,
    moisture: @readings.get((id, :moisture)) else 0,
    children: @children[id].map(child => @piece(child)),
  }
}
