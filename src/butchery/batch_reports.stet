// The verdicts, yields and totals of a batch of carcasses.
import ./accounts { Column }
import ./members { Member }
import ./pieces { Verdict }
import ./plans { Plan, PlannedCut }
import ./pools { Pool, Sample }
import ./reports { Report }
import ./totals { Totals }
import ./trees { CutId, Tree, carcass_id }
import ./weights { Amount, Tolerance, Weight }
import ./yields { Yield, yield_of }

pub data BatchReport {
  carcasses: List<TaggedReport>,  // These are in order of first appearance.
  // These two leave out each carcass that has unexplained weight.
  rows: List<PooledRow>,          // Each planned cut has one, in a Report's order.
  finished_cuts: Pool,            // This takes them as one cut, which has no parent.
  totals: Totals,                 // Every carcass counts here, even one that's unexplained.
  tolerance: Tolerance,
}

// The carcass's own row has no lowest or highest yield.
pub data PooledRow { name: Text, depth: Size, pool: Pool }

// One carcass of a batch, with the report that it would get alone.
pub data TaggedReport { tag: Text, report: Report }

// The worst of the carcasses' verdicts. The totals have no say, since gaps can cancel out there.
pub fn BatchReport.verdict(self) -> Verdict {
  claim (result is :unexplained) == any one in @carcasses { one.report.verdict() is :unexplained }
  claim (result is :balanced) == every one in @carcasses { one.report.verdict() is :balanced }

  if @carcasses.any(one => one.report.verdict() is :unexplained) { return :unexplained }
  if @carcasses.any(one => one.report.verdict() is :waiting) { :waiting } else { :balanced }
}

// One mistyped weight would spoil the pooled yields, so an unexplained carcass is left out of them.
pub fn TaggedReport.is_pooled(self) -> Bool { @report.verdict() is not :unexplained }

pub fn TaggedReport.weight(self) -> Weight? {
  claim if @report.rows.size > 0 { result == @report.rows[0].weight }

  @report.rows.first()?.weight
}

// Returns none unless every finished cut is weighed.
pub fn TaggedReport.finished_weight(self) -> Amount? {
  claim if every row in @report.rows { not row.is_finished or row.weight is not none } {
    result == @report.totals.cuts
  } else {
    result is none
  }

  if @report.rows.any(row => row.is_finished and row.weight is none) { return none }
  @report.totals.cuts
}

// All the finished cuts as a share of the carcass. Returns none if it or any of them is unweighed,
// or it weighs nothing.
pub fn TaggedReport.cut_yield(self) -> Yield? {
  claim if @finished_weight() is some(part) and @weight() is some(whole) and whole > 0 {
    result is some(share) and share.is_nearest(part.units, whole.units)
  } else {
    result is none
  }

  (part, whole) = (try @finished_weight(), try @weight())
  if whole == 0 { none } else { yield_of(part, whole) }
}

internal fn BatchReport.of(
  plan: Plan,
  members: Map<Text, Member>,
  tolerance: Tolerance,
) -> BatchReport {
  // Each carcass has the very report that it would get alone, and so the same verdict.
  claim result.tolerance == tolerance and result.carcasses.size == members.size
  claim every at, member in members.values() {
    result.carcasses[at].tag == member.tag
      and result.carcasses[at].report == member.carcass.report(tolerance)
  }

  // Each total is a sum of its own kind, so one's excess doesn't cancel another's loss.
  claim every column: Column {
    result.totals.get(column) == result.carcasses.sum(one => one.report.totals.get(column))
  }

  // Each planned cut is pooled over just the carcasses that have no unexplained weight.
  spec order = plan.family(carcass_id)
  spec counted = members.values().filter(member => member.is_counted(tolerance))
  claim result.rows.size == order.size
  claim every at, id in order { is_pooled_row(result.rows[at], plan.tree, id, counted) }

  spec finished = result.carcasses.filter_map(one => finished_sample(one))
  claim result.finished_cuts.has_sums_of(finished)
    and result.finished_cuts.has_extremes_of(finished)

  var carcasses = List<TaggedReport>(), pooled = List<Member>()
  for at, member in members.values() {
    invariant identical(pooled, members.values()[..at].filter(done => done.is_counted(tolerance)))

    one = TaggedReport { tag: member.tag, report: member.carcass.report(tolerance) }
    if one.is_pooled() { pooled.push(member) }
    carcasses.push(one)
  }

  rows = plan.outline().map(cut => pooled_row(plan.tree, cut, pooled))
  prove identical(pooled, counted)

  finished_cuts = Pool.of(carcasses.filter_map(one => finished_sample(one)))
  totals = sum_totals(carcasses)
  BatchReport { carcasses, rows, finished_cuts, totals, tolerance }
}

spec fn is_pooled_row(row: PooledRow, tree: Tree, id: CutId, counted: [Member]) -> Bool {
  samples = counted.filter_map(member => member.sample(id))
  tree.cuts.get(id)?.name == row.name
    and row.depth == tree.depth(id)
    and row.pool.has_sums_of(samples)
    and if id == carcass_id {
      row.pool.lowest is none and row.pool.highest is none
    } else {
      row.pool.has_extremes_of(samples)
    }
}

fn pooled_row(tree: Tree, cut: PlannedCut, pooled: [Member]) -> PooledRow {
  claim if cut.depth == tree.depth(cut.id) { is_pooled_row(result, tree, cut.id, pooled) }

  samples = pooled.filter_map(member => member.sample(cut.id))

  // Every carcass is 100% of itself, so none has the lowest or the highest yield on that row.
  pool = if cut.id == carcass_id { Pool.without_extremes(samples) } else { Pool.of(samples) }
  PooledRow { name: tree.cuts[cut.id].name, depth: cut.depth, pool }
}

fn finished_sample(one: TaggedReport) -> Sample? {
  claim (result is none) == (one.report.verdict() is :unexplained or one.finished_weight() is none)
  claim if result is some(sample) {
    sample.tag == one.tag
      and one.finished_weight() == sample.weight
      and sample.parent is none
      and sample.carcass == one.weight()
  }

  if not one.is_pooled() { return none }
  Sample { tag: one.tag, weight: try one.finished_weight(), parent: none, carcass: one.weight() }
}

fn sum_totals(carcasses: [TaggedReport]) -> Totals {
  claim every column: Column {
    result.get(column) == carcasses.sum(one => one.report.totals.get(column))
  }

  var totals = Totals {}
  for at, one in carcasses {
    invariant every column: Column {
      totals.get(column) == carcasses[..at].sum(done => done.report.totals.get(column))
    }

    totals.add(one.report.totals)
  }

  totals
}
