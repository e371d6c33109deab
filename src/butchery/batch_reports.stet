// The verdicts, yields and totals of a batch of carcasses.
import ./pieces { Verdict }
import ./pools { Pool }
import ./reports { Report }
import ./totals { Totals }
import ./weights { Amount, Tolerance, Weight }
import ./yields { Yield, yield_of }

pub data BatchReport {
  carcasses: List<TaggedReport>,  // These are in order of first appearance.
  // These two leave out each carcass that has unexplained weight.
  rows: List<PooledRow>,          // Each planned cut has one, in a Report's order.
  finished_cuts: Pool,            // This takes them as one cut, which has no parent.
  totals: Totals,                 // Every carcass counts here, even one that's unexplained.
  tolerance: Tolerance,
}

// The carcass's own row has no lowest or highest yield.
pub data PooledRow { name: Text, depth: Size, pool: Pool }

// One carcass of a batch, with the report that it would get alone.
pub data TaggedReport { tag: Text, report: Report }

// The worst of the carcasses' verdicts. The totals have no say, since gaps can cancel out there.
pub fn BatchReport.verdict(self) -> Verdict {
  claim (result is :unexplained) == any one in @carcasses { one.report.verdict() is :unexplained }
  claim (result is :balanced) == every one in @carcasses { one.report.verdict() is :balanced }

  if @carcasses.any(one => one.report.verdict() is :unexplained) { return :unexplained }
  if @carcasses.any(one => one.report.verdict() is :waiting) { :waiting } else { :balanced }
}

// One mistyped weight would spoil the pooled yields, so an unexplained carcass is left out of them.
pub fn TaggedReport.is_pooled(self) -> Bool { @report.verdict() is not :unexplained }

pub fn TaggedReport.weight(self) -> Weight? {
  claim if @report.rows.size > 0 { result == @report.rows[0].weight }

  @report.rows.first()?.weight
}

// Returns none unless every finished cut is weighed.
pub fn TaggedReport.finished_weight(self) -> Amount? {
  claim if every row in @report.rows { not row.is_finished or row.weight is not none } {
    result == @report.totals.cuts
  } else {
    result is none
  }

  if @report.rows.any(row => row.is_finished and row.weight is none) { return none }
  @report.totals.cuts
}

// All the finished cuts as a share of the carcass. Returns none if it or any of them is unweighed,
// or it weighs nothing.
pub fn TaggedReport.cut_yield(self) -> Yield? {
  claim if @finished_weight() is some(part) and @weight() is some(whole) and whole > 0 {
    result is some(share) and share.is_nearest(part.units, whole.units)
  } else {
    result is none
  }

  (part, whole) = (try @finished_weight(), try @weight())
  if whole == 0 { none } else { yield_of(part, whole) }
}
