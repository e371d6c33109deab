// The yields and balances of one carcass.
import ./pieces { Balance, Piece, Verdict }
import ./totals { Totals, add_up }
import ./weights { Percent, Tolerance, Weight, percent_of }

pub data Report {
  rows: List<Row>,  // The carcass is first, and each cut is followed by those that come from it.
  totals: Totals,
  tolerance: Tolerance,
}

// A yield is none unless both of its weights were taken, and the whole weighs something.
pub data Row {
  name: Text,
  depth: Size,        // This is 0 for the carcass, and 1 for a primal.
  is_finished: Bool,  // The plan doesn't break it down.
  weight: Weight?,
  trim: Weight,
  moisture: Weight,
  of_parent: Percent?,
  of_carcass: Percent?,
  balance: Balance?,  // Only a cut that was weighed and then broken down has one.
}

internal fn Report.of(carcass: Piece, tolerance: Tolerance) -> Report {
  var report = Report { rows: [], totals: add_up(carcass, tolerance), tolerance }
  report.add_rows(carcass, depth: 0, parent: none, carcass: carcass.weight)
  report
}

// Returns the cuts that have to be weighed before the carcass can balance. Those between the
// carcass and its finished cuts needn't be.
pub fn Report.still_to_weigh(self) -> List<Text> {
  @rows
    .filter(row => row.weight is none and (row.is_finished or row.depth == 0))
    .map(row => row.name)
}

pub fn Report.verdict(self) -> Verdict {
  if @rows.any(row => row.balance?.verdict == :unexplained) { return :unexplained }
  if @still_to_weigh().is_empty() { :balanced } else { :waiting }
}

fn Report.add_rows(edit self, piece: Piece, depth: Size, parent: Weight?, carcass: Weight?) {
  @rows.push(Row {
    name: piece.name,
    depth,
    is_finished: piece.children.is_empty(),
    weight: piece.weight,
    trim: piece.trim,
    moisture: piece.moisture,
    of_parent: percent_of(piece.weight, parent),
    of_carcass: percent_of(piece.weight, carcass),
    balance: piece.balance(@tolerance),
  })

  for child in piece.children { @add_rows(child, depth + 1, piece.weight, carcass) }
}
