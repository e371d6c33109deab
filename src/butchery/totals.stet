// Adds up where all of a carcass's weight went.
import ./pieces { Balance, Piece, is_output_weighed, output }
import ./weights { Amount, Tolerance }

// If the carcass was weighed, these add up to exactly its weight. What's missing and what's in
// excess are kept apart, so that two mistakes can't cancel out.
pub data Totals {
  cuts: Amount = 0,  // Only finished cuts count.
  trim: Amount = 0,
  moisture: Amount = 0,
  tolerated: Amount = 0,  // This is the net of the gaps that are within the tolerance.
  waiting: Amount = 0,    // This is left over for the cuts that haven't been weighed.
  missing: Amount = 0,    // This is unexplained, where parts weigh less than their parent.
  excess: Amount = 0,     // This is unexplained and negative, where they weigh more.
}

spec fn Totals.sum(self) -> Int {
  @cuts.units
    + @trim.units
    + @moisture.units
    + @tolerated.units
    + @waiting.units
    + @missing.units
    + @excess.units
}

spec fn all_cuts(piece: Piece) -> Int {
  if piece.children.size == 0 and piece.weight is some(weight) { return weight.units }
  piece.children.sum(child => all_cuts(child))
}

spec fn all_trim(piece: Piece) -> Int {
  piece.trim.units + piece.children.sum(child => all_trim(child))
}

spec fn all_moisture(piece: Piece) -> Int {
  piece.moisture.units + piece.children.sum(child => all_moisture(child))
}

// The size of one piece's unexplained gap, whichever way it goes.
spec fn unexplained(piece: Piece, tolerance: Tolerance) -> Int {
  weight = piece.weight else return 0
  gap = weight.units - output(piece)
  if piece.children.size == 0 or tolerance.covers(gap, weight) { return 0 }
  if gap < 0 { -gap } else if is_output_weighed(piece) { gap } else { 0 }
}

spec fn all_unexplained(piece: Piece, tolerance: Tolerance) -> Int {
  unexplained(piece, tolerance) + piece.children.sum(child => all_unexplained(child, tolerance))
}

internal fn add_up(piece: Piece, tolerance: Tolerance) -> Totals {
  // No weight is lost or counted twice.
  claim result.sum() == (piece.weight?.units else output(piece))

  // No gap is written off as a cut, as trim or as moisture.
  claim result.cuts.units == all_cuts(piece)
  claim result.trim.units == all_trim(piece)
  claim result.moisture.units == all_moisture(piece)

  // Every unexplained gap shows in full.
  claim result.excess <= 0 <= result.missing
  claim result.missing.units - result.excess.units == all_unexplained(piece, tolerance)

  var totals = Totals { trim: piece.trim, moisture: piece.moisture }
  if piece.children.is_empty() and piece.weight is some(weight) { totals.cuts = weight }
  if piece.balance(tolerance) is some(balance) { totals.add_gap(balance) }
  for at, child in piece.children {
    invariant totals.missing.units - totals.excess.units
      == unexplained(piece, tolerance)
        + piece.children[..at].sum(done => all_unexplained(done, tolerance))

    totals.add(add_up(child, tolerance))
  }

  totals
}

fn Totals.add_gap(edit self, balance: Balance) {
  gap = balance.gap
  match balance.verdict {
    :unexplained if gap > 0 => @missing += gap
    :unexplained => @excess += gap
    :waiting if gap > 0 => @waiting += gap
    :waiting | :balanced => @tolerated += gap
  }
}

fn Totals.add(edit self, other: Totals) {
  @cuts += other.cuts
  @trim += other.trim
  @moisture += other.moisture
  @tolerated += other.tolerated
  @waiting += other.waiting
  @missing += other.missing
  @excess += other.excess
}
