// Adds up where all of a carcass's weight went.
import ./accounts { Column }
import ./pieces { Balance, Piece, account_of, output }
import ./weights { Amount, Tolerance }

// If the carcass was weighed, these add up to exactly its weight. What's missing and what's in
// excess are kept apart, so that two mistakes can't cancel out.
pub data Totals {
  cuts: Amount = 0,  // Only finished cuts count.
  trim: Amount = 0,
  moisture: Amount = 0,
  tolerated: Amount = 0,  // This is the net of the gaps that are within the tolerance.
  waiting: Amount = 0,    // This is left over for the cuts that haven't been weighed.
  missing: Amount = 0,    // This is unexplained, where parts weigh less than their parent.
  excess: Amount = 0,     // This is unexplained and negative, where they weigh more.
}

internal spec fn Totals.sum(self) -> Int {
  @cuts.units
    + @trim.units
    + @moisture.units
    + @tolerated.units
    + @waiting.units
    + @missing.units
    + @excess.units
}

internal spec fn Totals.get(self, column: Column) -> Int {
  match column {
    :cuts => @cuts.units
    :trim => @trim.units
    :moisture => @moisture.units
    :tolerated => @tolerated.units
    :waiting => @waiting.units
    :missing => @missing.units
    :excess => @excess.units
  }
}

// The shares of a piece and of everything below it.
internal spec fn total(piece: Piece, column: Column, tolerance: Tolerance) -> Int {
  account_of(piece).share(column, tolerance)
    + piece.children.sum(child => total(child, column, tolerance))
}

internal fn add_up(piece: Piece, tolerance: Tolerance) -> Totals {
  // No weight is lost or counted twice.
  claim result.sum() == (piece.weight?.units else output(piece))

  // Each reading and each gap is in its own total, so none can be passed off as another.
  claim every column: Column { result.get(column) == total(piece, column, tolerance) }
  claim result.excess <= 0 <= result.missing and result.waiting >= 0

  var totals = Totals { trim: piece.trim, moisture: piece.moisture }
  if piece.children.is_empty() and piece.weight is some(weight) { totals.cuts = weight }
  if piece.balance(tolerance) is some(balance) { totals.add_gap(balance) }
  for at, child in piece.children {
    invariant every column: Column {
      totals.get(column)
        == account_of(piece).share(column, tolerance)
          + piece.children[..at].sum(done => total(done, column, tolerance))
    }

    totals.add(add_up(child, tolerance))
  }

  totals
}

fn Totals.add_gap(edit self, balance: Balance) {
  gap = balance.gap
  match balance.verdict {
    :unexplained if gap > 0 => @missing += gap
    :unexplained => @excess += gap
    :waiting if gap > 0 => @waiting += gap
    :waiting | :balanced => @tolerated += gap
  }
}

internal fn Totals.add(edit self, other: Totals) {
  @cuts += other.cuts
  @trim += other.trim
  @moisture += other.moisture
  @tolerated += other.tolerated
  @waiting += other.waiting
  @missing += other.missing
  @excess += other.excess
}
