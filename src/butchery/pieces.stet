// Checks a parent's weight against what came out of it.
import ./accounts { Account }
import ./weights { Amount, Tolerance, Weight }

// A cut that was really made, with what was recorded for it and the pieces that it was cut into.
// Only breaking a cut down gives trim or moisture. On a finished cut, they'd be counted twice.
internal data Piece {
  name: Text,
  weight: Weight? = none,
  trim: Weight = 0,
  moisture: Weight = 0,
  children: List<Piece> = [],
} where children.size > 0 or (trim == 0 and moisture == 0)

// What's known to have come out of a parent. A child that was broken down without being weighed is
// replaced by its own cuts, trim and moisture.
pub data Parts {
  cuts: Amount,
  trim: Amount,
  moisture: Amount,
  is_complete: Bool,  // This is false if one of those cuts has no weight yet.
}

pub type Verdict =
  | balanced
  | waiting  // The gap may be the cuts that haven't been weighed.
  | unexplained

pub data Balance {
  weight: Weight,
  parts: Parts,
  gap: Amount,  // This is negative if the parts weigh more than their parent.
  verdict: Verdict,
}

// The thousandths that were recorded for what came out of a piece.
internal spec fn output(piece: Piece) -> Int {
  cuts = piece.children.sum(child => child.weight?.units else output(child))
  cuts + piece.trim.units + piece.moisture.units
}

// Whether everything that came out of a piece was weighed, either whole or after further cutting.
internal spec fn is_output_weighed(piece: Piece) -> Bool {
  piece.children.size > 0
    and every child in piece.children { child.weight is not none or is_output_weighed(child) }
}

internal spec fn account_of(piece: Piece) -> Account {
  Account {
    is_finished: piece.children.size == 0,
    weight: piece.weight,
    trim: piece.trim,
    moisture: piece.moisture,
    output: output(piece),
    is_output_weighed: is_output_weighed(piece),
  }
}

internal spec fn Balance.shows(self, account: Account, tolerance: Tolerance) -> Bool {
  account.weight == @weight
    and @gap.units == account.gap()
    and (@verdict is :unexplained) == account.is_unexplained(tolerance)
    and (@verdict is :balanced) == (account.is_output_weighed and account.is_within(tolerance))
}

// Returns none for a finished cut, or a parent that wasn't weighed.
internal fn Piece.balance(self, tolerance: Tolerance) -> Balance? {
  claim (result is none) == (@weight is none or @children.is_empty())
  claim if result is some(balance) {
    @weight == balance.weight and balance.gap.units == balance.weight.units - output(self)
  }

  // It balances exactly when everything is weighed, and the gap is within the tolerance.
  claim if result is some(balance) {
    (balance.verdict is :balanced)
      == (is_output_weighed(self) and tolerance.covers(balance.gap.units, balance.weight))
  }

  // Any larger gap is flagged, unless a cut that's still to be weighed could fill it.
  claim if result is some(balance) {
    (balance.verdict is :unexplained)
      == (not tolerance.covers(balance.gap.units, balance.weight)
        and (is_output_weighed(self) or balance.gap < 0))
  }

  weight = try @weight
  if @children.is_empty() { return none }

  parts = @parts()
  gap = weight - parts.cuts - parts.trim - parts.moisture
  verdict: Verdict = if not tolerance.allows(gap, weight) and (parts.is_complete or gap < 0) {
    :unexplained
  } else if parts.is_complete {
    :balanced
  } else {
    :waiting
  }

  Balance { weight, parts, gap, verdict }
}

fn Piece.parts(self) -> Parts {
  claim result.cuts.units + result.trim.units + result.moisture.units == output(self)
  claim result.is_complete == is_output_weighed(self)

  var parts = Parts {
    cuts: 0,
    trim: @trim,
    moisture: @moisture,
    is_complete: not @children.is_empty(),
  }

  for at, child in @children {
    invariant parts.cuts.units + parts.trim.units + parts.moisture.units
      == @trim.units
        + @moisture.units
        + @children[..at].sum(done => done.weight?.units else output(done))

    if child.weight is some(weight) {
      parts.cuts += weight
    } else {
      inner = child.parts()
      parts.cuts += inner.cuts
      parts.trim += inner.trim
      parts.moisture += inner.moisture
      parts.is_complete = parts.is_complete and inner.is_complete
    }
  }

  parts
}
