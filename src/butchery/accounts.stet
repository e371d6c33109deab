// The rules for one cut's weight, in the terms that the claims use. Nothing here is ever run.
import ./weights { Tolerance, Weight }

// What was recorded for one cut that was made. Its Ints are in thousandths.
internal spec data Account {
  is_finished: Bool,
  weight: Weight?,
  trim: Weight,
  moisture: Weight,
  output: Int,  // This is all that's known to have come out of it.
  is_output_weighed: Bool,
}

// There's one for each field of Totals.
internal type Column = cuts | trim | moisture | tolerated | waiting | missing | excess

// Only a cut that was weighed and then broken down can have a gap.
internal spec fn Account.is_checked(self) -> Bool { @weight is not none and not @is_finished }

internal spec fn Account.gap(self) -> Int {
  if @weight is some(weight) and not @is_finished { weight.units - @output } else { 0 }
}

internal spec fn Account.is_within(self, tolerance: Tolerance) -> Bool {
  weight = @weight else return true
  tolerance.covers(@gap(), weight)
}

// A cut that's still to be weighed could fill the gap.
internal spec fn Account.could_fill(self) -> Bool { not @is_output_weighed and @gap() > 0 }

internal spec fn Account.is_unexplained(self, tolerance: Tolerance) -> Bool {
  not @is_within(tolerance) and not @could_fill()
}

// What this cut adds to one of the totals.
internal spec fn Account.share(self, column: Column, tolerance: Tolerance) -> Int {
  match column {
    :cuts => if @is_finished { @weight?.units else 0 } else { 0 }
    :trim => @trim.units
    :moisture => @moisture.units
    :tolerated => if @is_within(tolerance) and not @could_fill() { @gap() } else { 0 }
    :waiting => if @could_fill() { @gap() } else { 0 }
    :missing => if @is_unexplained(tolerance) { max(@gap(), 0) } else { 0 }
    :excess => if @is_unexplained(tolerance) { min(@gap(), 0) } else { 0 }
  }
}
