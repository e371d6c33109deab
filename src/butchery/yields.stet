// Yields of sums of weights, which a batch needs.
import ./figures { with_two_places }
import ./weights { Amount }

// A percentage with two places. A Percent can be too small for it, as when thousands of the
// heaviest cuts are set against the lightest carcass.
pub data Yield { hundredths: i128 } where hundredths >= 0

pub Yield is Shown {
  fn text(self) -> Text { "{with_two_places(@hundredths)}%" }
}

// Whether this is the nearest hundredth of a percent, with a tie going up.
internal spec fn Yield.is_nearest(self, part: Int, whole: Int) -> Bool {
  -whole < 2 * (@hundredths * whole - part * 10_000) <= whole
}

internal fn yield_of(part: Amount, whole: Amount) -> Yield {
  require part >= 0, whole > 0
  claim result.is_nearest(part.units, whole.units)

  Yield { hundredths: (i128(part.units) * 10_000).div_round(whole.units, :half_up) else never }
}
