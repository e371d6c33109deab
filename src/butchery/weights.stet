// Weights are exact decimals, in whichever one unit the user works in.

// A sum or a difference of weights.
pub type Amount = Decimal(3)

// The limit is far above any carcass, even in grams, and keeps sums and yields from overflowing.
pub type Weight = Amount where 0 <= it <= 100_000_000

pub type Percent = Decimal(2)
pub type Share = Percent where 0 <= it <= 100

// How far a parent's weight may be from the sum of its parts: a fixed weight, or a percentage of
// that parent.
pub type Tolerance = weight(Weight) | percent(Share)

pub Tolerance is Shown, FromText {
  misfit = "must be a weight, such as 0.05, or a percentage up to 100, such as 0.5%"

  fn text(self) -> Text {
    match self {
      :weight(weight) => "{weight}"
      :percent(share) => "{share}%"
    }
  }

  fn read(text: Str) -> Tolerance? {
    number = text.strip_suffix("%") else return :weight(try read_weight(text))
    :percent(try Share.of(try Percent.read(number)))
  }
}

internal fn read_weight(text: Str) -> Weight? { Weight.of(try Amount.read(text)) }

internal data NumberError { written: Text }

pub NumberError is Shown {
  fn text(self) -> Text {
    "\"{@written}\" isn't a number from 0 to 100000000 with at most three decimal places"
  }
}

// Reads a weight or a price.
internal fn read_number(written: Str) -> Weight fails NumberError {
  read_weight(written) else fail NumberError { written }
}

// The gap is in thousandths. Nothing here is rounded.
internal spec fn Tolerance.covers(self, gap: Int, parent: Weight) -> Bool {
  match self {
    :weight(limit) => max(gap, -gap) <= limit.units
    :percent(share) => max(gap, -gap) * 10_000 <= share.units * parent.units
  }
}

internal fn Tolerance.allows(self, gap: Amount, parent: Weight) -> Bool {
  claim result == @covers(gap.units, parent)

  limit: Amount = match self {
    :weight(weight) => weight
    :percent(share) => Amount.units(parent.units * share.units / 10_000)
  }

  -limit <= gap <= limit
}

// Whether `share` is the nearest hundredth of a percent, with a tie going up.
internal spec fn is_yield(share: Percent?, part: Weight?, whole: Weight?) -> Bool {
  if part is some(p) and whole is some(w) and w > 0 {
    share is some(s) and -w.units < 2 * (s.units * w.units - p.units * 10_000) <= w.units
  } else {
    share is none
  }
}

// Returns none if either weight is unknown, or the whole weighs nothing.
internal fn percent_of(part: Weight?, whole: Weight?) -> Percent? {
  claim is_yield(result, part, whole)

  Percent.from_ratio((try part).units * 100, (try whole).units, :half_up)
}
