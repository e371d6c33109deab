// What a carcass's finished cuts are worth.
import ./carcasses { Carcass }
import ./figures { with_two_places }
import ./prices { PriceList }
import ./reports { Report, Row }
import ./weights { Amount, Tolerance }

// A sum with two places. A Decimal is too small for ten of the heaviest cuts at the highest price.
pub data Money { hundredths: i128 } where hundredths >= 0

pub Money is Shown {
  fn text(self) -> Text { with_two_places(@hundredths) }
}

// Whether this is the nearest hundredth, with a tie going up.
spec fn Money.is_nearest(self, millionths: Int) -> Bool {
  -5000 < @hundredths * 10_000 - millionths <= 5000
}

// Only finished cuts count. One that's broken down is sold as its cuts, so its own price would
// count their meat a second time.
pub data Valuation {
  // These two add up the weights that were taken, and together are the report's `totals.cuts`.
  priced: Amount,
  unpriced: Amount,
  value: Money?,         // This is none while a priced cut has no weight.
  no_price: List<Text>,  // These are in the order of the rows.
}

pub fn Valuation.new(report: Report, prices: PriceList) -> Valuation {
  claim result.priced.units == report.rows.sum(row => priced_weight(row, prices))
  claim result.unpriced.units == report.rows.sum(row => unpriced_weight(row, prices))
  claim result.no_price == report.rows.filter(row => is_unpriced(row, prices)).map(row => row.name)
  claim result.priced.units + result.unpriced.units == report.rows.sum(row => row.finished_weight())

  // No weight is guessed at, and nothing else holds the value back.
  claim (result.value is none)
    == any row in report.rows { is_priced(row, prices) and row.weight is none }

  // The exact sum is rounded once.
  claim if result.value is some(money) {
    money.is_nearest(report.rows.sum(row => worth(row, prices)))
  }

  var priced: Amount = 0, unpriced: Amount = 0, no_price = List<Text>()
  var millionths: i128 = 0, is_weighed = true
  for at, row in report.rows {
    invariant millionths == report.rows[..at].sum(done => worth(done, prices))

    if not row.is_finished { continue }
    match (prices.price_of(row.name), row.weight) {
      (some(price), some(weight)) => {
        priced += weight
        millionths += i128(weight.units) * price.units
      }
      (some(_), none) => is_weighed = false
      (none, _) => {
        no_price.push(row.name)
        if row.weight is some(weight) { unpriced += weight }
      }
    }
  }

  value = Money { hundredths: millionths.div_round(10_000, :half_up) else never }
  Valuation { priced, unpriced, value: if is_weighed { value } else { none }, no_price }
}

// The harm that a price could do: whichever cuts have one, even a primal and the cuts from it, the
// two totals that stand in for the finished cuts lose no weight, and count none twice.
pub proof fn no_weight_is_priced_twice(carcass: Carcass, tolerance: Tolerance, prices: PriceList) {
  claim if carcass.report(tolerance) returns report {
    if Valuation.new(report, prices) returns valuation {
      valuation.priced.units + valuation.unpriced.units == report.totals.cuts.units
    }
  }
}

spec fn is_priced(row: Row, prices: PriceList) -> Bool {
  row.is_finished and prices.price_of(row.name) is not none
}

spec fn is_unpriced(row: Row, prices: PriceList) -> Bool {
  row.is_finished and prices.price_of(row.name) is none
}

// These two are in thousandths.
spec fn priced_weight(row: Row, prices: PriceList) -> Int {
  if is_priced(row, prices) { row.weight?.units else 0 } else { 0 }
}

spec fn unpriced_weight(row: Row, prices: PriceList) -> Int {
  if is_unpriced(row, prices) { row.weight?.units else 0 } else { 0 }
}

// This is in millionths, so that nothing is rounded.
spec fn worth(row: Row, prices: PriceList) -> Int {
  priced_weight(row, prices) * (prices.price_of(row.name)?.units else 0)
}
