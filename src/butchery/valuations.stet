// What a carcass's finished cuts are worth.
import ./prices { PriceList }
import ./reports { Report }
import ./weights { Amount }

// A sum with two places. A Decimal is too small for ten of the heaviest cuts at the highest price.
pub data Money { hundredths: i128 } where hundredths >= 0

pub Money is Shown {
  fn text(self) -> Text { "{@hundredths / 100}.{Int(@hundredths % 100).zero_pad(2)}" }
}

// Only finished cuts count. One that's broken down is sold as its cuts, so its own price would
// count their meat a second time.
pub data Valuation {
  // These two add up the weights that were taken, and together are the report's `totals.cuts`.
  priced: Amount,
  unpriced: Amount,
  value: Money?,         // This is none while a priced cut has no weight.
  no_price: List<Text>,  // These are in the order of the rows.
}

pub fn Valuation.new(report: Report, prices: PriceList) -> Valuation {
  var priced: Amount = 0, unpriced: Amount = 0, no_price = List<Text>()
  var millionths: i128 = 0, is_weighed = true
  for row in report.rows {
    if not row.is_finished { continue }
    match (prices.price_of(row.name), row.weight) {
      (some(price), some(weight)) => {
        priced += weight
        millionths += i128(weight.units) * price.units
      }
      (some(_), none) => is_weighed = false
      (none, _) => {
        no_price.push(row.name)
        if row.weight is some(weight) { unpriced += weight }
      }
    }
  }

  value = Money { hundredths: millionths.div_round(10_000, :half_up) else never }
  Valuation { priced, unpriced, value: if is_weighed { value } else { none }, no_price }
}
