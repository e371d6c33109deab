import ./carcasses { Carcass }
import ./plans { Plan }
import ./prices { Price }
import ./samples { pork }
import ./weights { Weight }

// Values a side that's cut into a rack, steaks and a whole leg.
fn valued(weights: [(Str, Weight)], prices: [(Str, Price)]) -> Valuation {
  var carcass = Carcass.new(Plan.new(pork(), ["Leg", "Steaks", "Rack"]))
  for (cut, weight) in weights { carcass.record(cut, :weight, weight) }
  var list = PriceList.new(pork())
  for (cut, price) in prices { list.set(cut, price) }
  Valuation.new(carcass.report(:weight(0)), list)
}

fn money(hundredths: i128) -> Money { Money { hundredths } }

test "only the finished cuts count, whatever else has a price" {
  other = each("Side", "Loin", "Roast", "Ham")
  parent: (Str, Weight) = (each("Side", "Loin"), 9)
  expect valued([parent, ("Rack", 4), ("Steaks", 5), ("Leg", 8)], [(other, 7), ("Steaks", 1.5)])
    == Valuation { priced: 5, unpriced: 12, value: money(750), no_price: ["Rack", "Leg"] }
}

test "with no prices, the value is 0 and every finished cut is named" {
  expect valued([("Leg", 8)], [])
    == Valuation { priced: 0, unpriced: 8, value: money(0), no_price: ["Rack", "Steaks", "Leg"] }
}

test "there's no value while a priced cut is unweighed, even at a price of 0" {
  expect valued([("Leg", 8)], [("Rack", each(0, 1)), ("Leg", 2)])
    == Valuation { priced: 8, unpriced: 0, value: none, no_price: ["Steaks"] }
}

test "the sum is rounded once, and a tie goes up" {
  prices: List<(Str, Price)> = [("Rack", 0.001), ("Steaks", 0.001)]
  expect valued([("Rack", 2.5), ("Steaks", 2.499)], prices).value == money(0)
  expect valued([("Rack", 2.5), ("Steaks", 2.5)], prices).value == money(1)
  expect valued([("Rack", 5), ("Steaks", 5)], prices).value == money(1)
  expect valued([("Rack", 20), ("Steaks", 5)], prices).value == money(3)
}

test "money prints with two places, at any size" {
  expect "{money(0)} {money(5)} {money(1250)}" == "0.00 0.05 12.50"
  expect "{money(12_345_678_901_234_567_890_123)}" == "123456789012345678901.23"
}
