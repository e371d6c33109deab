import ./samples { pork }

test "rival cuts can both have a price, and 0 is one" {
  var prices = PriceList.new(pork())
  prices.set("Roast", 12.5)
  prices.set("Steaks", 0)
  expect prices.price_of("Roast") == 12.5 and prices.price_of("Steaks") == 0
  expect prices.price_of(each("Rack", "Loin", "Wing")) is none
}

test "a new price replaces the old, however the name is written" {
  var prices = PriceList.new(pork())
  prices.set("Roast", 12.5)
  prices.set(" ROAST ", 13)
  expect prices.price_of("roast") == 13
}

test "an unknown cut can't have a price" {
  var prices = PriceList.new(pork())
  expect prices.set("Wing", 1) fails PriceError { unknown_cut: "Wing" }
}
