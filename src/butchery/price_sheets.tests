import ./samples { pork }

fn problem(text: Str) -> Text? {
  _ = read_prices(pork(), text) catch FileError(e) { return "{e}" }
  none
}

test "a price list is read as weights are, and a blank is no price" {
  list =
    read_prices(pork(), "\u{feff}Price, Cut \r\n 9.75 ,\" LOIN \"\r\n\r\n,\r\n0,ham\r\n ,Rack\r\n")
  expect list.price_of("Loin") == 9.75 and list.price_of("Ham") == 0
  expect list.price_of(each("Rack", "Roast")) is none
}

test "the header has cut and price, and nothing else" {
  header = each("cut", "price", "cut,weight", "name,price", "cut,price,note", "cut,price,", "Ham,5")
  blanks = each(0..3)
  expect problem("\n".repeat(blanks) + header + "\n")
    == "line {blanks + 1}: expected a header with just cut and price"
}

test "an empty file and a repeated column are refused, but a header alone isn't" {
  expect problem("") == "line 1: expected a header with just cut and price"
  expect problem("cut,price,Price\n") == "line 1: two columns have the same name"
  expect problem("cut,price\n") is none
}

test "a price has a weight's limits" {
  expect problem("cut,price\nHam,{each("0.001", "100000000", "1.2500")}") is none
  bad = each("-1", "100000000.001", "1.0005", "$5", "free")
  expect problem("cut,price\nRack,1\nHam,{bad}")
    == "line 3: \"{bad}\" isn't a number from 0 to 100000000 with at most three decimal places"
}

test "a row that doesn't fit the header is refused" {
  expect read_prices(pork(), "cut,price\n{each("Ham,1,50", "Ham", "\"Ham,1")}") fails FileError {
    line: 2,
    ..,
  }
}

test "an unknown cut may have a row, but not a price" {
  name = each("Wing", "")
  expect problem("cut,price\n{name},") is none
  expect problem("cut,price\n{name},0") == "line 2: there is no cut called \"{name}\""
}

test "no cut is priced twice, even at the same price" {
  expect problem("cut,price\nHam,{each(0, 5)}\nRack,1\n ham ,{each(0, 5)}")
    == `line 4: the price of "ham" is given twice`
}

test "a blank neither repeats a price nor clears it" {
  expect read_prices(pork(), "cut,price\nHam,\nHam,5\nHam,").price_of("Ham") == 5
}
