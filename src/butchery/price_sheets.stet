// Reads a price list from CSV.
import csv
import unicode
import ./files { FileError }
import ./prices { PriceList }
import ./sheets { next_row, open_csv, read_number }
import ./trees { Tree }
import ./weights { read_weight }

internal fn read_prices(take tree: Tree, text: Str) -> PriceList fails FileError {
  var sheet = open_csv(text)
  if not (sheet.names.size == 2 and sheet.names.has("cut") and sheet.names.has("price")) {
    fail FileError { line: sheet.line, message: "expected a header with just cut and price" }
  }

  var list = PriceList.new(tree)
  while next_row(edit sheet) { add_price(edit list, sheet) }
  list
}

fn add_price(edit list: PriceList, sheet: csv.Reader) fails FileError {
  // No row replaces or removes an earlier price.
  claim every name: Text {
    if (old list).price_of(name) is some(earlier) { list.price_of(name) == earlier }
  }

  // A blank changes nothing. Any other cell is refused, or becomes its cut's first price.
  spec written = unicode.trim(sheet.get("price") else "")
  spec owner = unicode.trim(sheet.get("cut") else "")
  claim if written.is_empty() { succeeds and identical(list, old list) }
  claim if succeeds and not written.is_empty() {
    (old list).price_of(owner) is none
      and list.price_of(owner) is some(kept)
      and read_weight(written) == kept
  }

  cell = unicode.trim(sheet.get("price") else panic("the header was checked"))
  if cell.is_empty() { return }

  line = sheet.line
  cut = unicode.trim(sheet.get("cut") else panic("the header was checked"))
  price = read_number(cell, line)
  if list.price_of(cut) is not none {
    fail FileError { line, message: "the price of \"{cut}\" is given twice" }
  }

  list.set(cut, price) catch e { fail FileError { line, message: "{e}" } }
}
