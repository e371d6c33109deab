// Reads a price list from CSV.
import ./file_lines { FileError }
import ./prices { PriceList }
import ./sheets { Sheet }
import ./trees { Tree }
import ./weights { read_number, read_weight }

internal fn read_prices(take tree: Tree, text: Str) -> PriceList fails FileError {
  var sheet = Sheet.new(text)
  columns = sheet.columns()
  if not (columns.size == 2 and columns.has("cut") and columns.has("price")) {
    fail sheet.error("expected a header with just cut and price")
  }

  var list = PriceList.new(tree)
  while sheet.next_row() { add_price(edit list, sheet) }
  list
}

fn add_price(edit list: PriceList, sheet: Sheet) fails FileError {
  // No row replaces or removes an earlier price.
  claim every name: Text {
    if (old list).price_of(name) is some(earlier) { list.price_of(name) == earlier }
  }

  // A blank changes nothing. Any other cell is refused, or becomes its cut's first price.
  spec written = sheet.written("price")
  spec owner = sheet.written("cut")
  claim if written.is_empty() { succeeds and identical(list, old list) }
  claim if succeeds and not written.is_empty() {
    (old list).price_of(owner) is none
      and list.price_of(owner) is some(kept)
      and read_weight(written) == kept
  }

  cell = sheet.cell("price")
  if cell.is_empty() { return }

  price = read_number(cell) catch e { fail sheet.error("{e}") }
  cut = sheet.cell("cut")
  if list.price_of(cut) is not none { fail sheet.error("the price of \"{cut}\" is given twice") }
  list.set(cut, price) catch e { fail sheet.error("{e}") }
}
