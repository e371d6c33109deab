// Reads one carcass's weights from CSV.
import csv
import unicode
import ./carcasses { Carcass, Measure }
import ./files { FileError }
import ./plans { Plan }
import ./weights { read_weight }

internal fn read_weights(take plan: Plan, text: Str) -> Carcass fails FileError {
  var carcass = Carcass.new(plan)
  record_rows(edit carcass, text) catch csv.ParseError(e) {
    fail FileError { line: e.line, message: "{e.kind.message()}" }
  }

  carcass
}

fn record_rows(edit carcass: Carcass, text: Str) {
  var sheet = csv.named_reader(text, ',')
  sheet.rename_columns(name => unicode.name_key(name))
  if not sheet.names.has("cut") or not sheet.names.has("weight") {
    fail FileError {
      line: sheet.line,
      message: "expected a header, such as cut,weight,trim,moisture",
    }
  }

  // If a misspelled column were ignored, its readings would be lost.
  if sheet.names.first_where(name => name != "cut" and Measure.from_name(name) is none)
      is some(name) {
    fail FileError {
      line: sheet.line,
      message: "the column \"{name}\" isn't cut, weight, trim or moisture",
    }
  }

  while sheet.next() {
    for measure in Measure.all { record_cell(edit carcass, sheet, measure) }
  }
}

fn record_cell(edit carcass: Carcass, sheet: csv.Reader, measure: Measure) fails FileError {
  // No cell replaces or removes an earlier reading.
  claim every name: Text, kind: Measure {
    if (old carcass).recorded(name, kind) is some(earlier) {
      carcass.recorded(name, kind) == earlier
    }
  }

  // A cell that isn't blank is either refused, or recorded as its cut's first reading of that kind.
  spec written = unicode.trim(sheet.get(measure.name) else "")
  spec owner = unicode.trim(sheet.get("cut") else "")
  claim if succeeds and not written.is_empty() {
    (old carcass).recorded(owner, measure) is none
      and carcass.recorded(owner, measure) is some(kept)
      and read_weight(written) == kept
  }

  cell = unicode.trim(sheet.get(measure.name) else return)
  if cell.is_empty() { return }

  line = sheet.line
  cut = unicode.trim(sheet.get("cut") else panic("the header was checked"))
  reading = read_weight(cell) else fail FileError {
    line,
    message: "\"{cell}\" isn't a number from 0 to 100000000 with at most three decimal places",
  }

  // A second reading could be a correction or another piece, and a wrong guess would lose weight.
  if carcass.recorded(cut, measure) is not none {
    fail FileError { line, message: "the {measure.name} of \"{cut}\" is given twice" }
  }

  carcass.record(cut, measure, reading) catch e { fail FileError { line, message: "{e}" } }
}
