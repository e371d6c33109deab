// Reads one carcass's weights from CSV.
import csv
import unicode
import ./carcasses { Carcass, Measure }
import ./files { FileError, is_line_break }
import ./plans { Plan }
import ./weights { Weight, read_weight }

internal fn read_weights(take plan: Plan, text: Str) -> Carcass fails FileError {
  var carcass = Carcass.new(plan)
  var sheet = open_sheet(text, labels: ["cut"])
  while next_weights_row(edit sheet) { record_row(edit carcass, sheet) }
  carcass
}

// Reads the header. The labels are the columns that may say whose readings a row has.
internal fn open_sheet(text: Str, labels: [Str]) -> csv.Reader fails FileError {
  sheet = open_csv(text)
  if not sheet.names.has("cut") or not sheet.names.has("weight") {
    fail FileError {
      line: sheet.line,
      message: "expected a header, such as cut,weight,trim,moisture",
    }
  }

  // If a misspelled column were ignored, its readings would be lost.
  if sheet.names.first_where(name => not labels.has(name) and Measure.from_name(name) is none)
      is some(name) {
    fail FileError {
      line: sheet.line,
      message: "the column \"{name}\" isn't {labels.join(", ")}, weight, trim or moisture",
    }
  }

  sheet
}

// Reads a header, whose names match whatever their case and outer spaces.
internal fn open_csv(text: Str) -> csv.Reader fails FileError {
  var sheet = csv.named_reader(text, ',') catch e { fail csv_error(e) }
  sheet.rename_columns(name => unicode.name_key(name)) catch e { fail csv_error(e) }
  sheet
}

internal fn next_row(edit sheet: csv.Reader) -> Bool fails FileError {
  sheet.next() catch e { fail csv_error(e) }
}

// CSV takes two ditto marks for the quotes around one cell, which swallows the readings between.
internal fn next_weights_row(edit sheet: csv.Reader) -> Bool fails FileError {
  if not next_row(edit sheet) { return false }

  line = sheet.line
  if sheet.get("carcass") is some(tag) and has_line_break(tag) {
    fail FileError {
      line,
      message: "the carcass cell runs over more than one line: write each row's tag on one line, "
        + "and not as a ditto mark",
    }
  }

  // Swallowed cells bring their commas along, but a cut is only looked up if its row has a reading.
  may_hide_cells = sheet.get("cut") is some(cut) and cut.has(',') and not has_reading(sheet)
  if may_hide_cells and sheet.row.any(cell => has_line_break(cell)) {
    fail FileError {
      line,
      message: "the row runs over more than one line: write each cell out, with no ditto marks",
    }
  }

  true
}

fn has_line_break(cell: Str) -> Bool { cell.chars.any(is_line_break) }

fn csv_error(e: csv.ParseError) -> FileError {
  FileError { line: e.line, message: "{e.kind.message()}" }
}

internal fn has_reading(sheet: csv.Reader) -> Bool {
  Measure.all.any(
    measure => sheet.get(measure.name) is some(cell) and not unicode.trim(cell).is_empty()
  )
}

internal fn record_row(edit carcass: Carcass, sheet: csv.Reader) fails FileError {
  claim identical(carcass.plan, old carcass.plan)
  claim if succeeds { is_row_added(old carcass, carcass, sheet) }

  for measure in Measure.all { record_cell(edit carcass, sheet, measure) }
}

// Whether every earlier reading is kept, and each cell that isn't blank is its cut's first reading.
internal spec fn is_row_added(before: Carcass, after: Carcass, sheet: csv.Reader) -> Bool {
  owner = unicode.trim(sheet.get("cut") else "")
  (every name: Text, kind: Measure {
    if before.recorded(name, kind) is some(earlier) { after.recorded(name, kind) == earlier }
  })
    and every measure: Measure {
      written = unicode.trim(sheet.get(measure.name) else "")
      written.is_empty()
        or (before.recorded(owner, measure) is none
          and after.recorded(owner, measure) is some(kept)
          and read_weight(written) == kept)
    }
}

fn record_cell(edit carcass: Carcass, sheet: csv.Reader, measure: Measure) fails FileError {
  // No cell replaces or removes an earlier reading.
  claim every name: Text, kind: Measure {
    if (old carcass).recorded(name, kind) is some(earlier) {
      carcass.recorded(name, kind) == earlier
    }
  }

  // A cell that isn't blank is either refused, or recorded as its cut's first reading of that kind.
  spec written = unicode.trim(sheet.get(measure.name) else "")
  spec owner = unicode.trim(sheet.get("cut") else "")
  claim if succeeds and not written.is_empty() {
    (old carcass).recorded(owner, measure) is none
      and carcass.recorded(owner, measure) is some(kept)
      and read_weight(written) == kept
  }

  cell = unicode.trim(sheet.get(measure.name) else return)
  if cell.is_empty() { return }

  line = sheet.line
  cut = unicode.trim(sheet.get("cut") else panic("the header was checked"))
  reading = read_number(cell, line)

  // A second reading could be a correction or another piece, and a wrong guess would lose weight.
  if carcass.recorded(cut, measure) is not none {
    fail FileError { line, message: "the {measure.name} of \"{cut}\" is given twice" }
  }

  carcass.record(cut, measure, reading) catch e { fail FileError { line, message: "{e}" } }
}

internal fn read_number(cell: Str, line: Int) -> Weight fails FileError {
  read_weight(cell) else fail FileError {
    line,
    message: "\"{cell}\" isn't a number from 0 to 100000000 with at most three decimal places",
  }
}
