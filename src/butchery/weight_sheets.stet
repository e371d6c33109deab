// Reads one carcass's weights from CSV. A batch's files share its rules for a header and a row.
import ./carcasses { Carcass, Measure }
import ./file_lines { FileError }
import ./plans { Plan }
import ./sheets { Sheet }
import ./weighings { Weighing }

internal fn read_weights(take plan: Plan, text: Str) -> Carcass fails FileError {
  var sheet = Sheet.new(text)
  check_header(sheet, labels: ["cut"])

  var carcass = Carcass.new(plan)
  while sheet.next_row() {
    check_no_hidden_cells(sheet)
    record_row(edit carcass, sheet)
  }

  carcass
}

// The labels are the columns that may say whose readings a row has.
internal fn check_header(sheet: Sheet, labels: [Str]) fails FileError {
  columns = sheet.columns()
  if not columns.has("cut") or not columns.has("weight") {
    fail sheet.error("expected a header, such as cut,weight,trim,moisture")
  }

  // If a misspelled column were ignored, its readings would be lost.
  for name in columns {
    if not labels.has(name) and Measure.from_name(name) is none {
      fail sheet.error("the column \"{name}\" isn't {labels.join(", ")}, weight, trim or moisture")
    }
  }
}

// CSV takes two ditto marks for the quotes around one cut's name, which swallows the cells between,
// commas and all. If that leaves the row no reading, its cut would never be looked up and refused.
internal fn check_no_hidden_cells(sheet: Sheet) fails FileError {
  may_hide_cells = sheet.raw_cell("cut").has(',') and not weighing_of(sheet).has_reading()
  if may_hide_cells and sheet.row_has_line_break() {
    fail sheet.error(
      "the row runs over more than one line: write each cell out, with no ditto marks"
    )
  }
}

internal fn weighing_of(sheet: Sheet) -> Weighing {
  claim result.cut == sheet.written("cut")
  claim every measure: Measure { result.written(measure) == sheet.written(measure.name) }

  Weighing {
    cut: sheet.cell("cut"),
    weight: sheet.cell("weight"),
    trim: sheet.optional_cell("trim"),
    moisture: sheet.optional_cell("moisture"),
  }
}

fn record_row(edit carcass: Carcass, sheet: Sheet) fails FileError {
  claim identical(carcass.plan, old carcass.plan)
  claim if succeeds { weighing_of(sheet).is_added(old carcass, carcass) }

  weighing_of(sheet).add_to(edit carcass) catch e { fail sheet.error("{e}") }
}
