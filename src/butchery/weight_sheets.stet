// Reads one carcass's weights from CSV. A batch's files share its rules for a header and a row.
import ./carcasses { Carcass, Measure }
import ./files { FileError }
import ./plans { Plan }
import ./sheets { Sheet }
import ./weights { read_weight }

internal fn read_weights(take plan: Plan, text: Str) -> Carcass fails FileError {
  var sheet = Sheet.new(text)
  check_header(sheet, labels: ["cut"])

  var carcass = Carcass.new(plan)
  while sheet.next_row() {
    check_no_hidden_cells(sheet)
    record_row(edit carcass, sheet)
  }

  carcass
}

// The labels are the columns that may say whose readings a row has.
internal fn check_header(sheet: Sheet, labels: [Str]) fails FileError {
  columns = sheet.columns()
  if not columns.has("cut") or not columns.has("weight") {
    fail sheet.error("expected a header, such as cut,weight,trim,moisture")
  }

  // If a misspelled column were ignored, its readings would be lost.
  for name in columns {
    if not labels.has(name) and Measure.from_name(name) is none {
      fail sheet.error("the column \"{name}\" isn't {labels.join(", ")}, weight, trim or moisture")
    }
  }
}

// CSV takes two ditto marks for the quotes around one cut's name, which swallows the cells between,
// commas and all. If that leaves the row no reading, its cut would never be looked up and refused.
internal fn check_no_hidden_cells(sheet: Sheet) fails FileError {
  if not has_reading(sheet) and sheet.cell("cut").has(',') and sheet.row_has_line_break() {
    fail sheet.error(
      "the row runs over more than one line: write each cell out, with no ditto marks"
    )
  }
}

internal fn has_reading(sheet: Sheet) -> Bool {
  Measure.all.any(measure => not sheet.is_blank(measure.name))
}

internal fn record_row(edit carcass: Carcass, sheet: Sheet) fails FileError {
  claim identical(carcass.plan, old carcass.plan)
  claim if succeeds { is_row_added(old carcass, carcass, sheet) }

  for measure in Measure.all { record_cell(edit carcass, sheet, measure) }
}

// Whether every earlier reading is kept, and each cell that isn't blank is its cut's first reading.
internal spec fn is_row_added(before: Carcass, after: Carcass, sheet: Sheet) -> Bool {
  owner = sheet.written("cut")
  (every name: Text, kind: Measure {
    if before.recorded(name, kind) is some(earlier) { after.recorded(name, kind) == earlier }
  })
    and every measure: Measure {
      written = sheet.written(measure.name)
      written.is_empty()
        or (before.recorded(owner, measure) is none
          and after.recorded(owner, measure) is some(kept)
          and read_weight(written) == kept)
    }
}

fn record_cell(edit carcass: Carcass, sheet: Sheet, measure: Measure) fails FileError {
  // No cell replaces or removes an earlier reading.
  claim every name: Text, kind: Measure {
    if (old carcass).recorded(name, kind) is some(earlier) {
      carcass.recorded(name, kind) == earlier
    }
  }

  // A cell that isn't blank is either refused, or recorded as its cut's first reading of that kind.
  spec written = sheet.written(measure.name)
  spec owner = sheet.written("cut")
  claim if succeeds and not written.is_empty() {
    (old carcass).recorded(owner, measure) is none
      and carcass.recorded(owner, measure) is some(kept)
      and read_weight(written) == kept
  }

  reading = sheet.number(measure.name) else return
  cut = sheet.cell("cut")

  // A second reading could be a correction or another piece, and a wrong guess would lose weight.
  if carcass.recorded(cut, measure) is not none {
    fail sheet.error("the {measure.name} of \"{cut}\" is given twice")
  }

  carcass.record(cut, measure, reading) catch e { fail sheet.error("{e}") }
}
