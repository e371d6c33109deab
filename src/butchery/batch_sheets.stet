// Reads a batch's weights from any number of CSV files.
import ./batches { Batch, TagError, is_same_name }
import ./carcasses { Measure }
import ./file_lines { FileError }
import ./plans { Plan }
import ./sheets { Sheet, has_line_break }
import ./weight_sheets { check_header, check_no_hidden_cells, weighing_of }

pub data WeightsFile { name: Text, text: Text }

pub type BatchFileError =
  | bad_line(file: Text, error: FileError)
  | no_carcass(file: Text)  // It has the column, and no tag in it.
  | bad_name(file: Text)    // It doesn't have the column, and its name can't be a tag.

pub BatchFileError is Shown {
  fn text(self) -> Text {
    match self {
      :bad_line(file, error) => "{file}: {error}"
      :no_carcass(file) => "{file}: the file names no carcass"
      :bad_name(file) => "{file}: {TagError { tag: file }}"
    }
  }
}

internal fn read_batch(take plan: Plan, weights: [WeightsFile]) -> Batch fails BatchFileError {
  var batch = Batch.new(plan)
  for file in weights {
    record_file(edit batch, file) catch FileError(e) { fail BatchFileError.bad_line(file.name, e) }
  }

  batch
}

fn record_file(edit batch: Batch, file: WeightsFile) {
  var sheet = Sheet.new(file.text)
  check_header(sheet, labels: ["carcass", "cut"])

  if sheet.columns().has("carcass") {
    var names_a_carcass = false
    while sheet.next_row() {
      check_tag_is_on_one_line(sheet)
      check_no_hidden_cells(sheet)
      tag = tag_of(sheet) else continue
      record_row(edit batch, tag, sheet)
      names_a_carcass = true
    }

    if not names_a_carcass { fail BatchFileError.no_carcass(file.name) }
  } else {
    batch.add(file.name) catch _ { fail BatchFileError.bad_name(file.name) }
    while sheet.next_row() {
      check_no_hidden_cells(sheet)
      record_row(edit batch, file.name, sheet)
    }
  }
}

// CSV takes two ditto marks for the quotes around one tag, which swallows the readings between.
fn check_tag_is_on_one_line(sheet: Sheet) fails FileError {
  if has_line_break(sheet.raw_cell("carcass")) {
    fail sheet.error(
      "the carcass cell runs over more than one line: write each row's tag on one line, "
        + "and not as a ditto mark"
    )
  }
}

// Returns none for a row that has neither a tag nor a reading.
fn tag_of(sheet: Sheet) -> Str? fails FileError {
  // No row with a reading is passed over.
  claim if succeeds and result is none {
    every measure: Measure { sheet.written(measure.name).is_empty() }
  }

  tag = sheet.cell("carcass")
  if not tag.is_empty() { return tag }

  // A blank could mean the carcass above or a forgotten tag, and a wrong guess would move weight.
  if weighing_of(sheet).has_reading() { fail sheet.error("a reading needs its carcass's tag") }
  none
}

fn record_row(edit batch: Batch, tag: Str, sheet: Sheet) fails FileError {
  // The row counts for its own carcass, once.
  claim if succeeds { batch.has_gained(old batch, tag, weighing_of(sheet)) }

  // It counts for no other.
  claim every other: Text, cut: Text, measure: Measure {
    is_same_name(other, tag)
      or batch.recorded(other, cut, measure) == (old batch).recorded(other, cut, measure)
  }

  batch.add_weighing(tag, weighing_of(sheet)) catch e { fail sheet.error("{e}") }
}
