// Reads a batch's weights from any number of CSV files.
import csv
import unicode
import ./batches { Batch, TagError }
import ./carcasses { Measure }
import ./files { FileError }
import ./plans { Plan }
import ./sheets { has_reading, next_weights_row, open_sheet }

pub data WeightsFile { name: Text, text: Text }

pub type BatchFileError =
  | bad_line(file: Text, error: FileError)
  | no_carcass(file: Text)  // It has the column, and no tag in it.
  | bad_name(file: Text)    // It doesn't have the column, and its name can't be a tag.

pub BatchFileError is Shown {
  fn text(self) -> Text {
    match self {
      :bad_line(file, error) => "{file}: {error}"
      :no_carcass(file) => "{file}: the file names no carcass"
      :bad_name(file) => "{file}: {TagError { tag: file }}"
    }
  }
}

internal fn read_batch(take plan: Plan, weights: [WeightsFile]) -> Batch fails BatchFileError {
  var batch = Batch.new(plan)
  for file in weights {
    record_file(edit batch, file) catch FileError(e) { fail BatchFileError.bad_line(file.name, e) }
  }

  batch
}

fn record_file(edit batch: Batch, file: WeightsFile) {
  var sheet = open_sheet(file.text, labels: ["carcass", "cut"])
  if sheet.names.has("carcass") {
    var names_a_carcass = false
    while next_weights_row(edit sheet) {
      tag = tag_of(sheet) else continue
      batch.record_row(tag, sheet)
      names_a_carcass = true
    }

    if not names_a_carcass { fail BatchFileError.no_carcass(file.name) }
  } else {
    batch.add(file.name) catch _ { fail BatchFileError.bad_name(file.name) }
    while next_weights_row(edit sheet) { batch.record_row(file.name, sheet) }
  }
}

// Returns none for a row that has neither a tag nor a reading.
fn tag_of(sheet: csv.Reader) -> Str? fails FileError {
  // No row with a reading is passed over.
  claim if succeeds and result is none {
    every measure: Measure { unicode.trim(sheet.get(measure.name) else "").is_empty() }
  }

  tag = unicode.trim(sheet.get("carcass") else panic("the header was checked"))
  if not tag.is_empty() { return tag }

  // A blank could mean the carcass above or a forgotten tag, and a wrong guess would move weight.
  if has_reading(sheet) {
    fail FileError { line: sheet.line, message: "a reading needs its carcass's tag" }
  }

  none
}
