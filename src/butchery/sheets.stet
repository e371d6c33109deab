// Reads CSV with a header a row at a time, in the way that weights and prices share.
import csv
import unicode
import ./file_lines { FileError, is_line_break }

// Its cells and errors are the current row's. Before the first row, an error is the header's.
internal type Sheet { reader: csv.Reader }

// Reads the header, whose names match whatever their case and outer spaces.
internal fn Sheet.new(text: Str) -> Sheet fails FileError {
  var reader = csv.named_reader(text, ',') catch e { fail csv_error(e) }
  reader.rename_columns(name => unicode.name_key(name)) catch e { fail csv_error(e) }
  Sheet { reader }
}

internal fn Sheet.columns(self) -> [Text] { @reader.names }

// Returns false if there are no more rows.
internal fn Sheet.next_row(edit self) -> Bool fails FileError {
  @reader.next() catch e { fail csv_error(e) }
}

// What a cell has between its outer spaces. A column that the sheet leaves out is blank.
internal spec fn Sheet.written(self, column: Str) -> Str {
  unicode.trim(@reader.get(column) else "")
}

// Returns a cell with any outer spaces and line breaks, in a column that the sheet has to have.
internal fn Sheet.raw_cell(self, column: Str) -> Str {
  @reader.get(column) else panic("the header was checked")
}

internal fn Sheet.cell(self, column: Str) -> Str { unicode.trim(@raw_cell(column)) }

// This is `cell` for a column that the sheet may leave out, which is then blank in every row.
internal fn Sheet.optional_cell(self, column: Str) -> Str {
  if @reader.get(column) is some(cell) { unicode.trim(cell) } else { "" }
}

internal fn Sheet.row_has_line_break(self) -> Bool { @reader.row.any(cell => has_line_break(cell)) }

// Names the line where the row starts.
internal fn Sheet.error(self, take message: Text) -> FileError {
  FileError { line: @reader.line, message }
}

internal fn has_line_break(cell: Str) -> Bool { cell.chars.any(is_line_break) }

fn csv_error(e: csv.ParseError) -> FileError {
  FileError { line: e.line, message: "{e.kind.message()}" }
}
