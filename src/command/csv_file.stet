// The rules on lines and columns, for any CSV file that a command is given. Whatever is wrong with
// one, the failure is a `BadFile`.
pub module

import csv
import io

const line_break = "a cell has a line break in it, which a stray quote can cause"

pub data BadFile { reason: Text }

internal fn bad_line(line: Int, problem: Str) -> BadFile {
  BadFile { reason: "line {line}: {problem}" }
}

// Words the problem as the CSV library does.
fn bad_csv(line: Int, kind: csv.ErrorKind) -> BadFile { bad_line(line, kind.message().text()) }

internal fn read_file(file: Path) -> List<u8> {
  io.read(file) catch e { fail BadFile { reason: "{e}" } }
}

internal fn text_of(contents: [u8]) -> Str {
  // A line that was cut short can still look right, as an angle of 12 does in place of 125.
  if not contents.ends_with("\n") {
    fail BadFile { reason: "it doesn't end with a line break, so it may be half written" }
  }

  contents.utf8() else fail BadFile { reason: "it isn't UTF-8" }
}

// Returns the names of all the columns, which have to include `columns`. `csv.named_reader` would
// refuse any repeated name, even of a column that's ignored.
internal fn read_header(edit reader: csv.Reader, columns: [Text]) -> List<Text> {
  // There's no doubt about which cell holds each of the fields that are used.
  claim if succeeds {
    every column in columns { result.count(name => name == column) == 1 }
  }

  claim if succeeds { hides_no_row(result) }

  names: List<Text> = if read_cells(edit reader) { reader.row } else { [] }
  if columns.any(column => names.count(name => name == column) > 1) {
    fail bad_csv(reader.line, :duplicate_column)
  }

  if columns.first_where(column => not names.has(column)) is some(column) {
    fail BadFile { reason: "the header has no column called {column}" }
  }

  names
}

// Returns false at the end of the file. A row has to have `width` cells.
internal fn next_row(edit reader: csv.Reader, width: Size) -> Bool {
  claim if succeeds and result { reader.row.size == width and hides_no_row(reader.row) }

  reader.max_cells = width  // So that a line full of commas can't use up the memory.
  has_row = read_cells(edit reader)
  if has_row and reader.row.size != width { fail bad_csv(reader.line, :wrong_cell_count) }
  has_row
}

// Reads the header's or a row's cells into `reader.row`, and returns false at the end of the file.
// They have to end on the line where they begin.
fn read_cells(edit reader: csv.Reader) -> Bool {
  has_row = reader.next() catch e {
    if e.line > reader.line { fail bad_line(reader.line, line_break) }
    fail bad_csv(e.line, if e.kind is :too_many_cells { :wrong_cell_count } else { e.kind })
  }

  if has_row and reader.row.any(cell => cell.has('\n') or cell.has('\r')) {
    fail bad_line(reader.line, line_break)
  }

  has_row
}

// Between two stray quotes, whole lines of the file would be part of one cell.
spec fn hides_no_row(cells: [Text]) -> Bool {
  every cell in cells { not cell.has('\n') and not cell.has('\r') }
}

internal data Row { names: [Text], cells: [Text] }

internal fn Row.get(self, column: Str) -> Str? {
  claim if result is some(text) {
    any at, name in @names { name == column and at < @cells.size and @cells[at] == text }
  }

  try @cells.get(try @names.find_where(name => name == column))
}

internal fn Row.cell(self, column: Str) -> Str {
  @get(column) else panic("the header was checked for every column")
}
