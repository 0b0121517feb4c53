// Reads the CSV files that the line controller drops.
import csv
import time
import unicode
import journal/journal { Batch }
import rules/histories { Entry, Screw }
import rules/rundown { Angle, Outcome, Rundown, Torque }

pub data BadBatch { reason: Text }

const columns: List<Text> = ["screw", "time", "result", "torque", "angle"]

// How far a nutrunner's clock may be ahead of the station's.
const max_lead = 10m

// Adds the file's rundowns to the batch. If it fails, the batch holds only some of them.
pub fn read_into(edit batch: Batch, contents: [u8], now: Moment) {
  // The rows are read from all of the file, and it has to end in a line break.
  claim before read_rows(_, rows, _) { rows.bytes == contents and contents.ends_with("\n") }
  claim if succeeds { read_rows returned _ }

  claim every entry: Entry {
    if succeeds {
      batch.entries.has(entry) == ((old batch.entries).has(entry) or was_read(entry))
    }
  }

  claim every entry: Entry {
    if was_read(entry) { entry.rundown.time <= now + 10m }
  }

  // A line that was cut short can still look right, as an angle of 12 does in place of 125.
  if not contents.ends_with("\n") {
    fail BadBatch { reason: "it doesn't end with a line break, so it may be half written" }
  }

  text = contents.utf8() else fail BadBatch { reason: "it isn't UTF-8" }
  read_rows(edit batch, text, now) catch csv.ParseError(e) {
    fail BadBatch { reason: "line {e.line}: {e.kind.message()}" }
  }
}

pub spec fn was_read(entry: Entry) -> Bool { read_entry returned entry }

fn read_rows(edit batch: Batch, text: Str, now: Moment) {
  // No row is skipped, good or bad. The two other calls of `next` find the header and the end.
  claim before csv.reader(source, _) { source == text }
  claim if succeeds {
    last csv.Reader.next returned false
      and read_entry.calls.size == csv.Reader.next.calls.size - 2
      and read_entry never failed
  }

  // A row's cells are the reader's, under the header's names.
  claim before read_entry(row, _) {
    last read_header returned names
      and row.names == names
      and any next_row(reader, _) returned true { row.cells == reader.row }
  }

  // The batch gains each row's rundown, and no other.
  claim every entry: Entry {
    if succeeds {
      batch.entries.has(entry) == ((old batch.entries).has(entry) or was_read(entry))
    }
  }

  // `csv.named_reader` would refuse any repeated name, even of a column that's ignored.
  var reader = csv.reader(text, ',')
  names = read_header(edit reader)
  while next_row(edit reader, names.size) {
    invariant read_entry.calls.size == csv.Reader.next.calls.size - 1

    entry = read_entry(Row { names, cells: reader.row }, now) catch problem {
      fail BadBatch { reason: "line {reader.line}: {problem.message}" }
    }

    batch.add(entry)
  }
}

// Returns the names of all the columns.
fn read_header(edit reader: csv.Reader) -> List<Text> {
  // There's no doubt about which cell holds each of a rundown's fields.
  claim if succeeds {
    every column in columns { result.count(name => name == column) == 1 }
  }

  names: List<Text> = if reader.next() { reader.row } else { [] }
  if columns.any(column => names.count(name => name == column) > 1) {
    fail csv.ParseError { line: reader.line, kind: :duplicate_column }
  }

  if columns.first_where(column => not names.has(column)) is some(column) {
    fail BadBatch { reason: "the header has no column called {column}" }
  }

  names
}

// Returns false at the end of the file. A row has to have `width` cells.
fn next_row(edit reader: csv.Reader, width: Size) -> Bool {
  claim if succeeds and result { reader.row.size == width }

  reader.max_cells = width  // So that a line full of commas can't use up the memory.
  has_row = reader.next() catch csv.ParseError { kind: :too_many_cells, line } {
    fail csv.ParseError { line, kind: :wrong_cell_count }
  }

  if has_row and reader.row.size != width {
    fail csv.ParseError { line: reader.line, kind: :wrong_cell_count }
  }

  has_row
}

data Row { names: [Text], cells: [Text] }

fn Row.get(self, column: Str) -> Str? {
  claim if result is some(text) {
    any at, name in @names { name == column and at < @cells.size and @cells[at] == text }
  }

  try @cells.get(try @names.find_where(name => name == column))
}

table BadCell | message: Str {
  screw       | "the screw has to have a name, with no hidden characters and no space around it"
  time        | "the time has to be like 2027-01-07T06:00:00Z, with its zone"
  future      | "the time is more than ten minutes in the future, by the station's clock"
  outcome     | "the result has to be pass, reject or loosen"
  torque      | "the torque has to be a number in range, with at most 3 decimals"
  angle       | "the angle has to be a number in range, with at most 2 decimals"
}

fn read_entry(row: Row, now: Moment) -> Entry {
  // A row is filed under the very name that it gives, and each field is what its cell says.
  claim if succeeds {
    row.get("screw") is some(name)
      and result.screw == name
      and row.get("time") is some(stamp)
      and time.parse(stamp) == result.rundown.time
      and row.get("result") is some(word)
      and result.rundown.outcome.name == word
      and row.get("torque") is some(nm)
      and Torque.read(nm) == result.rundown.torque
      and row.get("angle") is some(degrees)
      and Angle.read(degrees) == result.rundown.angle
  }

  claim if succeeds and result.rundown.torque is none {
    result.rundown.outcome is :loosen and row.get("torque") == ""
  }

  // A time may be ten minutes ahead, and is only called future if it's more than that.
  claim if succeeds { result.rundown.time <= now + 10m }
  claim if fails BadCell.future {
    row.get("time") is some(stamp) and time.parse(stamp) is some(sent) and sent > now + 10m
  }

  screw = Screw.of(Text(cell(row, "screw"))) else fail BadCell.screw

  // These would pass for another name. `Screw` can't rule them out, since a store may hold some.
  if unicode.trim(screw).size != screw.size { fail BadCell.screw }
  if screw.chars.any(c => unicode.is_default_ignorable(c)) { fail BadCell.screw }

  moment = time.parse(cell(row, "time")) else fail BadCell.time
  if moment > now + max_lead { fail BadCell.future }

  outcome = Outcome.from_name(cell(row, "result")) else fail BadCell.outcome

  // A loosening has no final torque, so it may leave that cell empty.
  torque = Torque.read(cell(row, "torque"))
  if torque is none and not (outcome is :loosen and cell(row, "torque").is_empty()) {
    fail BadCell.torque
  }

  angle = Angle.read(cell(row, "angle")) else fail BadCell.angle
  Entry { screw, rundown: Rundown { time: moment, outcome, torque, angle } }
}

fn cell(row: Row, column: Str) -> Str {
  row.get(column) else panic("the header was checked for every column")
}
