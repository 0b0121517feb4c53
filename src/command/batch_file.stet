// Reads the CSV files that the line controller drops.
import csv
import time
import journal/batch { Batch }
import rules/histories { Entry }
import rules/naming { NewScrew }
import rules/rundown { Angle, Outcome, Rundown, Torque }
import ./csv_file { Row, next_row, read_header }

const columns: List<Text> = ["screw", "time", "result", "torque", "angle"]

// How far a nutrunner's clock may be ahead of the station's.
const max_lead = 10m

// Adds the file's rundowns to the batch. If it fails, the batch holds only some of them.
pub fn read_into(edit batch: Batch, contents: [u8], now: Moment) {
  // The rows are read from all of the file, and it has to end in a line break.
  claim before csv.reader(source, _) { source.bytes == contents and contents.ends_with("\n") }

  // No row is skipped, good or bad. The two other calls of `next` find the header and the end.
  claim if succeeds {
    last csv.Reader.next returned false
      and read_entry.calls.size == csv.Reader.next.calls.size - 2
      and read_entry never failed
  }

  // A row's cells are the reader's, under the header's names.
  claim before read_entry(row, _) {
    last read_header returned names
      and row.names == names
      and any next_row(reader, _) returned true { row.cells == reader.row }
  }

  // The batch gains each row's rundown, and no other.
  claim every entry: Entry {
    if succeeds {
      batch.entries.has(entry) == ((old batch.entries).has(entry) or was_read(entry))
    }
  }

  // None of them is from the future.
  claim every entry: Entry {
    if was_read(entry) { entry.rundown.time <= now + 10m }
  }

  var reader = csv.reader(csv_file.text_of(contents), ',')
  names = read_header(edit reader, columns)
  while next_row(edit reader, names.size) {
    invariant read_entry.calls.size == csv.Reader.next.calls.size - 1

    entry = read_entry(Row { names, cells: reader.row }, now) catch problem {
      fail csv_file.bad_line(reader.line, problem.message)
    }

    batch.add(entry)
  }
}

pub spec fn was_read(entry: Entry) -> Bool { read_entry returned entry }

table BadCell | message: Str {
  screw       | "the screw {naming.requirement}"
  time        | "the time has to be like 2027-01-07T06:00:00Z, with its zone"
  future      | "the time is more than ten minutes in the future, by the station's clock"
  outcome     | "the result has to be pass, reject or loosen"
  torque      | "the torque has to be a number in range, with at most 3 decimals"
  angle       | "the angle has to be a number in range, with at most 2 decimals"
}

fn read_entry(row: Row, now: Moment) -> Entry {
  // A row is filed under the very name that it gives, and each field is what its cell says.
  claim if succeeds {
    row.get("screw") is some(name)
      and result.screw == name
      and row.get("time") is some(stamp)
      and time.parse(stamp) == result.rundown.time
      and row.get("result") is some(word)
      and result.rundown.outcome.name == word
      and row.get("torque") is some(nm)
      and Torque.read(nm) == result.rundown.torque
      and row.get("angle") is some(degrees)
      and Angle.read(degrees) == result.rundown.angle
  }

  claim if succeeds and result.rundown.torque is none {
    result.rundown.outcome is :loosen and row.get("torque") == ""
  }

  // A time may be ten minutes ahead, and is only called future if it's more than that.
  claim if succeeds { result.rundown.time <= now + 10m }
  claim if fails BadCell.future {
    row.get("time") is some(stamp) and time.parse(stamp) is some(sent) and sent > now + 10m
  }

  screw = NewScrew.of(Text(row.cell("screw"))) else fail BadCell.screw
  moment = time.parse(row.cell("time")) else fail BadCell.time
  if moment > now + max_lead { fail BadCell.future }

  outcome = Outcome.from_name(row.cell("result")) else fail BadCell.outcome

  // A loosening has no final torque, so it may leave that cell empty.
  torque = Torque.read(row.cell("torque"))
  if torque is none and not (outcome is :loosen and row.cell("torque").is_empty()) {
    fail BadCell.torque
  }

  angle = Angle.read(row.cell("angle")) else fail BadCell.angle
  Entry { screw, rundown: Rundown { time: moment, outcome, torque, angle } }
}
