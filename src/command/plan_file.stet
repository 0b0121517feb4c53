// Reads a plan, which says what screws a unit has to have, and at what torques.
import csv
import rules/fault { Limits }
import rules/naming { NewPosition, Position }
import rules/rundown { Torque }
import rules/units { Plan }
import ./csv_file { BadFile, Row, next_row, read_header }

const columns: List<Text> = ["position", "min_torque", "max_torque"]

pub fn read(contents: [u8]) -> Plan {
  // The rows are read from all of the file, and it has to end in a line break.
  claim before csv.reader(source, _) { source.bytes == contents and contents.ends_with("\n") }

  // No row is skipped, good or bad. The two other calls of `next` find the header and the end.
  claim if succeeds {
    last csv.Reader.next returned false
      and read_row.calls.size == csv.Reader.next.calls.size - 2
      and read_row never failed
  }

  // A row's cells are the reader's, under the header's names.
  claim before read_row(row) {
    last read_header returned names
      and row.names == names
      and any next_row(reader, _) returned true { row.cells == reader.row }
  }

  // The plan has each row's limits under its position, and nothing else. No position is repeated.
  claim every planned: Planned {
    if succeeds {
      (result.get(planned.position) == planned.limits) == was_read(planned)
    }
  }

  claim if succeeds { result.size == read_row.calls.size }

  var reader = csv.reader(csv_file.text_of(contents), ','), plan = Map<Position, Limits>()
  names = read_header(edit reader, columns)
  while next_row(edit reader, names.size) {
    planned = read_row(Row { names, cells: reader.row }) catch problem {
      fail csv_file.bad_line(reader.line, problem.message)
    }

    if plan.has(planned.position) { fail csv_file.bad_line(reader.line, BadRow.repeated.message) }
    plan[planned.position] = planned.limits
  }

  Plan.of(plan) else fail BadFile { reason: "it has no rows" }
}

data Planned { position: Position, limits: Limits }

spec fn was_read(planned: Planned) -> Bool { read_row returned planned }

table BadRow | message: Str {
  position   | "the position {naming.requirement}"
  repeated   | "an earlier row has the same position"
  torque     | "each torque has to be a number in range, with at most 3 decimals"
  reversed   | "the minimum is above the maximum"
}

fn read_row(row: Row) -> Planned {
  // Each field is what its cell says.
  claim if succeeds {
    row.get("position") is some(name)
      and result.position == name
      and row.get("min_torque") is some(low)
      and Torque.read(low) == result.limits.min
      and row.get("max_torque") is some(high)
      and Torque.read(high) == result.limits.max
  }

  position = NewPosition.of(Text(row.cell("position"))) else fail BadRow.position
  lowest = Torque.read(row.cell("min_torque")) else fail BadRow.torque
  highest = Torque.read(row.cell("max_torque")) else fail BadRow.torque
  if lowest > highest { fail BadRow.reversed }
  Planned { position, limits: Limits { min: lowest, max: highest } }
}
