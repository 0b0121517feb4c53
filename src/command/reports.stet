// What the engineers' commands print.
pub module

import csv
import rules/fault { Fault }
import rules/histories { Entry, Histories, Shift }
import rules/naming { Screw }
import rules/releases { Releases, UnitRow }
import rules/rundown { Rundown }
import rules/units { Finding }
import rules/verdict { Verdict }

// Returns the screw's verdict and its rundowns by time, or none if it has never been reported.
pub fn history(held: Histories, screw: Screw) -> Text? {
  claim (result is none) == held.rundowns(screw).is_empty()

  // It begins with the screw's verdict, and ends with the sum of all of its angles.
  claim if result is some(report) {
    report.starts_with("{screw}: {held.verdict(screw)}\n")
      and report.ends_with(
        "total angle: {degrees(rundown.total_angle(held.rundowns(screw)))} deg\n"
      )
  }

  // It has a line for each rundown, in order, which says truly whether it's an open rejection.
  claim add_line.calls.size == held.rundowns(screw).size
  claim before add_line(_, shown, is_open) {
    rundown.in_order(held.rundowns(screw)).get(add_line.calls.size) == shown
      and is_open
        == (shown.outcome is :reject and not verdict.is_superseded(shown, held.rundowns(screw)))
  }

  all = held.rundowns(screw)
  if all.is_empty() { return none }

  rework = verdict.reworked_at(all)
  var text = "{screw}: {held.verdict(screw)}\n"
  for each in rundown.in_order(all) {
    invariant text.starts_with("{screw}: {held.verdict(screw)}\n")

    add_line(edit text, each, verdict.is_open_rejection(each, rework))
  }

  text + "total angle: {degrees(rundown.total_angle(all))} deg\n"
}

fn add_line(edit text: Text, shown: Rundown, is_open: Bool) {
  claim text.starts_with(old text)

  torque = if shown.torque is some(amount) { "{amount} Nm" } else { "-" }
  angle = "{shown.angle} deg"
  text.add(
    "{shown.time}  {shown.outcome.name.pad_end(6)}  {torque.pad_start(10)}  {angle.pad_start(12)}"
  )
  if shown.outcome is :reject { text.add("  {rejection_state(is_open)}") }
  text.add("\n")
}

// Returns the name of each screw that's still rejected, one to a line.
pub fn rejected(held: Histories) -> Text { held.rejected().map(screw => "{screw}\n").join("") }

// Returns a line for each unit that has a rundown, with the faults of those that need recalling.
pub fn standings(held: Histories, kept: Releases) -> Text {
  kept.standings(held).map(row => unit_lines(row)).join("")
}

fn unit_lines(row: UnitRow) -> Text {
  match row.standing {
    :not_released => "{row.unit}: not released\n"
    :released => "{row.unit}: released\n"
    :recall(faults) => "{row.unit}: recall\n{fault_lines(faults)}"
  }
}

// Returns the lines that go under a unit's own.
pub fn fault_lines(faults: [Finding]) -> Text {
  faults.map(finding => "  {finding.screw}: {describe(finding.fault)}\n").join("")
}

fn describe(fault: Fault) -> Text {
  match fault {
    :missing => "missing"
    :rejected => "rejected"
    :loose => "loose"
    :torque(some(amount)) => "torque {amount} Nm"
    :torque(none) => "torque unknown"
  }
}

data ExportRow { screw: read Screw, rundown: Rundown, is_open: Bool, verdict: Verdict }

spec fn is_listed_before(a: ExportRow, b: ExportRow) -> Bool {
  if a.rundown.time != b.rundown.time { return a.rundown.time < b.rundown.time }
  if a.screw != b.screw { return a.screw < b.screw }
  rundown.comes_before(a.rundown, b.rundown)
}

// Returns the shift's rundowns as CSV, by time. The last two columns say how things stand now, so
// they take in what happened in other shifts.
pub fn export(held: Histories, shift: Shift) -> Text {
  claim result == as_csv(rows_in_order(held, held.screws(), shift))

  screws = held.screws()
  as_csv(rows_in_order(held, screws, shift))
}

// Each of the shift's rundowns has one row, which says how things stand. Nothing else has any.
pub proof fn export_is_exact(held: Histories, shift: Shift) {
  spec listed = rows_in_order(held, held.screws(), shift)
  claim every entry: Entry {
    listed.count(row => row.shows(entry)) == rows_due(held, entry, shift)
  }

  claim every row in listed { is_up_to_date(row, held) }
}

// The rows borrow their names from `screws`.
fn rows_in_order(held: Histories, screws: [Screw], shift: Shift) -> List<ExportRow> {
  claim is_permutation(result, rows_of(held, screws, shift))
  claim every i in 1..result.size { not is_listed_before(result[i], result[i - 1]) }

  var rows = rows_of(held, screws, shift)
  rows.sort_by(row => (row.rundown.time, row.screw, row.rundown.sort_key()))
  rows
}

fn rows_of(held: Histories, screws: [Screw], shift: Shift) -> List<ExportRow> {
  claim every entry: Entry {
    result.count(row => row.shows(entry))
      == rows_due(held, entry, shift) * screws.count_of(entry.screw)
  }

  claim every row in result { is_up_to_date(row, held) }

  var rows = List<ExportRow>()
  for screw in screws { rows.append(rows_for(held, screw, shift)) }

  rows
}

fn rows_for(held: Histories, screw: Screw, shift: Shift) -> List<ExportRow> {
  claim every entry: Entry {
    result.count(row => row.shows(entry))
      == if entry.screw == screw { rows_due(held, entry, shift) } else { 0 }
  }

  claim every row in result { is_up_to_date(row, held) }

  in_shift = held.during(screw, shift)
  if in_shift.is_empty() { return [] }
  rework = verdict.reworked_at(held.rundowns(screw))
  current = held.verdict(screw)
  in_shift.map(each => {
    ExportRow {
      screw,
      rundown: each,
      is_open: verdict.is_open_rejection(each, rework),
      verdict: current,
    }
  })
}

spec fn ExportRow.shows(self, entry: Entry) -> Bool {
  @screw == entry.screw and @rundown == entry.rundown
}

spec fn rows_due(held: Histories, entry: Entry, shift: Shift) -> Int {
  if held.has(entry) and shift.start <= entry.rundown.time < shift.end { 1 } else { 0 }
}

spec fn is_up_to_date(row: ExportRow, held: Histories) -> Bool {
  row.verdict == held.verdict(row.screw)
    and row.is_open
      == (row.rundown.outcome is :reject
        and not verdict.is_superseded(row.rundown, held.rundowns(row.screw)))
}

fn as_csv(rows: [ExportRow]) -> Text {
  // After the header, each row is written once, in its turn.
  claim csv.Writer.write_row.calls.size == rows.size + 1
  claim before csv.Writer.write_row(_, cells) {
    every at, row in rows {
      if csv.Writer.write_row.calls.size == at + 1 { cells == row.cells() }
    }
  }

  var sheet = csv.Writer.for_people(',', line_ending: :lf)
  sheet.write_row(["screw", "time", "result", "torque", "angle", "rejection", "verdict"])
  for row in rows { sheet.write_row(row.cells()) }
  sheet.take_text()
}

fn ExportRow.cells(self) -> List<Text> {
  torque = if @rundown.torque is some(amount) { "{amount}" } else { "" }
  state = if @rundown.outcome is :reject { rejection_state(@is_open) } else { "" }
  [@screw, "{@rundown.time}", "{@rundown.outcome}", torque, "{@rundown.angle}", state, "{@verdict}"]
}

fn rejection_state(is_open: Bool) -> Str {
  if is_open { "open" } else { "superseded" }
}

// A total may not fit in an Angle, so it can't be printed as one.
fn degrees(hundredths: i128) -> Text {
  claim result == fixed_point_text(hundredths, 2)

  sign = if hundredths < 0 { "-" } else { "" }
  "{sign}{(hundredths / 100).abs()}.{Int(hundredths % 100).abs().zero_pad(2)}"
}

test "a total prints as an angle does" (angle: rundown.Angle) {
  expect degrees(angle.units) == "{angle}"
}

expect degrees(-5) == "-0.05"
expect degrees(i128(Int.max_value()) * 2) == "184467440737095516.14"
