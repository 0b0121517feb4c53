// What the engineers' commands print.
pub module

import csv
import rules/histories { Histories, Screw, Shift }
import rules/rundown { Rundown }
import rules/verdict { Verdict }

// Returns the screw's verdict and its rundowns by time, or none if it has never been reported.
pub fn history(held: Histories, screw: Screw) -> Text? {
  claim (result is none) == held.rundowns(screw).is_empty()

  // It begins with the screw's verdict, and ends with the sum of all of its angles.
  claim if result is some(report) {
    report.starts_with("{screw}: {held.verdict(screw)}\n")
      and report.ends_with(
        "total angle: {degrees(rundown.total_angle(held.rundowns(screw)))} deg\n"
      )
  }

  // It has a line for each rundown, in order, which says truly whether it's an open rejection.
  claim add_line.calls.size == held.rundowns(screw).size
  claim before add_line(_, shown, is_open) {
    rundown.in_order(held.rundowns(screw)).get(add_line.calls.size) == shown
      and is_open
        == (shown.outcome is :reject and not verdict.is_superseded(shown, held.rundowns(screw)))
  }

  all = held.rundowns(screw)
  if all.is_empty() { return none }

  rework = verdict.reworked_at(all)
  var text = "{screw}: {held.verdict(screw)}\n"
  for each in rundown.in_order(all) {
    invariant text.starts_with("{screw}: {held.verdict(screw)}\n")

    add_line(edit text, each, verdict.is_open_rejection(each, rework))
  }

  text + "total angle: {degrees(rundown.total_angle(all))} deg\n"
}

fn add_line(edit text: Text, shown: Rundown, is_open: Bool) {
  claim text.starts_with(old text)

  torque = if shown.torque is some(amount) { "{amount} Nm" } else { "-" }
  angle = "{shown.angle} deg"
  text.add(
    "{shown.time}  {shown.outcome.name.pad_end(6)}  {torque.pad_start(10)}  {angle.pad_start(12)}"
  )
  if shown.outcome is :reject { text.add("  {rejection_state(is_open)}") }
  text.add("\n")
}

// Returns the name of each screw that's still rejected, one to a line.
pub fn rejected(held: Histories) -> Text { held.rejected().map(screw => "{screw}\n").join("") }

data ExportRow { screw: Str, rundown: Rundown, is_open: Bool, verdict: Verdict }

// Returns the shift's rundowns as CSV, by time. The last two columns say how things stand now, so
// they take in what happened in other shifts.
pub fn export(held: Histories, shift: Shift) -> Text {
  screws = held.screws()
  var rows = List<ExportRow>()
  for screw in screws {
    in_shift = held.during(screw, shift)
    if in_shift.is_empty() { continue }
    rework = verdict.reworked_at(held.rundowns(screw))
    current = held.verdict(screw)
    for each in in_shift {
      is_open = verdict.is_open_rejection(each, rework)
      rows.push(ExportRow { screw, rundown: each, is_open, verdict: current })
    }
  }

  rows.sort_by(row => (row.rundown.time, row.screw, row.rundown.sort_key()))

  var sheet = csv.Writer.for_people(',', line_ending: :lf)
  sheet.write_row(["screw", "time", "result", "torque", "angle", "rejection", "verdict"])
  for row in rows { sheet.write_row(row.cells()) }
  sheet.take_text()
}

fn ExportRow.cells(self) -> List<Text> {
  torque = if @rundown.torque is some(amount) { "{amount}" } else { "" }
  state = if @rundown.outcome is :reject { rejection_state(@is_open) } else { "" }
  [@screw, "{@rundown.time}", "{@rundown.outcome}", torque, "{@rundown.angle}", state, "{@verdict}"]
}

fn rejection_state(is_open: Bool) -> Str {
  if is_open { "open" } else { "superseded" }
}

// A total may not fit in an Angle, so it can't be printed as one.
fn degrees(hundredths: i128) -> Text {
  claim result == fixed_point_text(hundredths, 2)

  sign = if hundredths < 0 { "-" } else { "" }
  "{sign}{(hundredths / 100).abs()}.{Int(hundredths % 100).abs().zero_pad(2)}"
}

test "a total prints as an angle does" (angle: rundown.Angle) {
  expect degrees(angle.units) == "{angle}"
}

expect degrees(-5) == "-0.05"
expect degrees(i128(Int.max_value()) * 2) == "184467440737095516.14"
