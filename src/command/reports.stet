// What the engineers' commands print.
pub module

import csv
import rules/histories { Histories, Screw, Shift }
import rules/rundown { Rundown }
import rules/verdict { Verdict }

// Returns the screw's verdict and its rundowns by time, or none if it has never been reported.
pub fn history(held: Histories, screw: Screw) -> Text? {
  rundowns = held.rundowns(screw).sorted_by(each => each.sort_key())
  if rundowns.is_empty() { return none }

  rework = verdict.reworked_at(rundowns)
  var text = "{screw}: {held.verdict(screw)}\n"
  for each in rundowns {
    torque = if each.torque is some(amount) { "{amount} Nm" } else { "-" }
    angle = "{each.angle} deg"
    text.add(
      "{each.time}  {each.outcome.name.pad_end(6)}  {torque.pad_start(10)}  {angle.pad_start(12)}"
    )
    if each.outcome is :reject { text.add("  {rejection_state(each, rework)}") }
    text.add("\n")
  }

  text + "total angle: {degrees(rundown.total_angle(rundowns))} deg\n"
}

// Returns the name of each screw that's still rejected, one to a line.
pub fn rejected(held: Histories) -> Text { held.rejected().map(screw => "{screw}\n").join("") }

data ExportRow { screw: Str, rundown: Rundown, rework: Moment?, verdict: Verdict }

// Returns the shift's rundowns as CSV, by time. The last two columns say how things stand now, so
// they take in what happened in other shifts.
pub fn export(held: Histories, shift: Shift) -> Text {
  screws = held.screws()
  var rows = List<ExportRow>()
  for screw in screws {
    in_shift = held.during(screw, shift)
    if in_shift.is_empty() { continue }
    rework = verdict.reworked_at(held.rundowns(screw))
    current = held.verdict(screw)
    for each in in_shift {
      rows.push(ExportRow { screw, rundown: each, rework, verdict: current })
    }
  }

  rows.sort_by(row => (row.rundown.time, row.screw, row.rundown.sort_key()))

  var sheet = csv.Writer.for_people(',', line_ending: :lf)
  sheet.write_row(["screw", "time", "result", "torque", "angle", "rejection", "verdict"])
  for row in rows { sheet.write_row(row.cells()) }
  sheet.take_text()
}

fn ExportRow.cells(self) -> List<Text> {
  torque = if @rundown.torque is some(amount) { "{amount}" } else { "" }
  state = if @rundown.outcome is :reject { rejection_state(@rundown, @rework) } else { "" }
  [@screw, "{@rundown.time}", "{@rundown.outcome}", torque, "{@rundown.angle}", state, "{@verdict}"]
}

fn rejection_state(rejection: Rundown, rework: Moment?) -> Str {
  if verdict.is_open_rejection(rejection, rework) { "open" } else { "superseded" }
}

// A total may not fit in an Angle, so it can't be printed as one.
fn degrees(hundredths: i128) -> Text {
  sign = if hundredths < 0 { "-" } else { "" }
  "{sign}{(hundredths / 100).abs()}.{Int(hundredths % 100).abs().zero_pad(2)}"
}

test "a total prints as an angle does" (angle: rundown.Angle) {
  expect degrees(angle.units) == "{angle}"
}

expect degrees(-5) == "-0.05"
expect degrees(i128(Int.max_value()) * 2) == "184467440737095516.14"
