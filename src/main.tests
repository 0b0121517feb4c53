// What the tests in end_to_end/ share. They run the real main on a simulated machine.
import csv
import server/scenarios { CommandResult, read_file_bytes, run_command, write_file }

pub const header = "screw,time,result,torque,angle\n"
pub const export_header = "screw,time,result,torque,angle,rejection,verdict\n"
pub const plan_header = "position,min_torque,max_torque\n"
pub const export_all = "export store --from 0000-01-01T00:00:00Z --to 9999-01-01T00:00:00Z"

pub const new_store_notice =
  "journal: rundowns wasn't in store, so a new empty one was created there\n"

pub const line_break = "a cell has a line break in it, which a stray quote can cause"

pub const early = """
  screw,time,result,torque,angle
  A,2027-01-07T06:00:00Z,reject,8.1,41.5
  A,2027-01-07T06:02:00Z,pass,12,90.25
  B,2027-01-07T06:01:00Z,reject,7.9,38

  """

// It has the loosening that belongs between A's two tightenings, and repeats B's rundown.
pub const late = """
  screw,time,result,torque,angle
  A,2027-01-07T06:01:00Z,loosen,,-360
  B,2027-01-07T07:01:00+01:00,reject,7.900,38.00
  C,2027-01-07T14:00:00Z,pass,12.1,88

  """

// Under plan.csv, V1, V1-b and V3 have no faults.
pub const assembled = """
  screw,time,result,torque,angle
  V1/door/1,2025-03-04T06:10:00Z,pass,11,90
  V1/hinge,2025-03-04T06:11:00Z,pass,25,90
  V1/extra,2025-03-04T06:12:00Z,pass,99,90
  V10/door/1,2025-03-04T06:20:00Z,pass,12,90
  V10/door/1,2025-03-04T06:21:00Z,loosen,,-360
  V10/extra,2025-03-04T06:22:00Z,reject,3,20
  V2/door/1,2025-03-04T06:30:00Z,pass,14.2,120
  V2/door/1,2025-03-04T06:31:00Z,pass,13.5,5
  V2/door/1,2025-03-04T06:32:00Z,pass,12,5
  V2/hinge,2025-03-04T06:33:00Z,pass,22,90
  V3/door/1,2025-03-04T06:40:00Z,pass,14.2,120
  V3/door/1,2025-03-04T06:41:00Z,loosen,,-360
  V3/door/1,2025-03-04T06:42:00Z,pass,13,90
  V3/hinge,2025-03-04T06:43:00Z,reject,8,40
  V3/hinge,2025-03-04T06:44:00Z,loosen,,-360
  V3/hinge,2025-03-04T06:45:00Z,pass,22,90
  V1-b/door/1,2025-03-04T06:50:00Z,pass,12,90
  V1-b/hinge,2025-03-04T06:51:00Z,pass,22,90
  V1,2025-03-04T06:55:00Z,reject,8,40
  /hinge,2025-03-04T06:56:00Z,reject,8,40

  """

// Each row gives a fault to one of those three units.
pub const after_shipping = """
  screw,time,result,torque,angle
  V1/hinge,2025-03-04T06:09:00Z,reject,8,40
  V3/door/1,2025-03-04T07:00:00Z,pass,13.001,2
  V1-b/hinge,2025-03-04T07:01:00Z,loosen,,-360

  """

// It allows more than plan.csv does for the door, and less for the hinge.
pub const deviation = "max_torque,note,position,min_torque\n15,deviation,door/1,11\n24,,hinge,22\n"

// V3 and V4 have tow bars, and V2 lacks its hinge.
const some_with_tow_bars = """
  screw,time,result,torque,angle
  V1/door/1,2025-03-04T06:00:00Z,pass,12,90
  V1/hinge,2025-03-04T06:01:00Z,pass,22,90
  V2/door/1,2025-03-04T06:10:00Z,pass,12,90
  V3/door/1,2025-03-04T06:20:00Z,pass,12,90
  V3/hinge,2025-03-04T06:21:00Z,pass,22,90
  V3/tow/1,2025-03-04T06:22:00Z,pass,85,90
  V3/tow/2,2025-03-04T06:23:00Z,pass,85,90
  V4/door/1,2025-03-04T06:30:00Z,pass,12,90
  V4/hinge,2025-03-04T06:31:00Z,pass,22,90
  V4/tow/1,2025-03-04T06:32:00Z,pass,85,90
  V4/tow/2,2025-03-04T06:33:00Z,pass,85,90
  V5/door/1,2025-03-04T06:40:00Z,pass,12,90
  V5/hinge,2025-03-04T06:41:00Z,pass,22,90

  """

pub const no_tow_bar = "--without tow/1 --without tow/2"

// Runs the scene on a machine with three inboxes: early, late and idle. The last has no batches.
pub fn with_no_store(scene: fn()) {
  files: [(Str, [u8])] = [("early/1.csv", early), ("late/2.csv", late), ("idle/readme", "")]
  scenarios.run(main, autostart: false, files: files, scene)
}

// Runs the scene once `ingest` has made a store with nothing in it, in the folder "store".
pub fn with_empty_store(scene: fn()) {
  with_no_store(() => {
    expect run_command("ingest store idle") == CommandResult { stderr: new_store_notice }
    scene()
  })
}

pub fn write_plan() {
  write_file("plan.csv", "{plan_header}hinge,20,25\ndoor/1,11,13\n")
}

// Runs the scene with `assembled` in the store, and a plan in plan.csv.
pub fn with_units(scene: fn()) {
  with_empty_store(() => {
    write_file("in/1.csv", assembled)
    expect output("ingest store in") == "acknowledged 1.csv: 20 new, 0 already held\n"
    write_plan()
    scene()
  })
}

// Runs the scene with `some_with_tow_bars` in the store, and a plan for a tow bar in plan.csv.
pub fn with_tow_bars(scene: fn()) {
  with_empty_store(() => {
    write_file("in/1.csv", some_with_tow_bars)
    expect output("ingest store in") == "acknowledged 1.csv: 13 new, 0 already held\n"
    write_file("plan.csv", "{plan_header}door/1,11,13\nhinge,20,25\ntow/1,80,90\ntow/2,80,90\n")
    scene()
  })
}

// Returns the output of a command that has to succeed without a complaint.
pub fn output(arguments: Str) -> Text {
  ran = run_command(arguments)
  expect ran.exit_code == 0 and ran.stderr == ""
  ran.stdout
}

// Adds one new rundown to the store.
pub fn ingest_row(row: Str) {
  write_file("late/2.csv", "{header}{row}\n")
  expect output("ingest store late") == "acknowledged 2.csv: 1 new, 0 already held\n"
}

// Sets the station's clock, which then runs on from there.
pub fn set_clock(stamp: Str) {
  wanted = time.parse(stamp) else panic("it's a time")
  scenarios.move_clock(wanted - Moment.from_ms(scenarios.checkpoint().at))
}

// Returns what's in the store's files, to show that a command left them as they were.
pub fn store_files() -> List<List<u8>?> {
  ["tally", "rundowns.0", "rundowns.1"].map(name => read_file_bytes("store/{name}"))
}

// There are few screws and times, so that repeats and ties are common. The turns are listed in the
// order that NOTES.md gives to a tie.
table Turn    | result: Str | torque: Str | angle: Str | hundredths: Int {
  back_pass   | "pass"      | "11.000"    | "-0.50"    | -50
  pass        | "pass"      | "9.000"     | "90.00"    | 9000
  hard_pass   | "pass"      | "10.000"    | "90.00"    | 9000
  reject      | "reject"    | "1.000"     | "-0.50"    | -50
  bare_loosen | "loosen"    | ""          | "-0.01"    | -1
  loosen      | "loosen"    | "-1.000"    | "-0.01"    | -1
  slip        | "loosen"    | "1.000"     | "0.00"     | 0
  wrong_way   | "loosen"    | ""          | "7.25"     | 725
}

type Name = a | b
type Second = Int where 0 <= it <= 5
data Sent { screw: Name, second: Second, turn: Turn }

fn Sent.time(self) -> Text { "2027-01-07T06:00:0{@second}.000Z" }

fn Sent.line(self) -> Text {
  "{@screw},{@time()},{@turn.result},{@turn.torque},{@turn.angle}"
}

fn Sent.backs_off(self) -> Bool { @turn is :bare_loosen | :loosen }

// The model is written from the words of SPEC.md and NOTES.md, and calls nothing of the program's.
fn model_is_open(sent: Sent, all: [Sent]) -> Bool {
  own = all.filter(other => other.screw == sent.screw)
  sent.turn is :reject and not own.any(middle => own.any(last => {
    middle.backs_off()
      and last.turn.result != "loosen"
      and sent.second < middle.second < last.second
  }))
}

fn model_verdict(screw: Name, all: [Sent]) -> Str {
  own = all.filter(sent => sent.screw == screw)
  if own.any(sent => model_is_open(sent, all)) { return "rejected" }
  is_tight = own.any(sent => {
    sent.turn.result == "pass"
      and not own.any(other => other.backs_off() and other.second >= sent.second)
  })

  if is_tight { "passed" } else { "loose" }
}

fn model_state(sent: Sent, all: [Sent]) -> Str {
  if sent.turn is not :reject { return "" }
  if model_is_open(sent, all) { "open" } else { "superseded" }
}

fn model_row(sent: Sent, all: [Sent]) -> Text {
  "{sent.line()},{model_state(sent, all)},{model_verdict(sent.screw, all)}"
}

// Returns each rundown that could be sent, in the order of a report.
fn everything() -> List<Sent> {
  var all = List<Sent>()
  for second in 0..=5 {
    for screw in Name.all {
      for turn in Turn.all { all.push(Sent { screw, second, turn }) }
    }
  }

  all
}

// The examples above check how the columns line up, so this has one space between them.
fn model_history(screw: Name, all: [Sent]) -> List<Text> {
  own = all.filter(sent => sent.screw == screw)
  lines = own.map(sent => {
    torque = if sent.turn.torque.is_empty() { "-" } else { "{sent.turn.torque} Nm" }
    state = model_state(sent, all)
    Text("{sent.time()} {sent.turn.result} {torque} {sent.turn.angle} deg {state}".trim())
  })

  total = F64(own.sum(sent => sent.turn.hundredths)) / 100
  ["{screw}: {model_verdict(screw, all)}"] + lines + ["total angle: {total.to_fixed(2)} deg"]
}

fn check_reports(first: [Sent], second: [Sent]) {
  with_empty_store(() => {
    for batch in [first, second] {
      write_file("in/1.csv", header + batch.map(sent => "{sent.line()}\n").join(""))
      _ = output("ingest store in")
    }

    all = everything().filter(sent => first.has(sent) or second.has(sent))
    rows = csv.rows(output(export_all), ',')[1..].map(row => row.join(","))
    expect rows == all.map(sent => model_row(sent, all))

    var rejected = ""
    for screw in Name.all {
      if not all.any(sent => sent.screw == screw) { continue }
      lines = output("history store {screw}").lines().map(line => line.words().list().join(" "))
      expect lines == model_history(screw, all)
      if model_verdict(screw, all) == "rejected" { rejected.add("{screw}\n") }
    }

    expect output("rejected store") == rejected
  })
}

test "every report matches a plain model" (first: List<Sent>, second: List<Sent>) with scenarios {
  check_reports(first, second)
}

test "every tie is reported in one order, whichever came first" with scenarios {
  check_reports(if each(false, true) { everything().reversed() } else { everything() }, [])
}

// A screw of the model above is here a position in one of two units, which are in order of name.
table Body | unit: Str {
  plain    | "V"
  longer   | "V-1"
}

// A plan, and what the units were built without. Their passes have torques of 9, 10 and 11.
table Scheme | rows: Str           | without: Name? {
  wide_a     | "a,9,11\n"          | none
  tight_b    | "b,10,10\n"         | none
  both       | "b,9,10\na,10,11\n" | none
  no_a       | "b,9,10\na,10,11\n" | :a
  no_b       | "b,9,10\na,10,11\n" | :b
}

table model_limits(scheme: Scheme, screw: Name) -> (F64, F64)? {
  :wide_a                 | :a => (9, 11)
  :tight_b                | :b => (10, 10)
  :both or :no_a or :no_b | :a => (10, 11)
  :both or :no_a or :no_b | :b => (9, 10)
  _                       | _  => none
}

// Like the rest of the model, this is written from the ticket's words. `all` is in a history's
// order.
fn model_fault(screw: Name, scheme: Scheme, all: [Sent]) -> Text? {
  own = all.filter(sent => sent.screw == screw)
  limits = model_limits(scheme, screw)
  if own.is_empty() {
    return if limits is none or scheme.without == screw { none } else { "missing" }
  }

  if model_verdict(screw, all) != "passed" { return Text(model_verdict(screw, all)) }

  (lowest, highest) = try limits
  bad = try own.first_where(sent => {
    sent.turn.result == "pass"
      and not (sent.turn.torque.to_float() is some(torque) and lowest <= torque <= highest)
      and model_is_open(Sent { ..sent, turn: :reject }, all)
  })

  "torque {bad.turn.torque} Nm"
}

fn model_faults(body: Body, scheme: Scheme, sent: [(Body, Sent)]) -> Text {
  all = everything().filter(each => sent.has((body, each)))
  Name.all
    .filter_map(screw => "  {body.unit}/{screw}: {try model_fault(screw, scheme, all)}\n")
    .join("")
}

fn model_units(sent: [(Body, Sent)], kept: Map<Body, Scheme>) -> Text {
  Body.all
    .filter(body => sent.any(((other, _)) => other == body))
    .map(body => {
      scheme = kept.get(body) else return "{body.unit}: not released\n"
      faults = model_faults(body, scheme, sent)
      if faults.is_empty() { "{body.unit}: released\n" } else { "{body.unit}: recall\n{faults}" }
    })
    .join("")
}

// `refit` loosens a screw and tightens it again within every plan, so that releases are common.
type Step = send(Body, Sent) | refit(Body, Name, Second) | release(Scheme, Body, Body?)

// Steps that are drawn at random seldom get as far as a recall, unless they come after these.
fn shipping(scheme: Scheme) -> List<Step> {
  screws = Name.all.filter(screw => scheme.without != screw)
  fitted = Body.all.flat_map(body => screws.map(screw => Step.refit(body, screw, 0)))
  fitted + [Step.release(scheme, :plain, :longer)]
}

test "releases and recalls match a plain model" (shipped: Scheme?, later: List<Step>)
    with scenarios {
  steps = if shipped is some(scheme) { shipping(scheme) + later } else { later }
  with_empty_store(() => {
    var sent = List<(Body, Sent)>(), kept = Map<Body, Scheme>()
    for step in steps {
      match step {
        :send(body, rundown) => sent.push((body, rundown))
        :refit(body, screw, second) => {
          if second > 0 {
            sent.push((body, Sent { screw, second: second - 1, turn: :loosen }))
          }

          sent.push((body, Sent { screw, second, turn: :hard_pass }))
        }
        :release(scheme, first, next) =>
          check_release(scheme, [some(first), next].filter_map(body => body), sent, edit kept)
      }

      write_file(
        "in/1.csv",
        header + sent.map(((body, each)) => "{body.unit}/{each.line()}\n").join(""),
      )
      _ = output("ingest store in")
      expect output("units store") == model_units(sent, kept)
    }
  })
}

fn check_release(
  scheme: Scheme,
  bodies: [Body],
  sent: [(Body, Sent)],
  edit kept: Map<Body, Scheme>,
) {
  var stdout = "", exit_code = 0
  for body in bodies {
    faults = model_faults(body, scheme, sent)
    if faults.is_empty() {
      stdout.add("{body.unit}: released\n")
      kept[body] = scheme
    } else {
      stdout.add("{body.unit}: held\n{faults}")
      exit_code = 1
    }
  }

  write_file("plan.csv", plan_header + scheme.rows)
  option = if scheme.without is some(position) { "--without {position} " } else { "" }
  expect run_command("release store plan.csv {option}{bodies.map(body => body.unit).join(" ")}")
    == CommandResult { exit_code, stdout }
}
