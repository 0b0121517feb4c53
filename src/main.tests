// What the tests in end_to_end/ share. They run the real main on a simulated machine.
import server/scenarios { CommandResult, read_file_bytes, run_command, write_file }

pub const header = "screw,time,result,torque,angle\n"
pub const export_header = "screw,time,result,torque,angle,rejection,verdict\n"
pub const plan_header = "position,min_torque,max_torque\n"
pub const export_all = "export store --from 0000-01-01T00:00:00Z --to 9999-01-01T00:00:00Z"

pub const new_store_notice =
  "journal: rundowns wasn't in store, so a new empty one was created there\n"

pub const line_break = "a cell has a line break in it, which a stray quote can cause"

pub const bad_name =
  "has to have a name, with no hidden characters and no space around it or beside a /"

pub const early = """
  screw,time,result,torque,angle
  A,2027-01-07T06:00:00Z,reject,8.1,41.5
  A,2027-01-07T06:02:00Z,pass,12,90.25
  B,2027-01-07T06:01:00Z,reject,7.9,38

  """

// It has the loosening that belongs between A's two tightenings, and repeats B's rundown.
pub const late = """
  screw,time,result,torque,angle
  A,2027-01-07T06:01:00Z,loosen,,-360
  B,2027-01-07T07:01:00+01:00,reject,7.900,38.00
  C,2027-01-07T14:00:00Z,pass,12.1,88

  """

// Under plan.csv, V1, V1-b and V3 have no faults.
pub const assembled = """
  screw,time,result,torque,angle
  V1/door/1,2025-03-04T06:10:00Z,pass,11,90
  V1/hinge,2025-03-04T06:11:00Z,pass,25,90
  V1/extra,2025-03-04T06:12:00Z,pass,99,90
  V10/door/1,2025-03-04T06:20:00Z,pass,12,90
  V10/door/1,2025-03-04T06:21:00Z,loosen,,-360
  V10/extra,2025-03-04T06:22:00Z,reject,3,20
  V2/door/1,2025-03-04T06:30:00Z,pass,14.2,120
  V2/door/1,2025-03-04T06:31:00Z,pass,13.5,5
  V2/door/1,2025-03-04T06:32:00Z,pass,12,5
  V2/hinge,2025-03-04T06:33:00Z,pass,22,90
  V3/door/1,2025-03-04T06:40:00Z,pass,14.2,120
  V3/door/1,2025-03-04T06:41:00Z,loosen,,-360
  V3/door/1,2025-03-04T06:42:00Z,pass,13,90
  V3/hinge,2025-03-04T06:43:00Z,reject,8,40
  V3/hinge,2025-03-04T06:44:00Z,loosen,,-360
  V3/hinge,2025-03-04T06:45:00Z,pass,22,90
  V1-b/door/1,2025-03-04T06:50:00Z,pass,12,90
  V1-b/hinge,2025-03-04T06:51:00Z,pass,22,90
  V1,2025-03-04T06:55:00Z,reject,8,40
  /hinge,2025-03-04T06:56:00Z,reject,8,40

  """

// Each row gives a fault to one of those three units.
pub const after_shipping = """
  screw,time,result,torque,angle
  V1/hinge,2025-03-04T06:09:00Z,reject,8,40
  V3/door/1,2025-03-04T07:00:00Z,pass,13.001,2
  V1-b/hinge,2025-03-04T07:01:00Z,loosen,,-360

  """

// It allows more than plan.csv does for the door, and less for the hinge.
pub const deviation = "max_torque,note,position,min_torque\n15,deviation,door/1,11\n24,,hinge,22\n"

// V3 and V4 have tow bars, and V2 lacks its hinge.
const some_with_tow_bars = """
  screw,time,result,torque,angle
  V1/door/1,2025-03-04T06:00:00Z,pass,12,90
  V1/hinge,2025-03-04T06:01:00Z,pass,22,90
  V2/door/1,2025-03-04T06:10:00Z,pass,12,90
  V3/door/1,2025-03-04T06:20:00Z,pass,12,90
  V3/hinge,2025-03-04T06:21:00Z,pass,22,90
  V3/tow/1,2025-03-04T06:22:00Z,pass,85,90
  V3/tow/2,2025-03-04T06:23:00Z,pass,85,90
  V4/door/1,2025-03-04T06:30:00Z,pass,12,90
  V4/hinge,2025-03-04T06:31:00Z,pass,22,90
  V4/tow/1,2025-03-04T06:32:00Z,pass,85,90
  V4/tow/2,2025-03-04T06:33:00Z,pass,85,90
  V5/door/1,2025-03-04T06:40:00Z,pass,12,90
  V5/hinge,2025-03-04T06:41:00Z,pass,22,90

  """

pub const no_tow_bar = "--without tow/1 --without tow/2"

// Runs the scene on a machine with three inboxes: early, late and idle. The last has no batches.
pub fn with_no_store(scene: fn()) {
  files: [(Str, [u8])] = [("early/1.csv", early), ("late/2.csv", late), ("idle/readme", "")]
  scenarios.run(main, autostart: false, files: files, scene)
}

// Runs the scene once `ingest` has made a store with nothing in it, in the folder "store".
pub fn with_empty_store(scene: fn()) {
  with_no_store(() => {
    expect run_command("ingest store idle") == CommandResult { stderr: new_store_notice }
    scene()
  })
}

pub fn write_plan() {
  write_file("plan.csv", "{plan_header}hinge,20,25\ndoor/1,11,13\n")
}

// Runs the scene with `assembled` in the store, and a plan in plan.csv.
pub fn with_units(scene: fn()) {
  with_empty_store(() => {
    write_file("in/1.csv", assembled)
    expect output("ingest store in") == "acknowledged 1.csv: 20 new, 0 already held\n"
    write_plan()
    scene()
  })
}

// Runs the scene with `some_with_tow_bars` in the store, and a plan for a tow bar in plan.csv.
pub fn with_tow_bars(scene: fn()) {
  with_empty_store(() => {
    write_file("in/1.csv", some_with_tow_bars)
    expect output("ingest store in") == "acknowledged 1.csv: 13 new, 0 already held\n"
    write_file("plan.csv", "{plan_header}door/1,11,13\nhinge,20,25\ntow/1,80,90\ntow/2,80,90\n")
    scene()
  })
}

// Returns the output of a command that has to succeed without a complaint.
pub fn output(arguments: Str) -> Text {
  ran = run_command(arguments)
  expect ran.exit_code == 0 and ran.stderr == ""
  ran.stdout
}

// Adds one new rundown to the store.
pub fn ingest_row(row: Str) {
  write_file("late/2.csv", "{header}{row}\n")
  expect output("ingest store late") == "acknowledged 2.csv: 1 new, 0 already held\n"
}

// Sets the station's clock, which then runs on from there.
pub fn set_clock(stamp: Str) {
  wanted = time.parse(stamp) else panic("it's a time")
  scenarios.move_clock(wanted - Moment.from_ms(scenarios.checkpoint().at))
}

// Returns what's in the store's files, to show that a command left them as they were.
pub fn store_files() -> List<List<u8>?> {
  ["tally", "rundowns.0", "rundowns.1"].map(name => read_file_bytes("store/{name}"))
}
