// One shift's awkward batches, and what each command then answers.
import server/scenarios { CommandResult, run_command, write_file }
import ../main { header, output, plan_header, store_files, with_empty_store }

// Its columns and rows are out of order, and some of its times tie.
const first_batch = """
  angle,tool,torque,result,time,screw
  0,7,,loosen,2025-03-04T06:02:00.000001Z,V1/a
  90.25,7,12,pass,2025-03-04T06:02:00.000001Z,V1/a
  -360,7,,loosen,2025-03-04T06:01:00Z,V1/a
  41.5,7,8.1,reject,2025-03-04T06:00:00Z,V1/a
  -360,7,,loosen,2025-03-04T06:10:00Z,V2/a
  40,7,8,reject,2025-03-04T06:10:00Z,V2/a
  90,7,12,pass,2025-03-04T06:11:00Z,V2/a

  """

// Its first row repeats a rundown of the first batch, in other words.
const second_batch = """
  screw,time,result,torque,angle
  V1/a,2025-03-04T07:00:00+01:00,reject,8.100,41.50
  V3/a,2025-03-04T06:20:00Z,pass,12,90
  V3/tow,2025-03-04T06:21:00Z,pass,79.999,90
  -V4/a,2025-03-04T06:30:00Z,pass,13,90
  V5/a,2025-03-04T06:40:00Z,pass,11,90
  V5/tow,2025-03-04T06:41:00Z,pass,85,90
  V5/tow,2025-03-04T06:42:00Z,loosen,,-720
  =1+1,2025-03-04T06:11:00Z,reject,7.9,38

  """

// It would reject V1/a, but is only ever in a file that isn't kept.
const stray_rejection = "{header}V1/a,2025-03-04T06:50:00Z,reject,8,40\n"

fn with_one_shift(scene: fn()) {
  with_empty_store(() => {
    write_file("inbox/1.CSV", first_batch.replace("\n", "\r\n"))
    write_file("inbox/2.csv", second_batch)
    for ignored in ["inbox/.3.csv", "inbox/4.csv.tmp", "inbox/old/5.csv"] {
      write_file(ignored, stray_rejection)
    }

    expect output("ingest store inbox")
      == "acknowledged 1.CSV: 7 new, 0 already held\nacknowledged 2.csv: 7 new, 1 already held\n"
    scene()
  })
}

test "a batch that's cut short adds nothing to the shift" with scenarios {
  with_one_shift(() => {
    found = store_files()
    write_file("cut/6.csv", "{stray_rejection}V6/a,2025-03-04T06:51:00Z,pass,12,9")
    ran = run_command("ingest store cut")
    expect ran.exit_code == 1 and ran.stdout == "" and ran.stderr.contains("6.csv")
    expect run_command("history store V6/a")
      == CommandResult { exit_code: 1, stderr: "rundown: there are no rundowns for V6/a\n" }
    expect store_files() == found
  })
}

test "the shift's reworked screw has passed, and two others are rejected" with scenarios {
  with_one_shift(() => {
    expect output("history store V1/a") == """
      V1/a: passed
      2025-03-04T06:00:00.000Z  reject    8.100 Nm     41.50 deg  superseded
      2025-03-04T06:01:00.000Z  loosen           -   -360.00 deg
      2025-03-04T06:02:00.000001Z  pass     12.000 Nm     90.25 deg
      2025-03-04T06:02:00.000001Z  loosen           -      0.00 deg
      total angle: -228.25 deg

      """
    expect output("rejected store") == "=1+1\nV2/a\n"
  })
}

test "part of the shift is exported, unless that part is empty" with scenarios {
  with_one_shift(() => {
    expect output("export store --from 2025-03-04T07:10:00+01:00 --to 2025-03-04T06:20:00Z") == """
      screw,time,result,torque,angle,rejection,verdict
      V2/a,2025-03-04T06:10:00.000Z,reject,8.000,40.00,open,rejected
      "V2/a","2025-03-04T06:10:00.000Z","loosen","","-360.00","","rejected"
      "'=1+1","2025-03-04T06:11:00.000Z","reject","7.900","38.00","open","rejected"
      V2/a,2025-03-04T06:11:00.000Z,pass,12.000,90.00,,rejected

      """
    ran = run_command("export store --from 2025-03-04T07:00:00+01:00 --to 2025-03-04T06:00:00Z")
    expect ran.exit_code == 2 and ran.stdout == "" and ran.stderr.contains("before")
  })
}

test "the shift's units are released or held, even one whose name begins with a dash"
    with scenarios {
  with_one_shift(() => {
    write_file("plan.csv", "{plan_header}a,11,13\ntow,80,90\n")
    answers = """
      V1: released
      V3: held
        V3/tow: torque 79.999 Nm
      -V4: released
      V5: held
        V5/tow: loose

      """
    expect run_command("release store plan.csv --without tow -- V1 V3 -V4 V5")
      == CommandResult { exit_code: 1, stdout: answers }
  })
}
