// What `history`, `rejected` and `export` print.
import csv
import server/scenarios { CommandResult, run_command, start_command, write_file }
import ../main {
  export_all, export_header, header, output, set_clock, with_empty_store, with_units,
}

test "a loosening that arrives late clears the rejection before it" with scenarios {
  with_empty_store(() => {
    _ = output("ingest store early")
    expect output("rejected store") == "A\nB\n"
    expect output("history store A") == """
      A: rejected
      2027-01-07T06:00:00.000Z  reject    8.100 Nm     41.50 deg  open
      2027-01-07T06:02:00.000Z  pass     12.000 Nm     90.25 deg
      total angle: 131.75 deg

      """

    _ = output("ingest store late")
    expect output("rejected store") == "B\n"
    expect output("history store A") == """
      A: passed
      2027-01-07T06:00:00.000Z  reject    8.100 Nm     41.50 deg  superseded
      2027-01-07T06:01:00.000Z  loosen           -   -360.00 deg
      2027-01-07T06:02:00.000Z  pass     12.000 Nm     90.25 deg
      total angle: -228.25 deg

      """
  })
}

test "an unknown screw has no verdict" with scenarios {
  with_empty_store(() => {
    expect run_command("history store Z")
      == CommandResult { exit_code: 1, stderr: "rundown: there are no rundowns for Z\n" }
  })
}

test "a shift has its start but not its end, and today's verdicts" with scenarios {
  with_empty_store(() => {
    _ = output("ingest store late")
    _ = output("ingest store early")
    expect output("export store --from 2027-01-07T07:00:00+01:00 --to 2027-01-07T06:02:00Z") == """
      screw,time,result,torque,angle,rejection,verdict
      A,2027-01-07T06:00:00.000Z,reject,8.100,41.50,superseded,passed
      "A","2027-01-07T06:01:00.000Z","loosen","","-360.00","","passed"
      B,2027-01-07T06:01:00.000Z,reject,7.900,38.00,open,rejected

      """
    expect output("export store --from 2028-01-01T00:00:00Z --to 2028-01-02T00:00:00Z")
      == export_header
  })
}

test "a shift can't end before it starts" with scenarios {
  with_empty_store(() => {
    ran = run_command("export store --from 2027-01-07T22:00:00Z --to 2027-01-07T06:00:00Z")
    expect ran.exit_code == 2 and ran.stderr.contains("--from has to be before --to")
  })
}

test "a screw's name can't run as a formula in a spreadsheet" with scenarios {
  with_empty_store(() => {
    write_file("in/1.csv", "{header}=1+1,2027-01-07T06:00:00Z,pass,1,2\n")
    _ = output("ingest store in")
    expect output(export_all).lines()[1].contains("'=1+1")
  })
}

test "names that are nearly alike are different screws in every report" with scenarios {
  // They're in order, and every other one is rejected.
  names = ["007", "7", "A-1", "A_1", "a 1", "a-1", "a.1", "a1", "a_1", "é"]
  with_empty_store(() => {
    var batch = Text(header), rejected = "", export = Text(export_header)
    for at, name in names {
      (result, ending) = if at % 2 == 0 { ("reject", "open,rejected") } else { ("pass", ",passed") }
      batch.insert(header.size, "{name},2027-01-07T06:00:00Z,{result},1,2\n")
      export.add("{name},2027-01-07T06:00:00.000Z,{result},1.000,2.00,{ending}\n")
      if at % 2 == 0 { rejected.add("{name}\n") }
    }

    write_file("in/1.csv", batch)
    _ = output("ingest store in")
    expect output("rejected store") == rejected
    expect csv.rows(output(export_all), ',') == csv.rows(export, ',')
    for at, name in names {
      verdict = if at % 2 == 0 { "rejected" } else { "passed" }
      lines = output("history store '{name}'").lines().map(line => Text(line))
      expect lines[0] == "{name}: {verdict}" and lines.size == 3
    }
  })
}

test "a microsecond separates rundowns, and shifts" with scenarios {
  with_empty_store(() => {
    write_file(
      "in/1.csv",
      """
        screw,time,result,torque,angle
        A,2027-01-07T06:00:00.000003Z,pass,1,2
        A,2027-01-07T06:00:00.000002Z,loosen,0,-2
        A,2027-01-07T06:00:00.000001Z,reject,1,2

        """,
    )
    _ = output("ingest store in")
    expect output("history store A") == """
      A: passed
      2027-01-07T06:00:00.000001Z  reject    1.000 Nm      2.00 deg  superseded
      2027-01-07T06:00:00.000002Z  loosen    0.000 Nm     -2.00 deg
      2027-01-07T06:00:00.000003Z  pass      1.000 Nm      2.00 deg
      total angle: 2.00 deg

      """
    expect output(
      "export store --from 2027-01-07T06:00:00.000001Z --to 2027-01-07T06:00:00.000002Z"
    ) == "{export_header}A,2027-01-07T06:00:00.000001Z,reject,1.000,2.00,superseded,passed\n"
  })
}

test "a store's rundowns are reported alike whatever the clock says" with scenarios {
  with_empty_store(() => {
    _ = output("ingest store early")
    _ = output("ingest store late")
    report = each("history store A", "rejected store", export_all)
    expected = output(report)

    set_clock(each("2001-01-01T00:00:00Z", "2027-01-07T05:50:30Z", "2099-01-01T00:00:00Z"))
    expect output(report) == expected
    expect output("ingest store idle") == ""
    expect output(report) == expected
  })
}

test "releases change no other report" with scenarios {
  with_units(() => {
    report = each("history store V1/hinge", "history store V10/hinge", "rejected store", export_all)
    expected = run_command(report)
    expect run_command("release store plan.csv V1 V10 V3 V9").exit_code == 1
    expect run_command(report) == expected
  })
}

test "a reader that goes away ends the tool quietly" with scenarios {
  with_empty_store(() => {
    process = start_command(export_all)
    process.close_output()
    expect process.wait_for_exit(1m) == 141 and process.stderr() == ""
  })
}
