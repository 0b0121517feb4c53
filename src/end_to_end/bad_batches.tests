// The batches that `ingest` refuses: for a bad row or header, a name, a stray quote or a time.
import io
import server/scenarios { CommandResult, run_command, start_command, write_file }
import ../main {
  bad_name, early, export_all, export_header, header, line_break, output, set_clock,
  with_empty_store,
}

fn write_lines(path: Str, lines: [Str]) { write_file(path, lines.join("\n") + "\n") }

test "a bad batch is abandoned whole, and doesn't hold up the next" with scenarios {
  with_empty_store(() => {
    write_file("early/0.csv", "{early}C,2027-01-07T06:00:00Z,maybe,1,2\n")
    expect run_command("ingest store early") == CommandResult {
      exit_code: 1,
      stdout: "acknowledged 1.csv: 3 new, 0 already held\n",
      stderr: "rundown: 0.csv was refused: line 5: the result has to be pass, reject or loosen\n",
    }
  })
}

test "ignored columns may share a name, but the five that are used may not" with scenarios {
  with_empty_store(() => {
    write_file(
      "in/1.csv",
      "screw,time,result,torque,unit,angle,unit\ndoor-1,2025-03-04T06:00:00Z,reject,8.1,Nm,41.5,deg\n",
    )
    write_file(
      "in/2.csv",
      "screw,time,result,torque,angle,angle\ndoor-2,2025-03-04T06:00:30Z,reject,7.9,38,39\n",
    )
    expect run_command("ingest store in") == CommandResult {
      exit_code: 1,
      stdout: "acknowledged 1.csv: 1 new, 0 already held\n",
      stderr: "rundown: 2.csv was refused: line 1: two columns have the same name\n",
    }

    expect output("history store door-1") == """
      door-1: rejected
      2025-03-04T06:00:00.000Z  reject    8.100 Nm     41.50 deg  open
      total angle: 41.50 deg

      """
  })
}

test "a rejection can't hide under a name that has an invisible character" with scenarios {
  with_empty_store(() => {
    // A byte-order mark lands in a name when two files are joined.
    name = each("\u{feff}A", "A\u{200b}", "A \u{200b}")
    write_file("in/1.csv", "{header}{name},2027-01-07T06:01:00Z,reject,1,2\n")
    ran = run_command("ingest store in")
    expect ran.exit_code == 1 and ran.stdout == ""
    expect ran.stderr.starts_with(
      "rundown: 1.csv was refused: line 2: the screw has to have a name"
    )
  })
}

test "a space beside a slash can't hide a bad screw from its unit" with scenarios {
  with_empty_store(() => {
    row = each("V1 /a,2025-03-04T06:01:00Z,reject,8,40", "V2/ a,2025-03-04T06:01:00Z,pass,99,90")
    write_file("in/1.csv", "{header}{row}\n")
    ran = run_command("ingest store in")
    expect ran.exit_code == 1 and ran.stdout == ""
    expect ran.stderr.starts_with(
      "rundown: 1.csv was refused: line 2: the screw has to have a name"
    )
  })
}

test "a space beside a slash refuses all of its batch, and the message gives its line"
    with scenarios {
  with_empty_store(() => {
    write_lines("spaces/1.csv", [
      header.trim(),
      "V7/a,2025-03-04T06:10:00Z,pass,12,90",
      "V7/b,2025-03-04T06:11:00Z,pass,12,90",
      "V1 /a,2025-03-04T06:12:00Z,reject,8,40",
    ])
    write_file("spaces/2.csv", "{header}V2/ a,2025-03-04T06:13:00Z,pass,99,90\n")
    write_file("spaces/3.csv", "{header}V8/door\u{a0}/1,2025-03-04T06:14:00Z,pass,12,90\n")
    refusals = [(1, 4), (2, 2), (3, 2)].map(((file, line)) => {
      "rundown: {file}.csv was refused: line {line}: the screw {bad_name}\n"
    })

    expect run_command("ingest store spaces")
      == CommandResult { exit_code: 1, stderr: refusals.join("") }
    expect output("units store") == ""
  })
}

test "two stray quotes can't hide a rejection" with scenarios {
  with_empty_store(() => {
    write_file(
      "in/1.csv",
      """
        screw,time,result,torque,angle,note
        V1/a,2025-03-04T06:00:00Z,pass,12,90,"long bit
        V1/a,2025-03-04T06:01:00Z,reject,8,40,
        V2/a,2025-03-04T06:02:00Z,pass,12,90,socket 1/2"

        """,
    )
    expect run_command("ingest store in") == CommandResult {
      exit_code: 1,
      stderr: "rundown: 1.csv was refused: line 2: {line_break}\n",
    }

    expect output(export_all) == export_header
  })
}

const noted_header = "screw,time,result,torque,angle,note"

test "a batch with stray quotes is refused until they're mended" with scenarios {
  with_empty_store(() => {
    write_lines("inbox/1.csv", [
      noted_header,
      `V1/a,2025-03-04T06:00:00Z,pass,12,90,"socket 1/2"", long"`,
      "V2/a,2025-03-04T06:01:00Z,pass,12,90,",
      "V2/rear door,2025-03-04T06:02:00Z,pass,22,90,left / right",
    ])
    write_lines("inbox/2.csv", [
      noted_header,
      "V3/a,2025-03-04T06:03:00Z,pass,12,90,",
      `V4/a,2025-03-04T06:04:00Z,pass,12,90,"long bit`,
      "V1/a,2025-03-04T06:05:00Z,reject,8,40,",
      `V5/a,2025-03-04T06:06:00Z,pass,12,90,socket 1/2"`,
    ])
    write_lines("inbox/3.csv", [
      `screw,time,result,torque,angle,"note`,
      `V1/a,2025-03-04T06:05:00Z,reject,8,40,socket 1/2"`,
      "V6/a,2025-03-04T06:07:00Z,pass,12,90,",
    ])
    expect run_command("ingest store inbox") == CommandResult {
      exit_code: 1,
      stdout: "acknowledged 1.csv: 3 new, 0 already held\n",
      stderr: "rundown: 2.csv was refused: line 3: {line_break}\n"
        + "rundown: 3.csv was refused: line 1: {line_break}\n",
    }

    expect output("units store") == "V1: not released\nV2: not released\n"

    write_lines("mended/2.csv", [
      noted_header,
      "V3/a,2025-03-04T06:03:00Z,pass,12,90,",
      `V4/a,2025-03-04T06:04:00Z,pass,12,90,"""long bit"`,
      "V1/a,2025-03-04T06:05:00Z,reject,8,40,",
      `V5/a,2025-03-04T06:06:00Z,pass,12,90,"socket 1/2"""`,
    ])
    expect output("ingest store mended") == "acknowledged 2.csv: 4 new, 0 already held\n"
    expect output("rejected store") == "V1/a\n"
  })
}

const future_time = "the time is more than ten minutes in the future, by the station's clock"

test "a wrong clock can't pass a rejected screw" with scenarios {
  with_empty_store(() => {
    write_file(
      "in/1.csv",
      """
        screw,time,result,torque,angle
        door-2,2025-03-04T06:00:00Z,reject,7.9,38
        door-1,2099-01-07T06:00:00Z,loosen,,-360
        door-1,2099-01-07T06:01:00Z,pass,12,90

        """,
    )
    write_file("in/2.csv", "{header}door-1,2025-03-04T06:00:00Z,reject,8.1,41.5\n")
    ran = run_command("ingest store in")
    expect output("history store door-1").lines()[0] == "door-1: rejected"
    expect ran == CommandResult {
      exit_code: 1,
      stdout: "acknowledged 2.csv: 1 new, 0 already held\n",
      stderr: "rundown: 1.csv was refused: line 3: {future_time}\n",
    }

    expect output(export_all)
      == "{export_header}door-1,2025-03-04T06:00:00.000Z,reject,8.100,41.50,open,rejected\n"
  })
}

test "a batch that was refused is accepted once its times have come" with scenarios {
  with_empty_store(() => {
    set_clock("2027-01-07T13:49:59Z")
    expect run_command("ingest store late") == CommandResult {
      exit_code: 1,
      stderr: "rundown: 2.csv was refused: line 4: {future_time}\n",
    }

    scenarios.wait(1s)
    expect output("ingest store late") == "acknowledged 2.csv: 3 new, 0 already held\n"
  })
}

test "a batch is compared with the clock when it's read, and not when ingest starts"
    with scenarios {
  with_empty_store(() => {
    set_clock("2027-01-07T13:00:00Z")
    process = scenarios.main_host().run_function(() => {
      _lock = io.lock("store/")
      waiting = start_command("ingest store late")
      scenarios.wait(1s)
      set_clock("2027-01-07T14:00:00Z")
      waiting
    })

    expect process.wait_for_exit(1m) == 0
    expect process.stdout() == "acknowledged 2.csv: 3 new, 0 already held\n"
  })
}
