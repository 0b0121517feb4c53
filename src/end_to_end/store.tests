// Finding a store, making one, and refusing one that's damaged.
import server/scenarios { CommandResult, read_file, read_file_bytes, run_command, write_file }
import ../main {
  assembled, export_all, header, new_store_notice, output, store_files, with_empty_store,
  with_no_store, with_units, write_plan,
}

test "writing to a new store is pointed out, in case its name was mistyped" with scenarios {
  with_no_store(() => {
    expect run_command("ingest store early") == CommandResult {
      stdout: "acknowledged 1.csv: 3 new, 0 already held\n",
      stderr: new_store_notice,
    }
  })
}

test "a store that a crash left half made is finished, and pointed out as new" with scenarios {
  with_no_store(() => {
    write_file("store/tally", "0\n")
    for number in 0..each(0..=2) { write_file("store/rundowns.{number}", "") }
    expect run_command("ingest store idle") == CommandResult { stderr: new_store_notice }
    expect output("rejected store") == ""
  })
}

test "a release doesn't make a store" with scenarios {
  with_no_store(() => {
    write_plan()
    expect run_command("release store plan.csv V1")
      == CommandResult { exit_code: 2, stderr: "rundown: \"store/\": no such file or folder\n" }

    // Nor does it finish one that a crash left half made.
    write_file("store/readme", "")
    made = each(0..=3)
    if made > 0 { write_file("store/tally", "0\n") }
    for number in 1..made { write_file("store/rundowns.{number - 1}", "") }

    found = store_files()
    expect run_command("release store plan.csv V1")
      == CommandResult { exit_code: 2, stderr: "rundown: there's no store in that folder\n" }
    expect store_files() == found
  })
}

test "a mistyped store isn't taken for one with no rejections" with scenarios {
  with_empty_store(() => {
    expect output("rejected store") == ""
    expect run_command("rejected stor")
      == CommandResult { exit_code: 2, stderr: "rundown: \"stor/\": no such file or folder\n" }
    expect run_command("rejected early")
      == CommandResult { exit_code: 2, stderr: "rundown: there's no store in that folder\n" }
  })
}

test "a mistyped store isn't taken for one with no recalls" with scenarios {
  with_empty_store(() => {
    expect run_command("units stor")
      == CommandResult { exit_code: 2, stderr: "rundown: \"stor/\": no such file or folder\n" }
    expect run_command("units early")
      == CommandResult { exit_code: 2, stderr: "rundown: there's no store in that folder\n" }
  })
}

test "every command finds the store, however its path is spelled" with scenarios {
  store = each("", "./") + "store" + each("", "/", "/.", "/./", "//.", "/./.")
  with_no_store(() => {
    write_file("in/1.csv", assembled)
    write_plan()
    expect run_command("ingest {store} in").stdout == "acknowledged 1.csv: 20 new, 0 already held\n"
    expect output("release {store} plan.csv V1") == "V1: released\n"
    for report in ["history store V1/hinge", "rejected store", export_all, "units store"] {
      expect output(report.replace("store", store)) == output(report)
    }

    expect output("units store").starts_with("V1: released\n")
  })
}

const no_tally = "rundown: the journal is damaged: its tally is missing\n"

test "a copy with only empty files isn't taken for a store with no rejections" with scenarios {
  with_empty_store(() => {
    for name in ["rundowns.0", "rundowns.1"] { write_file("copy/{name}", "") }
    expect run_command("rejected copy") == CommandResult { exit_code: 2, stderr: no_tally }
  })
}

test "a damaged store is reported, and gives no verdicts" with scenarios {
  with_empty_store(() => {
    _ = output("ingest store early")
    _ = output("ingest store late")
    var saved = read_file_bytes("store/rundowns.0") else panic("the log starts in this file")
    saved[100] ^= 1
    write_file("store/rundowns.0", saved)

    ran = run_command(each("rejected store", "ingest store early"))
    expect ran.exit_code == 2 and ran.stdout == "" and ran.stderr.contains("the journal is damaged")
  })
}

test "a store that has lost its tally and a file of its log is left as it was" with scenarios {
  with_empty_store(() => {
    _ = output("ingest store early")
    for name in ["tally", "rundowns.1"] { scenarios.remove_file("store/{name}") }
    if each(false, true) { write_file("store/rundowns.0", "") }
    found = read_file_bytes("store/rundowns.0")

    ran = run_command(each("ingest store late", "history store A", "rejected store", export_all))
    expect read_file("store/tally") is none and read_file("store/rundowns.1") is none
    expect read_file_bytes("store/rundowns.0") == found
    expect ran == CommandResult { exit_code: 2, stderr: no_tally }
  })
}

fn cut_last_record() {
  saved = read_file_bytes("store/rundowns.0") else panic("the log starts in this file")
  end = saved.find_last_where(byte => byte != 0) else panic("it has records")
  write_file("store/rundowns.0", saved[..end - 30])
}

test "a store that has lost its last rejection doesn't pass the screw" with scenarios {
  with_empty_store(() => {
    for row in ["A,2027-01-07T06:00:00Z,pass,1,2", "A,2027-01-07T06:01:00Z,reject,1,2"] {
      write_file("in/1.csv", "{header}{row}\n")
      _ = output("ingest store in")
    }

    cut_last_record()
    ran = run_command(each("history store A", "rejected store", export_all, "ingest store in"))
    expect ran.exit_code == 2 and ran.stdout == ""
    expect ran.stderr.ends_with("rundown: the journal is damaged: it has 1 of its 2 rundowns\n")

    // README.md gives this way to carry on with what's left.
    write_file("store/tally", "0\n")
    expect output("history store A").starts_with("A: passed\n")
    expect run_command("ingest store in").stdout == "acknowledged 1.csv: 1 new, 0 already held\n"
    expect output("rejected store") == "A\n"
  })
}

test "a lost rejection is noticed even if the run that kept it stopped early" with scenarios {
  with_empty_store(() => {
    write_file("in/1.csv", "{header}A,2027-01-07T06:00:00Z,pass,1,2\n")
    write_file("in/2.csv", "{header}A,2027-01-07T06:01:00Z,reject,1,2\n")
    rows = List.filled_by(5000, number => "B{number},2027-01-07T06:02:00Z,pass,1,2\n")
    write_file("in/3.csv", header + rows.join(""))

    // The third batch doesn't fit.
    scenarios.main_host().edit_disk(disk => { disk.max_file_size = 100_000 })
    stopped = run_command("ingest store in")
    expect stopped.exit_code == 2 and stopped.stdout.count("acknowledged") == 2

    cut_last_record()
    expect run_command("history store A") == CommandResult {
      exit_code: 2,
      stderr: "rundown: the journal is damaged: it has 1 of its 2 rundowns\n",
    }
  })
}

test "a store that has lost a release is damaged until its loss is accepted" with scenarios {
  with_units(() => {
    _ = output("release store plan.csv V1 V3")
    cut_last_record()
    found = store_files()
    ran = run_command(
      each("units store", "release store plan.csv V3", "rejected store", "ingest store in")
    )
    expect ran == CommandResult {
      exit_code: 2,
      stderr: "rundown: the journal is damaged: it has 1 of its 2 releases\n",
    }

    expect store_files() == found

    // README.md gives this way to carry on with what's left.
    write_file("store/tally", "0\n")
    expect output("units store").starts_with("V1: released\n")
    expect output("units store").ends_with("V3: not released\n")
    expect run_command("release store plan.csv V3").stdout == "V3: released\n"
    expect read_file("store/tally") == "20 2\n"
  })
}
