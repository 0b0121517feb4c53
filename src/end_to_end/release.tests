// What `release` answers and keeps, and what `units` then says.
import journal/batch { Batch }
import journal/journal
import rules/fault { Limits }
import rules/histories { Entry }
import rules/naming { Position, Screw }
import rules/rundown { Outcome, Rundown }
import rules/units
import server/scenarios { CommandResult, run_command, start_command, write_file }
import ../main {
  after_shipping, bad_name, deviation, header, ingest_row, line_break, no_tow_bar, output,
  plan_header, set_clock, store_files, with_empty_store, with_tow_bars, with_units,
}

test "each unit is released or held, in the order given" with scenarios {
  with_units(() => {
    answers = """
      V3: released
      V10: held
        V10/door/1: loose
        V10/extra: rejected
        V10/hinge: missing
      V1: released
      V2: held
        V2/door/1: torque 14.200 Nm
      V9: held
        V9/door/1: missing
        V9/hinge: missing
      V1-b: released

      """
    expect run_command("release store plan.csv V3 V10 V1 V2 V9 V1-b")
      == CommandResult { exit_code: 1, stdout: answers }
    expect output("release store plan.csv V1 V1") == "V1: released\nV1: released\n"
  })
}

test "a bad or unreadable plan releases nothing" with scenarios {
  with_units(() => {
    write_file("bad.csv", "{plan_header}hinge,20,25\nhinge,20,26\n")
    write_file("spaced.csv", "{plan_header}a,11,13\ndoor/ 1,20,25\n")
    write_file("empty.csv", plan_header)
    (file, reason) = each(
      ("bad.csv", "line 3: an earlier row has the same position"),
      ("spaced.csv", "line 3: the position {bad_name}"),
      ("empty.csv", "it has no rows"),
      ("nowhere.csv", "\"nowhere.csv\": no such file or folder"),
    )

    found = store_files()
    expect run_command("release store {file} V2")
      == CommandResult { exit_code: 2, stderr: "rundown: the plan was refused: {reason}\n" }
    expect store_files() == found
  })
}

test "two stray quotes can't hide a plan's positions" with scenarios {
  with_empty_store(() => {
    ingest_row("V1/a,2025-03-04T06:00:00Z,pass,12,90")
    write_file(
      "plan.csv",
      "position,min_torque,max_torque,note\na,11,13,\"long bit\nb,20,25,\nc,20,25,socket 1/2\"\n",
    )
    expect run_command("release store plan.csv V1") == CommandResult {
      exit_code: 2,
      stderr: "rundown: the plan was refused: line 2: {line_break}\n",
    }

    expect output("units store") == "V1: not released\n"
  })
}

test "a plan may have a quoted note, and a space inside a position" with scenarios {
  with_empty_store(() => {
    ingest_row("V1/a,2025-03-04T06:00:00Z,pass,12,90")
    ingest_row("V1/a,2025-03-04T06:05:00Z,reject,8,40")
    ingest_row("V2/a,2025-03-04T06:01:00Z,pass,12,90")
    ingest_row("V2/rear door,2025-03-04T06:02:00Z,pass,22,90")
    write_file(
      "plan.csv",
      "position,min_torque,max_torque,note\na,11,13,\"long bit, 1/2\"\"\"\nrear door,20,25,\n",
    )
    expect run_command("release store plan.csv V1 V2") == CommandResult {
      exit_code: 1,
      stdout: "V1: held\n  V1/a: rejected\n  V1/rear door: missing\nV2: released\n",
    }
  })
}

test "one bad name for a unit releases nothing, and there has to be a unit" with scenarios {
  with_units(() => {
    found = store_files()
    name = each("V3/door", "/", "", " V3", "V3\u{a0}", "V\u{200b}3", "V\t3")
    ran = run_command("release store plan.csv V1 '{name}'")
    expect ran.exit_code == 2 and ran.stdout == "" and ran.stderr.contains("isn't a unit's name")
    expect run_command("release store plan.csv").exit_code == 2
    expect store_files() == found
  })
}

test "a release stops once its lines aren't being read" with scenarios {
  with_units(() => {
    process = start_command("release store plan.csv V1 V3")
    process.close_output()
    expect process.wait_for_exit(1m) == 141
    expect output("units store").ends_with("V3: not released\n")
  })
}

test "a unit is recalled while it has a fault under the plan that it was released with"
    with scenarios {
  with_units(() => {
    expect run_command("release store plan.csv V3 V10 V1 V2 V9 V1-b").exit_code == 1
    write_file("late/2.csv", after_shipping)
    expect output("ingest store late") == "acknowledged 2.csv: 3 new, 0 already held\n"

    write_file("plan.csv", deviation)
    expect output("units store") == """
      V1: recall
        V1/hinge: rejected
      V1-b: recall
        V1-b/hinge: loose
      V10: not released
      V2: not released
      V3: recall
        V3/door/1: torque 13.001 Nm

      """

    expect run_command("release store plan.csv V1 V3")
      == CommandResult { exit_code: 1, stdout: "V1: held\n  V1/hinge: rejected\nV3: released\n" }
    write_file("rework/3.csv", "{header}V1-b/hinge,2025-03-04T07:30:00Z,pass,21,90\n")
    expect output("ingest store rework") == "acknowledged 3.csv: 1 new, 0 already held\n"

    scenarios.remove_file("plan.csv")
    set_clock(each("2001-01-01T00:00:00Z", "2099-01-01T00:00:00Z"))
    expect output("units store") == """
      V1: recall
        V1/hinge: rejected
      V1-b: released
      V10: not released
      V2: not released
      V3: released

      """
  })
}

test "a unit that's held under a new plan keeps its release and its old plan" with scenarios {
  with_units(() => {
    _ = output("release store plan.csv V1")
    write_file("plan.csv", deviation)
    expect run_command("release store plan.csv V1")
      == CommandResult { exit_code: 1, stdout: "V1: held\n  V1/hinge: torque 25.000 Nm\n" }
    expect output("units store").starts_with("V1: released\n")
  })
}

test "a unit needs no screw where it was built without one, and its release remembers that"
    with scenarios {
  with_tow_bars(() => {
    expect run_command(
      "release store plan.csv --without tow/1 V1 --without tow/2 V2 V5 --without tow/1"
    )
      == CommandResult {
        exit_code: 1,
        stdout: "V1: released\nV2: held\n  V2/hinge: missing\nV5: released\n",
      }

    // Only the new run's positions count, but a unit that's held keeps its earlier release.
    expect run_command("release store plan.csv V1 --without tow/1")
      == CommandResult { exit_code: 1, stdout: "V1: held\n  V1/tow/2: missing\n" }
    expect run_command("release store plan.csv V3 V5") == CommandResult {
      exit_code: 1,
      stdout: "V3: released\nV5: held\n  V5/tow/1: missing\n  V5/tow/2: missing\n",
    }

    ingest_row("V5/hinge,2025-03-04T07:00:00Z,reject,8,40")
    expect output("units store") == """
      V1: released
      V2: not released
      V3: released
      V4: not released
      V5: recall
        V5/hinge: rejected

      """
  })
}

test "skipping a position that isn't in the plan releases nothing" with scenarios {
  with_tow_bars(() => {
    found = store_files()
    name = each("tow", "tow/", "Tow/1", "V4/tow/1", "tow/1 ", "tow/1,tow/2", "", "-x")
    expect run_command("release store plan.csv V4 --without tow/2 --without '{name}'")
      == CommandResult { exit_code: 2, stderr: "rundown: the plan has no position \"{name}\"\n" }
    expect store_files() == found
  })
}

test "skipping every position releases nothing, and a repeat counts once" with scenarios {
  with_tow_bars(() => {
    found = store_files()
    unit = each("V4", "V9")
    expect run_command(
      "release store plan.csv {unit} --without door/1 --without hinge {no_tow_bar}"
    )
      == CommandResult {
        exit_code: 2,
        stderr: "rundown: --without can't skip all of the plan's positions\n",
      }

    expect store_files() == found
    expect run_command("release store plan.csv V2 V9 --without hinge {no_tow_bar} {no_tow_bar}")
      == CommandResult { exit_code: 1, stdout: "V2: released\nV9: held\n  V9/door/1: missing\n" }
  })
}

test "a bad screw at a skipped position holds or recalls its unit" with scenarios {
  (cells, fault) = each(
    ("reject,8,40", "rejected"),
    ("loosen,,-360", "loose"),
    ("pass,79.999,90", "torque 79.999 Nm"),
  )

  with_tow_bars(() => {
    expect output("release store plan.csv V1 V3 {no_tow_bar}") == "V1: released\nV3: released\n"
    ingest_row("V1/tow/1,2025-03-04T07:00:00Z,{cells}")
    expect output("units store").starts_with("V1: recall\n  V1/tow/1: {fault}\nV2:")
    expect run_command("release store plan.csv V1 {no_tow_bar}")
      == CommandResult { exit_code: 1, stdout: "V1: held\n  V1/tow/1: {fault}\n" }
  })
}

// Keeps a rundown under a name that only an earlier build's `ingest` would accept.
fn keep_unchecked(screw: Screw, outcome: Outcome) {
  scenarios.main_host().run_function(() => {
    var engine = journal.open("store"), batch = Batch.new()
    batch.add(Entry {
      screw,
      rundown: Rundown { time: Moment.epoch(), outcome, torque: 1, angle: 2 },
    })

    _ = engine.commit(batch)
    engine.update_tally()
  })
}

test "a unit is listed even if its name can't be released" with scenarios {
  with_empty_store(() => {
    expect output("units store") == ""
    rows = ["é/a", "V/", "v/a"].map(name => "{name},2025-03-04T06:00:00Z,pass,1,2\n")
    write_file("in/1.csv", header + rows.join(""))
    _ = output("ingest store in")
    keep_unchecked("V /a", :pass)
    expect output("units store")
      == ["V", "V ", "v", "é"].map(unit => "{unit}: not released\n").join("")
  })
}

test "a stored screw or plan with a space beside a slash is still reported" with scenarios {
  with_empty_store(() => {
    keep_unchecked("V/door /1", :pass)
    scenarios.main_host().run_function(() => {
      limits = Map<Position, Limits>.of_pairs([("door /1", Limits { min: 0, max: 5 })])
      var engine = journal.open("store")
      engine.release("V", units.Plan.of(limits) else panic("it has a position"), Set())
    })

    expect output("units store") == "V: released\n"
    keep_unchecked("V/door /1", :reject)
    expect output("units store") == "V: recall\n  V/door /1: rejected\n"
    expect output("rejected store") == "V/door /1\n"
    expect output("history store 'V/door /1'").starts_with("V/door /1: rejected\n")
  })
}
