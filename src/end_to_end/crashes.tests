// What a store keeps after a kill, a power loss or a disk fault.
import server/scenarios {
  check_all_or_nothing, power_loss, read_file, run_command, set_disk_fault, write_file,
}
import ../main {
  after_shipping, deviation, export_all, late, output, with_empty_store, with_no_store, with_units,
}

test "whatever fails, a batch is kept whole or not at all" with scenarios {
  with_empty_store(() => {
    _ = output("ingest store early")
    check_all_or_nothing("ingest store late", reads: [export_all])
  })
}

test "whatever fails, a new store keeps each batch that it acknowledged" with scenarios {
  with_no_store(() => {
    write_file("early/2.csv", late)
    printed = simulate(() => run_command("ingest store early").stdout)
    power_loss()

    // The batches have 3 and 2 rundowns of their own, and the tally covers those acknowledged.
    tally = (read_file("store/tally") else "0").trim().to_int() else panic("it's a number")
    expect tally >= [0, 3, 5][printed.count("acknowledged")]

    // One may be kept without its line printed.
    expect run_command("ingest store idle").exit_code == 0
    held = output(export_all).lines().size - 1
    match printed.count("acknowledged") {
      0 => expect held is 0 | 3
      1 => expect held is 3 | 5
      else => expect held == 5
    }

    expect run_command("ingest store early").exit_code == 0
    power_loss()
    expect output(export_all).lines().size - 1 == 5
  })
}

test "nothing is acknowledged on a full disk" with scenarios {
  with_empty_store(() => {
    set_disk_fault(:full)
    ran = run_command("ingest store early")
    expect ran.exit_code == 2 and ran.stdout == ""
    set_disk_fault(:ok)
    expect output("ingest store early") == "acknowledged 1.csv: 3 new, 0 already held\n"
  })
}

test "whatever fails, a new plan replaces the old one or doesn't" with scenarios {
  with_units(() => {
    _ = output("release store plan.csv V3")
    write_file("late/2.csv", after_shipping)
    _ = output("ingest store late")
    write_file("plan.csv", deviation)

    // Running it again counts as one more release, so the tally is left to the next test.
    check_all_or_nothing(
      "release store plan.csv V3",
      reads: ["units store", export_all],
      ignored_files: ["store/tally"],
    )
  })
}

test "whatever fails, each release that was printed is kept, and at most one more" with scenarios {
  with_units(() => {
    printed = simulate(() => run_command("release store plan.csv V1 V3").stdout).count("released")
    power_loss()

    expect ["20\n", "20 1\n", "20 2\n"][printed..].has(read_file("store/tally") else "")
    kept =
      output("units store").lines().filter_map(line => line.strip_suffix(": released")).join(" ")
    expect ["", "V1", "V1 V3"][printed..].first_items(2).has(kept)
  })
}

test "nothing is released on a full disk" with scenarios {
  with_units(() => {
    set_disk_fault(:full)
    ran = run_command("release store plan.csv V1")
    expect ran.exit_code == 2 and ran.stdout == ""
    set_disk_fault(:ok)
    expect output("release store plan.csv V1") == "V1: released\n"
  })
}
