// Which files `ingest` takes from an inbox, and how it acknowledges them.
import server/scenarios { CommandResult, read_file, run_command, write_file }
import ../main { early, header, output, with_empty_store }

test "a batch is acknowledged, and counts once however often it's sent" with scenarios {
  with_empty_store(() => {
    expect output("ingest store early") == "acknowledged 1.csv: 3 new, 0 already held\n"
    expect output("ingest store early") == "acknowledged 1.csv: 0 new, 3 already held\n"
    expect output("ingest store late") == "acknowledged 2.csv: 2 new, 1 already held\n"
    expect read_file("early/1.csv") == early
  })
}

test "only visible .csv files are batches" with scenarios {
  with_empty_store(() => {
    for name in ["1.csv.tmp", ".2.csv", "3.CSV"] { write_file("in/{name}", header) }
    expect output("ingest store in") == "acknowledged 3.CSV: 0 new, 0 already held\n"
  })
}

test "the last of many batches is kept like the first" with scenarios {
  with_empty_store(() => {
    var expected = ""
    for number in 1..=101 {
      name = "{number.zero_pad(3)}.csv"
      result = if number == 101 { "reject" } else { "pass" }
      write_file("in/{name}", "{header}s{number},2025-03-04T06:00:00Z,{result},8,40\n")
      expected.add("acknowledged {name}: 1 new, 0 already held\n")
    }

    expect output("ingest store in") == expected
    expect output("rejected store") == "s101\n"
  })
}

test "a control character in a file's name is never printed" with scenarios {
  with_empty_store(() => {
    control = each("\t", "\n", "\r", "\u{1b}", "\u{7f}", "\u{85}", "\u{2028}")
    write_file("in/a{control}b.csv", "{header}door-1,2025-03-04T06:00:00Z,reject,8.1,41.5\n")
    write_file("in/c{control}d.csv", [0xff, '\n'])
    expect run_command("ingest store in") == CommandResult {
      exit_code: 1,
      stdout: "acknowledged a\u{fffd}b.csv: 1 new, 0 already held\n",
      stderr: "rundown: c\u{fffd}d.csv was refused: it isn't UTF-8\n",
    }
  })
}

test "a batch that's still being written loses nothing" with scenarios {
  with_empty_store(() => {
    write_file("in/1.csv", early[..early.size - 2])
    expect run_command("ingest store in").exit_code == 1
    write_file("in/1.csv", early.lines().first_items(2).join("\n") + "\n")
    expect output("ingest store in") == "acknowledged 1.csv: 1 new, 0 already held\n"
    write_file("in/1.csv", early)
    expect output("ingest store in") == "acknowledged 1.csv: 2 new, 1 already held\n"
  })
}

test "a missing inbox is an error" with scenarios {
  with_empty_store(() => {
    expect run_command("ingest store nowhere")
      == CommandResult { exit_code: 2, stderr: "rundown: \"nowhere\": no such file or folder\n" }
  })
}
