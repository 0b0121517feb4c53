// Commands that use one store at the same time.
import io
import server/scenarios { CommandResult, check_concurrent, run_command, start_command, write_file }
import ../main {
  after_shipping, deviation, export_all, header, no_tow_bar, output, plan_header, store_files,
  with_empty_store, with_no_store, with_tow_bars, with_units,
}

table Concurrent | arguments: Str {
  early          | "ingest store early"
  late           | "ingest store late"
  history        | "history store A"
}

test "two commands at once act as if one ran after the other" with scenarios {
  set_time_limit(120s)
  first = each(Concurrent.all)
  second = each(Concurrent.all)
  with_empty_store(() => check_concurrent(first.arguments, second.arguments, reads: [export_all]))
}

table AtLineEnd | arguments: Str {
  release       | "release store plan.csv V1 V3"
  deviate       | "release store deviation.csv V3"
  ingest        | "ingest store late"
  units         | "units store"
}

test "a release and another command at once act as if one ran after the other" with scenarios {
  set_time_limit(120s)
  (first, second) = each(
    (AtLineEnd.release, AtLineEnd.deviate),
    (AtLineEnd.release, AtLineEnd.ingest),
    (AtLineEnd.release, AtLineEnd.units),
    (AtLineEnd.ingest, AtLineEnd.release),
    (AtLineEnd.units, AtLineEnd.release),
  )

  with_units(() => {
    write_file("late/2.csv", after_shipping)
    write_file("deviation.csv", deviation)
    check_concurrent(first.arguments, second.arguments, reads: ["units store", export_all])
  })
}

test "two releases at once each skip only their own positions" with scenarios {
  set_time_limit(120s)
  with_tow_bars(() => {
    check_concurrent(
      "release store plan.csv V1 V2 {no_tow_bar}",
      "release store plan.csv V2 V5 --without hinge {no_tow_bar}",
      reads: ["units store"],
    )
  })
}

const v1_rejection = "{header}V1/hinge,2025-03-04T07:00:00Z,reject,8,40\n"

// Runs the scene while the store is held, as it is by a slow report.
fn during_a_report<R>(scene: fn() -> R) -> R {
  scenarios.main_host().run_function(() => {
    _lock = io.lock("store/", shared: true)
    scene()
  })
}

// Starts a command, and gives it a second to begin waiting.
fn line_up(arguments: Str) -> scenarios.HostProcess {
  process = start_command(arguments)
  scenarios.wait(1s)
  process
}

fn outcome(process: scenarios.HostProcess) -> CommandResult {
  exit_code = process.wait_for_exit(1m) else panic("it never had its turn")
  CommandResult { exit_code, stdout: process.stdout(), stderr: process.stderr() }
}

test "neither a report nor a release overtakes a waiting ingest" with scenarios {
  with_units(() => {
    write_file("late/2.csv", v1_rejection)
    (ingesting, asking, releasing) = during_a_report(
      () => (
        line_up("ingest store late"),
        line_up("history store V1/hinge"),
        line_up("release store plan.csv V1"),
      )
    )

    expect outcome(ingesting).stdout == "acknowledged 2.csv: 1 new, 0 already held\n"
    expect outcome(asking).stdout.starts_with("V1/hinge: rejected\n")
    expect outcome(releasing).stdout == "V1: held\n  V1/hinge: rejected\n"
  })
}

type Job = ingest | release | report
type Queue = List<(Job, Bool)> where it.size <= 6

// Each ingest adds a fault to V1, and each release lets one more unit go. So what a release or a
// report prints shows just which commands went before it.
fn Job.arguments(self, store: Str, number: Int) -> Text {
  match self {
    :ingest => "ingest {store} in{number}"
    :release => "release {store} plan.csv V1 U{number}"
    :report => "units {store}"
  }
}

fn check_order(queue: [(Job, Bool)]) {
  with_no_store(() => {
    write_file("plan.csv", "{plan_header}a,11,13\n")
    var passes = "{header}V1/a,2025-03-04T06:00:00Z,pass,12,90\n"
    for number in 0..queue.size {
      passes.add("U{number}/a,2025-03-04T06:00:00Z,pass,12,90\n")
      write_file("in{number}/1.csv", "{header}V1/{number},2025-03-04T07:00:00Z,reject,8,40\n")
    }

    write_file("in/1.csv", passes)
    for store in ["store", "twin"] {
      expect run_command("ingest {store} in").exit_code == 0
      expect output("release {store} plan.csv V1") == "V1: released\n"
    }

    processes = during_a_report(() => {
      var started = List<scenarios.HostProcess>()
      for number, (job, _) in queue { started.push(line_up(job.arguments("store", number))) }
      for number, (_, is_killed) in queue {
        if is_killed { started[number].signal(:kill) }
      }

      scenarios.wait(1s)
      started
    })

    for number, (job, is_killed) in queue {
      if is_killed { continue }
      expect outcome(processes[number]) == run_command(job.arguments("twin", number))
    }

    expect output("units store") == output("units twin")
  })
}

test "commands that wait go in the order they came, whichever are killed" (queue: Queue)
    with scenarios {
  check_order(queue)
}

test "a later command goes after all of the ingests and releases that are waiting" with scenarios {
  jobs = [each(Job.ingest, Job.release), each(Job.ingest, Job.release), each(Job.all), Job.report]
  check_order(jobs.map(job => (job, false)))
}

test "reports run side by side, even after a waiting command was killed" with scenarios {
  with_units(() => {
    expected = output("units store")
    found = store_files()
    during_a_report(() => {
      expect output("units store") == expected

      waiting = line_up(each("ingest store early", "release store plan.csv V1"))
      behind = [line_up("units store"), line_up("units store")]
      expect behind.all(process => process.exit_code() is none)

      waiting.signal(:kill)
      for process in behind {
        expect outcome(process) == CommandResult { stdout: expected }
      }
    })

    expect store_files() == found
  })
}

test "a command that has waited ten seconds behind another says so, once" with scenarios {
  with_empty_store(() => {
    asking = during_a_report(() => {
      _ = line_up("ingest store idle")
      behind = line_up("rejected store")
      expect behind.stderr() == ""
      scenarios.wait(30s)
      behind
    })

    expect outcome(asking).stderr == "waiting for store, behind commands that came earlier\n"
  })
}

test "a batch that's deleted while ingest waits is refused" with scenarios {
  with_empty_store(() => {
    ingesting = during_a_report(() => {
      waiting = line_up("ingest store early")
      scenarios.remove_file("early/1.csv")
      waiting
    })

    expect outcome(ingesting) == CommandResult {
      exit_code: 1,
      stderr: "rundown: 1.csv was refused: \"early/1.csv\": no such file or folder\n",
    }
  })
}

test "a report waits even for the ingest that makes the store" with scenarios {
  with_no_store(() => {
    write_file("store/readme", "")
    (_, asking) = during_a_report(() => (line_up("ingest store early"), line_up("rejected store")))
    expect outcome(asking) == CommandResult { stdout: "A\nB\n" }
  })
}
