// Reads the command line, and turns each command's outcome into an exit code.
import cli
import error
import io
import system
import time
import command/csv_file { BadFile }
import command/ingest
import command/release
import command/reports
import journal/journal
import journal/turns
import rules/histories { Shift }
import rules/naming { NewUnit, Screw }
import rules/units
import server/wal

// A new way to write the log would go round the claims on these functions.
claim never uses wal.BlockingLog.append except [
  journal.open,
  journal.Journal.commit,
  journal.Journal.release,
]

claim never uses wal.BlockingLog.checkpoint_if_due except [journal.Journal.checkpoint_if_due]

// No command can take the store's lock without joining the queue for it.
claim never uses io.lock except [turns.wait]

// Nothing is added whose time is more than ten minutes ahead of the station's clock.
claim before journal.Journal.commit(_, batch) {
  last Clock.now returned now and every entry in batch.entries { entry.rundown.time <= now + 10m }
}

// No unit is released unless its planned screws are within their limits, and all its screws passed.
// Only those that it was built without may be missing.
claim before journal.Journal.release(engine, unit, plan, skipped) {
  units.is_fit_to_ship(engine.held.histories, unit, plan, skipped)
}

// Only a new batch is compared with the clock, so a report can't depend on when it's asked for.
claim never uses Clock.now except [ingest.read_batch]

// Keeps each screw's rundowns and verdict in the folder STORE.
type Command =
  | ingest(store: cli.File, inbox: cli.File)  // keep the batches that are in the folder INBOX
  | history(store: cli.File, screw: Screw)    // show a screw's verdict and all of its rundowns
  | rejected(store: cli.File)                 // list the screws that are still rejected
  | export(store: cli.File, ShiftOptions)     // print a shift's rundowns as CSV
  // release each unit that has no fault
  | release(store: cli.File, plan: cli.File, unit: UnitNames, ReleaseOptions)
  | units(store: cli.File)  // list the units, and show which need recalling

type UnitNames = List<NewUnit> where it.size > 0

data ReleaseOptions {
  without: List<cli.AnyText>,  // a position that these units were built without
}

data ShiftOptions {
  from: time.Timestamp,  // the shift's start, as in 2027-01-07T06:00:00+01:00
  to: time.Timestamp,    // its end, which belongs to the next shift
} where from < to, "--from has to be before --to"

Command is cli.Cli
ReleaseOptions is cli.Cli { without as "--without POSITION" }
ShiftOptions is cli.Cli { from as "--from TIME", to as "--to TIME" }

fn run(command: Command) -> u8 {
  match command {
    :ingest(store, inbox) => if not ingest.run(folder(store), inbox.path()) { return 1 }
    :history(store, screw) => {
      text = reports.history(journal.read(folder(store)).histories, screw)
        else return report(1, "there are no rundowns for {screw}")
      io.write_stdout(text)
    }
    :rejected(store) => io.write_stdout(reports.rejected(journal.read(folder(store)).histories))
    :export(store, options) => {
      shift = Shift { start: options.from.moment(), end: options.to.moment() }
      io.write_stdout(reports.export(journal.read(folder(store)).histories, shift))
    }
    :release(store, plan, names, options) => {
      without = options.without.map(position => position.text())
      is_all_released = release.run(folder(store), plan.path(), names, without) catch BadFile(bad) {
        return report(2, "the plan was refused: {bad.reason}")
      }

      if not is_all_released { return 1 }
    }
    :units(store) => {
      held = journal.read(folder(store))
      io.write_stdout(reports.standings(held.histories, held.releases))
    }
  }

  0
}

// Nothing can be added to a Path that ends in "/.", but a Path made from "store/./" is "store/".
fn folder(store: cli.File) -> Path {
  if store.text().ends_with("/.") { "{store.setting()}/" } else { store.path() }
}

fn report(exit_code: u8, message: Str) -> u8 {
  io.report(exit_code, "rundown: {system.unquoted_line(message)}")
}

fn main() -> u8 {
  command = cli.read<Command>("rundown") catch e { return cli.report(e) }
  run(command) catch e {
    match e {
      io.Error { reason: :closed, .. } => 141  // The reader went away, as `head` does.
      io.Error(failure) => report(2, "{failure}")
      release.BadSkip(:unknown(position)) => report(2, "the plan has no position \"{position}\"")
      release.BadSkip(:everything) => report(2, "--without can't skip all of the plan's positions")
      error.Error(failure) => report(2, failure.operator_message())
    }
  }
}
