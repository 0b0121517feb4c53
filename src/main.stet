// Reads the command line, and turns each command's outcome into an exit code.
import cli
import error
import io
import system
import command/ingest
import command/reports
import journal/journal
import rules/histories { Screw }

// Keeps each screw's rundowns and verdict in the folder STORE.
type Command =
  | ingest(store: cli.File, inbox: cli.File)  // keep the batches that are in the folder INBOX
  | history(store: cli.File, screw: Screw)    // show a screw's verdict and all of its rundowns
  | rejected(store: cli.File)                 // list the screws that are still rejected

Command is cli.Cli

fn run(command: Command) -> u8 {
  match command {
    :ingest(store, inbox) => if not ingest.run(store.path(), inbox.path()) { return 1 }
    :history(store, screw) => {
      text = reports.history(journal.read(store.path()), screw)
        else return report(1, "there are no rundowns for {screw}")
      io.write_stdout(text)
    }
    :rejected(store) => io.write_stdout(reports.rejected(journal.read(store.path())))
  }

  0
}

fn report(exit_code: u8, message: Str) -> u8 {
  io.report(exit_code, "rundown: {system.unquoted_line(message)}")
}

fn main() -> u8 {
  command = cli.read<Command>("rundown") catch e { return cli.report(e) }
  run(command) catch e {
    match e {
      io.Error(failure) => report(2, "{failure}")
      error.Error(failure) => report(2, failure.operator_message())
    }
  }
}
