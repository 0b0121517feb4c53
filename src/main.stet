// Reads the command line, and turns each command's outcome into an exit code.
import cli
import error
import io
import system
import command/ingest

// Keeps each screw's rundowns and verdict in the folder STORE.
type Command =
  | ingest(store: cli.File, inbox: cli.File)  // keep the batches that are in the folder INBOX

Command is cli.Cli

fn run(command: Command) -> u8 {
  match command {
    :ingest(store, inbox) => if not ingest.run(store.path(), inbox.path()) { return 1 }
  }

  0
}

fn report(exit_code: u8, message: Str) -> u8 {
  io.report(exit_code, "rundown: {system.unquoted_line(message)}")
}

fn main() -> u8 {
  command = cli.read<Command>("rundown") catch e { return cli.report(e) }
  run(command) catch e {
    match e {
      io.Error(failure) => report(2, "{failure}")
      error.Error(failure) => report(2, failure.operator_message())
    }
  }
}
