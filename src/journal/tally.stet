// A file beside the log that says how much it had when a batch or a release was last confirmed. A
// log that has lost its end looks just like one that a crash interrupted, except that it has less.
import io

// It's saved as one line. The releases follow a space, and are left out if there are none.
internal data Tally { rundowns: Int = 0, releases: Int = 0 }

// The file is there, but isn't a tally.
internal data Garbled {}

// Returns none if there's no tally.
internal fn read(folder: Path) -> Tally? {
  saved = io.read("{folder}/tally") catch io.Error { reason: :missing, .. } { return none }
  parse(saved) else fail Garbled {}
}

fn parse(saved: [u8]) -> Tally? {
  // Without its line break, a tally that was cut short would pass for a smaller one.
  (rundowns, rest) = (try saved.strip_suffix("\n")).cut(' ')
  releases = if rest is some(digits) { try digits.parse_digits(10) } else { 0 }
  Tally { rundowns: try rundowns.parse_digits(10), releases }
}

fn Tally.line(self) -> Text {
  if @releases == 0 { "{@rundowns}\n" } else { "{@rundowns} {@releases}\n" }
}

// All that it counts has to be safe on disk, or a crash would look like damage.
internal fn save(folder: Path, counts: Tally) {
  // Like the log, it starts private, and then keeps whatever access it's given.
  file: Path = "{folder}/tally"
  if io.exists(file) { io.save(file, counts.line()) } else { io.save_private(file, counts.line()) }
}
