// A file beside the log that says how many rundowns it had at the last acknowledgment. A log that
// has lost its end looks just like one that a crash interrupted, except that it has too few.
import error
import io

// Returns none if there's no tally.
pub fn read(folder: Path) -> Int? {
  saved = io.read("{folder}/tally") catch io.Error { reason: :missing, .. } { return none }

  // Without its line break, a tally that was cut short would pass for a smaller one.
  saved.strip_suffix("\n")?.parse_digits(10) else fail damaged("its tally can't be read")
}

// All of these rundowns have to be safe on disk, or a crash would look like damage.
pub fn save(folder: Path, count: Int) {
  // Like the log, it starts private, and then keeps whatever access it's given.
  file: Path = "{folder}/tally"
  if io.exists(file) { io.save(file, "{count}\n") } else { io.save_private(file, "{count}\n") }
}

pub fn damaged(reason: error.Sentence) -> error.Error {
  error.failed("the journal is damaged: {reason}", :damaged, :store)
}

pub fn missing() -> error.Error { damaged("its tally is missing") }
