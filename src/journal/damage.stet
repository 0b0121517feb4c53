// Tells a damaged store from a whole one, and from a folder that has no store yet. It only reads.
//
// A store is made in this order: a tally of 0, the log's two empty files, and then their contents.
// Only what a crash could leave of that is taken for no store.
import error
import server/wal
import ./log_files { log_name }
import ./record { Contents }
import ./tally { Tally }

// Returns the tally, or none if no store has been begun. A log without a tally is damage.
internal fn find_tally(folder: Path) -> Tally? {
  tallied = read_tally(folder)
  if tallied is none and log_files.any_exists(folder) { fail no_tally() }
  tallied
}

// The log lacks one of its files, or both. `check_half_made` says whether that's damage.
internal data MissingFile {}

// Passes each of the log's records to `apply`. A log that's there but can't be read is damage.
internal fn read_log(folder: Path, apply: fn([u8]) -> Bool) {
  wal.read(folder, log_name, apply) catch error.Error(e) {
    match e.cause {
      :damaged => fail damaged(
        "its log can't be read, so restore a copy, or ingest the batches into a new store"
      )
      :missing => fail MissingFile {}
      else => fail e
    }
  }
}

// A missing file is damage, unless nothing has been counted or written yet.
internal fn check_half_made(folder: Path, tallied: Tally) {
  if tallied != Tally {} or not log_files.are_blank(folder) {
    fail damaged("a file of its log is missing")
  }
}

// Returns the tally, and fails if the store has lost either that or some of what it counts.
internal fn check_tally(folder: Path, held: Contents) -> Tally {
  claim if succeeds {
    last tally.read returned some(counts)
      and result == counts
      and counts.rundowns <= held.histories.size()
      and counts.releases <= held.releases.ever_made()
  }

  tallied = read_tally(folder) else fail no_tally()
  found = held.tally()
  if found.rundowns < tallied.rundowns {
    fail damaged("it has {found.rundowns} of its {tallied.rundowns} rundowns")
  }

  if found.releases < tallied.releases {
    fail damaged("it has {found.releases} of its {tallied.releases} releases")
  }

  tallied
}

fn read_tally(folder: Path) -> Tally? {
  tally.read(folder) catch tally.Garbled(_) { fail damaged("its tally can't be read") }
}

fn no_tally() -> error.Error { damaged("its tally is missing") }

fn damaged(reason: error.Sentence) -> error.Error {
  error.failed("the journal is damaged: {reason}", :damaged, :store)
}
