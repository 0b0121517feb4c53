// Keeps the histories and the releases in a folder, as a write-ahead log. A batch or a release is
// one record of the log, so a crash leaves all of it or none.
pub module

import bytes
import error
import io
import rules/histories { Entry }
import rules/naming { Unit }
import rules/releases { Release }
import rules/units { Plan, Skipped }
import server/wal
import ./batch { Batch }
import ./checkpoint { dump_histories, dump_releases }
import ./damage { check_tally }
import ./loading { load, replay_and_check }
import ./log_files { log_name }
import ./record { Contents, Record, has_gained }
import ./tally { Tally }
import ./turns

// The acknowledgment of a batch. Only `Journal.commit` can make one.
pub type Receipt { pub readonly added: Int, pub readonly repeated: Int }

// The lock comes last, so that the log is closed before the next run is let in.
pub unique type Journal {
  folder: Path,
  tallied: Tally,
  log: wal.BlockingLog,
  pub readonly held: Contents,
  lock: io.Lock,
}

// Opens the folder for writing, once the runs before it have finished, and recovers from any crash.
// The folder is made if it's missing.
pub fn open(folder: Path) -> Journal {
  // Nothing is written until the store has been found to be whole, or not to be there at all.
  claim before tally.save(_, _) { last load returned none }
  claim before wal.open_blocking(_, _, _) { load returned _ }

  // No crash may leave a log without a tally.
  claim before wal.open_blocking(_, _, _) {
    last tally.read returned some(_) or tally.save returned _
  }

  claim if succeeds {
    last check_tally(_, checked) returned _ and identical(checked, result.held)
  }

  io.make_folders(folder)
  lock = turns.wait(folder)

  // Opening the log removes a broken last record, so any damage has to be found before that. A new
  // store's tally is saved even if it's there already, since a killed run may not have synced it.
  if load(folder) is none { tally.save(folder, Tally {}) }

  is_new = log_files.are_blank(folder)
  var journal = open_log(folder, lock)

  // The log only tells the user that it's new, as after a mistyped name, when it's first written.
  if is_new { journal.log.append(bytes.encode(Record { entries: [] })) }

  journal
}

// Opens the folder as `open` does, but fails if there's no store in it.
pub fn open_existing(folder: Path) -> Journal {
  // Nothing is written until the store has been found to be there, and whole.
  claim before wal.open_blocking(_, _, _) {
    last load returned some(_) and last tally.read returned some(_)
  }

  claim never uses files except [files.read, io.lock, Disk.lock, wal.open_blocking]
  claim if succeeds {
    last check_tally(_, checked) returned _ and identical(checked, result.held)
  }

  lock = turns.wait(folder)

  // Opening a blank log writes its first lines, which would be to finish making the store.
  if load(folder) is none or log_files.are_blank(folder) { fail no_store() }
  open_log(folder, lock)
}

fn open_log(folder: Path, take lock: io.Lock) -> Journal {
  (log, held, tallied) =
    replay_and_check(folder, apply => wal.open_blocking(folder, log_name, apply))
  Journal { folder, tallied, log, held, lock }
}

// Returns what the folder holds, without changing it. It waits for the writers that came before it,
// so that it can't miss their batches, or see one that's then taken back.
pub fn read(folder: Path) -> Contents {
  claim if succeeds {
    last check_tally(_, checked) returned _ and identical(checked, result)
  }

  // Only a tally can vouch that nothing is missing.
  claim if succeeds { last tally.read returned some(_) }

  claim never uses files except [files.read, io.lock, Disk.lock]

  _lock = turns.wait(folder, shared: true)
  load(folder) else fail no_store()
}

fn no_store() -> error.Error {
  error.failed("there's no store in that folder", :missing, :store)
}

// Returns once all of the batch would survive a power loss.
pub fn Journal.commit(edit self, take batch: Batch) -> Receipt {
  // A commit adds the batch's rundowns and nothing else. If it fails, it adds nothing.
  claim every entry: Entry {
    @held.histories.has(entry)
      == ((old @held.histories).has(entry) or (succeeds and (old batch.entries).has(entry)))
  }

  claim identical(@held.releases, old @held.releases)

  // What's appended reads back as exactly those of the batch's rundowns that weren't held.
  claim before wal.BlockingLog.append(_, saved) {
    any written: Record {
      bytes.spells(saved, written) and written.release is none and every entry: Entry {
        written.entries.has(entry)
          == ((old batch.entries).has(entry) and not (old @held.histories).has(entry))
      }
    }
  }

  // Nothing new is acknowledged until the log has confirmed it, and a batch is never split.
  claim every entry in old batch.entries {
    if succeeds and not (old @held.histories).has(entry) { wal.BlockingLog.append returned _ }
  }

  claim wal.BlockingLog.append.calls.size <= 1

  // Nor is a repeat, until the log has confirmed what it recovered.
  claim if succeeds { last wal.BlockingLog.repair returned true }

  // The log has a chance to shrink whenever it's added to.
  claim before wal.BlockingLog.append(_, _) { Journal.checkpoint_if_due called }

  // Only the log can make a commit fail.
  claim if fails {
    wal.BlockingLog.repair returned false or wal.BlockingLog.append failed _
  }

  // The receipt counts each new rundown once, and every other row as a repeat.
  claim if succeeds {
    result.added == (old batch.entries).keys().count(entry => not (old @held.histories).has(entry))
      and result.added + result.repeated == old batch.size
  }

  size = batch.size
  entries = batch.into_entries()

  // After a crash, even the repeats may not be safe on disk until the log has been repaired.
  repair(edit @log)

  record = Record { entries: entries.keys().filter(entry => not @held.histories.has(entry)) }
  if not record.entries.is_empty() { @append(record) }
  @held.histories.add_all(record.entries)
  Receipt { added: record.entries.size, repeated: size - record.entries.size }
}

// Returns once the release would survive a power loss. It replaces any earlier one of that unit.
pub fn Journal.release(edit self, unit: Unit, plan: Plan, skipped: Skipped) {
  spec next = Release { unit, plan, skipped, times: (old @held.releases).times(unit) + 1 }

  // It keeps this release and changes no other. If it fails, it changes none.
  claim if succeeds {
    has_gained(@held.releases, old @held.releases, next)
  } else {
    identical(@held.releases, old @held.releases)
  }

  claim if succeeds {
    @held.releases.ever_made() == (old @held.releases).ever_made() + 1
  }

  claim identical(@held.histories, old @held.histories)

  // The log has confirmed the rundowns that it rests on, and one record with just this release.
  claim before wal.BlockingLog.append(_, saved) {
    last wal.BlockingLog.repair returned true
      and bytes.spells(saved, Record { entries: [], release: next })
  }

  claim wal.BlockingLog.append.calls.size <= 1
  claim if succeeds { wal.BlockingLog.append returned _ }

  // The log has a chance to shrink whenever it's added to.
  claim before wal.BlockingLog.append(_, _) { Journal.checkpoint_if_due called }

  repair(edit @log)
  release = Release { unit, plan, skipped, times: @held.releases.times(unit) + 1 }
  @append(Record { entries: [], release })
  @held.releases.put(release)
}

// From now on, a log that lacks any of the rundowns or releases so far counts as damaged. It takes
// two syncs, unless nothing is new.
pub fn Journal.update_tally(edit self) {
  spec due = Tally {
    rundowns: (old @held.histories).size(),
    releases: (old @held.releases).ever_made(),
  }

  claim before tally.save(_, counts) { counts == due and last wal.BlockingLog.repair returned true }
  claim if succeeds and due != old @tallied { tally.save returned _ }

  counts = @held.tally()
  if counts == @tallied { return }
  repair(edit @log)
  tally.save(@folder, counts)
  @tallied = counts
}

fn repair(edit log: wal.BlockingLog) {
  if not log.repair() {
    fail error.other("the journal can't be repaired, as on a full disk")
  }
}

// A log that has lost its end can only be read if its checkpoint is whole. So a checkpoint waits
// for the next record, and never swallows the latest one.
fn Journal.append(edit self, record: Record) {
  @checkpoint_if_due()
  @log.append(bytes.encode(record))
}

// Rewrites the log as every screw's history and every unit's latest release, if it has grown
// enough. If that fails, the old log stays in use.
fn Journal.checkpoint_if_due(edit self) {
  claim wal.BlockingLog.checkpoint_if_due called
  claim identical(@held, old @held)
  claim before dump_histories(dumped, _) { identical(dumped, old @held.histories) }
  claim before dump_releases(dumped, _) { identical(dumped, old @held.releases) }

  @log.checkpoint_if_due(put => {
    claim dump_histories returned _ and dump_releases returned _

    dump_histories(@held.histories, put)
    dump_releases(@held.releases, put)
  })
}
