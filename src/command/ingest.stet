// Feeds a folder of batch files to the journal.
pub module

import io
import printf
import journal/batch { Batch }
import journal/journal { Journal, Receipt }
import rules/histories { Entry }
import server/wal
import ./batch_file
import ./csv_file { BadFile }

// Returns whether every batch was acknowledged. A bad batch doesn't hold up the others, but a
// journal that can't be written ends the run.
//
// The inbox is only read. Moving a file away would lose any rows that were still being added to
// it, whereas reading it again does no harm.
pub fn run(store: Path, inbox: Path) -> Bool {
  // Every batch in the inbox is acknowledged or refused, once, however many there are.
  claim if succeeds {
    last io.list_names(folder) returned listed
      and folder == inbox
      and acknowledge.calls.size + refuse.calls.size == listed.count(name => is_batch_name(name))
      and every name in listed {
        if is_batch_name(name) { was_answered(inbox, name) }
      }
  }

  claim if succeeds { result == (refuse.calls.size == 0) }

  // An acknowledgment is only ever printed for the commit that has just succeeded.
  claim before acknowledge(_, receipt) { last Journal.commit returned receipt }
  claim never uses Stdout except [acknowledge]

  // Scripts delete the file that it names, so it's one line, with no control characters.
  claim before acknowledge(name, _) {
    every c in name.chars { not c.is_unsafe_to_print() }
  }

  claim before io.write_stdout(line) { is_one_line(line) }

  // Its file may then be deleted, so by then the loss of any commit has to count as damage.
  claim before acknowledge(_, _) {
    after Journal.commit returned _ { Journal.update_tally returned _ }
  }

  // What's committed is a batch as it was read, and each one that's read is committed.
  claim before Journal.commit(_, committed) {
    any read_batch returned read { identical(committed.entries, read.entries) }
  }

  claim if succeeds {
    after read_batch returned _ { Journal.commit returned _ }
  }

  // Each commit is acknowledged.
  claim if succeeds { acknowledge.calls.size == Journal.commit.calls.size }
  claim if succeeds {
    after Journal.commit returned _ { Journal.update_tally returned _ }
  }

  // A cut in a checkpoint can't be rescued, so a run that succeeds never ends with one.
  claim if succeeds {
    after wal.BlockingLog.checkpoint_if_due returned _ { wal.BlockingLog.append returned _ }
  }

  names = io.list_names(inbox).filter(name => is_batch_name(name))
  var engine = journal.open(store), is_all_kept = true
  for at, name in names {
    invariant acknowledge.calls.size + refuse.calls.size == at
    invariant every done in names[..at] { was_answered(inbox, done) }

    shown_name = printf.replace_control_chars(name)
    batch = read_batch(file_in(inbox, name)) catch bad {
      refuse(shown_name, bad)
      is_all_kept = false
      continue
    }

    receipt = engine.commit(batch)
    engine.update_tally()
    acknowledge(shown_name, receipt)
  }

  engine.update_tally()  // Even with no batches, since a crash may have left the tally behind.
  is_all_kept
}

spec fn was_answered(inbox: Path, name: Str) -> Bool {
  file = file_in(inbox, name)
  shown_name = printf.replace_control_chars(name)
  (read_batch(file) returned _ and acknowledge(shown_name) returned _)
    or (read_batch(file) failed _ and refuse(shown_name) called)
}

spec fn is_one_line(line: [u8]) -> Bool {
  line.ends_with("\n") and every byte in line[..line.size - 1] { byte >= ' ' and byte != 127 }
}

fn file_in(inbox: Path, name: Str) -> Path { "{inbox}/{name}" }

// The controller can write a batch under any other name, and rename it once it's complete.
fn is_batch_name(name: Str) -> Bool {
  name.lower_ascii().ends_with(".csv") and not name.starts_with(".")
}

fn read_batch(file: Path) -> Batch {
  // The batch has the rundowns that were read from this file, and no others.
  claim before batch_file.read_into(_, parsed, _) {
    last io.read(path, _) returned whole and path == file and parsed == whole
  }

  claim if succeeds { batch_file.read_into returned _ }
  claim every entry: Entry {
    if succeeds { result.entries.has(entry) == batch_file.was_read(entry) }
  }

  // Each row is compared with the clock as it is, and none that's kept is from the future.
  claim before batch_file.read_entry(_, now) { last Clock.now returned now }
  claim if succeeds {
    last Clock.now returned now
      and every entry in result.entries { entry.rundown.time <= now + 10m }
  }

  contents = csv_file.read_file(file)
  var batch = Batch.new()

  // The clock is read after the file, and for each one, since a run may wait or take a long time.
  batch_file.read_into(edit batch, contents, Clock.now()) catch bad {
    batch.abandon()
    fail bad
  }

  batch
}

// This isn't buffered, so that a crash can leave at most one batch kept but unacknowledged.
fn acknowledge(name: Str, receipt: Receipt) {
  claim io.write_stdout.calls.size == 1
  claim never uses Stdout except [io.write_stdout]

  io.write_stdout("acknowledged {name}: {receipt.added} new, {receipt.repeated} already held\n")
}

fn refuse(name: Str, bad: BadFile) { io.print_error("rundown: {name} was refused: {bad.reason}") }
