import bytes
import io
import system { FakeDisk }
import rules/releases { Release }
import ./journal {
  entry, fill_store, first_batches, keep, open, overlapping_batches, plan_up_to, read,
  release_with_checkpoints, stored,
}
import ./record { Record }

with Fs, Disk, FileInfo, FileControl = FakeDisk.new()

fn store_files() -> List<(Text, List<u8>)> {
  io.list_names("store").map(name => (name, io.read("store/{name}")))
}

// A damaged store is refused, and is left just as it was found.
pub fn expect_damage() {
  found = store_files()
  expect read("store") fails error.Error { cause: :damaged, .. }
  expect open("store") fails error.Error { cause: :damaged, .. }
  expect read("store") fails error.Error { cause: :damaged, .. }  // Opening it hasn't hidden that.
  expect store_files() == found
}

pub fn is_damaged() -> Bool {
  if not io.exists("store") { return false }
  _ = read("store") catch error.Error(e) { return e.cause is :damaged }
  false
}

// After the last record of a log there's only a line that gives its length, and then padding.
data SavedRecord { file: Text, start: Int, end: Int }

// These helpers go straight to the fake disk. A thorough run damages what `io.read` returns, and
// one wrong byte in the padding would give a test tens of thousands more places to cut.
fn contents_of(file: Str) -> List<u8> { Fs.files.get(file) else panic("the store has that file") }

fn find_record(record: Record) -> SavedRecord {
  saved = bytes.encode(record)
  for file in ["store/rundowns.0", "store/rundowns.1"] {
    if contents_of(file).find_bytes(saved) is some(start) {
      return SavedRecord { file, start, end: start + saved.size }
    }
  }

  panic("it was appended")
}

// Returns where the log has the last record that `fill_store` added.
fn last_batch() -> SavedRecord {
  find_record(Record { entries: overlapping_batches()[1][1..] })
}

fn cut_short(file: Str, size: Int) { Fs.write_file(file, contents_of(file)[..size]) }

// Tries both ways to spoil a byte: ending the file there, and changing one of its bits.
fn cut_or_change(file: Str, at: Int) {
  var saved = contents_of(file)
  if each(false, true) { saved.truncate(at) } else { saved[at] ^= 1 }
  Fs.write_file(file, saved)
}

test "a log that's cut short or has a wrong byte is damaged" {
  fill_store(each(false, true))
  last = last_batch()
  cut_or_change(last.file, each(0..last.end))
  expect_damage()
}

test "once the tally is reset, a cut log either opens with whole batches or says what to do" {
  fill_store(each(false, true))
  last = last_batch()
  size = each(0..last.end)
  cut_short(last.file, size)
  io.save("store/tally", "0\n")

  _ = read("store") catch error.Error(e) {
    expect size < last.start
    expect e.operator_message().ends_with("restore a copy, or ingest the batches into a new store")
    return expect_damage()
  }

  expect stored() == first_batches(1) or (size < last.start and stored().is_empty())
  for entries in overlapping_batches() { _ = keep(entries) }
  expect stored() == first_batches(3)
}

test "opening a damaged store keeps what's left of its last batch" {
  _ = keep(List.filled_by(500, second => entry("a", second)))
  cut_short("store/rundowns.0", 8000)

  expect open("store") fails error.Error { cause: :damaged, .. }
  expect io.read("store/rundowns.0").size == 8000
}

test "a log that has lost either of its files, or both, is damaged" {
  fill_store(each(false, true))
  for name in each("rundowns.0", "rundowns.1", "rundowns.0 rundowns.1").words() {
    io.remove("store/{name}")
  }

  expect_damage()
}

test "a tally that's missing or cut short is damage" {
  fill_store(each(false, true))
  expect io.read_text("store/tally") == "4\n"
  match each(none, some(""), some("4"), some("\n"), some("-4\n")) {
    some(text) => io.save("store/tally", text)
    none => io.remove("store/tally")
  }

  expect_damage()
}

test "a copy without its tally gives no verdicts, however much of the log it has" {
  fill_store(each(false, true))
  io.remove("store/tally")
  file = last_batch().file
  end = contents_of(file).find_last_where(byte => byte != 0) else panic("it has records")
  cut_short(file, each(0..=end))
  expect_damage()
}

type Harm = intact | removed | emptied | cut | zeroed

fn harm(file: Path, how: Harm) {
  match how {
    :intact => {}
    :removed => io.remove(file)
    :emptied => io.save(file, "")
    :cut => io.save(file, io.read(file).first_items(40))
    :zeroed => io.save(file, List.filled(io.read(file).size, u8(0)))
  }
}

test "whatever its files have been through, a store is either read or left alone" {
  if each(false, true) { fill_store(each(false, true)) } else { _ = open("store") }
  whole = stored()

  for name in ["rundowns.0", "rundowns.1", "tally"] { harm("store/{name}", each(Harm.all)) }
  is_reset = each(false, true)  // As README.md says, to accept a log that has lost its end.
  if is_reset { io.save("store/tally", "0\n") }

  // No crash leaves a log without a tally, or writes in one of its files before it has both.
  logs = store_files().filter(((name, _)) => name != "tally")
  if not logs.is_empty() and not io.exists("store/tally") { return expect_damage() }
  if logs is [(_, contents)] and not contents.is_empty() { return expect_damage() }

  // Whatever a report takes for damage, so does `open`. Anything else opens, with nothing lost.
  if is_damaged() { return expect_damage() }
  is_gone = store_files().is_empty()
  _ = open("store")
  if not is_reset and not is_gone { expect stored() == whole }
}

test "a log that never had a tally is damaged, whatever it holds" {
  {
    io.make_folders("store")
    var log = wal.open_blocking("store", log_name, _ => true)
    for entries in overlapping_batches().first_items(each(0, 1)) {
      log.append(bytes.encode(Record { entries }))
    }
  }

  expect_damage()
}

test "a log that has lost a release is damaged, even if the unit had an earlier one" {
  plan = plan_up_to(each(2.000, 4.000))  // Its earlier plan, or another.
  release_with_checkpoints()
  {
    var journal = open("store")
    journal.release("W", plan, Set())
    journal.update_tally()
  }

  last = find_record(Record { entries: [], release: Release { unit: "W", plan, times: 2 } })
  cut_or_change(last.file, each(last.start..last.end))
  expect_damage()
}

test "a tally of releases that's cut short or garbled is damage" {
  release_with_checkpoints()
  expect io.read_text("store/tally") == "2 3\n"
  io.save(
    "store/tally",
    each("2", "2 ", "2 3", "2 \n", " 3\n", "2 -3\n", "2 3 0\n", "2 4\n", "1 4\n", "3 2\n"),
  )
  expect_damage()
}
