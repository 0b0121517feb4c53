import system { FakeDisk }
import rules/histories { Screw }
import rules/rundown { Angle, Rundown }

with Fs, Disk, FileInfo, FileControl = FakeDisk.new()

fn entry(screw: Screw, second: Int) -> Entry {
  time = Moment.from_seconds(second)
  Entry { screw, rundown: Rundown { time, outcome: :reject, torque: 1.005, angle: -0.01 } }
}

fn batch_of(entries: [Entry]) -> Batch {
  var batch = Batch.new()
  for added in entries { batch.add(added) }
  batch
}

fn stored() -> Set<Entry> {
  held = read("store")
  Set.of(held.screws().flat_map(screw => {
    held.rundowns(screw).map(rundown => Entry { screw, rundown })
  }))
}

// Opens the store, commits one batch and closes it again, as one run of the program does.
fn keep(entries: [Entry]) -> Receipt {
  var journal = open("store")
  journal.commit(batch_of(entries))
}

test "any rundown reads back as it was committed" (sent: Entry) {
  _ = keep([sent])
  expect stored() == Set.of([sent])
}

test "a repeat is acknowledged but not added" {
  expect keep([entry("a", 1), entry("b", 1), entry("a", 1)]) == Receipt { added: 2, repeated: 1 }
  expect keep([entry("a", 1), entry("a", 2)]) == Receipt { added: 1, repeated: 1 }
  expect stored() == Set.of([entry("a", 1), entry("a", 2), entry("b", 1)])
}

test "a batch that didn't fit on the disk is new when it's sent again" {
  var journal = open("store")
  entries = List.filled_by(5000, second => entry("a", second))
  Fs.free_bytes = 0
  expect journal.commit(batch_of(entries)) fails _
  Fs.free_bytes = 1 << 30
  expect journal.commit(batch_of(entries)) == Receipt { added: 5000, repeated: 0 }
}

test "a record that isn't ours is damage, and isn't skipped" {
  {
    var journal = open("store")
    journal.log.append("nonsense")
  }

  expect read("store") fails error.Error { cause: :damaged, .. }
}
