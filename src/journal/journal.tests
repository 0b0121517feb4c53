import bytes { Bytes }
import file_details
import sim
import system { FakeDisk, FakeLog }
import rules/fault { Limits }
import rules/naming { Position, Screw }
import rules/rundown { Angle, Outcome, Rundown, Torque }
import ./damage { expect_damage, is_damaged }

with Fs, Disk, FileInfo, FileControl = FakeDisk.new()

pub fn entry(screw: Screw, second: Int) -> Entry {
  time = Moment.from_seconds(second)
  Entry { screw, rundown: Rundown { time, outcome: :reject, torque: 1.005, angle: -0.01 } }
}

fn batch_of(entries: [Entry]) -> Batch {
  var batch = Batch.new()
  for added in entries { batch.add(added) }
  batch
}

pub fn stored() -> Set<Entry> {
  held = read("store").histories
  Set.of(held.screws().flat_map(screw => {
    held.rundowns(screw).map(rundown => Entry { screw, rundown })
  }))
}

// Opens the store, commits one batch and closes it again, as one run of the program does.
pub fn keep(entries: [Entry]) -> Receipt {
  var journal = open("store")
  receipt = journal.commit(batch_of(entries))
  journal.update_tally()
  receipt
}

test "any rundown reads back as it was committed" (sent: Entry) {
  _ = keep([sent])
  expect stored() == Set.of([sent])
}

test "a repeat is acknowledged but not added" {
  expect keep([entry("a", 1), entry("b", 1), entry("a", 1)]) == Receipt { added: 2, repeated: 1 }
  expect keep([entry("a", 1), entry("a", 2)]) == Receipt { added: 1, repeated: 1 }
  expect stored() == Set.of([entry("a", 1), entry("a", 2), entry("b", 1)])
}

test "a batch that didn't fit on the disk is new when it's sent again" {
  var journal = open("store")
  entries = List.filled_by(5000, second => entry("a", second))
  Fs.free_bytes = 0
  expect journal.commit(batch_of(entries)) fails _
  Fs.free_bytes = 1 << 30
  expect journal.commit(batch_of(entries)) == Receipt { added: 5000, repeated: 0 }
}

test "a record that isn't ours is damage, and isn't skipped" {
  {
    var journal = open("store")
    journal.log.append("nonsense")
  }

  expect read("store") fails error.Error { cause: :damaged, .. }
}

// They overlap, so that a later batch depends on what recovery found of an earlier one.
pub fn overlapping_batches() -> List<List<Entry>> {
  [
    [entry("a", 1), entry("b", 1)],
    [entry("a", 1), entry("a", 2), entry("c", 1)],
    [entry("b", 2), entry("d", 1)],
  ]
}

// Commits the batches in turn with checkpoints between them, and logs each one.
fn commit_with_checkpoints() {
  var journal = open("store")
  journal.log.set_checkpoint_size(1)
  for number, entries in overlapping_batches() {
    _ = journal.commit(batch_of(entries))
    Log.line("confirmed {number}")
  }

  journal.update_tally()
}

// Keeps the first two batches. A checkpoint between them moves the log to its other file.
pub fn fill_store(has_checkpoint: Bool) {
  {
    var journal = open("store")
    _ = journal.commit(batch_of(overlapping_batches()[0]))
    if has_checkpoint { journal.log.set_checkpoint_size(1) }
    journal.checkpoint_if_due()
  }

  _ = keep(overlapping_batches()[1])
}

pub fn first_batches(count: Int) -> Set<Entry> {
  Set.of(overlapping_batches().first_items(count).flat_map(entries => entries))
}

// The store has to hold the acknowledged batches, and at most the whole of the next one.
fn check_recovery(acknowledged: Int) {
  _ = open("store")
  expect stored() == first_batches(acknowledged) or stored() == first_batches(acknowledged + 1)

  commit_with_checkpoints()
  expect stored() == first_batches(3)
}

// Returns how many of the three batches, or of the three releases, were logged.
fn count_confirmed(lines: [Text]) -> Int {
  [0, 1, 2].count(number => lines.has("confirmed {number}"))
}

test "a checkpoint replaces the log, and keeps every history" {
  commit_with_checkpoints()
  expect stored() == first_batches(3)

  // A checkpoint has a record for each screw, so no record is the first batch any more.
  expect not has_record(overlapping_batches()[0])
}

fn has_record(entries: List<Entry>) -> Bool {
  var is_found = false
  wal.read("store", log_name, saved => {
    if bytes.try_decode<Record>(saved) is some(record) and record.entries == entries {
      is_found = true
    }

    true
  })

  is_found
}

// Each outcome with each sign of angle, with and without a torque, for two screws, all at one time.
fn every_kind() -> List<Entry> {
  var entries = List<Entry>()
  for screw in [entry("a", 1).screw, entry("b", 1).screw] {
    for outcome in Outcome.all {
      for units in [-1, 0, 1] {
        for torque in [none, some(Torque.units(0))] {
          rundown = Rundown { time: Moment.epoch(), outcome, torque, angle: Angle.units(units) }
          entries.push(Entry { screw, rundown })
        }
      }
    }
  }

  entries
}

test "a checkpoint keeps every kind of rundown" (earlier: List<Entry>, later: List<Entry>) {
  first = Set.of(every_kind() + earlier).keys()
  {
    var journal = open("store")
    _ = journal.commit(batch_of(first))
    journal.log.set_checkpoint_size(1)
    expect has_record(first)
    journal.checkpoint_if_due()
    expect not has_record(first)
    _ = journal.commit(batch_of(later))
    journal.update_tally()
  }

  expect stored() == Set.of(first + later)
  expect tally.read("store") == Tally { rundowns: stored().size }

  io.remove("store/tally")
  expect_damage()
}

// Tries the work with the power failing at each of its writes, and returns whether it finished. It
// has to make fewer than `limit`, or some would go untried.
fn lose_power_at_each_write<E>(limit: Int, work: fn() fails E) -> Bool {
  writes = each(0..limit)
  Disk.power_loss_after = writes
  work() catch _ {
    expect writes < limit - 1
    return false
  }

  true
}

// Does the same with a kill. `Disk.at_snapshot` then gives the disk as the kill would leave it.
fn kill_at_each_write<E>(limit: Int, work: fn() fails E) {
  writes = each(0..limit)
  Disk.snapshot_at = writes
  work()
  if writes == limit - 1 { expect not Disk.has_snapshot() }
}

test "a power loss at any write keeps the acknowledged batches" with Log = FakeLog.new() {
  is_done = lose_power_at_each_write(80, () => commit_with_checkpoints())
  Disk.restart(each(0..10))
  if is_done {
    expect tally.read("store") == Tally { rundowns: first_batches(3).size }
  }

  check_recovery(count_confirmed(Log.lines))
}

test "kills and disk faults keep the acknowledged batches" with Log = FakeLog.new() {
  simulate(() => sim.with_crashes(() => commit_with_checkpoints() catch _ {}))
  Disk.restart(Sim.below(9))
  check_recovery(count_confirmed(Log.lines))
}

// A run that's killed after a failed sync leaves a record that reads back, but that no later sync
// will save. Only a repair makes it safe, and that needs room on the disk.
test "a batch that's sent again after a kill is only acknowledged once it's safe" {
  entries = List.filled_by(500, second => entry("a", second))
  {
    var journal = open("store")
    Disk.failing_syncs = 1
    kill_at_each_write(12, () => { expect journal.commit(batch_of(entries)) fails _ })
  }

  with Fs, Disk, FileInfo, FileControl = Disk.at_snapshot() {
    Fs.free_bytes = 0
    _ = keep(entries) catch _ {
      Fs.free_bytes = 1 << 30
      keep(entries)
    }

    Disk.restart(each(0..4))
    expect stored().size == entries.size
  }
}

test "a checkpoint from an earlier version, which begins with an empty record, still opens" {
  {
    var journal = open("store")
    _ = journal.commit(batch_of(overlapping_batches()[0]))
    journal.log.set_checkpoint_size(1)
    journal.update_tally()
    journal.log.checkpoint_if_due(put => {
      put(bytes.encode(Record { entries: [] }))
      dump_histories(journal.held.histories, put)
    })
  }

  expect not has_record(overlapping_batches()[0])
  _ = keep(overlapping_batches()[1])
  expect stored() == first_batches(2)
}

test "a kill and then a power loss can't leave a new store looking damaged" {
  kill_at_each_write(50, () => { _ = open("store") })

  with Fs, Disk, FileInfo, FileControl = Disk.at_snapshot() {
    expect not is_damaged()

    // Until the log has both of its files, the next run may also lose power at any write.
    is_made = if io.exists("store/rundowns.1") {
      _ = open("store")
      true
    } else {
      lose_power_at_each_write(50, () => { _ = open("store") })
    }

    Disk.restart(each(0..10))
    expect not is_damaged()
    if not is_made { _ = open("store") }
    expect stored().is_empty()
  }
}

test "a batch that's sent again after a kill is in the tally for good" {
  _ = open("store")
  kill_at_each_write(30, () => { _ = keep([entry("a", 1)]) })

  with Fs, Disk, FileInfo, FileControl = Disk.at_snapshot() {
    _ = keep([entry("a", 1)])
    Disk.restart(each(0..10))
    expect tally.read("store") == Tally { rundowns: 1 }
  }
}

// Returns the mode, the owner and the group of each of the store's files.
fn access() -> List<(Int, Int, Int)> {
  io.list_names("store").map(name => {
    found = file_details.metadata("store/{name}", follow: false) else panic("it was listed")
    (found.mode, found.user, found.group)
  })
}

test "a store starts private, and then keeps the owner and the readers that it's given" {
  _ = open("store")
  expect access() == List.filled(3, (0o600, 0, 0))

  (mode, user, group) = each((0o600, 0, 0), (0o640, 0, 50), (0o600, 1000, 1000))
  for name in io.list_names("store") {
    file_details.chmod("store/{name}", mode)
    file_details.chown("store/{name}", user, group)
  }

  commit_with_checkpoints()
  expect access() == List.filled(3, (mode, user, group))
}

pub fn plan_up_to(highest: Torque) -> Plan {
  limits = Limits { min: 0, max: highest }
  Plan.of(Map<Position, Limits>.of_pairs([("door", limits), ("roof", limits), ("tow", limits)]))
    else panic("it has a position")
}

// Returns each released unit, with the maximum of its plan and what it skipped.
fn released() -> List<Text> {
  read("store").releases.by_unit.map((unit, release) => {
    "{unit} {release.plan["door"].max} without {release.skipped.keys().join(" ")}"
  })
}

test "any release reads back as it was made" (unit: Unit, plan: Plan, skipped: Skipped) {
  {
    var journal = open("store")
    journal.release(unit, plan, skipped)
  }

  expect read("store").releases.by_unit.values() == [Release { unit, plan, skipped, times: 1 }]
  expect stored().is_empty()
}

// Unit V is released twice, and the last record of all is its second release.
fn three_releases() -> List<(Unit, Torque, Position)> {
  [("V", 1, "tow"), ("W", 2, "tow"), ("V", 3, "roof")]
}

// Commits a batch, makes the releases in turn with checkpoints between them, and logs each one.
pub fn release_with_checkpoints() {
  var journal = open("store")
  _ = journal.commit(batch_of(overlapping_batches()[0]))
  for number, (unit, highest, position) in three_releases() {
    journal.release(unit, plan_up_to(highest), Set.of([position]))
    journal.update_tally()
    Log.line("confirmed {number}")
    journal.log.set_checkpoint_size(1)  // Only now, so that the first checkpoint has a release.
  }
}

const released_after: List<List<Text>> = [
  [],
  ["V 1.000 without tow"],
  ["V 1.000 without tow", "W 2.000 without tow"],
  ["V 3.000 without roof", "W 2.000 without tow"],
]

test "a checkpoint keeps each unit's latest plan, and still counts the others" {
  release_with_checkpoints()
  entries = List.filled_by(100, second => entry("a", second + 2))
  {
    var journal = open("store")
    _ = journal.commit(batch_of(entries))
    journal.log.set_checkpoint_size(1)
    journal.checkpoint_if_due()
  }

  expect not has_record(entries)
  expect released() == released_after[3] and read("store").releases.ever_made() == 3
  expect stored() == Set.of(overlapping_batches()[0] + entries)

  _ = keep([])
  expect io.read_text("store/tally") == "102 3\n"
}

// The store has to hold the releases that were confirmed, and at most the next one.
fn check_releases(confirmed: Int) {
  _ = open("store")
  expect released_after[confirmed..].first_items(2).has(released())
  if not released().is_empty() { expect stored() == first_batches(1) }
}

test "a power loss at any write keeps the confirmed releases" with Log = FakeLog.new() {
  _ = lose_power_at_each_write(110, () => release_with_checkpoints())
  Disk.restart(each(0..10))
  check_releases(count_confirmed(Log.lines))
}

test "kills and disk faults keep the confirmed releases" with Log = FakeLog.new() {
  // A run that starts again would release V under its first plan, so only the first run releases.
  simulate(() => sim.with_crashes(() => {
    if Log.lines.has("started") { return }
    Log.line("started")
    release_with_checkpoints() catch _ {}
  }))

  Disk.restart(Sim.below(9))
  check_releases(count_confirmed(Log.lines))
}

data RecordBeforeReleases { entries: List<Entry> }

RecordBeforeReleases is Bytes { is_saved = true }

test "a store from before there were releases opens, and takes one" {
  {
    var journal = open("store")
    journal.log.append(bytes.encode(RecordBeforeReleases { entries: overlapping_batches()[0] }))
    io.save("store/tally", "2\n")
  }

  expect stored() == first_batches(1) and released().is_empty()
  release_with_checkpoints()
  expect stored() == first_batches(1) and released() == released_after[3]
}

data ReleaseBeforeSkips { unit: Unit, plan: Plan, times: releases.Times }
data RecordBeforeSkips { entries: List<Entry>, release: ReleaseBeforeSkips? = none }

RecordBeforeSkips is Bytes { is_saved = true }

test "a release from before positions could be skipped opens, and skips none" (plan: Plan) {
  {
    var journal = open("store")
    release = ReleaseBeforeSkips { unit: "V", plan, times: 2 }
    journal.log.append(bytes.encode(RecordBeforeSkips { entries: [], release }))
    io.save("store/tally", "0 2\n")
  }

  expect read("store").releases.by_unit.values()
    == [Release { unit: "V", plan, skipped: Set(), times: 2 }]
}
