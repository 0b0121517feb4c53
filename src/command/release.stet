// Releases each unit that has no fault under a plan, and holds the others.
pub module

import io
import journal/journal { Journal }
import rules/naming { NewUnit, Position, Unit }
import rules/units { Finding, Index, Plan, Skipped }
import server/wal
import ./csv_file
import ./plan_file
import ./reports

pub type BadSkip = unknown(Text) | everything

// Returns whether every unit was released. They were all built without the positions in `without`.
// A bad plan is a `BadFile`, and a journal that can't be written ends the run.
pub fn run(store: Path, file: Path, names: [NewUnit], without: [Text]) -> Bool {
  // Each unit is answered in its turn.
  claim before confirm(unit) { names.get(confirm.calls.size + hold.calls.size) == unit }
  claim before hold(unit, _) { names.get(confirm.calls.size + hold.calls.size) == unit }
  claim if succeeds { confirm.calls.size + hold.calls.size == names.size }
  claim if succeeds { result == (hold.calls.size == 0) }
  claim never uses Stdout except [confirm, hold]

  // A unit is only held for its faults, under the plan in the file and what this run skips, and all
  // of them are shown.
  claim before hold(unit, faults) {
    not faults.is_empty()
      and last read_plan(path) returned plan
      and path == file
      and last find_skipped returned skipped
      and is_just(skipped, without)
      and any journal.open_existing returned opened {
        units.lists_faults(faults, opened.held.histories, unit, plan, skipped)
          and units.asks_for_none_skipped(faults, opened.held.histories, unit, skipped)
      }
  }

  // It's only released if it has none, and is kept with that plan and just those positions.
  claim before Journal.release(releasing, unit, kept, skipped) {
    last read_plan(path) returned plan
      and path == file
      and identical(kept, plan)
      and is_just(skipped, without)
      and units.lists_faults([], releasing.held.histories, unit, plan, skipped)
  }

  // The store isn't touched if a position is unknown, or if there's none left to check.
  claim before journal.open_existing(_) { last read_plan returned plan and can_skip(plan, without) }

  // `released` is only printed for the release that has just been kept, once losing it would count
  // as damage. And each is printed before the next is kept.
  claim before confirm(unit) {
    last Journal.release(_, kept, _, _) returned _ and kept == unit
  }

  claim before confirm(_) {
    after Journal.release returned _ { Journal.update_tally returned _ }
  }

  claim before Journal.release(_, _, _, _) { Journal.release.calls.size == confirm.calls.size }
  claim if succeeds { Journal.release.calls.size == confirm.calls.size }

  // A cut in a checkpoint can't be rescued, so a run that succeeds never ends with one.
  claim if succeeds {
    after wal.BlockingLog.checkpoint_if_due returned _ { wal.BlockingLog.append returned _ }
  }

  plan = read_plan(file)
  skipped = find_skipped(plan, without)
  var engine = journal.open_existing(store), is_all_released = true
  index = Index.new(engine.held.histories)
  spec found = engine.held.histories
  for unit in names {
    invariant identical(engine.held.histories, found)
    invariant any journal.open_existing returned opened { identical(opened.held.histories, found) }

    faults = index.faults(engine.held.histories, unit, plan, skipped)
    if not faults.is_empty() {
      hold(unit, faults)
      is_all_released = false
      continue
    }

    engine.release(unit, plan, skipped)
    engine.update_tally()
    confirm(unit)
  }

  is_all_released
}

fn read_plan(file: Path) -> Plan {
  claim before plan_file.read(parsed) {
    last io.read(path, _) returned whole and path == file and parsed == whole
  }

  claim if succeeds {
    last plan_file.read returned plan and identical(plan, result)
  }

  plan_file.read(csv_file.read_file(file))
}

fn find_skipped(plan: Plan, without: [Text]) -> Skipped {
  claim succeeds == can_skip(plan, without)
  claim if succeeds { is_just(result, without) }

  var skipped = Set<Position>()
  for name in without {
    position = Position.of(name) else fail BadSkip.unknown(name)
    if not plan.has(position) { fail BadSkip.unknown(name) }
    skipped.add(position)
  }

  if plan.all((position, _) => skipped.has(position)) { fail BadSkip.everything }
  skipped
}

// Each has to be one of the plan's positions, and one of those has to be left.
spec fn can_skip(plan: Plan, without: [Text]) -> Bool {
  every name in without { plan.has(name) } and any position, _ in plan { not without.has(position) }
}

spec fn is_just(skipped: Skipped, without: [Text]) -> Bool {
  every position: Position { skipped.has(position) == without.has(position) }
}

// This isn't buffered, so that a crash can leave at most one release kept without its line.
fn confirm(unit: Unit) {
  claim io.write_stdout.calls.size == 1
  claim never uses Stdout except [io.write_stdout]

  io.write_stdout("{unit}: released\n")
}

fn hold(unit: Unit, faults: [Finding]) {
  io.write_stdout("{unit}: held\n{reports.fault_lines(faults)}")
}
