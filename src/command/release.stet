// Releases each unit that has no fault under a plan, and holds the others.
pub module

import io
import journal/journal { Journal }
import rules/histories
import rules/units { Finding, Index, Plan, Unit }
import ./plan_file
import ./reports

// A unit's name as it's given to a command, which follows the rules for a new screw's.
pub type Name = Unit where not histories.is_deceptive(it), "isn't a unit's name"

pub data BadPlan { reason: Text }

// Returns whether every unit was released. A journal that can't be written ends the run.
pub fn run(store: Path, file: Path, names: [Name]) -> Bool {
  // Each unit is answered in its turn.
  claim before confirm(unit) { names.get(confirm.calls.size + hold.calls.size) == unit }
  claim before hold(unit, _) { names.get(confirm.calls.size + hold.calls.size) == unit }
  claim if succeeds { confirm.calls.size + hold.calls.size == names.size }
  claim if succeeds { result == (hold.calls.size == 0) }
  claim never uses Stdout except [confirm, hold]

  // A unit is only held for its faults, under the plan in the file, and all of them are shown.
  claim before hold(unit, faults) {
    not faults.is_empty()
      and last read_plan(path) returned plan
      and path == file
      and any journal.open_existing returned opened {
        units.lists_faults(faults, opened.held.histories, unit, plan, Set())
      }
  }

  // It's only released if it has none, and is kept with that plan.
  claim before Journal.release(releasing, unit, kept, _) {
    last read_plan(path) returned plan
      and path == file
      and identical(kept, plan)
      and units.lists_faults([], releasing.held.histories, unit, plan, Set())
  }

  // `released` is only printed for the release that has just been kept, once losing it would count
  // as damage. And each is printed before the next is kept.
  claim before confirm(unit) {
    last Journal.release(_, kept, _, _) returned _ and kept == unit
  }

  claim before confirm(_) {
    after Journal.release returned _ { Journal.update_tally returned _ }
  }

  claim before Journal.release(_, _, _, _) { Journal.release.calls.size == confirm.calls.size }
  claim if succeeds { Journal.release.calls.size == confirm.calls.size }

  claim if succeeds {
    after Journal.release returned _ { Journal.checkpoint_if_due called }
  }

  plan = read_plan(file)
  var engine = journal.open_existing(store), is_all_released = true
  index = Index.new(engine.held.histories)
  spec found = engine.held.histories
  for unit in names {
    invariant identical(engine.held.histories, found)
    invariant any journal.open_existing returned opened { identical(opened.held.histories, found) }

    faults = index.faults(engine.held.histories, unit, plan, Set())
    if not faults.is_empty() {
      hold(unit, faults)
      is_all_released = false
      continue
    }

    engine.release(unit, plan, Set())
    engine.update_tally()
    confirm(unit)
    engine.checkpoint_if_due()
  }

  is_all_released
}

fn read_plan(file: Path) -> Plan {
  claim before plan_file.read(parsed) {
    last io.read(path, _) returned whole and path == file and parsed == whole
  }

  claim if succeeds {
    last plan_file.read returned plan and identical(plan, result)
  }

  contents = io.read(file) catch e { fail BadPlan { reason: "{e}" } }
  plan_file.read(contents) catch bad { fail BadPlan { reason: bad.reason } }
}

// This isn't buffered, so that a crash can leave at most one release kept without its line.
fn confirm(unit: Unit) {
  claim io.write_stdout.calls.size == 1
  claim never uses Stdout except [io.write_stdout]

  io.write_stdout("{unit}: released\n")
}

fn hold(unit: Unit, faults: [Finding]) {
  io.write_stdout("{unit}: held\n{reports.fault_lines(faults)}")
}
