// The units that have been released, each with the plan of its latest release and what that
// skipped.
pub module

import ./histories { Histories }
import ./naming { Unit }
import ./units { Finding, Index, Plan, Skipped }

pub type Times = Int where it >= 1

// `times` is how often the unit has been released, including this time. It lets a checkpoint drop
// the releases that were replaced, and still count them.
pub data Release { unit: Unit, plan: Plan, times: Times, skipped: Skipped = Set() }

pub type Releases { pub readonly by_unit: Map<Unit, Release>, total: Int }
  claim every unit, release in @by_unit { release.unit == unit }
  claim @total == @by_unit.values().sum(release => release.times)

pub fn Releases.new() -> Releases {
  claim result.by_unit.is_empty()

  Releases { by_unit: Map(), total: 0 }
}

// Returns how many releases there have ever been, including those that were replaced.
pub fn Releases.ever_made(self) -> Int {
  claim result == @by_unit.values().sum(release => release.times)

  @total
}

pub fn Releases.times(self, unit: Unit) -> Int { @by_unit.get(unit)?.times else 0 }

// Replaces any earlier release of the same unit.
pub fn Releases.put(edit self, release: Release) {
  claim @by_unit.get(release.unit) is some(kept) and identical(kept, release)
  claim every other: Unit {
    other == release.unit or identical(@by_unit.get(other), (old @by_unit).get(other))
  }

  claim @ever_made() == (old self).ever_made() + release.times - (old self).times(release.unit)

  @total += release.times - @times(release.unit)
  @by_unit[release.unit] = release
}

pub type Standing = not_released | released | recall(List<Finding>)

pub data UnitRow { unit: Text, standing: Standing }

// Returns how each unit that has a rundown stands, by name.
pub fn Releases.standings(self, held: Histories) -> List<UnitRow> {
  claim every name: Text {
    units.has_a_rundown(held, name) == any row in result { row.unit == name }
  }

  claim every i in 1..result.size { result[i - 1].unit < result[i].unit }
  claim every row in result { @is_up_to_date(row, held) }

  index = Index.new(held)
  names = index.names(held)
  var rows = List<UnitRow>()
  for at, unit in names {
    invariant rows.size == at and every i in 0..at { rows[i].unit == names[i] }
    invariant every row in rows { @is_up_to_date(row, held) }

    rows.push(@row_for(unit, held, index))
  }

  rows
}

fn Releases.row_for(self, unit: Text, held: Histories, index: Index) -> UnitRow {
  proved require index.is_for(held)
  claim result.unit == unit and @is_up_to_date(result, held)

  release = @by_unit.get(unit) else return UnitRow { unit, standing: :not_released }
  faults = index.faults(held, release.unit, release.plan, release.skipped)
  UnitRow { unit, standing: if faults.is_empty() { :released } else { :recall(faults) } }
}

// A unit that has left is recalled exactly while it has a fault under its kept plan, and it never
// shows as released unless it's fit to ship.
spec fn Releases.is_up_to_date(self, row: UnitRow, held: Histories) -> Bool {
  release = @by_unit.get(row.unit) else return row.standing is :not_released
  match row.standing {
    :not_released => false
    :released => units.lists_faults([], held, release.unit, release.plan, release.skipped)
      and units.is_fit_to_ship(held, release.unit, release.plan, release.skipped)
    :recall(faults) => not faults.is_empty()
      and units.lists_faults(faults, held, release.unit, release.plan, release.skipped)
      and units.asks_for_none_skipped(faults, held, release.unit, release.skipped)
  }
}
