// The units that have been released, each with the plan of its latest release.
pub module

import ./units { Plan, Unit }

pub type Times = Int where it >= 1

// `times` is how often the unit has been released, including this time. It lets a checkpoint drop
// the releases that were replaced, and still count them.
pub data Release { unit: Unit, plan: Plan, times: Times }

pub type Releases { pub readonly by_unit: Map<Unit, Release>, total: Int }
  claim every unit, release in @by_unit { release.unit == unit }
  claim @total == @by_unit.values().sum(release => release.times)

pub fn Releases.new() -> Releases {
  claim result.by_unit.is_empty()

  Releases { by_unit: Map(), total: 0 }
}

// Returns how many releases there have ever been, including those that were replaced.
pub fn Releases.size(self) -> Int {
  claim result == @by_unit.values().sum(release => release.times)

  @total
}

pub fn Releases.times(self, unit: Unit) -> Int { @by_unit.get(unit)?.times else 0 }

// Replaces any earlier release of the same unit.
pub fn Releases.put(edit self, release: Release) {
  claim @by_unit.get(release.unit) is some(kept) and identical(kept, release)
  claim every other: Unit {
    other == release.unit or identical(@by_unit.get(other), (old @by_unit).get(other))
  }

  claim @size() == (old self).size() + release.times - (old self).times(release.unit)

  @total += release.times - @times(release.unit)
  @by_unit[release.unit] = release
}
