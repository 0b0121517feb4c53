// Sorts screws into units, and finds a unit's faults under a plan.
pub module

import ./fault { Fault, Limits }
import ./histories { Histories }
import ./naming { Position, Screw, Unit, place_of, screw_at, unit_of }
import ./rundown { Rundown }

// The limits for each position.
pub type Plan = Map<Position, Limits> where not it.is_empty()

// The positions that a unit was built without. They needn't have screws, but any that's there after
// all is judged like the rest.
pub type Skipped = Set<Position>

// Which screws each unit has. A unit's name here is whatever its screws' names begin with, so it
// may be one that can't be a `Unit`.
pub type Index { by_unit: Map<Text, List<Screw>> }

// It takes a pass over all the screws, so a command makes just one.
pub fn Index.new(held: Histories) -> Index {
  claim result.is_for(held)

  var by_unit = Map<Text, List<Screw>>()
  screws = held.screws()
  for at, screw in screws {
    invariant every done in screws[..at] { is_filed(done, by_unit) }
    invariant has_no_strays(by_unit, held)

    if unit_of(screw) is some(unit) { by_unit.get_or_insert(unit, []).push(screw) }
  }

  Index { by_unit }
}

pub spec fn Index.is_for(self, held: Histories) -> Bool {
  has_no_strays(@by_unit, held) and every screw: Screw {
    if not held.rundowns(screw).is_empty() { is_filed(screw, @by_unit) }
  }
}

spec fn is_filed(screw: Screw, by_unit: Map<Text, List<Screw>>) -> Bool {
  if unit_of(screw) is some(unit) { by_unit.get(unit) is some(screws) and screws.has(screw) }
}

spec fn has_no_strays(by_unit: Map<Text, List<Screw>>, held: Histories) -> Bool {
  every unit, screws in by_unit {
    screws.size > 0 and every screw in screws {
      unit_of(screw) == unit and not held.rundowns(screw).is_empty()
    }
  }
}

// Returns each unit that has a rundown, by name.
pub fn Index.names(self, held: Histories) -> List<Text> {
  proved require @is_for(held)
  claim every name: Text { result.has(name) == has_a_rundown(held, name) }
  claim every i in 1..result.size { result[i - 1] < result[i] }

  @by_unit.keys().sorted()
}

pub spec fn has_a_rundown(held: Histories, unit: Str) -> Bool {
  any screw: Screw {
    unit_of(screw) == unit and not held.rundowns(screw).is_empty()
  }
}

pub data Finding { screw: Screw, fault: Fault }

// Returns the unit's faults, by the names of its screws.
pub fn Index.faults(
  self,
  held: Histories,
  unit: Unit,
  plan: Plan,
  skipped: Skipped,
) -> List<Finding> {
  proved require @is_for(held)
  claim lists_faults(result, held, unit, plan, skipped)
  claim if result.is_empty() { is_fit_to_ship(held, unit, plan, skipped) }
  claim asks_for_none_skipped(result, held, unit, skipped)

  screws = @screws_to_check(held, unit, plan)
  var found = List<Finding>()
  for at, screw in screws {
    invariant if found.size > 0 and at < screws.size { found[found.size - 1].screw < screws[at] }
    invariant every i in 1..found.size { found[i - 1].screw < found[i].screw }
    invariant every finding: Finding {
      found.has(finding)
        == (screws[..at].has(finding.screw)
          and fault_of(held, finding.screw, plan, skipped) == finding.fault)
    }

    if fault_of(held, screw, plan, skipped) is some(fault) { found.push(Finding { screw, fault }) }
  }

  prove if found.is_empty() { is_fit_to_ship(held, unit, plan, skipped) } by {
    no_faults_is_fit(held, unit, plan, skipped, screws)
  }

  found
}

// Returns the unit's screws that are planned or have rundowns, by name.
fn Index.screws_to_check(self, held: Histories, unit: Unit, plan: Plan) -> List<Screw> {
  proved require @is_for(held)
  claim every i in 1..result.size { result[i - 1] < result[i] }
  claim every screw in result { unit_of(screw) == unit }
  claim every position, _ in plan {
    any screw in result { screw == "{unit}/{position}" }
  }

  claim every screw: Screw {
    if unit_of(screw) == unit and not held.rundowns(screw).is_empty() { result.has(screw) }
  }

  var screws = Set<Screw>()
  for position, _ in plan { screws.add(screw_at(unit, position)) }
  if @by_unit.get(unit) is some(reported) { screws.extend(reported) }
  screws.keys().sorted()
}

// Each of the unit's screws that has a fault is listed once, in order, and no other screw is.
pub spec fn lists_faults(
  found: [Finding],
  held: Histories,
  unit: Unit,
  plan: Plan,
  skipped: Skipped,
) -> Bool {
  every i in 1..found.size { found[i - 1].screw < found[i].screw } and every finding: Finding {
    found.has(finding)
      == (unit_of(finding.screw) == unit
        and fault_of(held, finding.screw, plan, skipped) == finding.fault)
  }
}

// What has to hold of a unit that leaves. It's worded without the rules for faults or for units.
pub spec fn is_fit_to_ship(held: Histories, unit: Unit, plan: Plan, skipped: Skipped) -> Bool {
  every position, limits in plan {
    any screw: Screw {
      screw == "{unit}/{position}"
        and is_as_planned(held.rundowns(screw), limits, skipped.has(position))
    }
  }
    and every screw: Screw {
      if screw.starts_with("{unit}/") and not held.rundowns(screw).is_empty() {
        held.verdict(screw) is :passed
      }
    }
}

spec fn is_as_planned(rundowns: [Rundown], limits: Limits, is_skipped: Bool) -> Bool {
  fault.ends_within(rundowns, limits) or (is_skipped and rundowns.is_empty())
}

// A unit is never stopped for lacking a screw that it was said to be built without.
pub spec fn asks_for_none_skipped(
  found: [Finding],
  held: Histories,
  unit: Unit,
  skipped: Skipped,
) -> Bool {
  every finding in found {
    every position in skipped {
      if finding.screw == "{unit}/{position}" { not held.rundowns(finding.screw).is_empty() }
    }
  }
}

fn fault_of(held: Histories, screw: Screw, plan: Plan, skipped: Skipped) -> Fault? {
  // A screw is judged by its own rundowns, and by the limits for the rest of its name. Skipping
  // that position only lets it be missing.
  claim every unit: Unit {
    if screw.strip_prefix("{unit}/") is some(rest) {
      if skipped.has(rest) and held.rundowns(screw).is_empty() {
        result is none
      } else {
        result == fault.find(held.rundowns(screw), plan.get(rest))
      }
    }
  }

  position = try place_of(screw)?.position
  found = try fault.find(held.rundowns(screw), plan.get(position))
  if found is :missing and skipped.has(position) { none } else { found }
}

proof fn no_faults_is_fit(
  held: Histories,
  unit: Unit,
  plan: Plan,
  skipped: Skipped,
  screws: [Screw],
) {
  require every screw in screws { fault_of(held, screw, plan, skipped) is none }
  require every position, _ in plan {
    any screw in screws { screw == "{unit}/{position}" }
  }

  require every screw: Screw {
    if unit_of(screw) == unit and not held.rundowns(screw).is_empty() { screws.has(screw) }
  }

  claim is_fit_to_ship(held, unit, plan, skipped)

  prove every position, limits in plan {
    every screw in screws {
      if screw == "{unit}/{position}" {
        is_as_planned(held.rundowns(screw), limits, skipped.has(position))
      }
    }
  } by {
    no_fault_is_as_planned(held, unit, plan, skipped, position, limits, screws)
  }

  prove every screw in screws {
    if unit_of(screw) == unit and not held.rundowns(screw).is_empty() {
      held.verdict(screw) is :passed
    }
  }
}

proof fn no_fault_is_as_planned(
  held: Histories,
  unit: Unit,
  plan: Plan,
  skipped: Skipped,
  position: Position,
  limits: Limits,
  screws: [Screw],
) {
  require plan.get(position) == limits
  claim every screw in screws {
    if screw == "{unit}/{position}" and fault_of(held, screw, plan, skipped) is none {
      is_as_planned(held.rundowns(screw), limits, skipped.has(position))
    }
  }

  prove every screw in screws {
    if screw == "{unit}/{position}" { screw.strip_prefix("{unit}/") == position }
  }
}
