import ./histories { Entry }
import ./rundown { Outcome }

fn held_of(sent: [(Screw, Outcome)]) -> Histories {
  var held = Histories.new()
  for (screw, outcome) in sent {
    held.add(Entry {
      screw,
      rundown: Rundown { time: Moment.epoch(), outcome, torque: 12, angle: -1 },
    })
  }

  held
}

fn plan_for(positions: [Position]) -> Plan {
  var limits = Map<Position, Limits>()
  for position in positions { limits[position] = Limits { min: 11, max: 13 } }
  Plan.of(limits) else panic("it has a position")
}

fn faults(
  sent: [(Screw, Outcome)],
  unit: Unit,
  positions: [Position],
  skipped: [Position] = [],
) -> List<Text> {
  held = held_of(sent)
  Index.new(held)
    .faults(held, unit, plan_for(positions), Set.of(skipped))
    .map(each => "{each.screw} {each.fault}")
}

test "planned screws and others are listed together, by name" {
  sent: List<(Screw, Outcome)> = [("V/d", :loosen), ("V/c", :pass), ("V/", :reject), ("V/e", :pass)]
  expect faults(sent, "V", ["é", "c", "d", "B/1"])
    == ["V/ rejected", "V/B/1 missing", "V/d loose", "V/é missing"]
}

test "a screw of a unit with a similar name counts for nothing" {
  other: Screw = each("V", "V1/a", "v/a", "V /a", "/V/a", "W/V/a")
  expect faults([(other, :pass)], "V", ["a"]) == ["V/a missing"]
  expect faults([(other, :reject), ("V/a", :pass)], "V", ["a"]).is_empty()
}

test "any position of any unit names one of its screws" (unit: Unit, position: Position) {
  expect faults([], unit, [position]) == ["{unit}/{position} missing"]
  expect faults([(screw_at(unit, position), :pass)], unit, [position]).is_empty()
}

test "only the very position that was skipped may lack its screw" {
  expect faults([], "V", ["a", "a/1", "A", "b"], skipped: ["a", "b"])
    == ["V/A missing", "V/a/1 missing"]
}

test "a screw that's there is judged alike whether or not it was skipped" {
  held = held_of([("V/a", each(Outcome.all))])
  limits = Limits { min: each(12.000, 12.001), max: 13 }
  plan = Plan.of(Map<Position, Limits>.of_pairs([("a", limits)])) else panic("it has a position")
  index = Index.new(held)
  expect index.faults(held, "V", plan, Set<Position>.of(["a"]))
    == index.faults(held, "V", plan, Set())
}
