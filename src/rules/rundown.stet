// What a nutrunner reports each time it turns a screw.
pub module

// In degrees. It's stored as a whole number of hundredths, and is negative for a turn backwards.
pub type Angle = Decimal(2)

// In newton metres.
pub type Torque = Decimal(3)

// A tightening ends in a pass or a reject. A loosening isn't judged.
pub type Outcome = pass | reject | loosen

// A rundown has no id, so two of one screw are the same rundown if all of their fields are equal.
pub data Rundown { time: Moment, outcome: Outcome, torque: Torque?, angle: Angle }

// The order of a screw's rundowns in a report. It's by time, and then by the other fields.
pub spec fn comes_before(a: Rundown, b: Rundown) -> Bool {
  if a.time != b.time { return a.time < b.time }
  if a.outcome != b.outcome { return a.outcome is :pass or b.outcome is :loosen }
  if a.angle != b.angle { return a.angle.units < b.angle.units }
  b.torque is some(higher) and not (a.torque is some(lower) and lower.units >= higher.units)
}

// No two rundowns tie, so the order in which they arrived can't show.
pub proof fn nothing_ties(a: Rundown, b: Rundown) {
  claim a == b or comes_before(a, b) != comes_before(b, a)
}

pub fn Rundown.sort_key(self) -> (Moment, Int, Angle, Bool, Torque) {
  (@time, Int(@outcome), @angle, @torque is not none, @torque else 0)
}

pub fn in_order(rundowns: [Rundown]) -> List<Rundown> {
  claim is_permutation(result, rundowns)
  claim every i in 1..result.size { not comes_before(result[i], result[i - 1]) }

  rundowns.sorted_by(rundown => rundown.sort_key())
}

pub fn Rundown.is_tightening(self) -> Bool {
  claim result == (@outcome is :pass | :reject)

  @outcome is not :loosen
}

// A loosening only counts if it really turned the screw backwards.
pub fn Rundown.backs_off(self) -> Bool {
  claim result == (@outcome is :loosen and @angle.units < 0)

  @outcome is :loosen and @angle < 0
}

// Returns the sum of the angles, in hundredths of a degree. An i128 holds it for any list.
pub fn total_angle(rundowns: [Rundown]) -> i128 {
  claim never panics
  claim result == rundowns.sum(rundown => rundown.angle.units)

  var total: i128 = 0
  for rundown in rundowns { total += rundown.angle.units }
  total
}

test "the largest angles add up exactly" {
  angle = Angle.units(each(Int.max_value(), Int.min_value()))
  rundown = Rundown { time: Moment.epoch(), outcome: :pass, torque: none, angle }
  expect total_angle([rundown, rundown, rundown]) == i128(angle.units) * 3
}
