// Judges one screw by its rundowns. They may be in any order, since only their times count.
pub module

import ./rundown { Rundown }

pub type Verdict = passed | rejected | loose

// The spec's rule: there's a later tightening, with a loosening by a negative angle between them.
// It's given for a rejection, and holds alike for a pass that's outside its limits.
pub spec fn is_superseded(earlier: Rundown, rundowns: [Rundown]) -> Bool {
  any loosening in rundowns {
    loosening.outcome is :loosen and loosening.angle.units < 0 and any again in rundowns {
      again.outcome is :pass | :reject and earlier.time < loosening.time < again.time
    }
  }
}

// Returns the time of the latest loosening that was followed by a tightening. The rundowns
// before it are superseded, and no others.
pub fn reworked_at(rundowns: [Rundown]) -> Moment? {
  claim every rundown in rundowns {
    is_superseded(rundown, rundowns) == (result is some(rework) and rundown.time < rework)
  }

  tightened = try latest(rundowns, rundown => rundown.is_tightening())
  latest(rundowns, rundown => rundown.backs_off() and rundown.time < tightened)
}

// Returns whether the rundown has been superseded. Here and below, `rework` is what `reworked_at`
// returns for its screw.
pub fn precedes_rework(rundown: Rundown, rework: Moment?) -> Bool {
  rework is some(time) and rundown.time < time
}

pub fn is_open_rejection(rundown: Rundown, rework: Moment?) -> Bool {
  rundown.outcome is :reject and not precedes_rework(rundown, rework)
}

pub fn judge(rundowns: [Rundown]) -> Verdict {
  // A screw is rejected exactly when one of its rejections hasn't been superseded.
  claim (result is :rejected) == any rundown in rundowns {
    rundown.outcome is :reject and not is_superseded(rundown, rundowns)
  }

  // A bad screw never leaves as a good one: a pass came after everything that could spoil it.
  claim if result is :passed { ends_with_a_pass(rundowns) }

  // And a good one is never called loose.
  claim if result is :loose { not ends_with_a_pass(rundowns) }

  rework = reworked_at(rundowns)
  if rundowns.any(rundown => is_open_rejection(rundown, rework)) { return :rejected }
  tightened = latest(rundowns, rundown => rundown.is_tightening()) else return :loose
  is_undone = rundowns.any(rundown => rundown.backs_off() and rundown.time >= tightened)
  if is_undone { :loose } else { :passed }
}

spec fn ends_with_a_pass(rundowns: [Rundown]) -> Bool {
  any pass in rundowns {
    pass.outcome is :pass and every other in rundowns {
      if other.outcome is :reject or (other.outcome is :loosen and other.angle.units < 0) {
        other.time < pass.time
      }
    }
  }
}

// Neither the order in which rundowns arrive nor a repeat of one changes the verdict.
pub proof fn arrival_is_ignored(a: [Rundown], b: [Rundown]) {
  require every rundown in a { b.has(rundown) }
  require every rundown in b { a.has(rundown) }

  claim judge(a) == judge(b)
}

fn latest(rundowns: [Rundown], counts: fn(Rundown) -> Bool) -> Moment? {
  claim every rundown in rundowns {
    if counts(rundown) { result is some(time) and rundown.time <= time }
  }

  claim if result is some(time) {
    any rundown in rundowns { counts(rundown) and rundown.time == time }
  }

  var found: Moment? = none
  for rundown in rundowns {
    if counts(rundown) and not (found is some(time) and time >= rundown.time) {
      found = rundown.time
    }
  }

  found
}
