// Judges one screw of a unit, by its rundowns and by what a plan says of it.
pub module

import ./rundown { Rundown, Torque }
import ./verdict

// Both ends are allowed.
pub data Limits { min: Torque, max: Torque } where min <= max

// No batch can give a pass without a torque, but one that had none wouldn't be within any limits.
pub type Fault = missing | rejected | loose | torque(Torque?)

// Returns the first fault that applies. `limits` is none if the screw isn't in the plan.
pub fn find(rundowns: [Rundown], limits: Limits?) -> Fault? {
  claim (result is some(:missing)) == (limits is not none and rundowns.is_empty())
  claim (result is some(:rejected)) == (verdict.judge(rundowns) is :rejected)
  claim (result is some(:loose)) == (verdict.judge(rundowns) is :loose and not rundowns.is_empty())
  claim (result is some(:torque(_)))
    == (verdict.judge(rundowns) is :passed
      and limits is some(allowed)
      and any pass in rundowns { is_open_bad_pass(pass, rundowns, allowed) })

  // The torque is that of the first such pass, in the order of a history.
  claim if result is some(:torque(shown)) and limits is some(allowed) {
    any first in rundowns {
      first.torque == shown
        and is_open_bad_pass(first, rundowns, allowed)
        and every other in rundowns {
          if is_open_bad_pass(other, rundowns, allowed) { not rundown.comes_before(other, first) }
        }
    }
  }

  // A planned screw never gets by unless it was left at a good torque.
  claim if result is none and limits is some(allowed) { ends_within(rundowns, allowed) }

  if rundowns.is_empty() {
    return if limits is none { none } else { :missing }
  }

  match verdict.judge(rundowns) {
    :rejected => :rejected
    :loose => :loose
    :passed => {
      allowed = limits else return none  // Any torque will do for a screw that isn't planned.
      if first_bad_pass(rundowns, allowed) is some(bad) { :torque(bad.torque) } else { none }
    }
  }
}

fn first_bad_pass(rundowns: [Rundown], limits: Limits) -> Rundown? {
  rework = verdict.reworked_at(rundowns)
  bad = rundowns.filter(each => {
    each.outcome is :pass
      and not (each.torque is some(torque) and limits.min <= torque <= limits.max)
      and not verdict.precedes_rework(each, rework)
  })

  bad.min_by(each => each.sort_key())
}

spec fn is_open_bad_pass(pass: Rundown, rundowns: [Rundown], limits: Limits) -> Bool {
  pass.outcome is :pass
    and not is_within(pass, limits)
    and not verdict.is_superseded(pass, rundowns)
}

spec fn is_within(pass: Rundown, limits: Limits) -> Bool {
  pass.torque is some(torque) and limits.min.units <= torque.units <= limits.max.units
}

// There's a pass within the limits, and since then, or at the same instant, the screw hasn't been
// rejected, backed off or tightened to a torque outside them.
pub spec fn ends_within(rundowns: [Rundown], limits: Limits) -> Bool {
  any pass in rundowns {
    pass.outcome is :pass and is_within(pass, limits) and every other in rundowns {
      other.time < pass.time
        or (other.outcome is :pass and is_within(other, limits))
        or (other.outcome is :loosen and other.angle.units >= 0)
    }
  }
}
