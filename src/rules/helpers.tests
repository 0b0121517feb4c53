// Short ways to write a rundown, for the tests of verdicts and faults.
import ./rundown { Angle, Outcome, Rundown, Torque }

pub fn at(second: Int, outcome: Outcome, torque: Torque?, angle: Angle) -> Rundown {
  Rundown { time: Moment.from_seconds(second), outcome, torque, angle }
}

pub fn pass(second: Int, torque: Torque = 12.5, angle: Angle = 90) -> Rundown {
  at(second, :pass, torque, angle)
}

// These two have torques outside the limits that the tests use, to show that those don't count.
pub fn reject(second: Int) -> Rundown { at(second, :reject, 3, 30) }
pub fn loosen(second: Int, angle: Angle = -360) -> Rundown { at(second, :loosen, 99, angle) }
