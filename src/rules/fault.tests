import ./helpers { at, loosen, pass, reject }

const planned = Limits { min: 11, max: 13 }

test "only a planned screw can be missing, or have the wrong torque" {
  expect find([], planned) == :missing
  expect find([], none) is none
  expect find([pass(1, 99)], planned) == :torque(99)
  expect find([pass(1, 99)], none) is none
}

test "a verdict comes before a torque, whether or not the screw is planned" {
  limits = each(some(planned), none)
  expect find([pass(1, 99), reject(2)], limits) == :rejected
  expect find([pass(1, 99), loosen(2)], limits) == :loose
  expect find([loosen(1, 0)], limits) == :loose
}

test "the limits themselves are allowed" {
  expect find([pass(1, 11), pass(2, 13)], planned) is none
  expect find([pass(1, 10.999)], planned) == :torque(10.999)
  expect find([pass(1, 13.001)], planned) == :torque(13.001)
  expect find([at(1, :pass, none, 90)], planned) == :torque(none)
}

test "a bad pass is superseded as a rejection is, and only a pass's torque counts" {
  expect find([pass(3, 12), pass(1, 14), loosen(2)], planned) is none
  expect find([reject(1), loosen(2), pass(3, 12), loosen(4, 0)], planned) is none
}

test "nothing else supersedes a bad pass" {
  expect find([pass(1, 14), pass(each(1, 2), 12)], planned) == :torque(14)
  expect find([pass(1, 14), loosen(2, 0), pass(3, 12)], planned) == :torque(14)
  expect find([pass(1, 14), loosen(each(0, 1)), pass(3, 12)], planned) == :torque(14)
  expect find([pass(250_000_000_000, 14), loosen(2), pass(3, 12)], planned) == :torque(14)
}

test "the torque that's shown is the first that remains, in a history's order" {
  expect find([pass(4, 15), pass(3, 16), loosen(2), pass(1, 14)], planned) == :torque(16)
  expect find([pass(1, 14, 90), pass(1, 15, 5)], planned) == :torque(15)
  expect find([pass(1, 14), pass(1, 10)], planned) == :torque(10)
}
