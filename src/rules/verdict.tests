import ./helpers { loosen, pass, reject }

test "one tightening decides" {
  expect judge([pass(1)]) == :passed
  expect judge([reject(1)]) == :rejected
}

test "loosening and tightening again clears a rejection, in any order of arrival" {
  expect judge([reject(1), loosen(2), pass(3)]) == :passed
  expect judge([pass(3), reject(1), loosen(2, -0.01)]) == :passed
  expect judge([reject(1), reject(2), loosen(3), reject(4), loosen(5), pass(6)]) == :passed
}

test "nothing else clears a rejection" {
  expect judge([reject(1), pass(2)]) == :rejected
  expect judge([reject(1), loosen(2)]) == :rejected
  expect judge([loosen(1), reject(2), pass(3)]) == :rejected
  expect judge([reject(1), pass(2), loosen(3)]) == :rejected
  expect judge([reject(1), loosen(2, each(0.00, 0.01)), pass(3)]) == :rejected
  expect judge([reject(1), pass(2, angle: -360), pass(3)]) == :rejected
}

test "a new rejection needs a new loosening" {
  expect judge([pass(1), reject(2)]) == :rejected
  expect judge([reject(1), loosen(2), reject(3), pass(4)]) == :rejected
}

test "a tie never counts in the screw's favor" {
  expect judge([reject(1), loosen(1), pass(2)]) == :rejected
  expect judge([reject(1), loosen(2), pass(2)]) == :rejected
  expect judge([reject(1), pass(1)]) == :rejected
  expect judge([loosen(1), pass(1)]) == :loose
}

test "a screw that isn't tight is loose" {
  expect judge([]) == :loose
  expect judge([loosen(1)]) == :loose
  expect judge([pass(1), loosen(2)]) == :loose
  expect judge([reject(1), loosen(2), pass(3), loosen(4)]) == :loose
  expect judge([pass(1), loosen(2, 0)]) == :passed
}

test "a rejection from the far future outlasts a rework today" {
  expect judge([reject(250_000_000_000), loosen(2), pass(3)]) == :rejected
}
