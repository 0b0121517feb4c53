import ./rundown { Outcome }

fn entry(screw: Screw, second: Int, outcome: Outcome) -> Entry {
  Entry {
    screw,
    rundown: Rundown { time: Moment.from_seconds(second), outcome, torque: 1, angle: -90 },
  }
}

test "a rundown that's sent twice is held once" {
  var histories = Histories.new()
  for second in [1, 2, 1] { histories.add(entry("a", second, :pass)) }
  expect histories.rundowns("a") == [entry("a", 1, :pass).rundown, entry("a", 2, :pass).rundown]
  expect histories.rundowns("b").is_empty()
}

test "another screw's loosening clears nothing" {
  var histories = Histories.new()
  for added in [entry("c", 1, :reject), entry("b", 2, :loosen), entry("c", 3, :pass)] {
    histories.add(added)
  }

  histories.add(entry("a", 1, :reject))
  expect histories.rejected() == ["a", "c"]

  histories.add(entry("c", 2, :loosen))
  expect histories.rejected() == ["a"]
}
