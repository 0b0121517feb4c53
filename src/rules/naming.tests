test "a name is visible text with no space around it" {
  expect is_name(each("A", "VIN 17/Türschloß-3"))
  expect not is_name(each("", " A", "A ", "A\nB", "A\u{1b}[2J"))
}

test "a position is all that follows the first slash" {
  expect place_of("V/door/1")?.position == "door/1"
  expect place_of("V/")?.position == ""
}

test "a unit is the name before the first slash" {
  expect unit_of(each("V/door/1", "V/", "V//")) == "V"
  expect unit_of("V /door") == "V "
  expect unit_of(each("V", "/", "/V/door")) is none
}
