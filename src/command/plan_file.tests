import ./helpers { Remark, file_with_remarks, first_bad_line }

const header = "position,min_torque,max_torque\n"

// Returns why the file is refused, or none if it isn't.
fn refusal(contents: [u8]) -> Text? {
  _ = read(contents) catch e { return e.reason }
  none
}

fn rows_in(contents: [u8]) -> List<Text> {
  read(contents).map((position, limits) => "{position} {limits.min} {limits.max}")
}

test "columns are found by name, and limits are exact" {
  expect rows_in(
    "\u{feff}max_torque,note,position,note,min_torque\r\n13.001,a,door/1,b,11\r\n-2,,/,,-2\r\n"
  ) == ["door/1 11.000 13.001", "/ -2.000 -2.000"]
}

test "positions that are nearly alike aren't repeats" {
  expect rows_in("{header}a,1,2\nA,1,3\na/,1,4\n")
    == ["a 1.000 2.000", "A 1.000 3.000", "a/ 1.000 4.000"]
}

test "a bad row is refused with its line" {
  (row, problem) = each(
    (",1,2", BadRow.position),
    ("door ,1,2", BadRow.position),
    ("\u{a0}door,1,2", BadRow.position),
    ("do\u{200b}or,1,2", BadRow.position),
    ("do\tor,1,2", BadRow.position),
    ("hinge,20,25", BadRow.repeated),
    ("hinge,20,26", BadRow.repeated),
    ("door,,2", BadRow.torque),
    ("door,1,", BadRow.torque),
    ("door,1.0001,2", BadRow.torque),
    ("door,1,9223372036854775.808", BadRow.torque),
    ("door,2.001,2", BadRow.reversed),
  )

  expect refusal("{header}hinge,20,25\n{row}\n") == "line 3: {problem.message}"
}

test "each line is a position, or the plan is refused at the first that isn't" (
  heading: Remark,
  first: Remark,
  below: List<Remark>,
) {
  all = [heading, first] + below
  contents = file_with_remarks(all, each("\n", "\r\n"), at => {
    if at == 0 { Text(header.trim()) } else { "p{at},11,13" }
  })

  match first_bad_line(all) {
    some(line) => expect refusal(contents) is some(reason) and reason.starts_with("line {line}: ")
    none => expect read(contents).size == below.size + 1
  }
}

test "a file that isn't a plan is refused" {
  expect refusal(header) == "it has no rows"
  expect refusal("position,min_torque\nhinge,20\n") == "the header has no column called max_torque"
  expect refusal("position,{header}a,a,1,2\n") == "line 1: two columns have the same name"
  expect refusal("{header}\nhinge,20\n")
    == "line 3: a row has a different number of cells than the header"
  expect refusal([0xff, '\n']) == "it isn't UTF-8"
}

test "a plan that's cut inside a line is refused" {
  whole = "{header}hinge,2,25\n"
  expect refusal(whole.bytes[..each(0..whole.size)]) is not none
}

test "a damaged byte never causes a panic" (position: u8, byte: u8) {
  var contents = concat([header, "\"door/1\",-1.5,1e3\nhinge,20,25\n"])
  contents[Int(position) % contents.size] = byte
  _ = refusal(contents)
}
