import random
import unicode
import rules/naming { Screw }
import ./helpers { Remark, file_with_remarks, first_bad_line }
import ./plan_file

const header = "screw,time,result,torque,angle\n"

// No file can give a time that's later than this.
const year_10000 = Moment.from_seconds(253_402_300_800)

// Returns why the file is refused, or none if it isn't.
fn refusal(contents: [u8], now: Moment = year_10000) -> Text? {
  var batch = Batch.new(), reason: Text? = none
  read_into(edit batch, contents, now) catch e { reason = e.reason }
  batch.abandon()
  reason
}

fn first_entry(text: Str) -> Entry { entries_in(text).keys()[0] }

test "columns are found by name, and numbers are exact" {
  entry = first_entry(
    "angle,tool,torque,result,time,screw\n-0.29,7,,loosen,1970-01-01T01:00:05+01:00,A\n"
  )
  expect entry.screw == "A" and entry.rundown.angle.units == -29
  expect entry.rundown
    == Rundown { time: Moment.from_seconds(5), outcome: :loosen, torque: none, angle: -0.29 }
}

test "a header alone, a byte-order mark and CR LF are fine" {
  expect refusal(header) is none
  expect refusal("\u{feff}screw,time,result,torque,angle\r\nA,2027-01-07T06:00:00Z,pass,1,2\r\n")
    is none
}

test "a bad cell is refused with its line" {
  (row, problem) = each(
    (",2027-01-07T06:00:00Z,pass,1,2", BadCell.screw),
    ("A ,2027-01-07T06:00:00Z,pass,1,2", BadCell.screw),
    ("A\u{a0},2027-01-07T06:00:00Z,pass,1,2", BadCell.screw),
    ("\u{3000}A,2027-01-07T06:00:00Z,pass,1,2", BadCell.screw),
    ("A,2027-01-07T06:00:00,pass,1,2", BadCell.time),
    ("A,2027-02-30T06:00:00Z,pass,1,2", BadCell.time),
    ("A,2027-01-07T06:00:00Z,ok,1,2", BadCell.outcome),
    ("A,2027-01-07T06:00:00Z,pass,,2", BadCell.torque),
    ("A,2027-01-07T06:00:00Z,loosen,x,2", BadCell.torque),
    ("A,2027-01-07T06:00:00Z,pass,1.0001,2", BadCell.torque),
    ("A,2027-01-07T06:00:00Z,loosen,1,", BadCell.angle),
    ("A,2027-01-07T06:00:00Z,loosen,1,-0.004", BadCell.angle),
    ("A,2027-01-07T06:00:00Z,pass,1,92233720368547758.08", BadCell.angle),
  )

  expect refusal("{header}B,2027-01-07T06:00:00Z,pass,1,2\n{row}\n") == "line 3: {problem.message}"
}

test "a time may be ten minutes ahead of the clock, and no more" {
  now = time.parse("2027-01-07T06:00:00Z") else panic("it's a time")
  (stamp, is_future) = each(
    ("0000-01-01T00:00:00Z", false),
    ("2027-01-07T06:10:00Z", false),
    ("2027-01-07T06:10:00.000001Z", true),
    ("2027-01-07T07:10:00+01:00", false),
    ("2027-01-07T05:10:01-01:00", true),
    ("9999-12-31T23:59:59Z", true),
  )

  rows = "A,2027-01-07T06:00:00Z,pass,1,2\nA,{stamp},{each(Outcome.all)},1,-2\n"
  expected: Text? = if is_future { "line 3: {BadCell.future.message}" } else { none }
  expect refusal(header + rows, now) == expected
}

test "a file that isn't a batch is refused" {
  expect refusal("screw,time,result,angle\n") == "the header has no column called torque"
  expect refusal([0xff, '\n']) == "it isn't UTF-8"
  expect refusal("{header}A,B\n") is some(reason) and reason.starts_with("line 2: ")
}

test "a row has one cell for each column, even those that are ignored" {
  ending = each("", ",Nm,", ",Nm,deg,7", ",Nm,\"deg")
  expect refusal("\nscrew,time,result,torque,angle,unit\nA,2027-01-07T06:00:00Z,pass,1,2{ending}\n")
    == "line 3: a row has a different number of cells than the header"
}

test "a file that's cut inside a line is refused" {
  whole = "{header}A,2027-01-07T06:00:00Z,pass,1,125\n"
  size = each(0..whole.size)
  expect (refusal(whole.bytes[..size]) is none) == (size == header.size)
}

test "a damaged byte never causes a panic" (position: u8, byte: u8) {
  var contents = concat([header, "\"A\",2027-01-07T06:00:00.5+01:00,reject,1.5,-1e3\n"])
  contents[Int(position) % contents.size] = byte
  _ = refusal(contents)
}

// Returns the rundowns in a file that has to be accepted.
fn entries_in(contents: [u8]) -> Set<Entry> {
  var batch = Batch.new()
  read_into(edit batch, contents, year_10000) catch e {
    batch.abandon()
    fail e
  }

  entries = copy batch.entries
  batch.abandon()
  entries
}

fn line_for(entry: Entry) -> Text {
  name = entry.screw.replace("\"", "\"\"")
  sent = entry.rundown
  torque = if sent.torque is some(amount) { "{amount}" } else { "" }
  "\"{name}\",{time.format(sent.time)},{sent.outcome},{torque},{sent.angle}\n"
}

fn file_of(entries: [Entry]) -> Text { header + entries.map(entry => line_for(entry)).join("") }

// There are few names, so that repeats are common.
table Column  | heading: Str | cell: Str              | is_used: Bool {
  screw       | "screw"      | "A"                    | true
  time        | "time"       | "1970-01-01T00:00:05Z" | true
  outcome     | "result"     | "reject"               | true
  torque      | "torque"     | "1.5"                  | true
  angle       | "angle"      | "-2"                   | true
  unit        | "unit"       | "Nm"                   | false
  quoted_unit | "\"unit\""   | "\"deg, rad\""         | false
  nameless    | ""           | ""                     | false
  near_miss   | "Angle"      | "7"                    | false
}

test "only the five columns that are used decide how a file is read" (
  ignored: List<Column>,
  repeated: Column?,
  missing: Column?,
  seed: u8,
) {
  var chosen = Column.all.filter(column => column.is_used and column != missing)
  chosen.extend(ignored.filter(column => not column.is_used))
  if repeated is some(column) { chosen.push(column) }
  var rng = random.new(seed)
  rng.shuffle(edit chosen)
  headings = chosen.map(column => column.heading).join(",")
  contents = "{headings}\n{chosen.map(column => column.cell).join(",")}\n"

  used = Column.all.filter(column => column.is_used)
  if used.any(column => chosen.count(other => other == column) > 1) {
    expect refusal(contents) == "line 1: two columns have the same name"
  } else if used.first_where(column => not chosen.has(column)) is some(column) {
    expect refusal(contents) == "the header has no column called {column.heading}"
  } else {
    rundown = Rundown { time: Moment.from_seconds(5), outcome: :reject, torque: 1.5, angle: -2 }
    expect entries_in(contents) == Set.of([Entry { screw: "A", rundown }])
  }
}

test "each line is a rundown, or the batch is refused at the first that isn't" (
  heading: Remark,
  below: List<Remark>,
) {
  all = [heading] + below
  contents = file_with_remarks(all, each("\n", "\r\n"), at => {
    if at == 0 { Text(header.trim()) } else { "s{at},2025-03-04T06:00:00Z,reject,8,40" }
  })

  match first_bad_line(all) {
    some(line) => expect refusal(contents) is some(reason) and reason.starts_with("line {line}: ")
    none => expect entries_in(contents).size == below.size
  }
}

// The characters that Unicode says aren't drawn.
const invisible = chars_with("Default_Ignorable_Code_Point")

fn chars_with(property: Str) -> Set<Char> {
  ranges = unicode.property_ranges(property) else panic("Unicode has that property")
  var chars = Set<Char>()
  for range in ranges.chunks(2) {
    for code in range[0]..=range[1] { chars.add(Char.of(u32(code)) else panic("it's a character")) }
  }

  chars
}

fn hides_something(name: Str) -> Bool {
  chars = name.char_list()
  for at, c in chars {
    is_at_edge = at == 0 or at == chars.size - 1 or chars[at - 1] == '/' or chars[at + 1] == '/'
    if invisible.has(c) or (c.is_space() and is_at_edge) { return true }
  }

  false
}

fn check_read_back(sent: [Entry]) {
  if sent.any(entry => hides_something(entry.screw)) {
    expect refusal(file_of(sent)) is some(reason) and reason.ends_with(BadCell.screw.message)
  } else {
    expect entries_in(file_of(sent)) == Set.of(sent)
  }
}

test "every visible character of a name is kept as it is" {
  names = List.filled_by(95, i => "a{Char(u8(32 + i))}1") + ["Tür", "Tu\u{308}r", "007", "7.0"]
  rundown = Rundown { time: Moment.epoch(), outcome: :pass, torque: 1, angle: 2 }
  sent = names.map(name => Entry { screw: Screw.of(name) else panic("it's a name"), rundown })
  check_read_back(sent)
  check_read_back(sent + [Entry { screw: "a\u{2003}", rundown }])
}

test "no invisible character is accepted anywhere in a name" {
  for hidden in invisible {
    for name in ["{hidden}", "{hidden}A1", "A{hidden}1", "A1{hidden}"] {
      expect refusal("{header}{name},2027-01-07T06:00:00Z,reject,1,2\n")
        == "line 2: {BadCell.screw.message}"
    }
  }
}

// A name is built from these, so that spaces often land beside a slash.
table Piece  | text: Str {
  letter     | "a"
  slash      | "/"
  space      | " "
  no_break   | "\u{a0}"
  wide_space | "\u{3000}"
}

// A unit or a position that had a space at its edge would pass for the one without it.
test "a name is accepted exactly if each of its spaces is inside one of its parts" (
  first: Piece,
  rest: List<Piece>,
) {
  pieces = [first] + rest
  is_good = pieces.split_where(piece => piece is :slash).all(part => {
    part.is_empty() or (part[0] is :letter and part[part.size - 1] is :letter)
  })

  name = pieces.map(piece => piece.text).join("")
  expected: Text? = if is_good { none } else { "line 2: {BadCell.screw.message}" }
  expect refusal("{header}{name},2025-03-04T06:00:00Z,reject,8,40\n") == expected

  plan = "position,min_torque,max_torque\n{name},11,13\n"
  if is_good { expect plan_file.read(plan).has(name) } else { expect plan_file.read(plan) fails _ }
}

test "no kind of space is accepted beside any slash" {
  for space in chars_with("White_Space") {
    for name in ["V{space}/a", "V/{space}a", "V/a{space}/1", "V/a/{space}1", "V/{space}/1"] {
      expect refusal("{header}{name},2025-03-04T06:00:00Z,reject,8,40\n") is some(reason)
        and reason.starts_with("line 2: ")
    }
  }
}

// A time from the years 0 to 9999, which are those that a file can give.
type Micros = Int where -62_167_219_200_000_000 <= it < 253_402_300_800_000_000

test "any rundowns read back as they were written" (
  rows: List<(Screw, Micros, Outcome, Torque, Angle)>,
) {
  sent = rows.map(((screw, micros, outcome, torque, angle)) => {
    moment = Moment.checked_from_micros(micros) else panic("it's in range")
    Entry { screw, rundown: Rundown { time: moment, outcome, torque, angle } }
  })

  check_read_back(sent)
}
