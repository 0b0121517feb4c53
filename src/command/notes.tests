// What someone might type in a column that's ignored, for the tests of batches and plans.

pub table Note | cell: Str                  | is_whole: Bool {
  empty        | ""                         | true
  plain        | "long bit"                 | true
  quoted       | "\"socket 1/2\"\", long\"" | true
  opening      | "\"long bit"               | false
  closing      | "socket 1/2\""             | false
  lone_quote   | "\""                       | false
  inner_quote  | "1/2\" socket"             | false
  with_lf      | "\"long\nbit\""            | false
  with_cr      | "\"long\rbit\""            | false
}

// Returns a file with a line for each note, of which the first is the header.
pub fn noted_file(notes: [Note], ending: Str, cells: fn(Int) -> Text) -> Text {
  List.filled_by(notes.size, at => "{cells(at)},{notes[at].cell}{ending}").join("")
}

// Returns the first line that isn't a row by itself.
pub fn first_bad_line(notes: [Note]) -> Int? {
  (try notes.find_where(note => not note.is_whole)) + 1
}
