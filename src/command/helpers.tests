// What someone might type in a column that's ignored, for the tests of batches and plans.

pub table Remark | cell: Str                  | is_whole: Bool {
  empty          | ""                         | true
  plain          | "long bit"                 | true
  quoted         | "\"socket 1/2\"\", long\"" | true
  opening        | "\"long bit"               | false
  closing        | "socket 1/2\""             | false
  lone_quote     | "\""                       | false
  inner_quote    | "1/2\" socket"             | false
  with_lf        | "\"long\nbit\""            | false
  with_cr        | "\"long\rbit\""            | false
}

// Returns a file with a line for each remark, of which the first is the header.
pub fn file_with_remarks(remarks: [Remark], ending: Str, cells: fn(Int) -> Text) -> Text {
  List.filled_by(remarks.size, at => "{cells(at)},{remarks[at].cell}{ending}").join("")
}

// Returns the first line that isn't a row by itself.
pub fn first_bad_line(remarks: [Remark]) -> Int? {
  (try remarks.find_where(remark => not remark.is_whole)) + 1
}
