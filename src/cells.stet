// Checks the cells of the terms and the rates, before either is read as records.
import csv
import ./diary

// Describes the first line break that's in a cell. Two stray quotes, such as ditto marks, are valid
// CSV, and hide the rows between them in one cell. Other faults are left to `csv.decode`.
pub fn find_line_break(text: Str) -> Text? {
  find_in_rows(text) catch e {
    if e.kind is :bare_cr { "there's a stray line break: {e}" } else { none }
  }
}

fn find_in_rows(text: Str) -> Text? {
  var reader = csv.reader(text, ','), headings = List<Text>()
  while reader.next() {
    if headings.is_empty() { headings = reader.row }
    at = reader.row.find_where(cell => cell.chars.any(c => diary.is_line_break(c))) else continue
    column = headings.get(at).map(heading => " in the column \"{heading}\"") else ""
    return "a cell{column} has a line break in it, on line {reader.line}"
  }

  none
}
