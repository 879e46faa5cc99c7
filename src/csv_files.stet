// Reads the two CSV files, the terms and the rates.
import csv { Csv }
import time { Date }
import unicode
import ./diary { Length }
import ./rates { Money, Percent, Price, Rate, Rates }
import ./terms { Minutes, Rounding, Terms }

pub data BadFile { message: Text }

data TermsRow { client: Text, step: Length, rounding: Rounding, minimum: Minutes? }
TermsRow is Csv

pub fn parse_terms(text: Str) -> Map<Text, Terms> {
  var by_client = Map<Text, Terms>()
  for row in parse_rows<TermsRow>(text) {
    name = row.client
    if not diary.is_client_name(name) {
      fail BadFile {
        message: "a client's name is one word other than break or a comment, and not \"{name}\"",
      }
    }

    if by_client.has(name) { fail BadFile { message: "{name} is listed twice" } }
    by_client[name] = Terms { step: row.step, rounding: row.rounding, minimum: row.minimum else 0 }
  }

  by_client
}

data RateRow {
  client: Text,
  from: Strict<Date>,
  rate: Strict<Price>,
  cap: Strict<Price>?,
  weekend: Strict<Percent>?,
}

RateRow is Csv

pub fn parse_rates(text: Str, terms: Map<Text, Terms>) -> Rates {
  rows = parse_rows<RateRow>(text, optional_columns: ["weekend"])
  var rates = Rates()
  for row in rows.sorted_by(it => it.from.value) {
    rate = Rate {
      from: row.from.value,
      hourly: row.rate.value,
      cap: row.cap?.value,
      weekend: row.weekend?.value else 0,
    }

    if not terms.has(row.client) { fail BadFile { message: "\"{row.client}\" has no terms" } }
    if not rates.add_later(row.client, rate) {
      fail BadFile { message: "{row.client} has two rates from {rate.from}" }
    }
  }

  rates
}

// Any other column is required even if its cells may be empty, so that a misspelled one isn't
// ignored.
fn parse_rows<Row: Csv + Owned>(text: Str, optional_columns: [Str] = []) -> List<Row> {
  headings = check_cells(text)
  for heading in headings {
    column = optional_columns.first_where(name => is_near_miss(heading, name)) else continue
    fail BadFile {
      message: "the heading \"{heading}\" must be exactly {column}, or not have that word in it",
    }
  }

  options = csv.RecordOptions { allow_missing: optional_columns, trim_cells: true }
  csv.decode<Row>(text, ',', options) catch e { fail BadFile { message: "{e}" } }
}

// Refuses a line break in any cell, and returns the headings. Two stray quotes, such as ditto
// marks, are valid CSV, and would hide the rows between them in one cell.
fn check_cells(text: Str) -> List<Text> {
  var reader = csv.reader(text, ','), headings = List<Text>()
  while next_row(edit reader) {
    if headings.is_empty() { headings = reader.row }
    at = reader.row.find_where(cell => diary.has_line_break(cell)) else continue
    column = headings.get(at).map(heading => " in the column \"{heading}\"") else ""
    fail BadFile { message: "a cell{column} has a line break in it, on line {reader.line}" }
  }

  headings
}

// Any fault but a lone CR ends the rows, and is left for `csv.decode` to report, since that may
// find an earlier one.
fn next_row(edit reader: csv.Reader) -> Bool {
  reader.next() catch e {
    if e.kind is :bare_cr { fail BadFile { message: "there's a stray line break: {e}" } }
    false
  }
}

const padding = ascii_set(" \t")  // This is what `trim_cells` removes.

// An optional column would be ignored under a heading that's only nearly right.
fn is_near_miss(heading: Str, column: Str) -> Bool {
  unicode.lower(heading).contains(column) and heading.trim_chars(padding) != column
}

// A cell that has to be written plainly. A type's own reader would take more spellings.
type Strict<T> { value: T }

trait PlainlyWritten: Shown + Owned {
  const rule: Str
  read_plain(text: Str) -> Self? uses nothing
}

Strict<T: PlainlyWritten> is FromText {
  misfit = T.rule

  fn read(text: Str) -> Strict<T>? { Strict { value: try T.read_plain(text) } }
}

// Nothing prints a cell, but FromText asks for this.
Strict<T: PlainlyWritten> is Shown {
  fn text(self) -> Text { "{@value}" }
}

// This refuses a timestamp.
Date is PlainlyWritten {
  rule = "must be a date such as 2027-01-04"

  fn read_plain(text: Str) -> Date? { Date.parse(text) }
}

// This refuses a sign, an exponent or more decimals.
Price is PlainlyWritten {
  rule = "must be a plain number from 0 to 10000000, with two decimals at most"

  fn read_plain(text: Str) -> Price? {
    (whole, fraction) = text.cut('.')
    cents = fraction else "00"
    if not is_digits(whole) or not is_digits(cents) or cents.size > 2 { return none }
    Price.of(try Money.read(text))
  }
}

fn is_digits(text: Str) -> Bool {
  not text.is_empty() and text.bytes.all(byte => byte.is_digit())
}

// This refuses a sign, or 5.0.
Percent is PlainlyWritten {
  rule = "must be a percentage from 0 to 200, in digits alone"

  fn read_plain(text: Str) -> Percent? { Percent.of(try text.parse_digits(10)) }
}
