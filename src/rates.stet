// Each client's dated rates, monthly caps and weekend premiums, and the CSV file that lists them.
import csv
import time { Date }
import unicode
import ./cells
import ./terms { Terms }

pub type Money = Decimal(2)
pub type Price = Money where 0 <= it <= 10_000_000
pub type Percent = Int where 0 <= it <= 200

// `cap` is the most to charge in a calendar month, and `weekend` is the premium for a Saturday or a
// Sunday.
pub data Rate { from: Date, hourly: Price, cap: Price? = none, weekend: Percent = 0 }

pub fn Rate.percent_on(self, date: Date) -> Percent {
  if date.weekday() >= 6 { @weekend } else { 0 }  // Saturday is 6, and Sunday is 7.
}

pub type Rates { pub readonly by_client: Map<Text, List<Rate>> }
  claim every _, theirs in @by_client { is_in_order(theirs) }

spec fn is_in_order(rates: [Rate]) -> Bool {
  every j in 0..rates.size {
    every i in 0..j { rates[i].from < rates[j].from }
  }
}

spec fn Rates.lists(self, client: Text, rate: Rate) -> Bool {
  @by_client.get(client) is some(theirs) and theirs.has(rate)
}

pub fn Rates.in_force(self, client: Text, date: Date) -> Rate? {
  // It's the latest of the client's rates that has begun, and is none only if none has.
  claim if result is some(found) { @lists(client, found) and found.from <= date }
  claim every rate: Rate {
    if @lists(client, rate) and rate.from <= date {
      result is some(found) and (rate == found or rate.from < found.from)
    }
  }

  theirs = try @by_client.get(client)
  begun = theirs.partition_point(rate => rate.from <= date)
  theirs[..begun].last()
}

pub fn Rates.has_cap(self, client: Text) -> Bool {
  claim result == any rate: Rate { @lists(client, rate) and rate.cap is not none }

  @by_client.get(client) is some(theirs) and theirs.any(rate => rate.cap is not none)
}

// A number's own reader would also take a sign, an exponent or more decimals.
type PlainPrice { price: Price }

PlainPrice is Shown {
  fn text(self) -> Text { "{@price}" }
}

PlainPrice is FromText {
  misfit = "must be a plain number from 0 to 10000000, with two decimals at most"

  fn read(text: Str) -> PlainPrice? {
    (whole, fraction) = text.cut('.')
    cents = fraction else "00"
    if not is_digits(whole) or not is_digits(cents) or cents.size > 2 { return none }
    PlainPrice { price: try Price.of(try Money.read(text)) }
  }
}

fn is_digits(text: Str) -> Bool {
  not text.is_empty() and text.bytes.all(byte => byte.is_digit())
}

// A date's own reader would also take a timestamp.
type PlainDate { date: Date }

PlainDate is Shown {
  fn text(self) -> Text { "{@date}" }
}

PlainDate is FromText {
  misfit = "must be a date such as 2027-01-04"

  fn read(text: Str) -> PlainDate? { PlainDate { date: try Date.parse(text) } }
}

// A whole number's own reader would also take a sign, or 5.0.
type PlainPercent { percent: Percent }

PlainPercent is Shown {
  fn text(self) -> Text { "{@percent}" }
}

PlainPercent is FromText {
  misfit = "must be a percentage from 0 to 200, in digits alone"

  fn read(text: Str) -> PlainPercent? {
    PlainPercent { percent: try Percent.of(try text.parse_digits(10)) }
  }
}

data Row {
  client: Text,
  from: PlainDate,
  rate: PlainPrice,
  cap: PlainPrice?,
  weekend: PlainPercent?,
}

Row is csv.Csv

pub data BadRates { message: Text }

const padding = ascii_set(" \t")  // This is what `trim_cells` removes.

// The weekend column is optional, so under a heading that's nearly right it would be ignored.
fn check_headings(text: Str) {
  var reader = csv.reader(text, ',')
  _ = reader.next() catch e { fail BadRates { message: "{e}" } }
  for heading in reader.row {
    if unicode.lower(heading).contains("weekend") and heading.trim_chars(padding) != "weekend" {
      fail BadRates {
        message: "the heading \"{heading}\" must be exactly weekend, or not have that word in it",
      }
    }
  }
}

pub fn parse(text: Str, terms: Map<Text, Terms>) -> Rates {
  if cells.find_line_break(text) is some(message) { fail BadRates { message } }
  check_headings(text)
  options = csv.RecordOptions { allow_missing: ["weekend"], trim_cells: true }
  rows = csv.decode<Row>(text, ',', options) catch e { fail BadRates { message: "{e}" } }

  var by_client = Map<Text, List<Rate>>()
  by_date = rows.sorted_by(row => row.from.date)
  for at, row in by_date {
    invariant every _, listed in by_client { is_in_order(listed) }
    invariant every _, listed in by_client {
      every earlier in listed { at > 0 and earlier.from <= by_date[at - 1].from.date }
    }

    rate = Rate {
      from: row.from.date,
      hourly: row.rate.price,
      cap: row.cap?.price,
      weekend: row.weekend?.percent else 0,
    }

    if not terms.has(row.client) { fail BadRates { message: "\"{row.client}\" has no terms" } }
    edit theirs = by_client.get_or_insert(row.client, [])
    if theirs.last() is some(latest) and latest.from == rate.from {
      fail BadRates { message: "{row.client} has two rates from {rate.from}" }
    }

    theirs.push(rate)
  }

  Rates { by_client }
}
