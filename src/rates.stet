// Each client's dated rates and monthly caps, and the CSV file that lists them.
import csv
import time { Date }
import ./terms { Terms }

pub type Money = Decimal(2)
pub type Price = Money where 0 <= it <= 10_000_000

// `cap` is the most to charge in a calendar month.
pub data Rate { from: Date, hourly: Price, cap: Price? = none }

// Each client's rates are in order of date.
pub type Rates { pub readonly by_client: Map<Text, List<Rate>> }

pub fn Rates.in_force(self, client: Text, date: Date) -> Rate? {
  theirs = try @by_client.get(client)
  begun = theirs.partition_point(rate => rate.from <= date)
  theirs[..begun].last()
}

pub fn Rates.has_cap(self, client: Text) -> Bool {
  @by_client.get(client) is some(theirs) and theirs.any(rate => rate.cap is not none)
}

// A number's own reader would also take a sign, an exponent or more decimals.
type PlainPrice { price: Price }

PlainPrice is Shown {
  fn text(self) -> Text { "{@price}" }
}

PlainPrice is FromText {
  misfit = "must be a plain number from 0 to 10000000, with two decimals at most"

  fn read(text: Str) -> PlainPrice? {
    (whole, fraction) = text.cut('.')
    cents = fraction else "00"
    if not is_digits(whole) or not is_digits(cents) or cents.size > 2 { return none }
    PlainPrice { price: try Price.of(try Money.read(text)) }
  }
}

fn is_digits(text: Str) -> Bool {
  not text.is_empty() and text.bytes.all(byte => byte.is_digit())
}

// A date's own reader would also take a timestamp.
type PlainDate { date: Date }

PlainDate is Shown {
  fn text(self) -> Text { "{@date}" }
}

PlainDate is FromText {
  misfit = "must be a date such as 2027-01-04"

  fn read(text: Str) -> PlainDate? { PlainDate { date: try Date.parse(text) } }
}

data Row { client: Text, from: PlainDate, rate: PlainPrice, cap: PlainPrice? }
Row is csv.Csv

pub data BadRates { message: Text }

pub fn parse(text: Str, terms: Map<Text, Terms>) -> Rates {
  rows = csv.decode<Row>(text, ',', csv.RecordOptions { trim_cells: true }) catch e {
    fail BadRates { message: "{e}" }
  }

  var by_client = Map<Text, List<Rate>>()
  for row in rows.sorted_by(row => row.from.date) {
    rate = Rate { from: row.from.date, hourly: row.rate.price, cap: row.cap?.price }
    if not terms.has(row.client) { fail BadRates { message: "\"{row.client}\" has no terms" } }
    edit theirs = by_client.get_or_insert(row.client, [])
    if theirs.last() is some(latest) and latest.from == rate.from {
      fail BadRates { message: "{row.client} has two rates from {rate.from}" }
    }

    theirs.push(rate)
  }

  Rates { by_client }
}
