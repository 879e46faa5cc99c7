import ./csv_files { BadFile, parse_rates }
import ./samples { date_of, terms_of }

const header = "client,from,rate,cap\n"
const weekend_header = "client,from,rate,cap,weekend\n"

fn read(text: Str) -> Rates { parse_rates(text, terms_of("a,15,up,; b,6,down,")) }

fn refusal(text: Str) -> Text {
  _ = read(text) catch BadFile(e) { return e.message }
  "accepted"
}

fn Rates.on(self, client: Text, date: Str) -> Text {
  rate = @in_force(client, date_of(date)) else return "no rate"
  if rate.cap is some(cap) { "{rate.hourly} up to {cap}" } else { "{rate.hourly}" }
}

test "a rate is in force from its date until that client's next, in any order of rows" {
  rates = read(header + "a,2027-01-18,162.5,\nb,2027-01-10,90,\na, 2026-01-01, 150, 1000\n,,,\n")
  expect rates.on("a", "2025-12-31") == "no rate"
  expect rates.on("a", each("2026-01-01", "2027-01-10", "2027-01-17")) == "150.00 up to 1000.00"
  expect rates.on("a", each("2027-01-18", "9999-12-31")) == "162.50"
  expect rates.on("b", "2027-01-09") == "no rate"
  expect rates.has_cap("a") and not rates.has_cap("b")
}

test "there may be no rates at all" {
  expect read(header).on("a", "2027-01-04") == "no rate" and not read(header).has_cap("a")
}

test "a rate or a cap is from 0 to 10000000" {
  expect read(header + "a,2027-01-01,0,10000000.00").on("a", "2027-01-01")
    == "0.00 up to 10000000.00"
  expect read(header + "a,2027-01-01,10000000,0").on("a", "2027-01-01") == "10000000.00 up to 0.00"
}

test "a number that isn't plain, or is out of range, is refused" {
  number = each(
    "10000000.01",
    "99999999999999999999",
    "-1",
    "-0",
    "+5",
    "1e3",
    "1.500",
    "1.005",
    ".5",
    "5.",
    "1.2.3",
    "$5",
    "1_000",
    "\"1,000\"",
    "none",
  )

  rule = "must be a plain number from 0 to 10000000, with two decimals at most"
  expect refusal(header + "a,2027-01-01,{number},") == "rate: {rule}, on line 2"
  expect refusal(header + "a,2027-01-01,1,{number}") == "cap: {rule}, on line 2"
}

test "a date is written in full" {
  date = each(
    "",
    "2027-01",
    "2027-1-4",
    "2027-02-29",
    "2027/01/04",
    "20270104",
    "2027-01-04 00:00:00",
    "2027-01-04T00:00:00Z",
  )
  expect refusal(header + "a,{date},1,").contains("from")
}

test "every column but weekend is required, and so is a rate" {
  expect refusal("client,from,rate\na,2027-01-01,1").contains("cap")
  expect refusal("client,from,rate,capp\n").contains("cap")
  expect refusal(header + "a,2027-01-01,,").contains("rate")
  expect refusal(each("", header + "a,2027-01-01,1", header + "a,2027-01-01,1,500,")) != "accepted"
}

test "a client has one rate for a date, and has terms" {
  expect refusal(header + "a,2027-01-01,1,\nb,2027-01-01,1,\na,2026-01-01,1,\na,2027-01-01,1,")
    == "a has two rates from 2027-01-01"
  expect refusal(header + "A,2027-01-01,1,") == "\"A\" has no terms"
}

// Returns the weekend percentage of each of a's rows, in order of date.
fn percentages(text: Str) -> List<Int> { read(text).by_client["a"].map(rate => Int(rate.weekend)) }

test "a weekend percentage is from 0 to 200" {
  percent = each(0..=200)
  expect percentages(weekend_header + "a,2027-01-01,1,,{percent}") == [percent]
}

test "a weekend percentage may have spaces around it, leading zeros or quotes" {
  cell = each(" 50 ", "050", "0000000000000000000000050", "\"50\"")
  expect percentages(weekend_header + "a,2027-01-01,1,,{cell}") == [50]
}

test "an empty weekend cell is 0, whatever the row before had, and so is a missing column" {
  rows = "a,2027-01-01,1,,50\n,,,,\na,2027-01-02,1,,\na,2027-01-03,1,, "
  expect percentages(weekend_header + rows) == [50, 0, 0]
  expect percentages(header + "a,2027-01-01,1,") == [0]
}

test "any other weekend value is refused, by the column's name" {
  cell = each(
    "50%",
    "1.5",
    "-1",
    "201",
    "+50",
    "-0",
    "50.0",
    "5e1",
    "5 0",
    "1_0",
    "0x10",
    "５０",
    "\"1,5\"",
    "none",
    "99999999999999999999",
  )

  expect refusal(weekend_header + "a,2027-01-01,1,,{cell}")
    == "weekend: must be a percentage from 0 to 200, in digits alone, on line 2"
}

// Each bit of `capitals` is the case of one letter.
fn weekend_in_case(capitals: Int) -> Text {
  List
    .filled_by(7, at => {
      word = if ((capitals >> at) & 1) == 1 { "WEEKEND" } else { "weekend" }
      "{word[at..at + 1]}"
    })
    .join("")
}

test "a heading that has weekend in it gives the premium, or is refused by name" {
  before = each("", " ", "\t", "\u{a0}", "\u{feff}", "long_")
  after = each("", "  ", "\t", "\u{200b}", "s", " %")
  for capitals in 0..128 {
    heading = "{before}{weekend_in_case(capitals)}{after}"
    text = "client,from,{heading},rate,cap\na,2027-01-01,50,1,"
    if heading.trim() == "weekend" {
      expect percentages(text) == [50]
    } else {
      expect refusal(text).contains("\"{heading}\"")
    }
  }
}

test "such a heading is refused beside a proper one or its twin, and with no rows" {
  start = each("", "\u{feff}", "\n\r\n")
  expect refusal("{start}Weekend,client,from,rate,cap,{each("weekend", "Weekend")}")
    .contains("\"Weekend\"")
}

test "other headings are ignored, and so is the word in a cell" {
  expect percentages("client,from,rate,cap,week\na,2027-01-01,1,,Weekends") == [0]
}
