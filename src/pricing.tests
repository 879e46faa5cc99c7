import ./billing { Charge }
import ./csv_files
import ./samples { date_of, terms_of }

// Each day is its date and its billed minutes.
fn amounts(rows: Str, days: [(Str, Int)], header: Str = "client,from,rate,cap") -> Text {
  agreed = terms_of("a,1,up,")
  workdays = days.map(((date, billed)) => Workday {
    date: date_of(date),
    intervals: [],
    charge: Charge { worked: 1, billed },
  })

  priced = price("a", workdays, csv_files.parse_rates("{header}\n{rows}", agreed))
  priced.map(day => "{day.amount}").join(" ")
}

test "an ordinary amount is to the nearest cent, and half a cent goes up" {
  expect ordinary_amount(15, 100.10) == 25.03
  expect ordinary_amount(1, 0.29) == 0 and ordinary_amount(1, 0.30) == 0.01
  expect ordinary_amount(0, 150) == 0
  expect ordinary_amount(2878, 10_000_000) == 479_666_666.67
}

test "a day is charged what's left of the cap, and then nothing" {
  days = [("2027-01-04", 480), ("2027-01-26", 240), ("2027-01-27", 60)]
  expect amounts("a,2027-01-01,100,1000", days) == "800.00 200.00 0.00"
  expect amounts("a,2027-01-01,100,0", days) == "0.00 0.00 0.00"
}

test "each calendar month has the whole cap" {
  days = [("2027-01-31", 480), ("2027-02-01", 480), ("2028-02-01", 480)]
  expect amounts("a,2027-01-01,100,500", days) == "500.00 500.00 500.00"
}

test "what was charged uses up a cap that begins or changes in the month" {
  rows = "a,2027-01-01,100,\na,2027-01-10,100,500\na,2027-01-15,120,1250.50\na,2027-01-19,10,"
  days = [("2027-01-04", 480), ("2027-01-11", 60), ("2027-01-18", 480), ("2027-01-19", 60)]
  expect amounts(rows, days) == "800.00 0.00 450.50 10.00"
}

test "a day with no rate is left out, and uses none of the cap" {
  expect amounts("a,2027-01-05,100,500", [("2027-01-04", 480), ("2027-01-05", 240)]) == "400.00"
}

fn with_premiums(rows: Str, days: [(Str, Int)]) -> Text {
  amounts(rows, days, "client,from,rate,cap,weekend")
}

test "a premium is to the nearest cent, and half a cent goes up" {
  expect premium(25.03, 50) == 12.52
  expect premium(0.49, 1) == 0 and premium(0.50, 1) == 0.01
  expect premium(0, 200) == 0 and premium(25.03, 0) == 0
  expect premium(479_666_666.67, 200) == 959_333_333.34
}

test "the premium is on the day's rounded amount, and not on its rate" {
  expect with_premiums("a,2027-01-01,100.10,,50", [("2027-01-09", 15)]) == "37.55"
}

test "only Saturday and Sunday get a premium, in any century" {
  monday = each("0001-01-01", "1969-12-29", "2026-12-28", "2028-02-28", "9999-12-20")
  first = date_of(monday)
  week = first.through(first.plus_days(6) else panic("that's a date")).map(date => "{date}")
  expect with_premiums("a,0001-01-01,10,,25", week.map(date => (date[..], 60)))
    == "10.00 10.00 10.00 10.00 10.00 12.50 12.50"
}

test "a premium stays within the cap, and uses it up for later days" {
  days = [("2027-01-09", 480), ("2027-01-11", 60), ("2027-02-01", 60)]
  expect with_premiums("a,2027-01-01,100,1300,50", days) == "1200.00 100.00 100.00"
  expect with_premiums("a,2027-01-01,100,1250,50", days) == "1200.00 50.00 100.00"
  expect with_premiums("a,2027-01-01,100,1000,50", days) == "1000.00 0.00 100.00"
  expect with_premiums("a,2027-01-01,100,500,50", days) == "500.00 0.00 100.00"
  expect with_premiums("a,2027-01-01,100,,50\na,2027-01-10,100,1250,", days)
    == "1200.00 50.00 100.00"
}
