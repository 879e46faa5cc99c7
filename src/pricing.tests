import time { Date }
import ./billing { Charge }
import ./rates
import ./terms

// Each day is its date and its billed minutes.
fn amounts(rows: Str, days: [(Str, Int)]) -> Text {
  agreed = terms.parse("client,step,rounding,minimum\na,1,up,")
  workdays = days.map(((date, billed)) => Workday {
    date: Date.parse(date) else panic("that's a date"),
    intervals: [],
    charge: Charge { worked: 1, billed },
  })

  priced = price("a", workdays, rates.parse("client,from,rate,cap\n{rows}", agreed))
  priced.map(day => "{day.amount}").join(" ")
}

test "a full amount is to the nearest cent, and half a cent goes up" {
  expect full_amount(15, 100.10) == 25.03
  expect full_amount(1, 0.29) == 0 and full_amount(1, 0.30) == 0.01
  expect full_amount(0, 150) == 0
  expect full_amount(2878, 10_000_000) == 479_666_666.67
}

test "a day is charged what's left of the cap, and then nothing" {
  days = [("2027-01-04", 480), ("2027-01-26", 240), ("2027-01-27", 60)]
  expect amounts("a,2027-01-01,100,1000", days) == "800.00 200.00 0.00"
  expect amounts("a,2027-01-01,100,0", days) == "0.00 0.00 0.00"
}

test "each calendar month has the whole cap" {
  days = [("2027-01-31", 480), ("2027-02-01", 480), ("2028-02-01", 480)]
  expect amounts("a,2027-01-01,100,500", days) == "500.00 500.00 500.00"
}

test "what was charged uses up a cap that begins or changes in the month" {
  rows = "a,2027-01-01,100,\na,2027-01-10,100,500\na,2027-01-15,120,1250.50\na,2027-01-19,10,"
  days = [("2027-01-04", 480), ("2027-01-11", 60), ("2027-01-18", 480), ("2027-01-19", 60)]
  expect amounts(rows, days) == "800.00 0.00 450.50 10.00"
}

test "a day with no rate is left out, and uses none of the cap" {
  expect amounts("a,2027-01-05,100,500", [("2027-01-04", 480), ("2027-01-05", 240)]) == "400.00"
}
