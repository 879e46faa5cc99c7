import ./clock
import ./csv_files
import ./diary
import ./period
import ./samples { multiline, terms_of }

// Lists the pending days that count for the client, or else for anyone. Only `capped` has a cap,
// which begins years later, and `unrated` has no rate.
fn counted(lines: Str, dates: Str, client: Text? = none) -> Text {
  agreed = terms_of("a,1,up,; capped,1,up,; unrated,15,down,")
  rows = "a,2026-01-01,1,\ncapped,2026-01-01,1,\ncapped,2030-01-01,1,5"
  known = csv_files.parse_rates("client,from,rate,cap\n{rows}", agreed)
  days = billing.bill(diary.parse(multiline(lines)).pages, clock.any_hour, agreed)
  books = Books { days, terms: agreed, rates: known }
  counting = days_that_count(books, Request { period: period.parse(dates), client })
  counting.map(day => "{day.date}: {day.reason}").join("; ")
}

test "a held day is pending for each client whom a mark names" {
  mark = each("+ a", "> a", "< a", "~ 5 a")
  day = "2027-01-04; 9a + capped ask unrated; 10a {mark}"
  expect counted(day, "2027-01", each("a", "capped")).starts_with("2027-01-04: line 3: ")
  expect counted(day, "2027-01", "unrated") == ""
}

test "a held day that names no client is pending for nobody" {
  expect counted("2027-01-04; 9 + break; 11 .; 2027-01-05; 2027-01-05", "2027-01") == ""
}

test "a client with no terms holds the day for themselves and the others in it" {
  reason = "2027-01-04: line 2: zed has no terms"
  expect counted("2027-01-04; 9 + zed; 5 .", "2027-01") == reason
  expect counted("2027-01-04; 9 + zed; 1 + a; 5 .", "2027-01", "a") == reason
}

test "a held day that names someone with no terms is pending for everyone, on its date alone" {
  day = "2027-01-04; 9a + break; 10a {each("+", ">", "<", "~ 5")} zed"
  expect counted(day, "2027-01-04..2027-01-04", each("a", "capped", "unrated"))
    .starts_with("2027-01-04: line 3: ")
  expect counted(day, "2027-01-05..2027-01-31", "a") == ""
  expect counted(day, each("2027-01-01..2027-01-03", "2027-02")) == ""
}

test "under a cap, a name with no terms counts from earlier in the month" {
  day = "9999-12-30; 9 + zed; 5 ."
  reason = "9999-12-30: line 2: zed has no terms"
  expect counted(day, "9999-12-31..9999-12-31") == reason
  expect counted(day, "9999-12-31..9999-12-31", "capped") == reason
}

test "only the part of a repeated date that has a name with no terms is pending for everyone" {
  expect counted("2027-01-04; 9 + zed; 5 .; 2027-01-04; 9 + capped; 5 .", "2027-01", "a")
    == "2027-01-04: this date is in the diary more than once"
}

test "a name with no terms leaves a billed day alone, and a bad line's later dates too" {
  expect counted("2027-01-04; 9 + zed; 9 + a; 5 .", "2027-01") == ""
  expect counted("2027-01-29; 9 + zed; 5 ?", "2027-02", "a") == not_shorthand
}

test "a day with no rate is pending for that client alone, even if it's rounded to nothing" {
  day = "2027-01-04; 9 + a; 4:59 + unrated; 5 ."
  expect counted(day, "2027-01", "unrated") == "2027-01-04: unrated has no rate"
  expect counted(day, "2027-01", "a") == ""
}

const mistyped = "2027-01-29; 9 + a; 5 .; 2027-2-1; 9 + unrated; 5 ."
const not_shorthand = "2027-01-29: not every line is shorthand"

test "a day with a bad line stands for the dates before the next, for every client" {
  lines = "{mistyped}; 2027-02-03"
  expect counted(lines, each("2027-01", "2027-02-02..2027-02-02"), "unrated") == not_shorthand
  expect counted(lines, each("2027-01-01..2027-01-28", "2027-02-03..2027-02-28"), "unrated") == ""
}

test "it stands for all later dates if no later one is written below it" {
  lines = each("{mistyped}", "2027-02-03; {mistyped}", "{mistyped}; 2027-01-15")
  expect counted(lines, "9999-12", "a") == not_shorthand
  expect counted(lines, "2027-01-15..2027-01-28", "a") == ""
}

test "an earlier date below a bad line is passed over" {
  lines = "{mistyped}; 2027-01-15; 2027-03-01"
  expect counted(lines, "2027-02", "a") == not_shorthand
  expect counted(lines, "2027-03", "a") == ""
}

test "a bad line still counts for every client if its date is repeated" {
  expect counted("2027-01-29; {mistyped}", "2027-02", "unrated")
    == "2027-01-29: this date is in the diary more than once"
}

test "an earlier day counts only in the period's first month, for a client with any cap" {
  lines = "2026-12-31; 9a + capped; 2027-01-01; 9a + capped; 2027-01-02; 9a + a"
  reason = "2027-01-01: line 4: the day has no stop mark after this"
  expect counted(lines, "2027-01-16..2027-02-15") == reason
  expect counted(lines, "2027-01-16..2027-02-15", "capped") == reason
  expect counted(lines, "2027-01-16..2027-02-15", "a") == ""
}

test "under a cap, a bad line counts from the month before" {
  lines = "{mistyped}; 2027-02-02"
  expect counted(lines, "2027-02-16..2027-02-28") == not_shorthand
  expect counted(lines, "2027-02-16..2027-02-28", "capped") == not_shorthand
  expect counted(lines, "2027-02-16..2027-02-28", "a") == ""
}
