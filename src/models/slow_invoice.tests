// A slow model of `invoice`, for drawn diaries and rates. It keeps dates as text and money as
// cents, tries the period's dates one by one, and calls none of the program's code.
import random { Rng }
import time { Date }
import server/scenarios { CommandResult }
import ./author
import ./drawn { Day, Deal, Drawn, hours_and_minutes }
import ./slow_printer
import ../commands/program
import ./slow_reader { Worked }

data Rate { client: Text, from: Text, hourly: Int, cap: Int?, weekend: Int? }
data Books { diary: Drawn, rates: List<Rate>, has_weekend_column: Bool }
data Request { first: Text, last: Text, client: Text? = none }

const dates: List<Text> = [
  "2026-01-20", "2026-12-31", "2027-01-01", "2027-01-02", "2027-01-04", "2027-01-05", "2027-01-15",
  "2027-01-16", "2027-01-30", "2027-01-31", "2027-02-01", "2027-02-02", "2027-02-28",
]

// The Saturdays and Sundays among those, from a calendar.
const weekend_dates: List<Text> = [
  "2027-01-02", "2027-01-16", "2027-01-30", "2027-01-31", "2027-02-28",
]

fn pick<T: Copy>(edit rng: Rng, choices: [T]) -> T { choices[rng.below(choices.size)] }

fn draw_books(edit rng: Rng) -> Books {
  diary = author.draw(rng.below(1_000_000_000), dates)
  has_weekend_column = rng.chance(0.75)
  var rates = List<Rate>()
  for deal in diary.deals {
    var starts = rng.sample(dates, rng.below(4))
    if rng.chance(0.7) { starts.push("2020-01-01") }
    for from in starts {
      hourly = pick(edit rng, [0, 30, 10_010, 10_010, 1_000_000_000, rng.below(30_000)])
      cap = pick(edit rng, [0, 10_010, 50_000, rng.below(200_000)])
      percent = pick(edit rng, [0, 1, 50, 50, 200, rng.below(201)])
      rates.push(Rate {
        client: deal.client,
        from,
        hourly,
        cap: if rng.chance(0.5) { cap } else { none },
        weekend: if has_weekend_column and rng.chance(0.8) { percent } else { none },
      })
    }
  }

  Books { diary, rates: rng.sample(rates, rates.size), has_weekend_column }
}

fn draw_request(edit rng: Rng, books: Books) -> Request {
  ends = [pick(edit rng, dates), pick(edit rng, dates)].sorted()
  client: Text? = if rng.chance(0.3) { pick(edit rng, books.diary.deals).client } else { none }
  Request { first: ends[0], last: ends[1], client }
}

fn money(cents: Int) -> Text { "{cents / 100}.{cents / 10 % 10}{cents % 10}" }

fn rates_file(books: Books) -> Text {
  var text: Text = if books.has_weekend_column {
    "client,from,rate,cap,weekend\n"
  } else {
    "client,from,rate,cap\n"
  }

  for rate in books.rates {
    cap = rate.cap.map(cents => "{money(cents).trim_suffix("0")}") else ""
    text.add("{rate.client},{rate.from},{money(rate.hourly).trim_suffix(".00")},{cap}")
    weekend = rate.weekend.map(percent => "{percent}") else ""
    text.add(if books.has_weekend_column { ",{weekend}\n" } else { "\n" })
  }

  text
}

fn Books.invoice(self, request: Request) -> CommandResult {
  options = (request.client.map(name => "--client {name} ") else "") + @diary.hours_option()
  arguments = "invoice diary terms rates {request.first}..{request.last} {options}"
  program.run(arguments, @diary.text, @diary.terms_file(), rates_file(self))
}

fn Books.rate(self, client: Str, date: Str) -> Rate? {
  @rates.filter(rate => rate.client == client and rate.from <= date).max_by(rate => rate.from)
}

// `plain` is what the day would be charged if no day had a premium.
data Line {
  date: Text,
  worked: Worked,
  billed: Int,
  hourly: Int,
  percent: Int,
  plain: Int,
  full: Int,
  amount: Int,
}

fn plus_percent(cents: Int, percent: Int) -> Int {
  hundredths = cents * percent
  cents + hundredths / 100 + if hundredths % 100 >= 50 { 1 } else { 0 }
}

fn Rate.capped(self, cents: Int, used: Int) -> Int {
  if @cap is some(cap) { max(0, min(cents, cap - used)) } else { cents }
}

fn Books.lines(self, deal: Deal) -> List<Line> {
  var lines = List<Line>()
  for day in @diary.days.sorted_by(day => day.date()) {
    date = day.date()
    worked = slow_reader.billable_day(@diary, day) catch _ { continue }
    if worked.minutes_of(deal.client) == 0 { continue }
    rate = @rate(deal.client, date) else continue
    billed = slow_reader.billed(deal, worked.minutes_of(deal.client))
    sixtieths = billed * rate.hourly
    ordinary = sixtieths / 60 + if sixtieths % 60 >= 30 { 1 } else { 0 }
    month = lines.filter(line => line.date[..7] == date[..7])
    plain = rate.capped(ordinary, month.sum(line => line.plain))

    // The premium goes on top of that, and is cut only where the month would pass its cap. The
    // program gets there another way, by applying the cap once.
    percent = if weekend_dates.has(date) { rate.weekend else 0 } else { 0 }
    amount = rate.capped(plus_percent(plain, percent), month.sum(line => line.amount))
    full = plus_percent(ordinary, percent)
    lines.push(Line { date, worked, billed, hourly: rate.hourly, percent, plain, full, amount })
  }

  lines
}

fn has_bad_line(day: Day) -> Bool { day.body.any(line => line.complaint is not none) }

fn Books.names_a_stranger(self, day: Day) -> Bool {
  strangers = author.clients.filter(name => @diary.deals.all(deal => deal.client != name))
  strangers.any(name => slow_reader.lines_that_name(day, name).size > 0)
}

fn Books.stands_for(self, day: Day, date: Str) -> Bool {
  below = @diary.days.filter(other => other.heading.number > day.heading.number)
  next = below.map(other => other.date()).filter(other => other > day.date()).first_items(1)
  date == day.date() or (has_bad_line(day) and date > day.date() and next.all(it => date < it))
}

fn calendar(first: Str, last: Str) -> List<Text> {
  ends = [first, last].map(text => Date.parse(text) else panic("that's a date"))
  ends[0].through(ends[1]).map(date => "{date}")
}

// Returns the reason if the day is pending for the client, and counts.
fn Books.pending(self, day: Day, client: Str, request: Request) -> Text? {
  has_cap = @rates.any(rate => rate.client == client and rate.cap is not none)
  from: Text = if has_cap { "{request.first[..7]}-01" } else { request.first }
  if not calendar(from, request.last).any(date => @stands_for(day, date)) { return none }
  worked = slow_reader.billable_day(@diary, day) catch held {
    is_theirs = has_bad_line(day)
      or @names_a_stranger(day)
      or slow_reader.lines_that_name(day, client).size > 0
    return if is_theirs { held.reason } else { none }
  }

  if worked.minutes_of(client) == 0 or @rate(client, day.date()) is not none { return none }
  "{client} has no rate"
}

fn Books.expected_invoice(self, deal: Deal, request: Request) -> Text? {
  lines = @lines(deal).filter(line => request.first <= line.date <= request.last)
  sheet = try slow_printer.expected_sheet(deal, lines.map(line => (line.date, line.worked)))
  waiting = dates.filter(date => @diary.days.any(day => {
    day.date() == date and @pending(day, deal.client, request) is not none
  }))

  var text: Text = if waiting.is_empty() { "Invoice" } else { "Draft invoice" }
  text.add(" for {deal.client}, {request.first} to {request.last}\nDate Billed Rate Amount\n")
  for line in lines {
    text.add(
      "{line.date} {hours_and_minutes(line.billed)} {money(line.hourly)} {money(line.amount)}"
    )
    if line.amount != line.full { text.add(" capped from {money(line.full)}") }
    text.add(if line.percent == 0 { "\n" } else { " weekend +{line.percent}%\n" })
  }

  text.add(
    "Total {hours_and_minutes(lines.sum(it => it.billed))} {money(lines.sum(it => it.amount))}\n"
  )
  if waiting.size > 0 { text.add("Pending: {waiting.join(", ")}\n") }
  "{text}\n{sheet}"
}

fn Books.expected(self, request: Request) -> CommandResult {
  clients = author.clients.sorted().filter(name => request.client is none or request.client == name)
  var stderr = ""
  for day in @diary.days.sorted_by(day => day.date()) {
    for reason in Set.of(clients.filter_map(client => @pending(day, client, request))) {
      stderr.add("timesheet: {slow_printer.title(day)} is pending: {reason}\n")
    }
  }

  deals = @diary.deals.filter(deal => clients.has(deal.client)).sorted_by(deal => deal.client)
  stdout = deals.filter_map(deal => @expected_invoice(deal, request)).join("\n")
  CommandResult { exit_code: if stderr.is_empty() { 0 } else { 1 }, stdout, stderr }
}

test "invoice prints each client's invoice and timesheet, and names the pending days" (seed: Int)
    with scenarios {
  var rng = random.new(seed)
  books = draw_books(edit rng)
  request = draw_request(edit rng, books)
  slow_printer.expect_tables(books.invoice(request), books.expected(request))
}

// Returns each row of the invoices' tables, after its client's name.
fn priced_rows(result: CommandResult) -> List<Text> {
  var rows = List<Text>()
  for table in result.stdout.split_text("\n\n") {
    if table.is_empty() or table.starts_with("Timesheet") { continue }
    client = table.cut(',').0.words().last() else panic("a title ends with its client")
    for line in table.lines() {
      if line[0].is_digit() { rows.push("{client} {line.words().list().join(" ")}") }
    }
  }

  rows
}

// This compares the program with itself, so it doesn't rest on the model.
test "cutting a period in two, or choosing a client, changes no day's row" (seed: Int)
    with scenarios {
  var rng = random.new(seed)
  books = draw_books(edit rng)
  cut = rng.between(1, dates.size - 1)
  whole = Request { first: dates[0], last: dates[dates.size - 1] }
  client = pick(edit rng, books.diary.deals).client
  rows = priced_rows(books.invoice(whole))
  before = priced_rows(books.invoice(Request { ..whole, last: dates[cut - 1] }))
  after = priced_rows(books.invoice(Request { ..whole, first: dates[cut] }))
  expect (before + after).sorted() == rows.sorted()
  expect priced_rows(books.invoice(Request { ..whole, first: dates[cut], client }))
    == after.filter(row => row.starts_with("{client} "))
}

test "a weekend column with only 0 or nothing in it changes no byte of any invoice" (seed: Int)
    with scenarios {
  var rng = random.new(seed)
  books = Books { ..draw_books(edit rng), has_weekend_column: false }
  request = draw_request(edit rng, books)
  rates = books.rates.map(rate => Rate { ..rate, weekend: if rng.chance(0.5) { 0 } else { none } })
  expect Books { ..books, rates, has_weekend_column: true }.invoice(request)
    == books.invoice(request)
}

// Without this, a change to the drawing could leave the other tests with little to check.
test "the drawn invoices are of every kind" {
  var texts = List<Text>()
  for seed in 0..200 {
    var rng = random.new(seed)
    books = draw_books(edit rng)
    result = books.expected(draw_request(edit rng, books))
    texts.push(result.stdout + result.stderr)
  }

  for words in [
    "Invoice", "Draft", "capped", "no rate", "no terms", "shorthand", "more than once", "weekend",
  ] {
    expect texts.count(text => text.contains(words)) >= 5
  }

  rows = texts.flat_map(text => text.lines())
  expect rows.count(row => row.contains("capped") and row.contains("weekend")) >= 5
}
