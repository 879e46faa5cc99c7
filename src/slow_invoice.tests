// A slow model of `invoice`, for drawn diaries and rates. It keeps dates as text and money as
// cents, tries the period's dates one by one, and calls none of the program's code.
import random { Rng }
import time { Date }
import server/scenarios { CommandResult, run_command, write_file }
import ./drawn { Day, Deal, Drawn, hours_and_minutes }
import ./printed
import ./slow_reader { Worked }

data Rate { client: Text, from: Text, hourly: Int, cap: Int? }
data Books { diary: Drawn, rates: List<Rate> }
data Request { first: Text, last: Text, client: Text? = none }

const dates: List<Text> = [
  "2026-01-20", "2026-12-31", "2027-01-01", "2027-01-02", "2027-01-04", "2027-01-05", "2027-01-15",
  "2027-01-16", "2027-01-30", "2027-01-31", "2027-02-01", "2027-02-02", "2027-02-28",
]

fn pick<T: Copy>(edit rng: Rng, choices: [T]) -> T { choices[rng.below(choices.size)] }

fn draw_books(edit rng: Rng) -> Books {
  diary = drawn.draw(rng.below(1_000_000_000), dates)
  var rates = List<Rate>()
  for deal in diary.deals {
    var starts = rng.sample(dates, rng.below(4))
    if rng.chance(0.7) { starts.push("2020-01-01") }
    for from in starts {
      hourly = pick(edit rng, [0, 30, 10_010, 10_010, 1_000_000_000, rng.below(30_000)])
      cap = pick(edit rng, [0, 10_010, 50_000, rng.below(200_000)])
      rates.push(Rate {
        client: deal.client,
        from,
        hourly,
        cap: if rng.chance(0.5) { cap } else { none },
      })
    }
  }

  Books { diary, rates: rng.sample(rates, rates.size) }
}

fn draw_request(edit rng: Rng, books: Books) -> Request {
  ends = [pick(edit rng, dates), pick(edit rng, dates)].sorted()
  client: Text? = if rng.chance(0.3) { pick(edit rng, books.diary.deals).client } else { none }
  Request { first: ends[0], last: ends[1], client }
}

fn money(cents: Int) -> Text { "{cents / 100}.{cents / 10 % 10}{cents % 10}" }

fn with_books(books: Books, scene: fn()) {
  var text = "client,from,rate,cap\n"
  for rate in books.rates {
    cap = rate.cap.map(cents => "{money(cents).trim_suffix("0")}") else ""
    text.add("{rate.client},{rate.from},{money(rate.hourly).trim_suffix(".00")},{cap}\n")
  }

  printed.with_files(books.diary, () => {
    write_file("rates", text)
    scene()
  })
}

fn Books.invoice(self, request: Request) -> CommandResult {
  options = (request.client.map(name => "--client {name} ") else "") + @diary.hours_option()
  run_command("invoice diary terms rates {request.first}..{request.last} {options}")
}

fn Books.rate(self, client: Str, date: Str) -> Rate? {
  @rates.filter(rate => rate.client == client and rate.from <= date).max_by(rate => rate.from)
}

data Line { date: Text, worked: Worked, billed: Int, hourly: Int, full: Int, amount: Int }

fn Books.lines(self, deal: Deal) -> List<Line> {
  var lines = List<Line>()
  for day in @diary.days.sorted_by(day => day.date()) {
    date = day.date()
    worked = printed.billable_day(@diary, day) catch _ { continue }
    if worked.minutes_of(deal.client) == 0 { continue }
    rate = @rate(deal.client, date) else continue
    billed = slow_reader.billed(deal, worked.minutes_of(deal.client))
    sixtieths = billed * rate.hourly
    full = sixtieths / 60 + if sixtieths % 60 >= 30 { 1 } else { 0 }
    used = lines.filter(line => line.date[..7] == date[..7]).sum(line => line.amount)
    amount = if rate.cap is some(cap) { max(0, min(full, cap - used)) } else { full }
    lines.push(Line { date, worked, billed, hourly: rate.hourly, full, amount })
  }

  lines
}

fn has_bad_line(day: Day) -> Bool { day.body.any(line => line.complaint is not none) }

fn Books.stands_for(self, day: Day, date: Str) -> Bool {
  below = @diary.days.filter(other => other.heading.number > day.heading.number)
  next = below.map(other => other.date()).filter(other => other > day.date()).first_items(1)
  date == day.date() or (has_bad_line(day) and date > day.date() and next.all(it => date < it))
}

fn calendar(first: Str, last: Str) -> List<Text> {
  ends = [first, last].map(text => Date.parse(text) else panic("that's a date"))
  ends[0].through(ends[1]).map(date => "{date}")
}

// Returns the reason if the day is pending for the client, and counts.
fn Books.pending(self, day: Day, client: Str, request: Request) -> Text? {
  has_cap = @rates.any(rate => rate.client == client and rate.cap is not none)
  from: Text = if has_cap { "{request.first[..7]}-01" } else { request.first }
  if not calendar(from, request.last).any(date => @stands_for(day, date)) { return none }
  worked = printed.billable_day(@diary, day) catch held {
    is_theirs = has_bad_line(day) or printed.lines_that_name(day, client).size > 0
    return if is_theirs { held.reason } else { none }
  }

  if worked.minutes_of(client) == 0 or @rate(client, day.date()) is not none { return none }
  "{client} has no rate"
}

fn Books.expected_invoice(self, deal: Deal, request: Request) -> Text? {
  lines = @lines(deal).filter(line => request.first <= line.date <= request.last)
  sheet = try printed.expected_sheet(deal, lines.map(line => (line.date, line.worked)))
  waiting = dates.filter(date => @diary.days.any(day => {
    day.date() == date and @pending(day, deal.client, request) is not none
  }))

  var text: Text = if waiting.is_empty() { "Invoice" } else { "Draft invoice" }
  text.add(" for {deal.client}, {request.first} to {request.last}\nDate Billed Rate Amount\n")
  for line in lines {
    text.add(
      "{line.date} {hours_and_minutes(line.billed)} {money(line.hourly)} {money(line.amount)}"
    )
    text.add(if line.amount == line.full { "\n" } else { " capped from {money(line.full)}\n" })
  }

  text.add(
    "Total {hours_and_minutes(lines.sum(it => it.billed))} {money(lines.sum(it => it.amount))}\n"
  )
  if waiting.size > 0 { text.add("Pending: {waiting.join(", ")}\n") }
  "{text}\n{sheet}"
}

fn Books.expected(self, request: Request) -> CommandResult {
  clients = drawn.clients.sorted().filter(name => request.client is none or request.client == name)
  var stderr = ""
  for day in @diary.days.sorted_by(day => day.date()) {
    for reason in Set.of(clients.filter_map(client => @pending(day, client, request))) {
      stderr.add("timesheet: {printed.title(day)} is pending: {reason}\n")
    }
  }

  deals = @diary.deals.filter(deal => clients.has(deal.client)).sorted_by(deal => deal.client)
  stdout = deals.filter_map(deal => @expected_invoice(deal, request)).join("\n")
  CommandResult { exit_code: if stderr.is_empty() { 0 } else { 1 }, stdout, stderr }
}

test "invoice prints each client's invoice and timesheet, and names the pending days" (seed: Int)
    with scenarios {
  var rng = random.new(seed)
  books = draw_books(edit rng)
  request = draw_request(edit rng, books)
  with_books(books, () => printed.expect_tables(books.invoice(request), books.expected(request)))
}

// Returns each row of the invoices' tables, after its client's name.
fn priced_rows(result: CommandResult) -> List<Text> {
  var rows = List<Text>()
  for table in result.stdout.split_text("\n\n") {
    if table.is_empty() or table.starts_with("Timesheet") { continue }
    client = table.cut(',').0.words().last() else panic("a title ends with its client")
    for line in table.lines() {
      if line[0].is_digit() { rows.push("{client} {line.words().list().join(" ")}") }
    }
  }

  rows
}

// This compares the program with itself, so it doesn't rest on the model.
test "cutting a period in two, or choosing a client, changes no day's row" (seed: Int)
    with scenarios {
  var rng = random.new(seed)
  books = draw_books(edit rng)
  cut = rng.between(1, dates.size - 1)
  whole = Request { first: dates[0], last: dates[dates.size - 1] }
  client = pick(edit rng, books.diary.deals).client
  with_books(books, () => {
    rows = priced_rows(books.invoice(whole))
    before = priced_rows(books.invoice(Request { ..whole, last: dates[cut - 1] }))
    after = priced_rows(books.invoice(Request { ..whole, first: dates[cut] }))
    expect (before + after).sorted() == rows.sorted()
    expect priced_rows(books.invoice(Request { ..whole, first: dates[cut], client }))
      == after.filter(row => row.starts_with("{client} "))
  })
}

// Without this, a change to the drawing could leave the other tests with little to check.
test "the drawn invoices are of every kind" {
  var texts = List<Text>()
  for seed in 0..200 {
    var rng = random.new(seed)
    books = draw_books(edit rng)
    result = books.expected(draw_request(edit rng, books))
    texts.push(result.stdout + result.stderr)
  }

  for words in [
    "Invoice", "Draft", "capped", "no rate", "no terms", "shorthand", "more than once",
  ] {
    expect texts.count(text => text.contains(words)) >= 5
  }
}
