// Lays out a timesheet for each client, then each day's balance, then the days for review.
import printf
import unicode
import ./billing { DayBill }
import ./clock { length_text }
import ./review
import ./terms { Terms }
import ./workdays { Workday }

type Row = List<Text>

// One client's timesheet.
pub type Sheet { days: [Workday], worked: Int, billed: Int }
  // A total adds up the days as they were rounded, and isn't rounded again.
  claim @worked == @days.sum(day => day.charge.worked)
  claim @billed == @days.sum(day => day.charge.billed)

pub fn Sheet.new(days: [Workday]) -> Sheet {
  claim result.days == days

  var worked = 0, billed = 0
  for day in days {
    worked += day.charge.worked
    billed += day.charge.billed
  }

  Sheet { days, worked, billed }
}

fn day_rows(day: Workday) -> List<Row> {
  var rows = List<Row>()
  for interval in day.intervals {
    rows.push([
      "{day.date}",
      clock.range_text(interval.start, interval.end),
      length_text(interval.minutes()),
      interval.source.text(),
      interval.task.note,
    ])
  }

  rows.push(total_row("{day.date}", day.charge.worked, day.charge.billed))
  rows
}

fn total_row(label: Str, worked: Int, billed: Int) -> Row {
  [label, "worked", length_text(worked), "billed {length_text(billed)}"]
}

pub fn Sheet.text(self, client: Str, terms: Terms) -> Text {
  rows = @days.flat_map(day => day_rows(day)) + [total_row("Total", @worked, @billed)]
  "Timesheet for {printf.replace_control_chars(client)}, {terms.description()}\n"
    + unicode.format_table(rows, [:left, :left, :right])
}

fn balance_row(day: DayBill) -> Row? {
  :billed(timeline, _) = day.status else return none
  lengths = [timeline.worked(), timeline.breaks(), timeline.span()]
  ["{day.page.date}"] + lengths.map(minutes => length_text(minutes))
}

fn balance_table(rows: [Row]) -> Text {
  heading: Row = ["Billed days", "worked", "breaks", "span"]
  unicode.format_table([heading] + rows, [:left, :right, :right, :right])
}

fn review_of(day: DayBill) -> Text? {
  claim (result is none) == (day.status is :billed(_, _))
  claim if result is some(shown) { shown.starts_with("{day.page.date}") }
  claim if day.status is :held(doubt) {
    result is some(shown)
      and shown.starts_with(review.heading(day.page, review.reason(day.page, doubt)))
  }

  match day.status {
    :billed(_, _) => none
    :held(doubt) => review.explain(day.page, doubt)
    :no_terms(missing) => review.quote(day.page, missing.reason())
  }
}

proof fn join_keeps(parts: [Text], separator: Str, at: Int, wanted: [u8]) {
  require 0 <= at < parts.size and parts[at].bytes.contains(wanted)
  claim parts.join(separator).contains(wanted)

  if at < parts.size - 1 { join_keeps(parts[..parts.size - 1], separator, at, wanted) }
}

fn review_section(days: [DayBill]) -> Text? {
  claim every day in days {
    if review_of(day) is some(shown) { result is some(section) and section.contains(shown) }
  }

  reviews = days.filter_map(day => review_of(day))
  if reviews.is_empty() { return none }
  section = "For review, and not billed\n" + reviews.join("")
  prove every at, shown in reviews { section.contains(shown) } by {
    prove appears_at(shown.bytes, shown.bytes, 0)
    join_keeps(reviews, "", at, shown.bytes)
  }

  section
}

pub fn text(days: [DayBill], terms: Map<Text, Terms>) -> Text {
  proved require billing.has_no_billed_twins(days)

  // Each day that isn't billed is shown for review.
  claim every day in days {
    if review_of(day) is some(shown) { result.contains(shown) }
  }

  // Each client's sheet is in the text.
  claim every client, theirs in workdays.by_client(days) {
    result.contains(Sheet(theirs).text(client, terms[client]))
  }

  by_client = workdays.by_client(days)
  clients = by_client.keys().sorted()
  var sections = clients.map(client => Sheet(by_client[client]).text(client, terms[client]))

  by_date = days.sorted_by(day => day.page.date)
  balances = by_date.filter_map(day => balance_row(day))
  if not balances.is_empty() { sections.push(balance_table(balances)) }
  if review_section(by_date) is some(section) { sections.push(section) }

  sections.join("\n")
}
