// Lays out a timesheet for each client, then each day's balance, then the days for review.
import printf
import time
import unicode
import ./billing { Charge, DayBill }
import ./clock { length_text }
import ./review
import ./terms { Terms }
import ./timeline { Interval, Timeline }

type Row = List<Text>

// One client's part of a billed day.
pub data Workday { date: time.Date, intervals: List<Interval>, charge: Charge }

pub spec fn is_in_order(days: [Workday]) -> Bool {
  every j in 0..days.size {
    every i in 0..j { days[i].date < days[j].date }
  }
}

pub type Sheet { pub readonly days: List<Workday> = [], worked: Int = 0, billed: Int = 0 }
  // A total adds up the days as they were rounded, and isn't rounded again.
  claim @worked == @days.sum(day => day.charge.worked)
  claim @billed == @days.sum(day => day.charge.billed)

fn Sheet.add(edit self, take day: Workday) {
  @worked += day.charge.worked
  @billed += day.charge.billed
  @days.push(day)
}

pub spec fn workday(day: DayBill, client: Text) -> Workday? {
  :billed(timeline, charges) = day.status else return none
  intervals = timeline.intervals.filter(interval => interval.task.party == :client(client))
  Workday { date: day.page.date, intervals, charge: try charges.get(client) }
}

// The client's sheet has each day that they are charged for, once and in order, and no other.
spec fn has_sheet(sheets: Map<Text, Sheet>, client: Text, days: [DayBill]) -> Bool {
  theirs = days.filter_map(day => workday(day, client))
  if sheets.get(client) is some(sheet) {
    sheet.days == theirs and theirs.size > 0
  } else {
    theirs.size == 0
  }
}

fn gather(days: [DayBill]) -> Map<Text, Sheet> {
  claim every client: Text { has_sheet(result, client, days) }

  var sheets = Map<Text, Sheet>()
  for at, day in days {
    invariant every client: Text { has_sheet(sheets, client, days[..at]) }

    :billed(timeline, charges) = day.status else continue
    for client, charge in charges {
      invariant every other: Text {
        has_sheet(sheets, other, days[..if _rest.has(other) { at } else { at + 1 }])
      }

      intervals = timeline.intervals.filter(interval => interval.task.party == :client(client))
      sheets.get_or_insert(client, Sheet {}).add(Workday { date: day.page.date, intervals, charge })
    }
  }

  sheets
}

fn Workday.rows(self) -> List<Row> {
  var rows = List<Row>()
  for interval in @intervals {
    rows.push([
      "{@date}",
      clock.range_text(interval.start, interval.end),
      length_text(interval.minutes()),
      interval.source.text(),
      interval.task.note,
    ])
  }

  rows.push(total_row("{@date}", @charge.worked, @charge.billed))
  rows
}

fn total_row(label: Str, worked: Int, billed: Int) -> Row {
  [label, "worked", length_text(worked), "billed {length_text(billed)}"]
}

fn Sheet.text(self, client: Str, terms: Terms) -> Text {
  rows = @days.flat_map(day => day.rows()) + [total_row("Total", @worked, @billed)]
  "Timesheet for {printf.replace_control_chars(client)}, {terms.description()}\n"
    + unicode.format_table(rows, [:left, :left, :right])
}

pub fn text_for(client: Str, terms: Terms, days: [Workday]) -> Text {
  var sheet = Sheet {}
  for day in days { sheet.add(day) }
  sheet.text(client, terms)
}

fn balance_row(day: DayBill) -> Row? {
  :billed(timeline, _) = day.status else return none
  lengths = [timeline.worked(), timeline.breaks(), timeline.span()]
  ["{day.page.date}"] + lengths.map(minutes => length_text(minutes))
}

fn balance_table(rows: [Row]) -> Text {
  heading: Row = ["Billed days", "worked", "breaks", "span"]
  unicode.format_table([heading] + rows, [:left, :right, :right, :right])
}

fn review_of(day: DayBill) -> Text? {
  claim (result is none) == (day.status is :billed(_, _))
  claim if result is some(shown) { shown.starts_with("{day.page.date}") }
  claim if day.status is :held(doubt) {
    result is some(shown)
      and shown.starts_with(review.heading(day.page, review.reason(day.page, doubt)))
  }

  match day.status {
    :billed(_, _) => none
    :held(doubt) => review.explain(day.page, doubt)
    :no_terms(missing) => review.quote(day.page, missing.reason())
  }
}

proof fn join_keeps(parts: [Text], separator: Str, at: Int, wanted: [u8]) {
  require 0 <= at < parts.size and parts[at].bytes.contains(wanted)
  claim parts.join(separator).contains(wanted)

  if at < parts.size - 1 { join_keeps(parts[..parts.size - 1], separator, at, wanted) }
}

fn review_section(days: [DayBill]) -> Text? {
  claim every day in days {
    if review_of(day) is some(shown) { result is some(section) and section.contains(shown) }
  }

  reviews = days.filter_map(day => review_of(day))
  if reviews.is_empty() { return none }
  section = "For review, and not billed\n" + reviews.join("")
  prove every at, shown in reviews { section.contains(shown) } by {
    prove appears_at(shown.bytes, shown.bytes, 0)
    join_keeps(reviews, "", at, shown.bytes)
  }

  section
}

fn in_date_order(days: [DayBill]) -> List<DayBill> {
  claim every day: DayBill { result.count(it => it == day) == days.count(it => it == day) }

  days.sorted_by(day => day.page.date)
}

// Each client's sheet has just the days that they are charged for, in order of date.
pub fn by_client(days: [DayBill]) -> Map<Text, Sheet> {
  proved require billing.has_no_billed_twins(days)
  claim every _, sheet in result { is_in_order(sheet.days) }
  claim every client, sheet in result {
    every work in sheet.days {
      any day in days { workday(day, client) == work }
    }
  }

  claim every client: Text {
    every day in days {
      if workday(day, client) is some(work) {
        result.get(client) is some(sheet) and sheet.days.has(work)
      }
    }
  }

  by_date = in_date_order(days)
  prove is_permutation(by_date, days)
  prove every j in 0..by_date.size {
    every i in 0..j { by_date[i].page.date <= by_date[j].page.date }
  }

  proof permutation_all_pairs(
    by_date,
    days,
    (one, other) => not billing.are_billed_twins(one, other),
  )
  prove billing.has_no_billed_twins(by_date)
  prove every day in by_date { days.has(day) }
  prove every day in days { by_date.has(day) }
  sheets = gather(by_date)
  prove every client, sheet in sheets { is_in_order(sheet.days) } by {
    workdays_keep_order(by_date, client)
  }

  sheets
}

proof fn workdays_keep_order(days: [DayBill], client: Text) {
  require billing.has_no_billed_twins(days)
  require every j in 0..days.size {
    every i in 0..j { days[i].page.date <= days[j].page.date }
  }

  claim is_in_order(days.filter_map(day => workday(day, client)))

  if days.size > 0 { workdays_keep_order(days[..days.size - 1], client) }
}

pub fn text(days: [DayBill], terms: Map<Text, Terms>) -> Text {
  // Each day that isn't billed is shown for review.
  claim every day in days {
    if review_of(day) is some(shown) { result.contains(shown) }
  }

  // Each client's sheet is in the text, and is made from just these days, each taken once.
  claim every client, sheet in gather(in_date_order(days)) {
    result.contains(sheet.text(client, terms[client]))
  }

  by_date = in_date_order(days)
  sheets = gather(by_date)
  balances = by_date.filter_map(day => balance_row(day))

  var sections = sheets.keys().sorted().map(client => sheets[client].text(client, terms[client]))
  if not balances.is_empty() { sections.push(balance_table(balances)) }
  if review_section(by_date) is some(section) { sections.push(section) }

  sections.join("\n")
}
