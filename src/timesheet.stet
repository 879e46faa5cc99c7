// Lays out a timesheet for each client, then each day's balance, then the days for review.
import printf
import time
import unicode
import ./billing { Charge, DayBill }
import ./clock { length_text }
import ./review
import ./terms { Terms }
import ./timeline { Interval, Timeline }

type Row = List<Text>

type Sheet { rows: List<Row> = [], worked: Int = 0, billed: Int = 0 }

fn Sheet.add_day(edit self, date: time.Date, intervals: [Interval], charge: Charge) {
  for interval in intervals {
    @rows.push([
      "{date}",
      clock.range_text(interval.start, interval.end),
      length_text(interval.minutes()),
      interval.source.text(),
      interval.task.note,
    ])
  }

  @rows.push(total_row("{date}", charge.worked, charge.billed))
  @worked += charge.worked
  @billed += charge.billed
}

fn total_row(label: Str, worked: Int, billed: Int) -> Row {
  [label, "worked", length_text(worked), "billed {length_text(billed)}"]
}

fn Sheet.text(self, client: Str, terms: Terms) -> Text {
  "Timesheet for {printf.replace_control_chars(client)}, {terms.description()}\n"
    + unicode.format_table(@rows + [total_row("Total", @worked, @billed)], [:left, :left, :right])
}

fn balance_row(date: time.Date, timeline: Timeline) -> Row {
  lengths = [timeline.worked(), timeline.breaks(), timeline.span()]
  ["{date}"] + lengths.map(minutes => length_text(minutes))
}

fn balance_table(rows: [Row]) -> Text {
  heading: Row = ["Billed days", "worked", "breaks", "span"]
  unicode.format_table([heading] + rows, [:left, :right, :right, :right])
}

pub fn text(days: [DayBill], terms: Map<Text, Terms>) -> Text {
  var sheets = Map<Text, Sheet>(), balances = List<Row>(), reviews = List<Text>()
  for day in days.sorted_by(day => day.page.date) {
    match day.status {
      :billed(timeline, charges) => {
        balances.push(balance_row(day.page.date, timeline))
        for client, charge in charges {
          intervals = timeline.intervals.filter(interval => interval.task.party == :client(client))
          sheets.get_or_insert(client, Sheet {}).add_day(day.page.date, intervals, charge)
        }
      }
      :held(doubt) => reviews.push(review.explain(day.page, doubt))
      :no_terms(missing) =>
        reviews.push(review.quote(day.page, "line {missing.line}: {missing.client} has no terms"))
    }
  }

  var sections = sheets.keys().sorted().map(client => sheets[client].text(client, terms[client]))
  if not balances.is_empty() { sections.push(balance_table(balances)) }
  if not reviews.is_empty() {
    sections.push("For review, and not billed\n" + reviews.join(""))
  }

  sections.join("\n")
}
