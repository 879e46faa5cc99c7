// Puts together each client's invoice for a period, and lays it out.
import printf
import time { Date }
import unicode
import ./billing { DayBill }
import ./clock { length_text }
import ./pending { Pending }
import ./period { Period }
import ./pricing { PricedDay }
import ./rates { Rates }
import ./terms { Terms }
import ./timesheet

// It's a draft if any date is pending.
pub data Invoice { client: Text, days: List<PricedDay>, pending: List<Date> }

// `pending` has each day that counts for the chosen client, or else for anyone.
pub data Batch { invoices: List<Invoice>, pending: List<Pending> }

fn pending_dates(found: [Pending], client: Text, rates: Rates, period: Period) -> List<Date> {
  var dates = List<Date>()
  for day in found {
    if day.counts_for(client, rates, period) and dates.last() != day.date { dates.push(day.date) }
  }

  dates
}

// `days` is the whole diary, in its own order.
pub fn prepare(days: [DayBill], rates: Rates, period: Period, chosen: Text?) -> Batch {
  proved require billing.has_no_billed_twins(days)

  // An invoice has the period's part of the client's days, as they're priced for the whole diary.
  claim every invoice in result.invoices {
    timesheet.by_client(days).get(invoice.client) is some(sheet)
      and invoice.days
        == pricing.price(invoice.client, sheet.days, rates).filter(day => period.has(day.work.date))
  }

  counting = pending.find(days, rates).filter(day => match chosen {
    some(client) => day.counts_for(client, rates, period)
    none => day.counts_for_anyone(rates, period)
  })

  sheets = timesheet.by_client(days)
  var invoices = List<Invoice>()
  for client in sheets.keys().sorted() {
    if chosen is some(only) and client != only { continue }
    priced =
      pricing.price(client, sheets[client].days, rates).filter(day => period.has(day.work.date))
    if priced.is_empty() { continue }
    invoices.push(Invoice {
      client,
      days: priced,
      pending: pending_dates(counting, client, rates, period),
    })
  }

  Batch { invoices, pending: counting }
}

// Cutting a period in two never changes the money, and nor does choosing a client.
pub proof fn a_day_has_one_amount(
  days: [DayBill],
  rates: Rates,
  periods: (Period, Period),
  chosen: (Text?, Text?),
  one: Invoice,
  other: Invoice,
) {
  require billing.has_no_billed_twins(days) and one.client == other.client
  require prepare(days, rates, periods.0, chosen.0).invoices.has(one)
  require prepare(days, rates, periods.1, chosen.1).invoices.has(other)

  // `prepare` made these same calls, so this leaves out no case.
  require timesheet.by_client(days) returns _
  require pricing.price(one.client, timesheet.by_client(days)[one.client].days, rates) returns _

  claim every day in one.days {
    if periods.1.has(day.work.date) { other.days.has(day) }
  }

  claim every day in one.days {
    every twin in other.days {
      if twin.work.date == day.work.date { twin == day }
    }
  }
}

type Row = List<Text>

fn row(day: PricedDay) -> Row {
  cells: Row = [
    "{day.work.date}",
    length_text(day.work.charge.billed),
    "{day.rate.hourly}",
    "{day.amount}",
  ]
  if day.amount < day.full { cells + ["capped from {day.full}"] } else { cells }
}

fn Invoice.table(self) -> Text {
  heading: Row = ["Date", "Billed", "Rate", "Amount"]
  billed = @days.sum(day => day.work.charge.billed)
  total: Row = ["Total", length_text(billed), "", "{@days.sum(day => day.amount)}"]
  rows = [heading] + @days.map(day => row(day)) + [total]
  unicode.format_table(rows, [:left, :right, :right, :right])
}

fn Invoice.text(self, period: Period, terms: Terms) -> Text {
  kind = if @pending.is_empty() { "Invoice" } else { "Draft invoice" }
  client = printf.replace_control_chars(@client)
  var text = "{kind} for {client}, {period.first} to {period.last}\n{@table()}"
  if not @pending.is_empty() {
    text.add("Pending: {@pending.map(date => "{date}").join(", ")}\n")
  }

  text + "\n" + timesheet.text_for(@client, terms, @days.map(day => day.work))
}

pub fn Batch.text(self, period: Period, terms: Map<Text, Terms>) -> Text {
  @invoices.map(invoice => invoice.text(period, terms[invoice.client])).join("\n")
}
