// Lays out each invoice, with the timesheet for its days below it.
import printf
import unicode
import ./clock { length_text }
import ./invoice { Invoice }
import ./period { Period }
import ./pricing { PricedDay }
import ./terms { Terms }
import ./timesheet { Sheet }

type Row = List<Text>

fn remarks(day: PricedDay) -> List<Text> {
  var found = List<Text>()
  if day.amount < day.full { found.push("capped from {day.full}") }
  percent = day.rate.percent_on(day.work.date)
  if percent > 0 { found.push("weekend +{percent}%") }
  found
}

fn row(day: PricedDay) -> Row {
  cells: Row = [
    "{day.work.date}",
    length_text(day.work.charge.billed),
    "{day.rate.hourly}",
    "{day.amount}",
  ]
  ending = remarks(day).join("  ")
  if ending.is_empty() { cells } else { cells + [ending] }
}

fn price_table(days: [PricedDay]) -> Text {
  heading: Row = ["Date", "Billed", "Rate", "Amount"]
  billed = days.sum(day => day.work.charge.billed)
  total: Row = ["Total", length_text(billed), "", "{days.sum(day => day.amount)}"]
  rows = [heading] + days.map(day => row(day)) + [total]
  unicode.format_table(rows, [:left, :right, :right, :right])
}

fn invoice_text(invoice: Invoice, period: Period, terms: Terms) -> Text {
  kind = if invoice.pending_dates.is_empty() { "Invoice" } else { "Draft invoice" }
  client = printf.replace_control_chars(invoice.client)
  var text = "{kind} for {client}, {period.first} to {period.last}\n{price_table(invoice.days)}"
  if not invoice.pending_dates.is_empty() {
    text.add("Pending: {invoice.pending_dates.map(date => "{date}").join(", ")}\n")
  }

  text + "\n" + Sheet(invoice.days.map(day => day.work)).text(invoice.client, terms)
}

pub fn text(invoices: [Invoice], period: Period, terms: Map<Text, Terms>) -> Text {
  invoices.map(invoice => invoice_text(invoice, period, terms[invoice.client])).join("\n")
}
