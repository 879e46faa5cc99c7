// Puts together each client's invoice for a period.
import time { Date }
import ./billing { DayBill }
import ./marks
import ./pending { Pending }
import ./period { Period }
import ./pricing { PricedDay }
import ./rates { Rates }
import ./terms { Terms }
import ./workdays { workday }

// It's a draft if any date is pending.
pub data Invoice { client: Text, days: List<PricedDay>, pending: List<Date> }

// `pending` has each day that counts for the chosen client, or else for anyone.
pub data Batch { invoices: List<Invoice>, pending: List<Pending> }

spec fn is_covered(client: Text, chosen: Text?) -> Bool { chosen is none or chosen == client }

spec fn is_clear(
  days: [DayBill],
  terms: Map<Text, Terms>,
  rates: Rates,
  period: Period,
  chosen: Text?,
) -> Bool {
  every client: Text {
    every at in 0..days.size {
      if is_covered(client, chosen) { not pending.counts(days, at, client, terms, rates, period) }
    }
  }
}

fn pending_days(
  days: [DayBill],
  terms: Map<Text, Terms>,
  rates: Rates,
  period: Period,
  chosen: Text?,
) -> List<Pending> {
  claim result.is_empty() == is_clear(days, terms, rates, period, chosen)
  claim every client: Text, date: Date {
    if is_covered(client, chosen) {
      pending.lists(result, date, client, rates, period)
        == pending.date_counts(days, date, client, terms, rates, period)
    }
  }

  pending.find(days, terms, rates).filter(day => match chosen {
    some(client) => day.counts_for(client, rates, period)
    none => day.counts_for_anyone(rates, period)
  })
}

fn pending_dates(found: [Pending], client: Text, rates: Rates, period: Period) -> List<Date> {
  claim every date: Date {
    result.has(date) == pending.lists(found, date, client, rates, period)
  }

  var dates = List<Date>()
  for day in found {
    if day.counts_for(client, rates, period) and dates.last() != day.date { dates.push(day.date) }
  }

  dates
}

// The day is on the invoice, as `bill` has it for that client.
spec fn Invoice.shows(self, day: DayBill) -> Bool {
  any priced in @days { workday(day, @client) == priced.work }
}

spec fn Invoice.has_only_its_own(self, days: [DayBill], period: Period) -> Bool {
  every priced in @days {
    period.has(priced.work.date) and any day in days { workday(day, @client) == priced.work }
  }
}

spec fn is_due(day: DayBill, client: Text, rates: Rates, period: Period) -> Bool {
  period.has(day.page.date)
    and workday(day, client) is not none
    and rates.in_force(client, day.page.date) is not none
}

// For a held day, that's all that can be known.
spec fn may_have_time(day: DayBill, client: Text) -> Bool {
  if day.status is :billed(_, charges) {
    charges.has(client)
  } else {
    day.page.bad_lines.size > 0
      or any entry in day.page.entries { marks.names_party(entry.mark, :client(client)) }
  }
}

// `days` is the whole diary, in its own order.
pub fn prepare(
  days: [DayBill],
  terms: Map<Text, Terms>,
  rates: Rates,
  period: Period,
  chosen: Text?,
) -> Batch {
  proved require billing.has_no_billed_twins(days)

  // An invoice has the period's part of the client's days, as they're priced for the whole diary.
  claim every invoice in result.invoices {
    workdays.by_client(days).get(invoice.client) is some(theirs)
      and invoice.days
        == pricing.price(invoice.client, theirs, rates).filter(day => period.has(day.work.date))
  }

  // Each client with a priced day in the period gets it on an invoice, unless another was chosen.
  claim every client: Text {
    every day in days {
      if is_covered(client, chosen) and is_due(day, client, rates, period) {
        any invoice in result.invoices { invoice.client == client and invoice.shows(day) }
      }
    }
  }

  // Nobody is sent time that isn't theirs, or isn't in the period.
  claim every invoice in result.invoices {
    is_covered(invoice.client, chosen) and invoice.has_only_its_own(days, period)
  }

  // An invoice's pending dates are those of the days that count for its client.
  claim every invoice in result.invoices {
    every date: Date {
      invoice.pending.has(date)
        == pending.date_counts(days, date, invoice.client, terms, rates, period)
    }
  }

  // The consultant never sends a final invoice that lacks a day of its period.
  claim every invoice in result.invoices {
    every day in days {
      if invoice.pending.is_empty()
          and period.has(day.page.date)
          and may_have_time(day, invoice.client) {
        invoice.shows(day)
      }
    }
  }

  // Nor is one final while a held day of its period names someone with no terms, who could be its
  // client, misspelled.
  claim every invoice in result.invoices {
    every day in days {
      if invoice.pending.is_empty()
          and period.has(day.page.date)
          and day.status is not :billed(_, _) {
        every name: Text {
          if may_have_time(day, name) { terms.has(name) }
        }
      }
    }
  }

  // The run is clear only if no day counts, even for a client who gets no invoice.
  claim result.pending.is_empty() == is_clear(days, terms, rates, period, chosen)

  counting = pending_days(days, terms, rates, period, chosen)
  by_client = workdays.by_client(days)
  clients = by_client.keys().sorted()
  prove every client, _ in by_client { clients.has(client) }
  var invoices = List<Invoice>()
  for at, client in clients {
    invariant every invoice in invoices { is_covered(invoice.client, chosen) }
    invariant every invoice in invoices { invoice.has_only_its_own(days, period) }
    invariant every invoice in invoices {
      every date: Date {
        invoice.pending.has(date) == pending.lists(counting, date, invoice.client, rates, period)
      }
    }

    invariant every i in 0..at {
      every day in days {
        if is_covered(clients[i], chosen) and is_due(day, clients[i], rates, period) {
          any invoice in invoices { invoice.client == clients[i] and invoice.shows(day) }
        }
      }
    }

    invariant every invoice in invoices {
      every day in days {
        if is_due(day, invoice.client, rates, period) { invoice.shows(day) }
      }
    }

    if chosen is some(only) and client != only { continue }
    all_priced = pricing.price(client, by_client[client], rates)
    prove every day in all_priced { by_client[client].has(day.work) }
    prove every work in by_client[client] {
      if rates.in_force(client, work.date) is not none {
        any day in all_priced { day.work == work }
      }
    }

    priced = all_priced.filter(day => period.has(day.work.date))
    prove every day in days {
      if is_due(day, client, rates, period) {
        any it in priced { workday(day, client) == it.work }
      }
    }

    if priced.is_empty() { continue }
    invoices.push(Invoice {
      client,
      days: priced,
      pending: pending_dates(counting, client, rates, period),
    })
  }

  Batch { invoices, pending: counting }
}

// Cutting a period in two never changes the money, and nor does choosing a client.
pub proof fn a_day_has_one_amount(
  days: [DayBill],
  terms: Map<Text, Terms>,
  rates: Rates,
  periods: (Period, Period),
  chosen: (Text?, Text?),
  one: Invoice,
  other: Invoice,
) {
  require billing.has_no_billed_twins(days) and one.client == other.client
  require prepare(days, terms, rates, periods.0, chosen.0).invoices.has(one)
  require prepare(days, terms, rates, periods.1, chosen.1).invoices.has(other)

  // `prepare` made these same calls, so this leaves out no case.
  require workdays.by_client(days) returns _
  require pricing.price(one.client, workdays.by_client(days)[one.client], rates) returns _

  claim every day in one.days {
    if periods.1.has(day.work.date) { other.days.has(day) }
  }

  claim every day in one.days {
    every twin in other.days {
      if twin.work.date == day.work.date { twin == day }
    }
  }
}
