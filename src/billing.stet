// Turns each settled day into one charge for each client.
import ./clock { Hours }
import ./days { Day, Doubt, is_certain }
import ./diary { Page }
import ./terms { Terms }
import ./timeline { Timeline }

pub data Charge { worked: Int, billed: Int }
pub data NoTerms { client: Text, line: Int }

pub type Status = billed(Timeline, charges: Map<Text, Charge>) | held(Doubt) | no_terms(NoTerms)

pub data DayBill { page: Page, status: Status }

// Just the clients who have some of the day's minutes are charged, each for their whole total,
// which is rounded once by their own terms.
spec fn is_fair(timeline: Timeline, terms: Map<Text, Terms>, charges: Map<Text, Charge>) -> Bool {
  (every interval in timeline.intervals {
    if interval.task.party is :client(client) { charges.has(client) }
  })
    and every client, charge in charges {
      charge.worked == timeline.minutes_for(:client(client))
        and 0 < charge.worked <= 1440
        and terms.get(client) is some(agreed)
        and charge.billed == agreed.billable(charge.worked)
    }
}

fn charges_for(timeline: Timeline, terms: Map<Text, Terms>) -> Map<Text, Charge> {
  claim if succeeds { is_fair(timeline, terms, result) }
  claim succeeds == every interval in timeline.intervals {
    if interval.task.party is :client(client) { terms.has(client) }
  }

  var charges = Map<Text, Charge>()
  for interval in timeline.intervals {
    :client(client) = interval.task.party else continue
    if charges.has(client) { continue }
    agreed = terms.get(client) else fail NoTerms { client, line: interval.source.first }
    worked = timeline.minutes_for(:client(client))
    charges[client] = Charge { worked, billed: agreed.billable(worked) }
  }

  charges
}

fn status(day: Day, terms: Map<Text, Terms>) -> Status {
  claim if result is :billed(timeline, charges) {
    day.outcome == :settled(timeline) and is_fair(timeline, terms, charges)
  }

  match day.outcome {
    :held(doubt) => :held(doubt)
    :settled(timeline) =>
      :billed(timeline, charges_for(timeline, terms) catch e { return :no_terms(e) })
  }
}

pub fn bill(pages: [Page], hours: Hours, terms: Map<Text, Terms>) -> List<DayBill> {
  claim result.size == pages.size and every i, day in result { day.page == pages[i] }
  claim every i, day in result {
    if day.status is :billed(timeline, charges) {
      is_certain(day.page, hours, timeline)
        and is_fair(timeline, terms, charges)
        and every j, page in pages { i == j or page.date != day.page.date }
    }
  }

  days.read(pages, hours).map(day => DayBill { page: day.page, status: status(day, terms) })
}
