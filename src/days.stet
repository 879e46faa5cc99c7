// Decides whether each page of a diary is settled, or has to be held for review.
import time
import ./clock { Hours, Minute, Written }
import ./diary { Page }
import ./marks
import ./readings { is_only_reading }
import ./timeline { Timeline }
import ./untangle { BadMark }

pub type Doubt =
  | repeated_date
  | bad_lines
  | no_reading(line: Int)
  | two_readings(earliest: List<Minute>, latest: List<Minute>)
  | bad_mark(BadMark)

pub type Outcome = settled(Timeline) | held(Doubt)
pub data Day { page: Page, outcome: Outcome }

fn written_times(page: Page) -> List<Written> { page.entries.map(entry => entry.time) }

// Every line was understood, the times have just one reading, the marks make sense, and the
// timeline is what they say.
pub spec fn is_certain(page: Page, hours: Hours, timeline: Timeline) -> Bool {
  page.bad_lines.is_empty() and any minutes: [Minute] {
    is_only_reading(page.entries.map(entry => entry.time), hours, minutes)
      and marks.is_sound(page.entries, minutes)
      and marks.lead_to(page.entries, minutes, timeline)
  }
}

fn read_page(page: Page, hours: Hours) -> Outcome {
  claim if result is :settled(timeline) { is_certain(page, hours, timeline) }

  if not page.bad_lines.is_empty() { return :held(:bad_lines) }
  match readings.find(written_times(page), hours) {
    :impossible(at) => :held(:no_reading(page.entries[at].line))
    :several(earliest, latest) => :held(:two_readings(earliest, latest))
    :one([]) => :settled(Timeline.new(0))
    :one(minutes) =>
      :settled(untangle.follow(page.entries, minutes) catch e { return :held(:bad_mark(e)) })
  }
}

fn repeated_dates(pages: [Page]) -> Set<time.Date> {
  claim every j in 0..pages.size {
    every i in 0..j {
      if pages[i].date == pages[j].date { result.has(pages[j].date) }
    }
  }

  var seen = Set<time.Date>(), repeated = Set<time.Date>()
  for page in pages {
    if not seen.add(page.date) { repeated.add(page.date) }
  }

  repeated
}

pub fn read(pages: [Page], hours: Hours) -> List<Day> {
  claim result.size == pages.size and every i, day in result { day.page == pages[i] }
  claim every day in result {
    if day.outcome is :settled(timeline) { is_certain(day.page, hours, timeline) }
  }

  // Two pages for one date could give a minute to two clients, and would be rounded twice.
  claim every i, day in result {
    if day.outcome is :settled(_) {
      every j, page in pages { i == j or page.date != day.page.date }
    }
  }

  repeated = repeated_dates(pages)
  pages.map(page => Day {
    page,
    outcome: if repeated.has(page.date) { :held(:repeated_date) } else { read_page(page, hours) },
  })
}
