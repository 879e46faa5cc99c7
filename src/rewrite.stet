// Rewrites a diary through the old writer. Nothing is known about what Python writes, so the
// result is read back and checked before anyone sees it.
import time
import ./clock { Hours }
import ./days { Day }
import ./diary { Line }
import ./old_diary { OldDiary, Stretch }

pub data ChangedMeaning {}

// A held day has no stretches.
data Meaning { date: time.Date, stretches: List<Stretch>? }

fn meaning(day: Day) -> Meaning {
  stretches = match day.outcome {
    :settled(timeline) => some(timeline.joined().map(interval => Stretch.of(interval)))
    :held(_) => none
  }

  Meaning { date: day.page.date, stretches }
}

fn means_the_same(text: Str, original: [Day], hours: Hours) -> Bool {
  pages = (diary.parse(text) catch _ { return false }).pages
  days.read(pages, hours).map(day => meaning(day)) == original.map(day => meaning(day))
}

fn copied(lines: [Line]) -> Text { lines.map(line => "{line.text}\n").join("") }

// A settled day's comments follow its new marks, and a held day is copied as it is.
fn rewrite_day(day: Day) -> Text {
  page = day.page
  stretches = meaning(day).stretches else return copied([page.heading]) + copied(page.body)
  OldDiary.write_day(page.date, stretches) + copied(page.body.filter(line => line.is_ignored()))
}

pub fn through_old_writer(preamble: [Line], original: [Day], hours: Hours) -> Text {
  claim if succeeds { means_the_same(result, original, hours) }

  var text = copied(preamble)
  for day in original { text.add(rewrite_day(day)) }
  if not means_the_same(text, original, hours) { fail ChangedMeaning {} }
  text
}
