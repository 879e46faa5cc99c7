// Compares each day's intervals with the old reader's.
import printf
import unicode
import ./clock
import ./days { Day }
import ./diary { Task }
import ./old_diary { OldDay, OldDiary, Stretch }
import ./review
import ./timeline { Interval, Timeline }

pub data Comparison { text: Text, all_agree: Bool }

// The old reader found dates on other lines than we did, so the days can't be paired.
pub data DifferentDays {}

pub fn with_old_reader(diary_text: Str, days: [Day]) -> Comparison {
  claim if succeeds {
    any OldDiary.read_diary(given) returned answer {
      given == diary_text
        and answer.size == days.size
        and result.all_agree == every at, day in days { agrees(day, answer[at]) }
    }
  }

  old_days = OldDiary.read_diary(diary_text)
  if old_days.map(day => day.line) != days.map(day => day.page.heading.number) {
    fail DifferentDays {}
  }

  var text = "", agreed = 0
  for at, day in days {
    invariant agreed <= at and (agreed == at) == every i in 0..at { agrees(days[i], old_days[i]) }

    if agrees(day, old_days[at]) {
      agreed += 1
    } else {
      text.add(describe_difference(day, old_days[at]))
    }
  }

  text.add("The readers agree on {agreed} of {days.size.with_noun("day", "days")}.\n")
  Comparison { text, all_agree: agreed == days.size }
}

spec fn have_the_same_owners(timeline: Timeline, stretches: [Stretch]) -> Bool {
  (every minute: Int, task: Task {
    if timeline.gives(minute, task) {
      any stretch in stretches {
        stretch.start <= minute < stretch.end and stretch.is_for(task)
      }
    }
  })
    and every stretch in stretches {
      every minute in stretch.start..stretch.end {
        any interval in timeline.intervals {
          interval.covers(minute) and stretch.is_for(interval.task)
        }
      }
    }
}

fn agrees(day: Day, old_day: OldDay) -> Bool {
  claim if result {
    old_day.error is none
      and day.outcome is :settled(timeline)
      and have_the_same_owners(timeline, old_day.stretches)
  }

  :settled(timeline) = day.outcome else return false
  joined = timeline.joined()
  prove every interval in joined.intervals {
    every minute in interval.start..interval.end {
      joined.gives(minute, interval.task) and timeline.gives(minute, interval.task)
    }
  }

  old_day.error is none
    and joined.intervals.map(interval => Stretch.of(interval)) == old_day.stretches
}

// Returns what only we have, and what only the old reader has.
fn unmatched(ours: [Interval], theirs: [Stretch]) -> (List<Interval>, List<Stretch>) {
  claim result.0 == ours.filter(interval => not any stretch in theirs { stretch.matches(interval) })
  claim result.1 == theirs.filter(stretch => not any interval in ours { stretch.matches(interval) })

  stretches = ours.map(interval => Stretch.of(interval))
  (
    ours.filter(interval => not theirs.has(Stretch.of(interval))),
    theirs.filter(stretch => not stretches.has(stretch)),
  )
}

// Lists the intervals that only one reader has. A held day has none of ours, so it shows what the
// old reader would have billed.
fn describe_difference(day: Day, old_day: OldDay) -> Text {
  (summary, intervals) = match day.outcome {
    :held(doubt) => ("held for review: {review.reason(day.page, doubt)}", List<Interval>())
    :settled(timeline) => ("the readers differ", timeline.joined().intervals)
  }

  (only_new, only_old) = unmatched(intervals, old_day.stretches)
  rows = only_new.map(interval => row("new", Stretch.of(interval), interval.source.text()))
    + only_old.map(stretch => row("old", stretch, ""))

  var text = "{review.title(day.page)}: {summary}\n" + unicode.format_table(rows, [])
  if old_day.error is some(error) {
    text.add("  old  can't read it: {printf.replace_control_chars(error)}\n")
  }

  text
}

fn row(reader: Str, stretch: Stretch, source: Str) -> List<Text> {
  task = "{stretch.who} {stretch.note}"
  cells: List<Text> = ["", reader, clock.range_text(stretch.start, stretch.end), task.trim()]
  if source.is_empty() { cells } else { cells + [source] }
}
