// Compares each day's intervals with the old reader's.
import printf
import unicode
import ./clock
import ./days { Day }
import ./old_diary { OldDay, OldDiary, Stretch }
import ./review
import ./timeline { Interval }

pub data Comparison { text: Text, all_agree: Bool }

// The old reader found dates on other lines than we did, so the days can't be paired.
pub data DifferentDays {}

pub fn with_old_reader(diary_text: Str, days: [Day]) -> Comparison {
  old_days = OldDiary.read_diary(diary_text)
  if old_days.map(day => day.line) != days.map(day => day.page.heading.number) {
    fail DifferentDays {}
  }

  var text = "", agreed = 0
  for at, day in days {
    difference = describe_difference(day, old_days[at])
    if difference is some(lines) { text.add(lines) } else { agreed += 1 }
  }

  text.add("The readers agree on {agreed} of {days.size.with_noun("day", "days")}.\n")
  Comparison { text, all_agree: agreed == days.size }
}

// Lists the intervals that only one reader has. A held day has none of ours, so it shows what the
// old reader would have billed.
fn describe_difference(day: Day, old_day: OldDay) -> Text? {
  (summary, intervals) = match day.outcome {
    :held(doubt) => ("held for review: {review.reason(doubt)}", List<Interval>())
    :settled(timeline) => ("the readers differ", timeline.joined().intervals)
  }

  stretches = intervals.map(interval => Stretch.of(interval))
  if day.outcome is :settled(_) and old_day.error is none and stretches == old_day.stretches {
    return none
  }

  var rows = List<List<Text>>()
  for at, stretch in stretches {
    if not old_day.stretches.has(stretch) {
      rows.push(row("new", stretch, intervals[at].source.text()))
    }
  }

  for stretch in old_day.stretches {
    if not stretches.has(stretch) { rows.push(row("old", stretch, "")) }
  }

  var text = "{review.title(day.page)}: {summary}\n" + unicode.format_table(rows, [])
  if old_day.error is some(error) {
    text.add("  old  can't read it: {printf.replace_control_chars(error)}\n")
  }

  text
}

fn row(reader: Str, stretch: Stretch, source: Str) -> List<Text> {
  task = "{stretch.who} {stretch.note}"
  cells: List<Text> = ["", reader, clock.range_text(stretch.start, stretch.end), task.trim()]
  if source.is_empty() { cells } else { cells + [source] }
}
