// Rewrites a diary through the old writer. Nothing is known about what Python writes, so the
// result is read back and checked before anyone sees it.
import ./clock { Hours }
import ./days { Day }
import ./diary { Line, Task }
import ./old_diary { OldDiary, Stretch }
import ./timeline { Timeline }

pub data ChangedMeaning {}

// They have the same date, and either both are held, or each minute has the same task in both.
spec fn has_the_same_owners(one: Day, other: Day) -> Bool {
  one.page.date == other.page.date and match (one.outcome, other.outcome) {
    (:settled(a), :settled(b)) => every minute: Int, task: Task {
      a.gives(minute, task) == b.gives(minute, task)
    }
    (:held(_), :held(_)) => true
    else => false
  }
}

spec fn are_alike(some_days: [Day], others: [Day]) -> Bool {
  some_days.size == others.size
    and every at, day in some_days { has_the_same_owners(day, others[at]) }
}

// Compares tasks, and not the stretches that the writer is given, so that it can catch a slip in
// those too.
fn is_same_work(ours: Timeline, theirs: Timeline) -> Bool {
  claim if result {
    every minute: Int, task: Task { ours.gives(minute, task) == theirs.gives(minute, task) }
  }

  ours.intervals.size == theirs.intervals.size and every at, interval in ours.intervals {
    other = theirs.intervals[at]
    interval.start == other.start and interval.end == other.end and interval.task == other.task
  }
}

fn is_same_day(one: Day, other: Day) -> Bool {
  claim if result { has_the_same_owners(one, other) }

  one.page.date == other.page.date and match one.outcome {
    :settled(a) => other.outcome is :settled(b) and is_same_work(a.joined(), b.joined())
    :held(_) => other.outcome is :held(_)
  }
}

fn means_the_same(text: Str, original: [Day], hours: Hours) -> Bool {
  claim if result {
    are_alike(days.read(diary.parse(text).pages, hours), original)
  }

  pages = (diary.parse(text) catch _ { return false }).pages
  read_back = days.read(pages, hours)
  read_back.size == original.size and every at, day in read_back { is_same_day(day, original[at]) }
}

fn copied(lines: [Line]) -> Text { lines.map(line => "{line.text}\n").join("") }

// A blank line is emptied, since it may have spaces that the old reader doesn't skip.
fn comments_and_blanks(lines: [Line]) -> Text {
  var text = ""
  for line in lines {
    if line.text.is_blank() { text.add("\n") }
    if line.comment_of_either_kind() is some(comment) { text.add("{comment}\n") }
  }

  text
}

// A settled day's comments follow its new marks, and a held day is copied as it is.
fn rewrite_day(day: Day) -> Text {
  page = day.page
  :settled(timeline) = day.outcome else return copied([page.heading]) + copied(page.body)
  stretches = timeline.joined().intervals.map(interval => Stretch.of(interval))
  OldDiary.write_day(page.date, stretches) + comments_and_blanks(page.body)
}

pub fn through_old_writer(preamble: [Line], original: [Day], hours: Hours) -> Text {
  claim if succeeds {
    are_alike(days.read(diary.parse(result).pages, hours), original)
  }

  var text = comments_and_blanks(preamble)
  for day in original { text.add(rewrite_day(day)) }
  if not means_the_same(text, original, hours) { fail ChangedMeaning {} }
  text
}
