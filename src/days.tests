import ./models/author
import ./models/drawn
import ./review
import ./samples { days_of, multiline, one_day }
import ./models/slow_reader { Run, Spell }

fn outcomes(text: Str) -> List<Outcome> { days_of(multiline(text)).map(day => day.outcome) }

fn outcome(marks: Str) -> Outcome { days_of(one_day(marks))[0].outcome }

test "a day with one reading is settled" {
  expect outcome("9 + a; 12 > break; 1 <; 5 .") is :settled(day) and day.worked() == 420
}

test "a date with no marks is settled, and empty" {
  expect outcome("# holiday") is :settled(day) and day.span() == 0
}

test "each doubt holds the day" {
  expect outcome("9 + a; 11 .") == :held(:two_readings([540, 660], [1260, 1380]))
  expect outcome("10p + a;; 1 .") == :held(:no_reading(4))
  expect outcome("9 + a; 12 lunch; 5 .") == :held(:bad_lines)
  expect outcome("9a + a") == :held(:bad_mark(BadMark { line: 2, mistake: :never_stops }))
}

// Only 9am, 10pm, 11pm leaves room for the correction, but a slip of the pen is likelier.
test "a correction that is too long doesn't turn two hours into fourteen" {
  expect outcome("9 + a; 10 ~ 90 b; 11 .") is :held(:two_readings(_, _))
}

test "a gap is long from ten hours and a minute, if either time is bare" {
  expect outcome("{each("8", "8a")} + a; 6 .") is :settled(_)
  expect outcome(each("8 + a; 6:01 .", "8a + a; 6:01 .", "8 + a; 18:01 ."))
    == :held(:long_gap(3, [480, 1081]))

  expect outcome("1p + a; 12 .") == :held(:long_gap(3, [780, 1440]))
  expect outcome("{each("1p", "09:00")} + a; {each("12a", "24:00")} .") is :settled(_)
}

test "any mark ends a gap, but a comment or a blank line doesn't" {
  expect outcome("7 + a; 12 ~ 5 b; 6 .") is :settled(_)
  expect outcome("7 + a; # 12 + b;; 6 .") is :held(:long_gap(5, _))
}

test "the first long gap is named, even after a bad mark" {
  expect outcome("0:00 <; 11 + a; 10p .") is :held(:long_gap(3, _))
}

test "a long gap doesn't rule a reading out" {
  expect outcome("9a + a; 11 .") == :held(:two_readings([540, 660], [540, 1380]))
}

test "a time that's two hours out of order passes as a long day" {
  expect outcome("9 + a; 10:30 > b; 8:31 <; 11 .") is :held(:long_gap(4, _))
  expect outcome("9 + a; 10:30 > b; 8:30 <; 11 .") is :settled(day) and day.span() == 14 * 60
}

test "every page of a repeated date is held, and no other" {
  expect outcomes("2027-01-04; 9 + a; 5 .; 2027-01-05; 2027-01-04; 9 + b; 5 .")
    is [:held(:repeated_date), :settled(_), :held(:repeated_date)]
}

fn runs(timeline: Timeline) -> List<Run> {
  timeline.intervals.map(it => {
    job = drawn.Job { who: it.task.party.name(), note: it.task.note }
    spell = Spell { job, first_line: it.source.first, last_line: it.source.last }
    Run { start: it.start, end: it.end, spell }
  })
}

test "each day of a drawn diary is settled or held as the slow reader has it" (seed: Int) {
  written = author.draw(seed)
  (first, last) = written.hours else (0, 1440)
  days = days_of(written.text, Hours { first, last })
  expect days.size == written.days.size
  for at, day in days {
    worked = slow_reader.read(written, written.days[at]) catch held {
      expect day.outcome is :held(doubt) and review.reason(day.page, doubt) == held.reason
      continue
    }

    expect day.outcome is :settled(timeline) and runs(timeline) == worked.runs((a, b) => a == b)
  }
}

fn dated_work(days: [Day]) -> List<(time.Date, List<(Int, Int, diary.Task)>)> {
  days.filter_map(day => {
    :settled(timeline) = day.outcome else return none
    (day.page.date, timeline.intervals.map(it => (Int(it.start), Int(it.end), it.task)))
  })
}

// An editor may show any of Unicode's line breaks as the end of a line.
test "however a line ends, it's read as usual or a person is shown it" (seed: Int, position: u16) {
  written = author.draw(seed)
  lines = written.text.lines()
  if lines.is_empty() { return }
  number = Int(position) % lines.size + 1
  usual = days_of(written.text)

  for ending in ["\r", "\u{b}", "\u{c}", "\u{85}", "\u{2028}", "\u{2029}"] {
    text = lines[..number].join("\n") + ending + lines[number..].join("\n")
    parsed = diary.parse(text) catch _ {
      expect number <= written.preamble.size + 1
      continue
    }

    days = read(parsed.pages, clock.any_hour)
    is_shown = days.any(day => {
      day.outcome is :held(_) and day.page.body.any(line => line.number == number)
    })

    expect is_shown or (days.size == usual.size and dated_work(days) == dated_work(usual))
  }
}
