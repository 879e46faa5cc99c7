// Runs `bill`, `compare` and `rewrite` on drawn diaries, and compares all that each prints, and its
// exit code, with what the slow reader leads us to expect. The widths of columns are left to the
// examples in src/commands.
import server/scenarios { CommandResult }
import ./author
import ./drawn { Day, Deal, Drawn, hours_and_minutes, on_24_hour_clock }
import ../old_diary { OldDiary }
import ../commands/program
import ./slow_reader { Held, Run, Worked }

fn unpadded(text: Str) -> List<Text> { text.lines().map(line => line.words().list().join(" ")) }

pub fn expect_tables(actual: CommandResult, expected: CommandResult) {
  expect unpadded(actual.stdout) == unpadded(expected.stdout)
  expect (actual.exit_code, actual.stderr) == (expected.exit_code, expected.stderr)
}

pub fn title(day: Day) -> Text { "{day.date()} (line {day.heading.number})" }
fn times(run: Run) -> Text { "{on_24_hour_clock(run.start)}-{on_24_hour_clock(run.end)}" }

fn source(run: Run) -> Text {
  (first, last) = (run.spell.first_line, run.spell.last_line)
  if first == last { "line {first}" } else { "lines {first}-{last}" }
}

// ## bill

fn expected_heading(deal: Deal) -> Text {
  direction: Text = if deal.rounding == "nearest" { "to the nearest" } else { "{deal.rounding} to" }
  var text = "Timesheet for {deal.client}, rounded {direction} {deal.step.with_commas()} minute"
  if deal.step > 1 { text.add("s") }
  if deal.minimum > 0 {
    text.add(", and at least {hours_and_minutes(deal.minimum)} a day")
  }

  text
}

fn expected_total(label: Str, worked: Int, billed: Int) -> Text {
  "{label} worked {hours_and_minutes(worked)} billed {hours_and_minutes(billed)}\n"
}

pub fn expected_sheet(deal: Deal, days: [(Text, Worked)]) -> Text? {
  var rows = "", total_worked = 0, total_billed = 0
  for (date, day) in days {
    worked = day.minutes_of(deal.client)
    if worked == 0 { continue }
    for run in day.runs((a, b) => a == b) {
      if run.spell.job.who != deal.client { continue }
      length = hours_and_minutes(run.end - run.start)
      rows.add("{date} {times(run)} {length} {source(run)} {run.spell.job.note}\n")
    }

    billed = slow_reader.billed(deal, worked)
    rows.add(expected_total(date, worked, billed))
    total_worked += worked
    total_billed += billed
  }

  if rows.is_empty() { return none }
  "{expected_heading(deal)}\n{rows}{expected_total("Total", total_worked, total_billed)}"
}

fn expected_balances(days: [(Text, Worked)]) -> Text {
  var text = "Billed days worked breaks span\n"
  for (date, day) in days {
    (span, breaks) = (day.minutes.size, day.minutes_of("break"))
    text.add("{date} {[span - breaks, breaks, span].map(it => hours_and_minutes(it)).join(" ")}\n")
  }

  text
}

fn expected_review(day: Day, held: Held) -> Text {
  var text = "{title(day)}: {held.reason}\n"
  for line in day.body {
    if line.words.is_empty() { continue }
    text.add("line {line.number} {line.words}")
    if line.complaint is some(complaint) { text.add(" [{complaint}]") }
    if held.readings.size > 0 and day.marks.find_where(it => it.line == line.number) is some(at) {
      choices = held.readings.map(reading => on_24_hour_clock(reading[at])).sorted()
      (earliest, latest) = (choices[0], choices[choices.size - 1])
      text.add(if earliest == latest { " [{earliest}]" } else { " [{earliest} or {latest}]" })
    }

    text.add("\n")
  }

  text
}

fn expected_bill(diary: Drawn) -> CommandResult {
  var billed = List<(Text, Worked)>(), reviews = ""
  for day in diary.days.sorted_by(day => day.date()) {
    worked = slow_reader.billable_day(diary, day) catch held {
      reviews.add(expected_review(day, held))
      continue
    }

    billed.push((day.date(), worked))
  }

  deals = diary.deals.sorted_by(deal => deal.client)
  var sections = deals.filter_map(deal => expected_sheet(deal, billed))
  if billed.size > 0 { sections.push(expected_balances(billed)) }
  if reviews.size > 0 { sections.push("For review, and not billed\n{reviews}") }
  CommandResult { exit_code: if reviews.is_empty() { 0 } else { 1 }, stdout: sections.join("\n") }
}

test "bill prints each client's rows and totals, the balances and the held days" (seed: Int)
    with scenarios {
  diary = author.draw(seed)
  result = program.run("bill diary terms {diary.hours_option()}", diary.text, diary.terms_file())
  expect_tables(result, expected_bill(diary))
}

// ## compare

fn joined(day: Worked) -> List<Run> { day.runs((a, b) => a.job == b.job) }
fn job_text(run: Run) -> Text { "{run.spell.job.who} {run.spell.job.note}".trim() }
fn stretch_text(run: Run) -> Text { "{times(run)} {job_text(run)}" }

fn without(runs: [Run], others: [Run]) -> List<Run> {
  runs.filter(run => others.all(other => stretch_text(other) != stretch_text(run)))
}

// The model says when the old reader gives up. Only the wording of `old_error` comes from Python.
fn expected_difference(diary: Drawn, day: Day, old_error: Str) -> Text? {
  var doubt: Text? = none
  ours = joined(slow_reader.read(diary, day)) catch held {
    doubt = "held for review: {held.reason}"
    List<Run>()
  }

  guessed = slow_reader.guess(day)
  theirs = guessed.map(worked => joined(worked)) else []
  var rows = ""
  for run in without(ours, theirs) { rows.add("new {stretch_text(run)} {source(run)}\n") }
  for run in without(theirs, ours) { rows.add("old {stretch_text(run)}\n") }
  if guessed is none { rows.add("old can't read it: {old_error}\n") }
  if doubt is none and rows.is_empty() { return none }
  "{title(day)}: {doubt else "the readers differ"}\n{rows}"
}

fn expected_comparison(diary: Drawn) -> CommandResult {
  old_days = OldDiary.read_diary(diary.text)
  var stdout = "", agreed = 0
  for at, day in diary.days {
    difference = expected_difference(diary, day, old_days[at].error else "")
    if difference is some(text) { stdout.add(text) } else { agreed += 1 }
  }

  stdout.add("The readers agree on {agreed} of {diary.days.size.with_noun("day", "days")}.\n")
  CommandResult { exit_code: if agreed == diary.days.size { 0 } else { 1 }, stdout }
}

test "compare lists just the intervals that one reader lacks" (seed: Int) with scenarios {
  diary = author.draw(seed)
  result = program.run("compare diary {diary.hours_option()}", diary.text)
  expect_tables(result, expected_comparison(diary))
}

// ## rewrite

fn exact_time(minute: Int) -> Text {
  if minute % 1440 == 0 { return hours_and_minutes(minute) }
  "{drawn.on_12_hour_clock(minute).trim_suffix(":00")}{if minute < 720 { "a" } else { "p" }}"
}

fn as_written(lines: [drawn.Line]) -> Text { lines.map(line => "{line.text}\n").join("") }

fn with_blanks_emptied(lines: [drawn.Line]) -> Text {
  lines.map(line => if line.words.is_empty() { "\n" } else { "{line.text}\n" }).join("")
}

// What's left of a mark's line is its comment, spaced as it was written.
fn without_mark(day: Day, line: drawn.Line) -> drawn.Line? {
  mark = day.marks.first_where(it => it.line == line.number) else return line
  if mark.comment.is_empty() { return none }
  parts = line.text.split('#').list()
  drawn.Line { ..line, text: "#" + parts.last_items(mark.comment.count("#")).join("#") }
}

fn expected_page(day: Day, worked: Worked) -> Text {
  var text = "{day.date()}\n"
  runs = joined(worked)
  for run in runs { text.add("{exact_time(run.start)} + {job_text(run)}\n") }
  if runs.last() is some(run) { text.add("{exact_time(run.end)} .\n") }
  text + with_blanks_emptied(day.body.filter_map(line => without_mark(day, line)))
}

fn expected_rewrite(diary: Drawn) -> CommandResult {
  var result = CommandResult { stdout: with_blanks_emptied(diary.preamble) }
  for day in diary.days {
    page = expected_page(day, slow_reader.read(diary, day)) catch held {
      result.exit_code = 1
      result.stderr.add("timesheet: {title(day)} is left as it was: {held.reason}\n")
      as_written([day.heading] + day.body)
    }

    result.stdout.add(page)
  }

  result
}

test "rewrite keeps each minute's owner, and doing it again changes nothing" (seed: Int)
    with scenarios {
  diary = author.draw(seed)
  arguments = "rewrite diary {diary.hours_option()}"
  result = program.run(arguments, diary.text)
  expect result == expected_rewrite(diary)
  expect program.run(arguments, result.stdout).stdout == result.stdout
}
