// Explains why a day is held, beside its diary lines.
import printf
import unicode
import ./clock { Minute, time_text }
import ./days { Doubt }
import ./diary { Page }
import ./readings { max_gap_hours }

pub fn reason(page: Page, doubt: Doubt) -> Text {
  match doubt {
    :repeated_date => "this date is in the diary more than once"
    :bad_lines => "not every line is shorthand"
    :no_reading(line) => "line {line}: no allowed reading puts this time in order"
    :two_readings(earliest, latest) if differ_only_on_twelve_am(page, earliest, latest) =>
      "it has more than one reading, so write midnight as 0:00 or 24:00"
    :two_readings(_, _) => "it has more than one reading, so add am or pm"
    :long_gap(line, _) => "line {line}: over {max_gap_hours} hours after the time before, "
      + "so check both and add am or pm"
    :bad_mark(bad) => "line {bad.line}: {bad.mistake.message}"
  }
}

fn differ_only_on_twelve_am(page: Page, earliest: [Minute], latest: [Minute]) -> Bool {
  every at, entry in page.entries { earliest[at] == latest[at] or entry.time is :twelve_am }
}

pub fn title(page: Page) -> Text { "{page.date} (line {page.heading.number})" }

pub fn heading(page: Page, why: Str) -> Text {
  "{title(page)}: {printf.replace_control_chars(why)}\n"
}

pub fn explain(page: Page, doubt: Doubt) -> Text {
  claim result.starts_with("{page.date}") and result.starts_with(heading(page, reason(page, doubt)))

  var remarks = Map<Int, Text>()
  for bad in page.bad_lines { remarks[bad.line] = bad.flaw.message }
  if doubt is :two_readings(earliest, latest) {
    for at, entry in page.entries { remarks[entry.line] = choice(earliest[at], latest[at]) }
  }

  if doubt is :long_gap(_, reading) {
    for at, entry in page.entries { remarks[entry.line] = time_text(reading[at]) }
  }

  quote(page, reason(page, doubt), remarks)
}

fn choice(earliest: Minute, latest: Minute) -> Text {
  if earliest == latest {
    time_text(earliest)
  } else {
    "{time_text(earliest)} or {time_text(latest)}"
  }
}

// Lists a page's lines under the reason. `remarks` has a few words for some of the line numbers.
pub fn quote(page: Page, why: Str, remarks: Map<Int, Text> = Map()) -> Text {
  claim result.starts_with("{page.date}") and result.starts_with(heading(page, why))

  var rows = List<List<Text>>()
  for line in page.body {
    if line.text.is_blank() { continue }
    words = line.text.words().list().join(" ")
    remark = remarks.get(line.number).map(text => "  [{text}]") else ""
    rows.push(["", "line {line.number}", words + remark])
  }

  heading(page, why) + unicode.format_table(rows, [])
}
