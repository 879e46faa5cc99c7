import ./models/author

fn mark_of(text: Str) -> Mark { parse_entry(Line { number: 1, text }).mark }

test "each mark is read" {
  acme = Task { party: :client("acme") }
  expect mark_of("9 + acme") == :start(acme)
  expect mark_of("\t9  >  acme  room   #4 ") == :interrupt(Task { ..acme, note: "room #4" })
  expect mark_of("9 > break lunch") == :interrupt(Task { party: :nobody, note: "lunch" })
  expect mark_of("9 <") == :resume
  expect mark_of("9 < acme") == :resume_named(:client("acme"))
  expect mark_of("9 ~ 20 acme") == :correct(20, acme)
  expect mark_of("9 .") == :stop
}

test "a line that isn't shorthand is refused" {
  expect mark_of(each("noon .", "2027-02-30", "0000-01-01", "+ acme")) fails Flaw.not_a_time
  expect mark_of(each("9", "9 +", "9 +acme", "9 < a b", "9 . a", "9 ~ 20")) fails Flaw.not_a_mark
  expect mark_of("9 ~ {each("0", "-5", "1441", "1h")} acme") fails Flaw.not_a_length
}

test "a word that begins with # starts a comment, unless 0 to 9 comes next" {
  comment = each("#", "#x", "# 42", "##1", "#-1", "#٣", "#é #1")
  expect mark_of("9 + #1 C# #0 #9x{each(" ", "\t")}{comment}")
    == :start(Task { party: :client("#1"), note: "C# #0 #9x" })
}

test "a mark has to be whole without its comment" {
  expect mark_of(each("9 # .", "9 + #acme", "9 ~ 20 #a", "9 .# a", "9 . #1")) fails Flaw.not_a_mark
  expect mark_of(each("9# .", "2027-01-04 # Monday")) fails Flaw.not_a_time
}

test "a line break in a comment can't hide the next mark" {
  expect mark_of("9 + a # hm{each("\r", "\u{2028}")}12 + b") fails Flaw.not_one_line
}

test "pages keep their line numbers" {
  diary = parse("\u{feff}# January\r\n2027-01-04\r\n9 + a\r\n\r\n # hm\r\n5 .\r\n2027-01-05 ")
  expect diary.preamble == [Line { number: 1, text: "# January" }]
  expect diary.pages.map(page => "{page.date} {page.heading.number}")
    == ["2027-01-04 2", "2027-01-05 7"]
  expect diary.pages[0].entries.map(entry => entry.line) == [3, 6]
}

test "a bad line spoils only its own page" {
  pages = parse("2027-01-04\n9 ?\n?\n2027-01-05\n9 + a").pages
  expect pages[0].bad_lines
    == [BadLine { line: 2, flaw: :not_a_mark }, BadLine { line: 3, flaw: :not_a_time }]
  expect pages[1].entries.size == 1 and pages[1].bad_lines.is_empty()
}

test "a form feed or a spare CR at either end of a line is only white space" {
  page = parse("# January\r\r\n\u{c}2027-01-04\n\r9 + a\r\r\n\u{c}\n5 .\r").pages[0]
  expect page.entries.size == 2 and page.bad_lines.is_empty()
}

// All that's billed or printed for a client comes from a page's date and entries.
test "adding any comment to a diary's marks changes no entry" (seed: Int, remark: Text) {
  // With a line break it would be another line or a bad one, and with a digit first, a note.
  if remark.chars.any(c => c is '\n'..='\r' | '\u{85}' | '\u{2028}' | '\u{2029}') { return }
  comment = if remark.get(0) is some('0'..='9') { "# {remark}" } else { "#{remark}" }
  written = author.draw(seed)
  var lines = written.text.lines().map(line => "{line}")
  for day in written.days {
    for mark in day.marks { lines[mark.line - 1].add(" {comment}") }
  }

  expect parse(lines.join("\n")).pages.map(page => (page.date, page.entries, page.bad_lines))
    == parse(written.text).pages.map(page => (page.date, page.entries, page.bad_lines))
}

expect parse("\n9 + acme\n2027-01-04") fails NoDate { line: 2 }
expect parse("0000-01-01") fails NoDate { line: 1 }
expect parse("") == Diary {}
