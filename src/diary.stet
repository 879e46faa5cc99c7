// Splits a diary into a page for each date, and reads the mark on each line.
import time
import ./clock { Written, midnight }

pub const break_name = "break"

pub type Party = client(Text) | nobody

// What some time was spent on. A break is nobody's.
pub data Task { party: Party, note: Text = "" }

// A number of minutes that a day could hold.
pub type Length = Int where 1 <= it <= midnight

pub type Mark =
  | start(Task)            // + acme
  | interrupt(Task)        // > bolt
  | resume                 // <
  | resume_named(Party)    // < acme
  | correct(Length, Task)  // ~ 20 crane
  | stop                   // .

pub data Entry { line: Int, time: Written, mark: Mark }
pub data Line { number: Int, text: Text }

// A date's line, and all the lines from there to the next date.
pub data Page {
  date: time.Date,
  heading: Line,
  body: List<Line> = [],
  entries: List<Entry> = [],
  bad_lines: List<BadLine> = [],
}

// The preamble has the comments and blank lines before the first date.
pub data Diary { preamble: List<Line> = [], pages: List<Page> = [] }

pub data NoDate { line: Int }
pub data BadLine { line: Int, flaw: Flaw }

pub table Flaw | message: Str {
  not_a_time   | "expected a date such as 2027-01-04, or a time such as 9, 9:15, 2p or 14:30"
  not_a_mark   | "expected + CLIENT, > CLIENT, <, < CLIENT, ~ MINUTES CLIENT or . after the time"
  not_a_length | "expected a number of minutes from 1 to 1440 after ~"
  not_one_line | "expected LF or CR LF, and not another kind of line break"
}

pub fn Party.named(word: Str) -> Party {
  if word == break_name { :nobody } else { :client(word) }
}

pub fn Party.name(self) -> Str {
  match self {
    :client(name) => name
    :nobody => break_name
  }
}

// Returns the client whom the mark names. A break is no client, and a note names nobody.
pub fn Mark.client(self) -> Str? {
  match self {
    :start(task) | :interrupt(task) | :correct(_, task) if task.party is :client(name) => name
    :resume_named(:client(name)) => name
    else => none
  }
}

// A diary line could name a client by it.
pub fn is_client_name(name: Str) -> Bool {
  name.words().list() == [name]
    and not has_line_break(name)
    and not starts_trailing_comment(name)
    and name != break_name
}

// An editor may show any of these as the end of a line.
pub fn has_line_break(text: Str) -> Bool {
  text.chars.any(c => c is '\n' | '\r' | '\u{b}' | '\u{c}' | '\u{85}' | '\u{2028}' | '\u{2029}')
}

// With a line break inside it, a note or a comment could hide a mark. A CR or a form feed at either
// end hides nothing, and is only white space.
fn Line.has_inner_break(self) -> Bool { has_line_break(@text.trim()) }

// There are two kinds of comment. A whole line is one if it begins with #, whatever comes next.
fn Line.is_whole_line_comment(self) -> Bool {
  @text.trim().starts_with("#") and not @has_inner_break()
}

// A trailing comment comes after a line's time. There, a word such as #42 is a note or a name.
fn starts_trailing_comment(words: [u8]) -> Bool {
  words.starts_with("#") and words.get(1) is not some('0'..='9')
}

// Returns a line's time and mark, and any comment after them, from its # on.
fn Line.cut_trailing_comment(self) -> (Str, Str?) {
  for at in 1..@text.size {
    if @text[at - 1].is_space() and starts_trailing_comment(@text.bytes[at..]) {
      return (@text[..at], @text[at..])
    }
  }

  (@text, none)
}

pub fn Line.comment_of_either_kind(self) -> Str? {
  if @is_whole_line_comment() { @text } else { @cut_trailing_comment().1 }
}

fn Line.is_ignored(self) -> Bool { @text.is_blank() or @is_whole_line_comment() }

fn Line.date(self) -> time.Date? {
  date = try time.Date.parse(@text.trim())

  // Python has no year 0, so the old reader and writer couldn't be given that day.
  if date.year == 0 { none } else { date }
}

pub fn parse(text: Str) -> Diary {
  var diary = Diary {}
  for index, line_text in text.lines() {
    line = Line { number: index + 1, text: line_text }
    if line.date() is some(date) {
      diary.pages.push(Page { date, heading: line })
    } else if edit diary.pages.last() is some(page) {
      page.add(line)
    } else if line.is_ignored() {
      diary.preamble.push(line)
    } else if line.has_inner_break() {
      fail BadLine { line: line.number, flaw: :not_one_line }
    } else {
      fail NoDate { line: line.number }
    }
  }

  diary
}

fn Page.add(edit self, line: Line) {
  @body.push(line)
  if line.is_ignored() { return }
  entry = parse_entry(line) catch flaw {
    @bad_lines.push(BadLine { line: line.number, flaw })
    return
  }

  @entries.push(entry)
}

fn parse_entry(line: Line) -> Entry {
  if line.has_inner_break() { fail Flaw.not_one_line }
  words = line.cut_trailing_comment().0.words().list()
  time = clock.parse_time(words[0]) else fail Flaw.not_a_time
  Entry { line: line.number, time, mark: parse_mark(words[1..]) }
}

fn parse_mark(words: [Str]) -> Mark {
  match words {
    ["+", name, ..] => :start(task(name, words[2..]))
    [">", name, ..] => :interrupt(task(name, words[2..]))
    ["<"] => :resume
    ["<", name] => :resume_named(Party.named(name))
    ["~", minutes, name, ..] =>
      :correct(parse_length(minutes) else fail Flaw.not_a_length, task(name, words[3..]))
    ["."] => :stop
    else => fail Flaw.not_a_mark
  }
}

fn parse_length(word: Str) -> Length? { Length.of(try word.bytes.parse_digits(10)) }

fn task(name: Str, note: [Str]) -> Task { Task { party: Party.named(name), note: note.join(" ") } }
