// A diary that author.tests has drawn, with its terms and hours. Each line is kept beside what it
// means, so that a model needs no parser.

// `who` is a client or "break".
pub data Job { who: Text, note: Text = "" }

pub type Action =
  | start(Job)
  | interrupt(Job)
  | resume
  | resume_named(Text)
  | correct(Int, Job)
  | stop

// `could_be` is in order, and `--hours` narrows it only if the time is bare.
pub data Time { word: Text, could_be: List<Int>, is_bare: Bool = false }
pub data Mark { line: Int, time: Time, action: Action, comment: Text }

// `words` is the text with single spaces. Only a line that isn't shorthand has a complaint.
pub data Line { number: Int, text: Text, words: Text, complaint: Text? = none }

pub data Day { heading: Line, body: List<Line> = [], marks: List<Mark> = [] }
pub data Deal { client: Text, step: Int, rounding: Text, minimum: Int }

pub data Drawn {
  text: Text = "",
  preamble: List<Line> = [],
  days: List<Day> = [],
  deals: List<Deal> = [],
  hours: (Int, Int)? = none,
}

pub fn Day.date(self) -> Text { @heading.words }

pub fn hours_and_minutes(minutes: Int) -> Text {
  "{minutes / 60}:{minutes % 60 / 10}{minutes % 10}"
}

pub fn on_24_hour_clock(minute: Int) -> Text { "{minute / 600}{hours_and_minutes(minute % 600)}" }

pub fn on_12_hour_clock(minute: Int) -> Text { hours_and_minutes((minute + 660) % 720 + 60) }

pub fn Drawn.terms_file(self) -> Text {
  var text = "client,step,rounding,minimum\n"
  for deal in @deals {
    minimum = if deal.minimum == 0 { "" } else { "{deal.minimum}" }
    text.add("{deal.client},{deal.step},{deal.rounding},{minimum}\n")
  }

  text
}

pub fn Drawn.hours_option(self) -> Text {
  (first, last) = @hours else return ""
  "--hours {hours_and_minutes(first).trim_suffix(":00")}-{on_24_hour_clock(last)}"
}
