// Draws whole diaries for tests, with their terms and hours. Each line is kept beside what it
// means, so that a model needs no parser.
import random { Rng }

// `who` is a client or "break".
pub data Job { who: Text, note: Text = "" }
pub data OpenJob { job: Job, begun_by: Char }

pub type Action =
  | start(Job)
  | interrupt(Job)
  | resume
  | resume_named(Text)
  | correct(Int, Job)
  | stop

// `could_be` is in order, and `--hours` narrows it only if the time is bare.
pub data Time { word: Text, could_be: List<Int>, is_bare: Bool = false }
pub data Mark { line: Int, time: Time, action: Action, comment: Text }

// `words` is the text with single spaces. Only a line that isn't shorthand has a complaint.
pub data Line { number: Int, text: Text, words: Text, complaint: Text? = none }

pub data Day { heading: Line, body: List<Line> = [], marks: List<Mark> = [] }
pub data Deal { client: Text, step: Int, rounding: Text, minimum: Int }

pub data Drawn {
  text: Text = "",
  preamble: List<Line> = [],
  days: List<Day> = [],
  deals: List<Deal> = [],
  hours: (Int, Int)? = none,
}

pub fn Day.date(self) -> Text { @heading.words }

pub fn hours_and_minutes(minutes: Int) -> Text {
  "{minutes / 60}:{minutes % 60 / 10}{minutes % 10}"
}

pub fn on_24_hour_clock(minute: Int) -> Text { "{minute / 600}{hours_and_minutes(minute % 600)}" }

pub fn on_12_hour_clock(minute: Int) -> Text { hours_and_minutes((minute + 660) % 720 + 60) }

pub fn Drawn.terms_file(self) -> Text {
  var text = "client,step,rounding,minimum\n"
  for deal in @deals {
    minimum = if deal.minimum == 0 { "" } else { "{deal.minimum}" }
    text.add("{deal.client},{deal.step},{deal.rounding},{minimum}\n")
  }

  text
}

pub fn Drawn.hours_option(self) -> Text {
  (first, last) = @hours else return ""
  "--hours {hours_and_minutes(first).trim_suffix(":00")}-{on_24_hour_clock(last)}"
}

pub const clients: List<Text> = ["acme", "Acme", "bolt", "école"]
const notes: List<Text> = ["", "", "", "plan", "ask bolt", "room #4 > 3", "#0 in C#", "2027-01-04"]
const comments: List<Text> = ["#", "#bolt", "# slow payer", "# 5 .", "##7 #8 # again"]
const asides: List<Text> = ["", "# called back", "#9 + bolt", "# 2027-01-05"]

const far_apart: List<Text> = [
  "0001-01-01", "2026-12-31", "2027-01-04", "2027-01-05", "2027-01-31", "2027-02-01", "2028-02-29",
  "9999-12-31",
]

const not_a_time = "expected a date such as 2027-01-04, or a time such as 9, 9:15, 2p or 14:30"
const not_a_mark = "expected + CLIENT, > CLIENT, <, < CLIENT, ~ MINUTES CLIENT or . after the time"

const bad_lines: List<(Text, Text)> = [
  ("2027-02-29", not_a_time),
  ("13p + acme", not_a_time),
  ("2027-01-06 # Wednesday", not_a_time),
  ("12 lunch", not_a_mark),
  ("12 # + acme", not_a_mark),
  ("3 ~ 0 bolt", "expected a number of minutes from 1 to 1440 after ~"),
]

// On a careful day, no time is bare. On a chatty one, some marks have comments.
type Author {
  rng: Rng,
  drawn: Drawn = Drawn {},
  line_count: Int = 0,
  is_careful: Bool = false,
  is_chatty: Bool = false,
}

fn Author.pick<T: Copy>(edit self, choices: [T]) -> T { choices[@rng.below(choices.size)] }

fn Author.write(edit self, words: Str) -> Line {
  margin = @pick(["", "", " ", "\t"])
  text = "{margin}{words.replace(" ", @pick([" ", " ", "  ", "\t"]))}{margin}"
  ending = @pick(["\n", "\n", "\r\n"])
  @drawn.text.add("{text}{ending}")
  @line_count += 1
  Line { number: @line_count, text, words }
}

fn Author.spell(edit self, minute: Int) -> Time {
  zeros = @pick(["", ":00"])
  face = "{on_12_hour_clock(minute).trim_suffix(zeros)}"
  style = @rng.below(4)

  // From 10:00 to 12:59, the two clocks look the same.
  if style == 0 and not (600 <= minute < 780) {
    return Time { word: on_24_hour_clock(minute).trim_suffix(zeros), could_be: [minute] }
  }

  if style == 1 or @is_careful {
    half = @pick(if 720 <= minute < 1440 { ["p", "pm", "PM"] } else { ["a", "am", "A"] })
    return Time {
      word: face + half,
      could_be: if minute % 1440 == 0 { [0, 1440] } else { [minute] },
    }
  }

  could_be = [0, 720, 1440].map(half => half + minute % 720).filter(it => it <= 1440)
  Time { word: face, could_be, is_bare: true }
}

fn Action.words(self) -> Text {
  words: Text = match self {
    :start(job) => "+ {job.who} {job.note}"
    :interrupt(job) => "> {job.who} {job.note}"
    :resume => "<"
    :resume_named(who) => "< {who}"
    :correct(length, job) => "~ {length} {job.who} {job.note}"
    :stop => "."
  }

  words.trim()
}

// Returns the jobs that are open after the action, the one in hand first, or none if the action
// makes no sense.
pub fn Action.leaves_open(self, open: [OpenJob]) -> List<OpenJob>? {
  waiting = open[min(1, open.size)..]
  match self {
    :start(job) => [OpenJob { job, begun_by: '+' }] + waiting
    :interrupt(job) if open.size > 0 => [OpenJob { job, begun_by: '>' }] + open
    :resume if waiting.size > 0 => copy waiting
    :resume_named(who) => copy waiting[try waiting.find_where(it => it.job.who == who)..]
    :correct(_, _) => copy open
    :stop if open.size > 0 => List<OpenJob>()
    else => none
  }
}

pub fn Action.stops_an_interruption(self, open: [OpenJob]) -> Bool {
  self is :stop and open.first()?.begun_by == '>'
}

// Nearly always returns an action that makes sense, so that most days can be billed.
fn Author.choose(edit self, open: [OpenJob], elapsed: Int) -> Action {
  loop {
    job = Job { who: @pick(clients + ["break"]), note: @pick(notes) }
    length = @pick([1, 20, 30, 60, 95, elapsed, elapsed + 1]).clamp(1, 1440)
    actions: List<Action> = [
      :start(job),
      :interrupt(job),
      :resume,
      :resume_named(job.who),
      :correct(length, job),
      :stop,
    ]
    action = actions[@pick([0, 1, 1, 1, 2, 3, 3, 3, 4, 4, 5])]
    reaches_too_far = action is :correct(_, _) and length > elapsed
    makes_sense = action.leaves_open(open) is not none
      and not reaches_too_far
      and not action.stops_an_interruption(open)
    if makes_sense or @rng.chance(0.01) { return action }
  }
}

fn Author.add_mark(edit self, edit day: Day, minute: Int, action: Action) {
  time = @spell(minute)
  comment = if @is_chatty and @rng.chance(0.3) { @pick(comments) } else { "" }
  line = @write("{time.word} {action.words()} {comment}".trim())
  day.marks.push(Mark { line: line.number, time, action, comment })
  day.body.push(line)
  @add_other_lines(edit day)
}

fn Author.add_other_lines(edit self, edit day: Day) {
  while @rng.chance(0.15) { day.body.push(@write(@pick(asides))) }
  if @rng.chance(0.01) {
    (words, complaint) = @pick(bad_lines)
    day.body.push(Line { ..@write(words), complaint })
  }
}

// The minutes until the next mark. A few are slips, and a few are around ten hours or more.
fn Author.gap(edit self) -> Int {
  if @rng.chance(0.02) { return -45 }
  if @rng.chance(0.04) { return @pick([600, 601, @rng.between(540, 900)]) }
  @pick([0, 1, 20, 30, 60, 60, @rng.below(240)])
}

fn Author.add_day(edit self, date: Str) {
  var day = Day { heading: @write(date) }
  @add_other_lines(edit day)

  @is_careful = @rng.chance(0.15)
  @is_chatty = @rng.chance(0.4)
  var start = @pick([0, 360, 420, 540, 540, 720, 1140, @rng.below(1441)])
  if @is_careful and @rng.chance(0.15) { start = 1440 }  // Only 12a can leave this day in doubt.
  var now = start, open = List<OpenJob>()
  for _ in 0..@rng.below(12) {
    action = @choose(open, now - start)
    open = action.leaves_open(open) else open
    @add_mark(edit day, now, action)
    now = (now + @gap()).clamp(0, 1440)
  }

  while Action.stop.stops_an_interruption(open) and @rng.chance(0.95) {
    @add_mark(edit day, now, :resume)
    open.remove(0)
  }

  if open.size > 0 and @rng.chance(0.95) { @add_mark(edit day, now, :stop) }
  @drawn.days.push(day)
}

fn Author.add_deal(edit self, client: Str) {
  step = @pick([1, 6, 15, 60, 1440, @rng.between(1, 90)])
  rounding = @pick(["up", "down", "nearest"])
  minimum = @pick([0, 0, 0, 30, 50, 1440])
  @drawn.deals.push(Deal { client, step, rounding, minimum })
}

pub fn draw(seed: Int, dates: [Text] = far_apart) -> Drawn {
  var author = Author { rng: random.new(seed) }
  for client in author.rng.sample(clients, author.pick([3, 4, 4, 4])) { author.add_deal(client) }
  if author.rng.chance(0.5) {
    author.drawn.hours = author.pick([(420, 1140), (420, 1140), (390, 1320), (0, 720), (720, 1440)])
  }

  while author.rng.chance(0.3) {
    author.drawn.preamble.push(author.write(author.pick(asides)))
  }

  for date in author.rng.sample(dates, author.rng.below(dates.size - 1)) {
    author.add_day(date)
    if author.rng.chance(0.08) { author.add_day(author.pick(dates)) }
  }

  author.drawn
}
