// Draws whole diaries, with their terms and hours. It asks the slow reader which marks make sense,
// so that most days can be billed.
import random { Rng }
import ./drawn {
  Action, Day, Deal, Drawn, Job, Line, Mark, Time, on_12_hour_clock, on_24_hour_clock,
}
import ./slow_reader { OpenJob, leaves_open, stops_an_interruption }

pub const clients: List<Text> = ["acme", "Acme", "bolt", "école"]
const notes: List<Text> = ["", "", "", "plan", "ask bolt", "room #4 > 3", "#0 in C#", "2027-01-04"]
const comments: List<Text> = ["#", "#bolt", "# slow payer", "# 5 .", "##7 #8 # again"]
const asides: List<Text> = ["", "# called back", "#9 + bolt", "# 2027-01-05"]

const far_apart: List<Text> = [
  "0001-01-01", "2026-12-31", "2027-01-04", "2027-01-05", "2027-01-31", "2027-02-01", "2028-02-29",
  "9999-12-31",
]

const not_a_time = "expected a date such as 2027-01-04, or a time such as 9, 9:15, 2p or 14:30"
const not_a_mark = "expected + CLIENT, > CLIENT, <, < CLIENT, ~ MINUTES CLIENT or . after the time"

const bad_lines: List<(Text, Text)> = [
  ("2027-02-29", not_a_time),
  ("13p + acme", not_a_time),
  ("2027-01-06 # Wednesday", not_a_time),
  ("12 lunch", not_a_mark),
  ("12 # + acme", not_a_mark),
  ("3 ~ 0 bolt", "expected a number of minutes from 1 to 1440 after ~"),
]

// On a careful day, no time is bare. On a chatty one, some marks have comments.
type Author {
  rng: Rng,
  drawn: Drawn = Drawn {},
  line_count: Int = 0,
  is_careful: Bool = false,
  is_chatty: Bool = false,
}

fn Author.pick<T: Copy>(edit self, choices: [T]) -> T { choices[@rng.below(choices.size)] }

fn Author.write(edit self, words: Str) -> Line {
  margin = @pick(["", "", " ", "\t"])
  text = "{margin}{words.replace(" ", @pick([" ", " ", "  ", "\t"]))}{margin}"
  ending = @pick(["\n", "\n", "\r\n"])
  @drawn.text.add("{text}{ending}")
  @line_count += 1
  Line { number: @line_count, text, words }
}

fn Author.spell(edit self, minute: Int) -> Time {
  zeros = @pick(["", ":00"])
  face = "{on_12_hour_clock(minute).trim_suffix(zeros)}"
  style = @rng.below(4)

  // From 10:00 to 12:59, the two clocks look the same.
  if style == 0 and not (600 <= minute < 780) {
    return Time { word: on_24_hour_clock(minute).trim_suffix(zeros), could_be: [minute] }
  }

  if style == 1 or @is_careful {
    half = @pick(if 720 <= minute < 1440 { ["p", "pm", "PM"] } else { ["a", "am", "A"] })
    return Time {
      word: face + half,
      could_be: if minute % 1440 == 0 { [0, 1440] } else { [minute] },
    }
  }

  could_be = [0, 720, 1440].map(half => half + minute % 720).filter(it => it <= 1440)
  Time { word: face, could_be, is_bare: true }
}

fn words_for(action: Action) -> Text {
  words: Text = match action {
    :start(job) => "+ {job.who} {job.note}"
    :interrupt(job) => "> {job.who} {job.note}"
    :resume => "<"
    :resume_named(who) => "< {who}"
    :correct(length, job) => "~ {length} {job.who} {job.note}"
    :stop => "."
  }

  words.trim()
}

// Nearly always returns an action that makes sense.
fn Author.choose(edit self, open: [OpenJob], elapsed: Int) -> Action {
  loop {
    job = Job { who: @pick(clients + ["break"]), note: @pick(notes) }
    length = @pick([1, 20, 30, 60, 95, elapsed, elapsed + 1]).clamp(1, 1440)
    actions: List<Action> = [
      :start(job),
      :interrupt(job),
      :resume,
      :resume_named(job.who),
      :correct(length, job),
      :stop,
    ]
    action = actions[@pick([0, 1, 1, 1, 2, 3, 3, 3, 4, 4, 5])]
    reaches_too_far = action is :correct(_, _) and length > elapsed
    makes_sense = leaves_open(action, open) is not none
      and not reaches_too_far
      and not stops_an_interruption(action, open)
    if makes_sense or @rng.chance(0.01) { return action }
  }
}

fn Author.add_mark(edit self, edit day: Day, minute: Int, action: Action) {
  time = @spell(minute)
  comment = if @is_chatty and @rng.chance(0.3) { @pick(comments) } else { "" }
  line = @write("{time.word} {words_for(action)} {comment}".trim())
  day.marks.push(Mark { line: line.number, time, action, comment })
  day.body.push(line)
  @add_other_lines(edit day)
}

fn Author.add_other_lines(edit self, edit day: Day) {
  while @rng.chance(0.15) { day.body.push(@write(@pick(asides))) }
  if @rng.chance(0.01) {
    (words, complaint) = @pick(bad_lines)
    day.body.push(Line { ..@write(words), complaint })
  }
}

// The minutes until the next mark. A few are slips, and a few are around ten hours or more.
fn Author.gap(edit self) -> Int {
  if @rng.chance(0.02) { return -45 }
  if @rng.chance(0.04) { return @pick([600, 601, @rng.between(540, 900)]) }
  @pick([0, 1, 20, 30, 60, 60, @rng.below(240)])
}

fn Author.add_day(edit self, date: Str) {
  var day = Day { heading: @write(date) }
  @add_other_lines(edit day)

  @is_careful = @rng.chance(0.15)
  @is_chatty = @rng.chance(0.4)
  var start = @pick([0, 360, 420, 540, 540, 720, 1140, @rng.below(1441)])
  if @is_careful and @rng.chance(0.15) { start = 1440 }  // Only 12a can leave this day in doubt.
  var now = start, open = List<OpenJob>()
  for _ in 0..@rng.below(12) {
    action = @choose(open, now - start)
    open = leaves_open(action, open) else open
    @add_mark(edit day, now, action)
    now = (now + @gap()).clamp(0, 1440)
  }

  while stops_an_interruption(:stop, open) and @rng.chance(0.95) {
    @add_mark(edit day, now, :resume)
    open.remove(0)
  }

  if open.size > 0 and @rng.chance(0.95) { @add_mark(edit day, now, :stop) }
  @drawn.days.push(day)
}

fn Author.add_deal(edit self, client: Str) {
  step = @pick([1, 6, 15, 60, 1440, @rng.between(1, 90)])
  rounding = @pick(["up", "down", "nearest"])
  minimum = @pick([0, 0, 0, 30, 50, 1440])
  @drawn.deals.push(Deal { client, step, rounding, minimum })
}

pub fn draw(seed: Int, dates: [Text] = far_apart) -> Drawn {
  var author = Author { rng: random.new(seed) }
  for client in author.rng.sample(clients, author.pick([3, 4, 4, 4])) { author.add_deal(client) }
  if author.rng.chance(0.5) {
    author.drawn.hours = author.pick([(420, 1140), (420, 1140), (390, 1320), (0, 720), (720, 1440)])
  }

  while author.rng.chance(0.3) {
    author.drawn.preamble.push(author.write(author.pick(asides)))
  }

  for date in author.rng.sample(dates, author.rng.below(dates.size - 1)) {
    author.add_day(date)
    if author.rng.chance(0.08) { author.add_day(author.pick(dates)) }
  }

  author.drawn
}

// Without this, a change to the drawing could leave the other tests with little to check.
test "the drawn days have every reason to be held, and many are settled" {
  var reasons = List<Text>(), settled = 0
  for seed in 0..200 {
    diary = draw(seed)
    for day in diary.days {
      _ = slow_reader.read(diary, day) catch held {
        reasons.push(held.reason)
        continue
      }

      settled += 1
    }
  }

  expect settled * 3 > settled + reasons.size
  for words in [
    "more than once",
    "shorthand",
    "no allowed reading",
    "more than one reading, so add",
    "more than one reading, so write",
    "over 10 hours",
    "to interrupt",
    "to resume",
    "to stop",
    "still open",
    "reaches back",
    "no stop mark",
  ] {
    expect reasons.any(reason => reason.contains(words))
  }
}
