import ./samples { one_day, terms_of }

fn status_of(marks: Str) -> Status {
  agreed = terms_of("a,15,up,; b,6,down,30; idle,15,up,60")
  bill(diary.parse(one_day(marks)).pages, clock.any_hour, agreed)[0].status
}

fn charged(marks: Str) -> Text {
  :billed(_, charges) = status_of(marks) else return "unbilled"
  charges.map((client, charge) => "{client} {charge.worked}/{charge.billed}").join(", ")
}

test "a client's stretches are added up before they are rounded" {
  expect charged("9 + a; 9:01 > b; 9:02 <; 9:03 > b; 9:04 <; 9:05a .") == "a 3/15, b 2/30"
}

test "breaks aren't charged" { expect charged("9 + a; 12 > break; 1 <; 5 .") == "a 420/420" }

test "a client whose time was all corrected away pays no minimum" {
  expect charged("9 + idle; 9:20 ~ 20 a; 9:20a .") == "a 20/30"
}

test "a day with two readings is unbilled" { expect charged("9 + a; 11 .") == "unbilled" }

test "a client with no terms holds the whole day" {
  expect status_of("9 + a; 1 + typo; 5 .") == :no_terms(NoTerms { client: "typo", line: 3 })
}

test "the first mark that names a client counts, even if it left them no minutes" {
  marks = each(
    "9 + a; 10 > z; 10:30 ~ 30 a; 1 <; 5 .",
    "9 + a; 10 + z; 10 > a; 1 <; 5 .",
    "9 + a; 10 ~ 5 z; 10 ~ 5 a; 1 + z; 5 .",
    "# z; 9 + z; 5 .",
  )

  expect status_of(marks) == :no_terms(NoTerms { client: "z", line: 3 })
}

test "of several clients with no terms, the one with the earliest minute is reported" {
  expect status_of("9 + a; 10 + y; 11 ~ 90 z; 5 .") == :no_terms(NoTerms { client: "z", line: 4 })
}
