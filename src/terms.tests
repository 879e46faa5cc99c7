import ./csv_files { parse_terms }

fn billed(terms: Terms, days: [Minutes]) -> List<Int> { days.map(day => terms.billable(day)) }

test "each direction rounds to the step" {
  expect billed(Terms { step: 15, rounding: :up }, [1, 15, 16]) == [15, 15, 30]
  expect billed(Terms { step: 15, rounding: :down }, [14, 15, 29]) == [0, 15, 15]
  expect billed(Terms { step: 15, rounding: :nearest }, [7, 8]) == [0, 15]
  expect billed(Terms { step: 6, rounding: :nearest }, [2, 3, 9]) == [0, 6, 12]
}

test "the minimum applies after rounding, on a day with any work" {
  expect billed(Terms { step: 15, rounding: :down, minimum: 20 }, [0, 1, 29, 30]) == [0, 20, 20, 30]
}

const header = "client,step,rounding,minimum\n"

fn refusal(text: Str) -> Text {
  _ = parse_terms(text) catch e { return e.message }
  "accepted"
}

test "terms are read from CSV" {
  terms = parse_terms(header + "acme,15,up,\nbolt, 6, nearest, 30\n")
  expect terms.values().map(it => it.description())
    == ["rounded up to 15 minutes", "rounded to the nearest 6 minutes, and at least 0:30 a day"]
  expect terms.keys() == ["acme", "bolt"]
}

test "terms that can't be applied are refused" {
  expect refusal(header + "a,{each("0", "1441", "", "1.5")},up,").contains("step")
  expect refusal(header + "a,6,sideways,").contains("rounding")
  expect refusal(header + "a,6,up,-1").contains("minimum")
  expect refusal("client,step,rounding,minimun\na,6,up,30").contains("minimum")
  expect refusal(header + "a,6,up,\na,6,up,") == "a is listed twice"
  expect refusal(header + "{each("break", "a b", "", "#a")},6,up,").contains("one word")
}

test "a line break in a name's cell doesn't hide that the client is listed twice" {
  expect refusal(header + "a,15,up,\n\"a\n\",6,down,").contains("line break")
}

test "a diary can name every client who has terms" {
  pieces: List<Text> = [
    "",
    "a",
    "break",
    "#",
    "7",
    " ",
    "\t",
    "\n",
    "\r",
    "\u{c}",
    "\u{a0}",
    "\u{2028}",
  ]
  for first in pieces {
    for second in pieces {
      agreed = parse_terms(header + "\"{first}{second}\",6,up,") catch _ { continue }
      client = agreed.keys()[0]
      entries = diary.parse("2027-01-04\n9 + {client}").pages[0].entries
      expect entries.map(entry => entry.mark) == [:start(diary.Task { party: :client(client) })]
    }
  }
}
