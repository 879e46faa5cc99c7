import ./clock { any_hour }
import ./compare
import ./models/author
import ./samples { days_of, multiline }

// Lines are separated by semicolons.
fn rewritten(text: Str, hours: Hours = any_hour) -> Text {
  parsed = diary.parse(multiline(text))
  through_old_writer(parsed.preamble, days.read(parsed.pages, hours), hours).replace("\n", ";")
}

test "interruptions and corrections become plain starts" {
  expect rewritten("2027-01-04;9 + a plan;12 > break;1 <;2 ~ 20 b;5 .")
    == "2027-01-04;9a + a plan;12p + break;1p + a plan;1:40p + b;2p + a plan;5p .;"
}

test "comments and held days are kept" {
  expect rewritten("# top;2027-01-04;# one;9 + a;5 .;;2027-01-05;9  + a;# two;11 .")
    == "# top;2027-01-04;9a + a;5p .;# one;;2027-01-05;9  + a;# two;11 .;"
}

test "what the hours settled is written out" {
  expect rewritten("2027-01-04;9 + a;11 .", Hours { first: 420, last: 1140 })
    == "2027-01-04;9a + a;11a .;"
}

test "the longest day and an empty one read back" {
  expect rewritten("0001-01-01;0 + a;24 .;9999-12-31;9a + a;9a .")
    == "0001-01-01;0:00 + a;24:00 .;9999-12-31;"
}

test "a writer that changes a day is caught" {
  OldDiary.write_day.answer_next(
    each(
      "2027-01-04\n9a + a\n5:01p .\n",
      "2027-01-04\n9a + b\n5p .\n",
      "2027-01-04\n9a + a note\n5p .\n",
      "2027-01-05\n9a + a\n5p .\n",
      "2027-01-04\n9a + a\n",
      "9a + a\n5p .\n",
      "",
    )
  )

  expect rewritten("2027-01-04;9 + a;5 .") fails ChangedMeaning {}
}

// The two readers might disagree on whether a line of these is blank, a comment or neither.
const odd_chars: List<Char> =
  "# \t\r\u{b}\u{c}\u{1c}\u{85}\u{a0}\u{2003}\u{200b}\u{2028}\u{3000}\u{feff}".char_list()

test "the old reader agrees on each day that was rewritten, whatever else the diary has" (
  seed: Int,
  position: u16,
  picks: [u8; 3],
) {
  var lines = author.draw(seed).text.lines().map(line => "{line}")
  odd_line = picks.map(pick => "{odd_chars[Int(pick) % odd_chars.size]}").join("")
  lines.insert(Int(position) % (lines.size + 1), odd_line)
  parsed = diary.parse(lines.join("\n")) catch _ { return }
  original = days.read(parsed.pages, any_hour)

  text = through_old_writer(parsed.preamble, original, any_hour)
  comparison = compare.with_old_reader(text, days_of(text))
  settled = original.count(day => day.outcome is :settled(_))
  expect comparison.text.contains("The readers agree on {settled} of {original.size} ")
}
