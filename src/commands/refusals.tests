// The command lines, diaries and terms that stop a run. What only `invoice` refuses is in
// invoice.tests.
import server/scenarios
import ./program { example_diary, example_terms, refusal }

test "a command line that can't be used exits with 2" with scenarios {
  arguments = each(
    "",
    "bill diary",
    "audit diary",
    "compare diary --hour 7-19",
    "invoice diary terms 2027-01",
    "bill diary terms --client acme",
  )
  result = program.run(arguments)
  expect result.exit_code == 2 and result.stdout.is_empty()
}

test "input that can't be used stops the run" with scenarios {
  expect program.run("bill x terms") == refusal("\"x\": no such file or folder")
  expect program.run("bill diary terms", "9 + acme\n")
    == refusal("diary: line 1: expected a date such as 2027-01-04")
  expect program.run("bill diary terms", terms: example_terms + "acme,1,up,\n")
    == refusal("terms: acme is listed twice")
  expect program.run("bill diary terms --hours 9-5")
    == refusal("--hours takes a range on the 24-hour clock, such as 7-19")
}

test "a diary whose lines end in CR isn't skipped as one long comment" with scenarios {
  arguments = each("bill diary terms", "compare diary", "rewrite diary")
  text = example_diary.replace("\n", "\r")
  expect program.run(arguments, text)
    == refusal("diary: line 1: expected LF or CR LF, and not another kind of line break")
}

test "ditto marks in the terms stop the run" with scenarios {
  dittos = "client,step,rounding,minimum,note\nacme,15,up,,\"\nbolt,6,up,,\"\n"
  expect program.run("bill diary terms", terms: dittos)
    == refusal(`terms: a cell in the column "note" has a line break in it, on line 2`)
}
