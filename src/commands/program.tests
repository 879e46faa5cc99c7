// Runs the real main on a simulated machine, for every test of a whole command.
import server/scenarios { CommandResult, run_command }
import ../main

pub const example_diary: Str = embed "../../example/diary.txt"
pub const example_terms: Str = embed "../../example/terms.csv"

// The machine has three files, which are named diary, terms and rates.
pub fn run(
  arguments: Str,
  diary: Str = example_diary,
  terms: Str = example_terms,
  rates: Str = "",
) -> CommandResult {
  files = [("diary", diary.bytes), ("terms", terms.bytes), ("rates", rates.bytes)]
  var result = CommandResult {}
  scenarios.run(main.main, autostart: false, files: files, () => {
    result = run_command(arguments)
  })

  result
}

pub fn refusal(message: Str) -> CommandResult {
  CommandResult { exit_code: 2, stderr: "timesheet: {message}\n" }
}

pub fn breakdown(message: Str) -> CommandResult {
  CommandResult { ..refusal(message), exit_code: 3 }
}
