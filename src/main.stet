// Reads the arguments and the files, runs a command on them, and prints its report.
import cli
import io
import system
import ./billing
import ./clock { Hours }
import ./diary { Diary }
import ./terms { Terms }
import ./timesheet

// Turns a consultant's diary shorthand into billable time.
data Options {
  hours: Text = "0-24",  // when a time without am or pm can be, such as 7-19
  command: Command,
}

type Command =
  | bill(diary: cli.File, terms: cli.File)  // print a timesheet for each client

Options is cli.Cli { hours as "--hours FROM-TO", command as "COMMAND" }

// `is_clear` is false if some day needs a person to look at it.
type Report { text: Text, is_clear: Bool }

type Failure { exit_code: u8, message: Text }

fn bad_input(message: Str) -> Failure { Failure { exit_code: 2, message } }

fn read_text(file: cli.File) -> Text {
  io.read_text(file.path()) catch e { fail bad_input("{e}") }
}

fn read_diary(file: cli.File) -> Diary {
  diary.parse(read_text(file)) catch diary.NoDate(e) {
    fail bad_input("{file.text()}: line {e.line}: expected a date such as 2027-01-04")
  }
}

fn read_terms(file: cli.File) -> Map<Text, Terms> {
  terms.parse(read_text(file)) catch terms.BadTerms(e) {
    fail bad_input("{file.text()}: {e.message}")
  }
}

fn bill(diary: Diary, hours: Hours, terms: Map<Text, Terms>) -> Report {
  bills = billing.bill(diary.pages, hours, terms)
  Report {
    text: timesheet.text(bills, terms),
    is_clear: bills.all(day => day.status is :billed(_, _)),
  }
}

fn run(options: Options) -> u8 {
  hours = clock.parse_hours(options.hours)
    else fail bad_input("--hours takes a range on the 24-hour clock, such as 7-19")

  report = match options.command {
    :bill(diary, terms) => bill(read_diary(diary), hours, read_terms(terms))
  }

  io.with_stdout(print => print(report.text)) catch e {
    fail Failure { exit_code: 3, message: "the output is incomplete: {e}" }
  }

  if report.is_clear { 0 } else { 1 }
}

fn main() -> u8 {
  options = cli.read<Options>("timesheet") catch e { return cli.report(e) }
  run(options) catch e {
    io.report(e.exit_code, "timesheet: {system.unquoted_line(e.message)}")
  }
}
