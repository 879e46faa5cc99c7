// Reads the arguments and the files, runs a command on them, and prints its report.
import cli
import glue
import io
import system
import ./billing
import ./books { Books, Request }
import ./clock { Hours }
import ./compare
import ./csv_files { BadFile }
import ./days
import ./diary { Diary }
import ./invoice
import ./invoice_layout
import ./period
import ./rates { Rates }
import ./review
import ./rewrite
import ./terms { Terms }
import ./timesheet

// Turns a consultant's diary shorthand into billable time.
data Options {
  hours: Text = "0-24",  // when a time without am or pm can be, such as 7-19
  command: Command,
}

type Command =
  | bill(diary: cli.File, terms: cli.File)  // print a timesheet for each client
  | compare(diary: cli.File)  // list the intervals that the old reader reads differently
  | rewrite(diary: cli.File)  // print the diary as the old writer writes it
  // print invoices for a period, such as 2027-01 or 2027-01-04..2027-01-15
  | invoice(diary: cli.File, terms: cli.File, rates: cli.File, period: Text, Choice)

data Choice {
  client: Text?,  // invoice only this client
}

Options is cli.Cli { hours as "--hours FROM-TO", command as "COMMAND" }
Choice is cli.Cli { client as "--client NAME" }

// `is_clear` is false if some day needs a person to look at it.
type Report { text: Text, is_clear: Bool }

type Failure { exit_code: u8, message: Text }

fn bad_input(message: Str) -> Failure { Failure { exit_code: 2, message } }
fn broken(message: Str) -> Failure { Failure { exit_code: 3, message } }

fn read_text(file: cli.File) -> Text {
  io.read_text(file.path()) catch e { fail bad_input("{e}") }
}

fn parse_diary(file: cli.File, text: Str) -> Diary {
  diary.parse(text) catch e {
    (line, message) = match e {
      diary.NoDate(missing) => (missing.line, "expected a date such as 2027-01-04")
      diary.BadLine(bad) => (bad.line, bad.flaw.message)
    }

    fail bad_input("{file.text()}: line {line}: {message}")
  }
}

fn read_terms(file: cli.File) -> Map<Text, Terms> {
  csv_files.parse_terms(read_text(file)) catch BadFile(e) {
    fail bad_input("{file.text()}: {e.message}")
  }
}

fn read_rates(file: cli.File, agreed: Map<Text, Terms>) -> Rates {
  csv_files.parse_rates(read_text(file), agreed) catch BadFile(e) {
    fail bad_input("{file.text()}: {e.message}")
  }
}

fn bill(diary_file: cli.File, terms_file: cli.File, hours: Hours) -> Report {
  pages = parse_diary(diary_file, read_text(diary_file)).pages
  agreed = read_terms(terms_file)
  bills = billing.bill(pages, hours, agreed)
  Report {
    text: timesheet.text(bills, agreed),
    is_clear: bills.all(day => day.status is :billed(_, _)),
  }
}

fn invoice_period(
  diary_file: cli.File,
  terms_file: cli.File,
  rates_file: cli.File,
  dates: Str,
  chosen: Text?,
  hours: Hours,
) -> Report {
  wanted = period.parse(dates) catch e { fail bad_input("the period \"{dates}\" {e.message}") }
  pages = parse_diary(diary_file, read_text(diary_file)).pages
  agreed = read_terms(terms_file)
  if chosen is some(client) and not agreed.has(client) {
    fail bad_input("--client: \"{client}\" has no terms")
  }

  known = read_rates(rates_file, agreed)
  books = Books { days: billing.bill(pages, hours, agreed), terms: agreed, rates: known }
  batch = invoice.prepare(books, Request { period: wanted, client: chosen })
  for day in batch.pending_days {
    io.print_error("timesheet: {day.title} is pending: {day.reason}")
  }

  Report {
    text: invoice_layout.text(batch.invoices, wanted, agreed),
    is_clear: batch.pending_days.is_empty(),
  }
}

fn compare_readers(file: cli.File, hours: Hours) -> Report {
  text = read_text(file)
  pages = parse_diary(file, text).pages
  comparison = compare.with_old_reader(text, days.read(pages, hours)) catch e {
    fail match e {
      glue.LibraryError(error) => broken("the old reader failed: {error.message}")
      compare.DifferentDays(_) => broken("the old reader found different days")
    }
  }

  Report { text: comparison.text, is_clear: comparison.all_agree }
}

fn rewrite_diary(file: cli.File, hours: Hours) -> Report {
  parsed = parse_diary(file, read_text(file))
  original = days.read(parsed.pages, hours)
  text = rewrite.through_old_writer(parsed.preamble, original, hours) catch e {
    fail match e {
      glue.LibraryError(error) => broken("the old writer failed: {error.message}")
      rewrite.ChangedMeaning(_) => broken("the old writer changed what the diary means")
    }
  }

  for day in original {
    :held(doubt) = day.outcome else continue
    reason = review.reason(day.page, doubt)
    io.print_error("timesheet: {review.title(day.page)} is left as it was: {reason}")
  }

  Report { text, is_clear: original.all(day => day.outcome is :settled(_)) }
}

fn run(options: Options) -> u8 {
  hours = clock.parse_hours(options.hours)
    else fail bad_input("--hours takes a range on the 24-hour clock, such as 7-19")

  report = match options.command {
    :bill(diary, terms) => bill(diary, terms, hours)
    :compare(diary) => compare_readers(diary, hours)
    :rewrite(diary) => rewrite_diary(diary, hours)
    :invoice(diary, terms, rates, dates, choice) =>
      invoice_period(diary, terms, rates, dates, choice.client, hours)
  }

  io.with_stdout(print => print(report.text)) catch e {
    fail broken("the output is incomplete: {e}")
  }

  if report.is_clear { 0 } else { 1 }
}

fn main() -> u8 {
  options = cli.read<Options>("timesheet") catch e { return cli.report(e) }
  run(options) catch e {
    io.report(e.exit_code, "timesheet: {system.unquoted_line(e.message)}")
  }
}
