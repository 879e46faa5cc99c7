// What both files refuse. terms.tests and rates.tests try each one's own columns.
import ./samples { terms_of }

table File | header: Str                          | row: Str {
  terms    | "client,step,rounding,minimum,note," | "a,15,up,30,hm,"
  rates    | "client,from,rate,cap,weekend,note," | "a,2027-01-01,1,,50,hm,"
}

fn File.refusal(self, text: Str) -> Text {
  agreed = terms_of("a,15,up,30")
  match self {
    :terms => {
      _ = parse_terms(text) catch e { return e.message }
    }
    :rates => {
      _ = parse_rates(text, agreed) catch e { return e.message }
    }
  }

  "accepted"
}

fn quoted(rows: [List<Text>], ending: Str) -> Text {
  rows.map(row => "\"{row.join(`","`)}\"{ending}").join("")
}

test "any kind of line break is refused, anywhere in any cell of either file" {
  file = each(File.all)
  ending = each("\n", "\r\n")
  line_break = each("\n", "\r\n", "\r", "\u{b}", "\u{c}", "\u{85}", "\u{2028}", "\u{2029}")
  lines: List<Text> = [file.header, file.row, ",".repeat(file.header.count(","))]
  rows = lines.map(line => line.split(',').map(cell => "{cell}"))
  expect file.refusal(quoted(rows, ending)) == "accepted"
  for down, row in rows {
    for across, cell in row {
      for at in 0..=cell.size {
        var broken = copy rows
        broken[down][across].insert(at, line_break)
        expect file.refusal(quoted(broken, ending)).contains("line break")
      }
    }
  }
}

test "a line break is named, even if it leaves the file malformed" {
  file = each(File.all)
  rows = each("{file.row}\"\n".repeat(3), "{file.row},\"\n".repeat(2), "{file.row}\r".repeat(2))
  expect file.refusal("{file.header}\n{rows}").contains("line break")
}
