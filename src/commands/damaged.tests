// Bills, rewrites and compares the example diary, with one byte changed.
import ../billing
import ../clock { any_hour }
import ../compare
import ../csv_files
import ../days
import ../diary
import ../rewrite
import ../timesheet
import ./program { example_diary, example_terms }

test "no command fails on a damaged day" (position: u16, byte: u8) {
  var bytes = copy example_diary.bytes
  bytes[Int(position) % bytes.size] = byte
  text = bytes.utf8_lossy()
  parsed = diary.parse(text) catch _ { return }
  agreed = csv_files.parse_terms(example_terms)
  _ = timesheet.text(billing.bill(parsed.pages, any_hour, agreed), agreed)
  original = days.read(parsed.pages, any_hour)
  _ = rewrite.through_old_writer(parsed.preamble, original, any_hour)
  _ = compare.with_old_reader(text, original)
}
