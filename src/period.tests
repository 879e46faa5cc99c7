fn ends(text: Str) -> Text {
  period = parse(text)
  "{period.first} {period.last}"
}

test "a month runs from its first day to its last" {
  expect ends("2027-01") == "2027-01-01 2027-01-31"
  expect ends("2027-02") == "2027-02-01 2027-02-28"
  expect ends("2028-02") == "2028-02-01 2028-02-29"
  expect ends("9999-12") == "9999-12-01 9999-12-31"
}

test "a range includes both its ends" {
  period = parse("2027-01-04..2027-01-06")
  month = parse("2027-01")
  expect month.first.through(month.last).filter(date => period.has(date)).map(date => date.day)
    == [4, 5, 6]
  expect ends("2027-01-04..2027-01-04") == "2027-01-04 2027-01-04"
}

test "a backward range is refused" { expect parse("2027-01-05..2027-01-04") fails :backward }

test "anything else is refused" {
  text = each(
    "",
    "2027",
    "2027-1",
    "2027-13",
    "2027-01-04",
    "2027-01..2027-02",
    "2027-01-04..",
    "..2027-01-04",
    "2027-01-04...2027-01-05",
    "2027-02-01..2027-02-29",
  )

  expect parse(text) fails :malformed
}
