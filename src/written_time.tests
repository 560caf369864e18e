import ./samples { hour, london, utc }

expect parse_clock("00:00") == 0
expect parse_clock("23:59:59") == 86_399
expect parse_clock("24:00") == 86_400
expect parse_clock(each("", "5:00", "24:01", "12:60", "12", "12:00:00.500", "-01:00")) is none

expect parse_offset("+05:45") == 5 * hour + 45 * 60
expect parse_offset("-00:30") == -1800
expect parse_offset(each("", "01:00", "+1", "+24:00", "-24:00", "+-01:00")) is none

fn second(text: Str) -> Int {
  (Stamp.parse(text) else panic("that's not a time")).second(london())
}

test "a time is local unless it has an offset" {
  text = each(
    "2026-07-01T12:00",
    "2026-07-01 12:00:00",
    "2026-07-01T11:00Z",
    "2026-07-01T07:30:00.999999999-03:30",
  )
  expect second(text) == utc("2026-07-01T11:00")
}

expect second("2026-07-01T24:00") == second("2026-07-02T00:00")

test "a skipped or repeated local time needs an offset" {
  expect second("2026-03-29T01:30") fails :skipped
  expect second("2026-10-25T01:30") fails :repeated
  expect second("2026-10-25T01:30+01:00") == utc("2026-10-25T00:30")
  expect second("2026-10-25T01:30+00:00") == utc("2026-10-25T01:30")
}

expect Stamp.parse("2026-07-01T12:00:00.000")?.fraction == ""
expect Stamp.parse("2026-07-01T12:00:00.0000000001")?.fraction == "0000000001"
expect Stamp.parse("2026-07-01T12:00:00.0500Z")?.fraction == "05"

test "anything else isn't a time" {
  text = each(
    "2026-07-01",
    "2026-02-30T12:00",
    "2026-07-01T12:00+1",
    "2026-07-01T12:00.5",
    "2026-07-01T12:00:00.",
    "2026-07-01T24:00:00.5",
    "2026-07-01T12:00 BST",
  )
  expect Stamp.parse(text) is none
}

test "no text crashes the reader" (text: Text) { _ = Stamp.parse("2026-07-01T{text}") }
