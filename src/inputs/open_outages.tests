import ./readers { mistake_in, outages_of }

// Ways to write an outage's start, and which of two seconds each falls in.
table Start  | written: Str               | second: Int {
  local      | "2026-07-02 00:00"         | 0
  end_of_day | "2026-07-01 24:00+01:00"   | 0
  in_utc     | "2026-07-01T23:00:00.999Z" | 0
  next       | "2026-07-02 00:00:01"      | 1
}

type End = open | at_once | later
type SomeOutages = List<(Bool, Start, End)> where it.size <= 6

// Each row says whether it's for the lamp a, and when it starts and ends.
test "outages are accepted just when no open one has ended, and the first that has is named" (
  rows: SomeOutages,
) {
  var text = ""
  for (is_a, start, end) in rows {
    written_end = match end {
      :open => ""
      :at_once => start.written
      :later => "2026-07-03 00:00"
    }

    text.add("{if is_a { "a" } else { "b" }},{start.written},{written_end}\n")
  }

  ended = rows.filter(row => row.2 is not :open).map(row => (row.0, row.1.second))
  first = rows.find_where(row => row.2 is :open and ended.has((row.0, row.1.second)))
  expect if first is some(at) {
    mistake_in(() => outages_of(text))
      .ends_with("(remove this row if the lamp was repaired), on line {at + 2}")
  } else {
    mistake_in(() => outages_of(text)) == "accepted"
  }

  // A row that's wrong by itself is reported first, even from the end of the file.
  expect mistake_in(() => outages_of("{text}c,2026-07-02 00:00,"))
    == "--lamps has no lamp \"c\", on line {rows.size + 2}"
}
