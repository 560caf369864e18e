import /src/samples { utc }
import ./mistakes { Mistake }
import ./readers { lamps_of, mistake_in, outages_in, outages_of }
import ./zone_file { read_zone }

test "an outage belongs to its own lamp, and may not have ended" {
  rows = "a,2026-07-01 23:00,2026-07-02 01:00\nb,2026-01-01 00:00,\na,2026-12-01T00:00Z,"
  expect outages_of(rows) == [
    Outage { start: utc("2026-07-01T22:00"), end: utc("2026-07-02T00:00") },
    Outage { start: utc("2026-12-01T00:00"), end: none },
  ]
}

test "an outage's cells are found by their column's name, and only a blank row is ignored" {
  expect outages_in("End,lamp,start,remark\n , ,,\n1970-01-01 00:02 , a,1970-01-01 00:01,\n")
    == [Outage { start: 60, end: 120 }]
  expect outages_in("End,lamp,start,remark\n,,,a fuse blew\n") fails Mistake { .. }
}

test "an outage outside the zone's dates is read by its first or last offset" {
  zone = read_zone("from,offset\n2026-10-25,+01:00\n2026-10-25T01:00Z,Z\n2026-10-26,unknown")
  var lamps = lamps_of("a,0,0,1,")
  read_outages("lamp,start,end\na,2026-01-01 12:00,2027-07-01 12:00", zone, edit lamps)
  expect lamps["a"].outages
    == [Outage { start: utc("2026-01-01T11:00"), end: utc("2027-07-01T12:00") }]
}

test "an outage is widened to whole seconds" {
  expect outages_of("a,1970-01-01T00:00:01.9Z,1970-01-01T00:00:03.1Z")
    == [Outage { start: 1, end: 4 }]
}

test "an outage can't end before it starts, even within one second" {
  end = each("01", "01.000", "01.1", "01.49999999999", "01.05")
  expect mistake_in(() => outages_of("a,1970-01-01T00:00:01.5Z,1970-01-01T00:00:{end}Z"))
    == "the outage ends before it starts, on line 2"
}

test "an outage may begin and end within one second" {
  end = each("01.5", "01.500", "01.50001", "01.6", "02")
  expect outages_of("a,1970-01-01T00:00:01.50Z,1970-01-01T00:00:{end}Z")
    == [Outage { start: 1, end: 2 }]
}

test "outages without a header aren't taken for an empty list" {
  expect outages_in("a,2026-07-01 23:00,2026-07-02 01:00\n") fails Mistake { .. }
}

test "mistakes in the outages" {
  expect mistake_in(() => outages_of("c,2026-07-01 23:00,")) == `--lamps has no lamp "c", on line 2`
  expect mistake_in(() => outages_of("a,2026-07-01 23:00,2026-07-01 01:00"))
    == "the outage ends before it starts, on line 2"
  expect mistake_in(() => outages_of("a,2026-07-01 23:00,2026-07-02"))
    == `end: must be like 2026-03-29T22:30, but is "2026-07-02", on line 2`
  expect mistake_in(() => outages_of("a,2026-03-29 01:30,"))
    == "start: 2026-03-29 01:30 never happened, since the clocks skipped it, on line 2"
  expect mistake_in(() => outages_of("a,2026-10-25 01:30,")).contains("so add its UTC offset")
}

// Ways to write an outage's start, and which of two seconds each falls in.
table Start  | written: Str               | second: Int {
  local      | "2026-07-02 00:00"         | 0
  end_of_day | "2026-07-01 24:00+01:00"   | 0
  in_utc     | "2026-07-01T23:00:00.999Z" | 0
  next       | "2026-07-02 00:00:01"      | 1
}

type End = open | at_once | later
type SomeOutages = List<(Bool, Start, End)> where it.size <= 6

// Each row says whether it's for the lamp a, and when it starts and ends.
test "outages are accepted just when no open one has ended, and the first that has is named" (
  rows: SomeOutages,
) {
  var text = ""
  for (is_a, start, end) in rows {
    written_end = match end {
      :open => ""
      :at_once => start.written
      :later => "2026-07-03 00:00"
    }

    text.add("{if is_a { "a" } else { "b" }},{start.written},{written_end}\n")
  }

  ended = rows.filter(row => row.2 is not :open).map(row => (row.0, row.1.second))
  first = rows.find_where(row => row.2 is :open and ended.has((row.0, row.1.second)))
  expect if first is some(at) {
    mistake_in(() => outages_of(text))
      .ends_with("(remove this row if the lamp was repaired), on line {at + 2}")
  } else {
    mistake_in(() => outages_of(text)) == "accepted"
  }

  // A row that's wrong by itself is reported first, even from the end of the file.
  expect mistake_in(() => outages_of("{text}c,2026-07-02 00:00,"))
    == "--lamps has no lamp \"c\", on line {rows.size + 2}"
}
