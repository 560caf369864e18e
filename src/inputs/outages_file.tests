import /src/samples { utc }
import ./mistakes { Mistake }
import ./readers { lamps_of, mistake_in, outages_in, outages_of }
import ./zone_file { read_zone }

test "an outage belongs to its own lamp, and may not have ended" {
  rows = "a,2026-07-01 23:00,2026-07-02 01:00\nb,2026-01-01 00:00,\na,2026-12-01T00:00Z,"
  expect outages_of(rows) == [
    Outage { start: utc("2026-07-01T22:00"), end: utc("2026-07-02T00:00") },
    Outage { start: utc("2026-12-01T00:00"), end: none },
  ]
}

test "an outage's cells are found by their column's name, and only a blank row is ignored" {
  expect outages_in("End,lamp,start,remark\n , ,,\n1970-01-01 00:02 , a,1970-01-01 00:01,\n")
    == [Outage { start: 60, end: 120 }]
  expect outages_in("End,lamp,start,remark\n,,,a fuse blew\n") fails Mistake { .. }
}

test "an outage outside the zone's dates is read by its first or last offset" {
  zone = read_zone("from,offset\n2026-10-25,+01:00\n2026-10-25T01:00Z,Z\n2026-10-26,unknown")
  var lamps = lamps_of("a,0,0,1,")
  read_outages("lamp,start,end\na,2026-01-01 12:00,2027-07-01 12:00", zone, edit lamps)
  expect lamps["a"].outages
    == [Outage { start: utc("2026-01-01T11:00"), end: utc("2027-07-01T12:00") }]
}

test "an outage is widened to whole seconds" {
  expect outages_of("a,1970-01-01T00:00:01.9Z,1970-01-01T00:00:03.1Z")
    == [Outage { start: 1, end: 4 }]
}

test "an outage can't end before it starts, even within one second" {
  end = each("01", "01.000", "01.1", "01.49999999999", "01.05")
  expect mistake_in(() => outages_of("a,1970-01-01T00:00:01.5Z,1970-01-01T00:00:{end}Z"))
    == "the outage ends before it starts, on line 2"
}

test "an outage may begin and end within one second" {
  end = each("01.5", "01.500", "01.50001", "01.6", "02")
  expect outages_of("a,1970-01-01T00:00:01.50Z,1970-01-01T00:00:{end}Z")
    == [Outage { start: 1, end: 2 }]
}

test "outages without a header aren't taken for an empty list" {
  expect outages_in("a,2026-07-01 23:00,2026-07-02 01:00\n") fails Mistake { .. }
}

test "mistakes in the outages" {
  expect mistake_in(() => outages_of("c,2026-07-01 23:00,")) == `--lamps has no lamp "c", on line 2`
  expect mistake_in(() => outages_of("a,2026-07-01 23:00,2026-07-01 01:00"))
    == "the outage ends before it starts, on line 2"
  expect mistake_in(() => outages_of("a,2026-07-01 23:00,2026-07-02"))
    == `end: must be like 2026-03-29T22:30, but is "2026-07-02", on line 2`
  expect mistake_in(() => outages_of("a,2026-03-29 01:30,"))
    == "start: 2026-03-29 01:30 never happened, since the clocks skipped it, on line 2"
  expect mistake_in(() => outages_of("a,2026-10-25 01:30,")).contains("so add its UTC offset")
}
