// Outages that overlap, repeat or have no end.
import server/scenarios { CommandResult }
import /src/main { refusal }
import ./towns { Town, one_plain_lamp, report_of }

fn left_open(line: Int) -> CommandResult {
  reason = "the outage has no end, but another row with the same start has one"
  refusal("outages.csv: {reason} (remove this row if the lamp was repaired), on line {line}")
}

test "a repaired lamp doesn't stay free for good, whatever the period" with scenarios {
  open = "A,2026-10-24 20:00,"
  ended = "A,2026-10-24 {each("20:00", "19:00Z")},2026-10-26 09:00"
  date = each("2026-12-01", "2026-01-01")
  expect Town { ..one_plain_lamp(), outages: "{open}\n{ended}" }.bill(date) == left_open(2)
  expect Town { ..one_plain_lamp(), outages: "{ended}\n{open}" }.bill(date) == left_open(3)
  expect Town { ..one_plain_lamp(), outages: ended }.bill("2026-12-01").stdout
    .ends_with(",1.451027,all lamps\n")
}

test "other overlaps and repeats are billed, at any of the zone's offsets" with scenarios {
  zone = """
    2026-01-01,-05:00
    2026-03-08T07:00Z,-04:00
    2026-11-01T06:00Z,-05:00
    2027-01-01,unknown
    """
  outages = """
    A,2026-12-01 02:00-04:00,2026-12-01 08:00+00:00
    A,2026-12-01 22:00-05:00,
    A,2026-12-01 22:00,
    A,2026-12-01 22:00:01,2026-12-01 23:00
    """
  town = Town { lamps: "A,40.7,-74,100,", zone, outages, refits: "A,2026-12-01 17:00Z,24," }
  expected = """
    A,2026-12-01,06:30:18,16:59:41,9.5102,0.570626,refitted
    A,total,,,9.5102,0.570626,
    ,total,,,9.5102,0.570626,all lamps
    """
  expect town.bill("2026-12-01") == report_of(expected)
}
