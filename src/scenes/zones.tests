// The days that a zone file covers, and the offsets that it allows.
import server/scenarios { CommandResult }
import /src/main { ExampleFile, refusal }
import ./towns { Town, changes_in_2026, one_dimmed_lamp, one_plain_lamp, report_of, zone_for_2026 }

test "last year's zone file doesn't give a bill for this June" with scenarios {
  town = Town { ..one_dimmed_lamp(), zone: ",+00:00\n{changes_in_2026}" }
  outcome = town.bill("2027-06-01", "2027-06-30")
  expect outcome.exit_code == 2 and outcome.stdout == "" and outcome.stderr.contains("zone.csv")
}

// London's clocks go forward and back at 01:00 UTC on these days.
const summer_times: List<(Int, Text, Text)> = [
  (2025, "03-30", "10-26"),
  (2026, "03-29", "10-25"),
  (2027, "03-28", "10-31"),
]

test "a zone file gives the right bill for the days that it says it covers, and no other"
    with scenarios {
  first_year = each(2025..=2027)
  last_year = each(first_year..=2027)
  (has_opening, has_closing) = (each(false, true), each(true, false))
  var rows: List<Text> = [if has_opening { "{first_year}-01-01,Z" } else { ",Z" }]
  for (year, forward, back) in summer_times {
    if first_year <= year <= last_year {
      rows.append(["{year}-{forward}T01:00Z,+01:00", "{year}-{back}T01:00Z,Z"])
    }
  }

  if has_closing { rows.push("{last_year + 1}-01-01,unknown") }

  // The clocks have one offset throughout each period, so the right bill needs no changes.
  (from, to, offset) = each(
    ("2025-06-15", "2025-06-15", "+01:00"),
    ("2025-12-31", "2026-01-01", "Z"),
    ("2026-01-01", "2026-01-01", "Z"),
    ("2026-06-15", "2026-06-16", "+01:00"),
    ("2026-12-31", "2026-12-31", "Z"),
    ("2026-12-31", "2027-01-01", "Z"),
    ("2027-06-15", "2027-06-15", "+01:00"),
  )
  outcome = Town { ..one_dimmed_lamp(), zone: rows.join("\n") }.bill(from, to)
  if has_opening and has_closing and "{first_year}-01-01" <= from and to <= "{last_year}-12-31" {
    unchanging = Town { ..one_dimmed_lamp(), zone: ",{offset}" }
    expect outcome == CommandResult { stdout: unchanging.bill(from, to).stdout }
  } else {
    expect outcome.exit_code == 2 and outcome.stdout == ""
  }
}

test "a period that the zone file doesn't cover is refused with both of its dates" with scenarios {
  (from, to) = each(
    ("2026-12-31", "2027-01-01"),
    ("2025-12-31", "2026-01-01"),
    ("2025-12-31", "2027-01-01"),
    ("2027-06-01", "2027-06-30"),
  )
  expect one_dimmed_lamp().bill(from, to) == refusal(
    "zone.csv: the file only covers the days from 2026-01-01 until just before 2027-01-01"
  )
}

test "a change with a mistyped year is refused" with scenarios {
  town = Town { ..one_dimmed_lamp(), zone: zone_for_2026.replace("2026-10", "2062-10") }
  expect town.bill("2026-12-01") == refusal(
    `zone.csv: from: must be dated from 2026-01-01 to 2027-01-01, but is "2062-10-25T01:00Z", on line 4`
  )
}

test "a zone file may cover one day, with outages that run outside it" with scenarios {
  town = Town {
    ..one_dimmed_lamp(),
    zone: "2026-10-25,+01:00\n2026-10-25T01:00Z,+00:00\n2026-10-26,unknown",
    outages: "A,2026-10-20 08:00,2026-10-25 00:30\nA,2026-10-25 22:00,2026-11-02 09:00",
  }

  expected = """
    A,2026-10-25,06:07:07,17:21:09,11.2661,0.596127,25-hour day
    A,total,,,11.2661,0.596127,
    ,total,,,11.2661,0.596127,all lamps
    """
  expect town.bill("2026-10-25") == report_of(expected)
}

test "a zone file may have no changes between its dates" with scenarios {
  town = Town {
    ..one_dimmed_lamp(),
    zone: "2027-06-01,+01:00\n2027-07-01,unknown",
    outages: "A,2027-06-15 22:30,2027-06-16 12:00",
  }

  expected = """
    A,2027-06-15,03:55:18,22:06:59,4.3052,0.164111,
    A,total,,,4.3052,0.164111,
    ,total,,,4.3052,0.164111,all lamps
    """
  expect town.bill("2027-06-15") == report_of(expected)
}

fn no_such_offset(file: ExampleFile, column: Str, cell: Str, line: Int) -> CommandResult {
  reason = "a cell holds one time, and the zone has no such offset"
  refusal("{file.path}: {column}: {cell} can't be read, since {reason}, on line {line}")
}

test "a span of time isn't read as a UTC offset" with scenarios {
  span = "2026-10-24 {each("20:00-23:00", "14:00-16:00", "02:00-05:00", "20:00-00:00")}"
  proper = "A,2026-10-24 20:00+01:00,2026-10-24 22:00Z"
  expect Town { ..one_plain_lamp(), outages: "{proper}\nA,{span}," }.bill("2026-10-24")
    == no_such_offset(:outages, "start", span, 3)
  expect Town { ..one_plain_lamp(), refits: "A,{span},none," }.bill("2026-10-24")
    == no_such_offset(:refits, "at", span, 2)
}

test "a mistake in a row is named before an uncovered day or an unused schedule" with scenarios {
  town = Town {
    lamps: "A,51.5,0,100,",
    schedules: "night,23:00,05:00,50",
    outages: "A,2026-03-29 01:30,2026-03-29 04:00",
  }

  expect town.bill("2026-12-31", "2027-01-01") == refusal(
    "outages.csv: start: 2026-03-29 01:30 never happened, since the clocks skipped it, on line 2"
  )
}
