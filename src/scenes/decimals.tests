// The option --decimals.
import server/scenarios { CommandResult, run_command }
import /src/bill { Decimals }
import /src/main { all_files, files, october, refusal, with_tool }
import ./towns {
  Town, figures_in, in_london, installed_and_removed, one_dimmed_lamp,
  refitted_in_each_repeated_hour, refitted_on_15_december, report_of, two_dimmed_lamps,
}

test "fewer decimals keep their zeros, and the last row adds up the printed totals" with scenarios {
  expected = """
    New,2026-12-01,07:04:42,16:34:02,0.0000,0.000,no lamp
    New,2026-12-02,07:05:59,16:33:32,4.0000,0.084,installed
    New,2026-12-03,07:07:13,16:33:06,14.5686,0.277,
    New,2026-12-04,07:08:26,16:32:43,14.5952,0.278,
    New,total,,,33.1638,0.639,
    Hit,2026-12-01,07:04:42,16:34:02,14.5111,0.805,
    Hit,2026-12-02,07:05:59,16:33:32,0.0000,0.000,removed
    Hit,2026-12-03,07:07:13,16:33:06,0.0000,0.000,no lamp
    Hit,2026-12-04,07:08:26,16:32:43,7.4547,0.272,installed
    Hit,total,,,21.9658,1.077,
    ,total,,,55.1296,1.716,all lamps
    """
  expect installed_and_removed().bill("2026-12-01", "2026-12-04", "--decimals 3")
    == report_of(expected)
}

// At 5, 3, 2 and 0 decimals, days that were each rounded down would fall short of the total.
test "the days add up to the total at any number of decimals" with scenarios {
  (decimals, first, second, third, total) = each(
    (6, "0.824930", "0.517017", "0.235313", "1.577260"),
    (5, "0.82493", "0.51701", "0.23532", "1.57726"),
    (4, "0.8249", "0.5170", "0.2353", "1.5772"),
    (3, "0.824", "0.517", "0.236", "1.577"),
    (2, "0.82", "0.52", "0.23", "1.57"),
    (1, "0.8", "0.5", "0.2", "1.5"),
    (0, "0", "1", "0", "1"),
  )
  expected = """
    A,2026-12-14,07:18:39,16:31:34,14.7847,{first},
    A,2026-12-15,07:19:28,16:31:44,14.7955,{second},refitted
    A,2026-12-16,07:20:14,16:31:57,9.8047,{third},
    A,total,,,39.3849,{total},
    ,total,,,39.3849,{total},all lamps
    """
  expect refitted_on_15_december().bill("2026-12-14", "2026-12-16", "--decimals {decimals}")
    == report_of(expected)
}

test "a 25-hour day with an outage and refits may have two decimals" with scenarios {
  expected = """
    A,2026-10-25,06:07:07,17:21:09,13.7661,0.34,25-hour day and refitted
    A,total,,,13.7661,0.34,
    B,2026-10-25,06:07:07,17:21:09,10.2661,0.25,25-hour day and refitted
    B,total,,,10.2661,0.25,
    ,total,,,24.0322,0.59,all lamps
    """
  expect refitted_in_each_repeated_hour().bill("2026-10-25", options: "--decimals 2")
    == report_of(expected)
}

test "whole kWh have no decimal point" with scenarios {
  town = Town { lamps: "Mast,{in_london},1000,\nPath,{in_london},24,", refits: "" }
  expected = """
    Mast,2026-12-01,07:04:42,16:34:02,14.5111,14,
    Mast,total,,,14.5111,14,
    Path,2026-12-01,07:04:42,16:34:02,14.5111,0,
    Path,total,,,14.5111,0,
    ,total,,,29.0222,14,all lamps
    """
  expect town.bill("2026-12-01", options: "--decimals 0") == report_of(expected)
}

test "six decimals give the same report as leaving the option out" with scenarios {
  with_tool(() => {
    expect run_command("{all_files} {october} --decimals 6")
      == CommandResult { stdout: run_command("{all_files} {october}").stdout }
  })
}

test "any other number of decimals is refused, and so is giving it twice" with scenarios {
  (wrong, message) = each(
    ("7", "--decimals: must be a whole number from 0 to 6"),
    ("-1", "--decimals: must be a whole number from 0 to 6"),
    ("2.5", "--decimals has to be an integer"),
    ("two", "--decimals has to be an integer"),
    ("99999999999999999999", "--decimals is out of range"),
    ("6 --decimals 6", "--decimals was given twice"),
  )
  with_tool(() => {
    expect run_command("{files} {october} --decimals {wrong}") == refusal("{message} (see --help)")
  })
}

// Each of the other days is some 0.8 kWh, so there's always something to carry.
test "what's carried is never billed on a day with no power or no lamp" with scenarios {
  town = Town {
    ..one_dimmed_lamp(),
    outages: "A,2026-12-02 00:00,2026-12-03 00:00",
    refits: "A,2026-12-05 00:00,none,",
  }

  rows = figures_in(town.bill("2026-12-01", "2026-12-05", "--decimals 0"))
  column = rows.map(row => Text(row.cut_last(',').1 else panic("a row has commas")))
  expect column == ["kwh", "0", "0", "1", "1", "0", "2", "2"]
}

test "with fewer decimals, a refit still leaves earlier days and other lamps alone" (
  watts: u8,
  decimals: Decimals,
) with scenarios {
  (from, to, options) = ("2026-12-01", "2026-12-06", "--decimals {decimals}")
  refit = "A,2026-12-04 00:00,{watts},"
  before = figures_in(two_dimmed_lamps(refits: "").bill(from, to, options))
  after = figures_in(two_dimmed_lamps(refit).bill(from, to, options))
  expect after[1..4] == before[1..4] and after[8..15] == before[8..15]
}
