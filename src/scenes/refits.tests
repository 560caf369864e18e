// Lamps that are installed, refitted and removed.
import server/scenarios
import /src/main { refusal }
import ./towns {
  Town, figures_in, in_london, installed_and_removed, night_and_part, one_dimmed_lamp,
  refitted_in_each_repeated_hour, refitted_on_15_december, report_of, two_dimmed_lamps,
}

test "a refit changes the watts and the schedule from its moment on" with scenarios {
  expected = """
    A,2026-12-14,07:18:39,16:31:34,14.7847,0.824930,
    A,2026-12-15,07:19:28,16:31:44,14.7955,0.517017,refitted
    A,2026-12-16,07:20:14,16:31:57,9.8047,0.235313,
    A,total,,,39.3849,1.577260,
    ,total,,,39.3849,1.577260,all lamps
    """
  expect refitted_on_15_december().bill("2026-12-14", "2026-12-16") == report_of(expected)
}

test "lamps are installed and removed" with scenarios {
  expected = """
    New,2026-12-01,07:04:42,16:34:02,0.0000,0.000000,no lamp
    New,2026-12-02,07:05:59,16:33:32,4.0000,0.084000,installed
    New,2026-12-03,07:07:13,16:33:06,14.5686,0.277646,
    New,2026-12-04,07:08:26,16:32:43,14.5952,0.278286,
    New,total,,,33.1638,0.639932,
    Hit,2026-12-01,07:04:42,16:34:02,14.5111,0.805777,
    Hit,2026-12-02,07:05:59,16:33:32,0.0000,0.000000,removed
    Hit,2026-12-03,07:07:13,16:33:06,0.0000,0.000000,no lamp
    Hit,2026-12-04,07:08:26,16:32:43,7.4547,0.272097,installed
    Hit,total,,,21.9658,1.077874,
    ,total,,,55.1296,1.717806,all lamps
    """
  expect installed_and_removed().bill("2026-12-01", "2026-12-04") == report_of(expected)
}

test "a refit may be in either of the repeated hours, and an outage carries on through it"
    with scenarios {
  expected = """
    A,2026-10-25,06:07:07,17:21:09,13.7661,0.346886,25-hour day and refitted
    A,total,,,13.7661,0.346886,
    B,2026-10-25,06:07:07,17:21:09,10.2661,0.251886,25-hour day and refitted
    B,total,,,10.2661,0.251886,
    ,total,,,24.0322,0.598772,all lamps
    """
  expect refitted_in_each_repeated_hour().bill("2026-10-25") == report_of(expected)
}

test "refits may be before or after the period, or repeat what the lamp has" with scenarios {
  lamps = "A,{in_london},150,\nB,{in_london},70,night\nC,{in_london},70,night"
  refits = """
    A,2027-02-01 12:00,24,part
    A,2025-06-01 12:00,70,night
    B,2026-12-01 02:00:01,70,night
    B,2026-12-01 20:00:03,70,night
    C,2026-12-01 21:00,24,
    C,2026-12-01 18:00,none,
    """
  expected = """
    A,2026-12-01,07:04:42,16:34:02,14.5111,0.805777,
    A,total,,,14.5111,0.805777,
    B,2026-12-01,07:04:42,16:34:02,14.5111,0.805777,refitted
    B,total,,,14.5111,0.805777,
    C,2026-12-01,07:04:42,16:34:02,11.5111,0.492777,removed and installed
    C,total,,,11.5111,0.492777,
    ,total,,,40.5333,2.104331,all lamps
    """
  expect Town { lamps, schedules: night_and_part, refits }.bill("2026-12-01") == report_of(expected)
}

test "a lamp that became 24 W on 15 December owes 16.472049 kWh for the month" with scenarios {
  town = Town { ..one_dimmed_lamp(), refits: "A,2026-12-15 11:30,24,night" }
  (from, to) = ("2026-12-01", "2026-12-31")
  expect town.bill(from, to).stdout.ends_with(",16.472049,all lamps\n")
  expect town.bill(from, to, "--decimals 2").stdout.ends_with(",16.47,all lamps\n")
}

test "a mistake in the refits is named with its line, even after the period" with scenarios {
  (rows, message) = each(
    (
      "A,2026-06-01 12:00,24,\nA,2026-06-01T11:00Z,36,",
      "the lamp has another refit at the same moment, on line 3",
    ),
    (
      "A,2026-10-25 01:30,24,",
      "at: 2026-10-25 01:30 happened more than once, since the clocks went back, so add its UTC offset, on line 2",
    ),
    (
      "A,2026-12-20 12:00,none,\nA,2026-12-10 12:00,none,",
      "there's already no lamp at that moment, on line 2",
    ),
    ("A,2026-12-01 12:00,24,\na,2026-12-20 12:00,none,", `--lamps has no lamp "a", on line 3`),
  )
  town = Town { lamps: "A,{in_london},70,", refits: rows }
  expect town.bill("2026-12-01") == refusal("refits.csv: {message}")
}

test "a refit's watts count toward the limit" with scenarios {
  town = Town { lamps: "A,{in_london},70,", refits: "A,2030-01-01 12:00,9000000000000000," }
  expect town.bill("2026-12-01")
    == refusal("lamps.csv: the watts add up to more than can be counted, with those in refits.csv")
}

type SecondOfDay = Int where 0 <= it < 86_400
type Refitting = repeats | brighter | removed

test "a refit leaves earlier days and other lamps alone, and a repeat changes no figure" (
  second: SecondOfDay,
  kind: Refitting,
) with scenarios {
  clock = [second / 3600, second / 60 % 60, second % 60].map(part => part.zero_pad(2)).join(":")
  fitting = match kind {
    :repeats => "73.333,night"
    :brighter => "150,"
    :removed => "none,"
  }

  earlier = "A,2026-10-24 20:00:07,73.333,night"
  refit = "A,2026-10-25 {clock}+01:00,{fitting}"
  before = figures_in(two_dimmed_lamps(earlier).bill("2026-10-24", "2026-10-26"))
  after = figures_in(two_dimmed_lamps("{refit}\n{earlier}").bill("2026-10-24", "2026-10-26"))
  expect after[1] == before[1] and after[5..9] == before[5..9]
  expect (after == before) == (kind is :repeats)
}
