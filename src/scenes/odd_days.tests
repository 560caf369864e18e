// Days that have no dusk, or that the clocks skip or cut in two.
import server/scenarios
import ./towns { Town, report_of }

test "a polar night is billed all day, less each second that an outage touches" with scenarios {
  town = Town {
    lamps: "\"Quay, 4\",78.2,15.6,3600,\nSouth,-77.8,15.6,100,",
    zone: ",+01:00",
    outages: `"Quay, 4",2026-12-21 12:00:01.9,2026-12-21 12:00:03.1`,
  }

  expected = """
    "Quay, 4",2026-12-21,,,23.9991,86.397000,dark all day
    "Quay, 4",total,,,23.9991,86.397000,
    South,2026-12-21,,,0.0000,0.000000,never dark
    South,total,,,0.0000,0.000000,
    ,total,,,23.9991,86.397000,all lamps
    """
  expect town.bill("2026-12-21") == report_of(expected)
}

test "in a northern May, dusk slips past midnight and then never comes" with scenarios {
  town = Town { lamps: "A,64.1,-21.9,100,", zone: ",+00:00" }
  expected = """
    A,2026-05-12,02:52:58,,2.8827,0.288277,no dusk
    A,2026-05-13,02:46:31,00:00:40,2.7641,0.276416,
    A,2026-05-14,02:39:42,00:07:30,2.5366,0.253666,
    A,2026-05-15,02:32:22,00:14:51,2.2919,0.229194,
    A,2026-05-16,02:24:22,00:22:54,2.0244,0.202444,
    A,2026-05-17,02:15:22,00:31:58,1.7233,0.172333,
    A,2026-05-18,02:04:43,00:42:42,1.3669,0.136694,
    A,2026-05-19,01:50:30,00:57:01,0.8913,0.089138,
    A,2026-05-20,,,0.0000,0.000000,never dark
    A,2026-05-21,,,0.0000,0.000000,never dark
    A,total,,,16.4812,1.648162,
    ,total,,,16.4812,1.648162,all lamps
    """
  expect town.bill("2026-05-12", "2026-05-21") == report_of(expected)
}

// Samoa had no 30 December 2011.
test "a lamp that's installed as the clocks skip a day is noted on the next" with scenarios {
  town = Town {
    lamps: "A,-13.8,-171.8,none,",
    zone: "2011-12-01,-10:00\n2011-12-30T10:00Z,+14:00\n2012-02-01,unknown",
    refits: "A,2011-12-31 00:00,70,",
  }

  expected = """
    A,2011-12-29,06:37:46,20:20:50,0.0000,0.000000,no lamp
    A,2011-12-30,,,0.0000,0.000000,the clocks skip this day
    A,2011-12-31,06:38:19,20:21:13,10.2850,0.719950,installed
    A,total,,,10.2850,0.719950,
    ,total,,,10.2850,0.719950,all lamps
    """
  expect town.bill("2011-12-29", "2011-12-31") == report_of(expected)
}

// Newfoundland's clocks went back at 00:01, so the last 59 minutes of the 6th came after the refit.
test "a refit at midnight is billed for the day before if the clocks go back into it"
    with scenarios {
  town = Town {
    lamps: "A,47.6,-52.7,none,",
    zone: "2010-11-01,-02:30\n2010-11-07T02:31Z,-03:30\n2010-12-01,unknown",
    refits: "A,2010-11-07 00:00-02:30,100,",
  }

  expected = """
    A,2010-11-05,07:18:09,18:09:57,0.0000,0.000000,no lamp
    A,2010-11-06,07:19:34,18:08:37,0.9833,0.098333,24.9833-hour day
    A,2010-11-07,06:21:00,17:07:19,13.2447,1.324472,24.0166-hour day and installed
    A,total,,,14.2280,1.422805,
    ,total,,,14.2280,1.422805,all lamps
    """
  expect town.bill("2010-11-05", "2010-11-07") == report_of(expected)
}
