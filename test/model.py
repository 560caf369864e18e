#!/usr/bin/env python3
"""Compares the built program with a model that looks at every second of some awkward days.

The model takes local time from Python's time zone database, and the sun from the Astronomical
Almanac's formulas, so it shares nothing with the program. The dusks and dawns that the program
prints have to be right to a fiftieth of a degree. Given those, every figure has to be exact.
"""
import csv
import io
import math
import os
import random
import subprocess
import sys
from datetime import date, datetime, timedelta, timezone
from decimal import Decimal
from zoneinfo import ZoneInfo, ZoneInfoNotFoundError

DAY = 86400
TOLERANCE = 0.02

# Each case bills the day that's named, and the days on either side of it.
CASES = [
    ("Europe/London", 51.5, -0.13, 6, "2021-03-28"),
    ("Europe/London", 51.5, -0.13, 0.833, "2021-10-31"),
    ("America/New_York", 40.7, -74.0, 6, "2021-11-07"),
    ("America/Sao_Paulo", -23.5, -46.6, 3, "2017-10-15"),  # Midnight is skipped.
    ("America/St_Johns", 47.6, -52.7, 6, "2010-11-07"),  # The clocks go back across midnight.
    ("Australia/Lord_Howe", -31.5, 159.1, 6, "2021-04-04"),  # They go back half an hour.
    ("Pacific/Apia", -13.8, -171.8, 6, "2011-12-30"),  # The whole day is skipped.
    ("Atlantic/Reykjavik", 64.1, -21.9, 6, "2021-05-19"),  # Dusk is after midnight, then stops.
    ("Europe/Oslo", 69.6, 19.0, 0.833, "2021-11-27"),  # The polar night begins.
]


def elevation(latitude, longitude, second):
    days = second / DAY - 10957.5
    anomaly = math.radians(357.528 + 0.9856003 * days)
    ecliptic = math.radians(
        280.46 + 0.9856474 * days + 1.915 * math.sin(anomaly) + 0.02 * math.sin(2 * anomaly))
    tilt = math.radians(23.439 - 0.0000004 * days)
    ascension = math.atan2(math.cos(tilt) * math.sin(ecliptic), math.cos(ecliptic))
    declination = math.asin(math.sin(tilt) * math.sin(ecliptic))
    hour_angle = math.radians(280.46061837 + 360.98564736629 * days + longitude) - ascension
    north = math.radians(latitude)
    return math.degrees(math.asin(math.sin(north) * math.sin(declination)
                                  + math.cos(north) * math.cos(declination) * math.cos(hour_angle)))


def stamp(second, zone):
    return datetime.fromtimestamp(second, zone).isoformat()


def write_csv(name, header, rows):
    with open(name, "w", newline="") as file:
        csv.writer(file).writerows([header.split(",")] + rows)


def write_zone(zone, start, end):
    rows = [["", stamp(start, zone)[19:]]]
    for second in range(start, end, 60):
        offset = stamp(second, zone)[19:]
        if offset != rows[-1][1]:
            rows.append([stamp(second, timezone.utc), offset])
    write_csv("zone.csv", "from,offset", rows)


def check(zone_name, latitude, longitude, angle, middle_text):
    zone, rng = ZoneInfo(zone_name), random.Random(middle_text)
    middle = date.fromisoformat(middle_text)
    days = [str(middle + timedelta(days=step)) for step in (-1, 0, 1)]
    midnight = (middle - date(1970, 1, 1)).days * DAY
    start, end = midnight - 2 * DAY, midnight + 3 * DAY

    # Some of the windows end inside the hours that the clocks repeat or skip.
    windows = [("23:30", "00:45", 80), ("00:45", "01:40", 35), ("01:40", "02:20", 0),
               ("02:20", "05:00", 55)]
    outages = []
    for _ in range(5):
        begins = rng.randrange(start, end)
        outages.append((begins, begins + rng.randrange(20000)))
        outages.append((begins + rng.randrange(5000), begins + 5000 + rng.randrange(9000)))
    rng.shuffle(outages)

    write_zone(zone, start, end)
    write_csv("schedules.csv", "schedule,from,to,percent", [["s", *each] for each in windows])
    write_csv("lamps.csv", "lamp,latitude,longitude,watts,schedule",
              [["a", latitude, longitude, "73.125", "s"]])
    write_csv("outages.csv", "lamp,start,end",
              [["a", stamp(a, zone), stamp(b, timezone.utc)] for a, b in outages])
    command = [os.environ["PROGRAM"], "--from", days[0], "--to", days[-1], "--angle", str(angle)]
    for name in ("zone", "schedules", "lamps", "outages"):
        command += [f"--{name}", f"{name}.csv"]
    *rows, total, grand_total = csv.DictReader(io.StringIO(subprocess.check_output(command, text=True)))
    assert [row["date"] for row in rows] == days

    events = {(row["date"], clock): column == "dusk"
              for row in rows for column in ("dawn", "dusk") for clock in row[column].split()}
    out = {second for a, b in outages for second in range(a, b)}
    burned, drawn, is_dark = dict.fromkeys(days, 0), dict.fromkeys(days, 0), None
    for second in range(start, end):
        day, clock = stamp(second, zone)[:19].split("T")
        if day not in days:
            continue
        if is_dark is None:
            is_dark = elevation(latitude, longitude, second) < -angle
        if (day, clock) in events:
            is_dark = events[day, clock]
            assert abs(elevation(latitude, longitude, second) + angle) <= TOLERANCE, (day, clock)
        if second % 60 == 0:
            depth = -elevation(latitude, longitude, second) - angle
            assert abs(depth) <= TOLERANCE or (depth > 0) == is_dark, (day, clock)
        if is_dark and second not in out:
            level = 100
            for opens, closes, percent in windows:
                if opens <= clock[:5] < closes or closes < opens and not closes <= clock[:5] < opens:
                    level = percent
            burned[day] += level > 0
            drawn[day] += level

    for row in rows:
        assert Decimal(row["burn_hours"]) * 10**4 == burned[row["date"]] * 10**4 // 3600, row
        assert Decimal(row["kwh"]) * 10**6 == drawn[row["date"]] * 73125 // 360000, row
    for column in ("burn_hours", "kwh"):
        added = sum(Decimal(row[column]) for row in rows)
        assert Decimal(total[column]) == Decimal(grand_total[column]) == added, column


try:
    ZoneInfo("Europe/London")
except ZoneInfoNotFoundError:
    with open(os.environ["SKIP_FILE"], "w") as skip:
        skip.write("this machine has no time zone database")
    sys.exit(0)

for case in CASES:
    print(*case)
    check(*case)
