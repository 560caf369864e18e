#!/usr/bin/env python3
"""Compares the built program with a model that looks at every second of some awkward days.

The model takes local time from Python's time zone database, and the sun from the Astronomical
Almanac's formulas, so it shares nothing with the program. The dusks and dawns that the program
prints have to be right to a fiftieth of a degree. Given those, every figure has to be exact.

Each run bills several lamps, so that one lamp can't be given another's place, watts, schedule,
outages or refits unnoticed.
"""
import csv
import io
import math
import os
import random
import subprocess
import sys
from collections import namedtuple
from datetime import date, datetime, timedelta, timezone
from decimal import ROUND_DOWN, Decimal
from functools import cache
from zoneinfo import ZoneInfo, ZoneInfoNotFoundError

DAY = 86400
TOLERANCE = 0.02

# Each case bills the day that's named, and the days on either side of it.
CASES = [
    ("Europe/London", 51.5, -0.13, 6, "2021-03-28"),
    ("Europe/London", 51.5, -0.13, 0.833, "2021-10-31"),
    ("America/New_York", 40.7, -74.0, 6, "2021-11-07"),
    ("America/Sao_Paulo", -23.5, -46.6, 3, "2017-10-15"),  # Midnight is skipped.
    ("America/St_Johns", 47.6, -52.7, 6, "2010-11-07"),  # The clocks go back across midnight.
    ("Australia/Lord_Howe", -31.5, 159.1, 6, "2021-04-04"),  # They go back half an hour.
    ("Pacific/Apia", -13.8, -171.8, 6, "2011-12-30"),  # The whole day is skipped.
    ("Atlantic/Reykjavik", 64.1, -21.9, 6, "2021-05-19"),  # Dusk is after midnight, then stops.
    ("Europe/Oslo", 69.6, 19.0, 0.833, "2021-11-27"),  # The polar night begins.
]

# Some of the windows end inside the hours that the clocks repeat or skip.
SCHEDULES = {
    "night": [("23:30", "00:45", 80), ("00:45", "01:40", 35), ("01:40", "02:20", 0),
              ("02:20", "05:00", 55)],
    "Night": [("00:00", "01:15", 90), ("01:45", "12:00", 20), ("15:00", "24:00", 65)],
    "": [],
}

# An outage is a start and an end in milliseconds, and its end is None if the lamp is still out.
# `refits` has the watts and the schedule that the lamp gets at certain seconds.
Lamp = namedtuple("Lamp", "name latitude longitude watts schedule outages refits", defaults=[{}])


def elevation(latitude, longitude, second):
    days = second / DAY - 10957.5
    anomaly = math.radians(357.528 + 0.9856003 * days)
    ecliptic = math.radians(
        280.46 + 0.9856474 * days + 1.915 * math.sin(anomaly) + 0.02 * math.sin(2 * anomaly))
    tilt = math.radians(23.439 - 0.0000004 * days)
    ascension = math.atan2(math.cos(tilt) * math.sin(ecliptic), math.cos(ecliptic))
    declination = math.asin(math.sin(tilt) * math.sin(ecliptic))
    hour_angle = math.radians(280.46061837 + 360.98564736629 * days + longitude) - ascension
    north = math.radians(latitude)
    return math.degrees(math.asin(math.sin(north) * math.sin(declination)
                                  + math.cos(north) * math.cos(declination) * math.cos(hour_angle)))


def stamp(second, zone):
    return datetime.fromtimestamp(second, zone).isoformat()


def write_csv(name, header, rows):
    with open(name, "w", newline="") as file:
        csv.writer(file).writerows([header.split(",")] + rows)


def write_zone(zone, start, end):
    """Returns the offsets that the file has."""
    rows = [[stamp(start, zone)[:10], stamp(start, zone)[19:]]]
    for second in range(start, end, 60):
        offset = stamp(second, zone)[19:]
        if offset != rows[-1][1]:
            rows.append([stamp(second, timezone.utc), offset])
    write_csv("zone.csv", "from,offset", rows + [[stamp(end, zone)[:10], "unknown"]])
    return [datetime.strptime(offset, "%z").tzinfo for _, offset in rows]


def random_outages(rng, start, end):
    """Returns pairs of outages that mostly overlap. The second of each has fractions of a second."""
    outages = []
    for _ in range(5):
        begins = rng.randrange(start, end) * 1000
        outages.append((begins, begins + rng.randrange(20000) * 1000))
        outages.append((begins + rng.randrange(5_000_000), begins + rng.randrange(5_000_000, 14_000_000)))
    return outages


def random_refits(rng, watts, start, end):
    """Returns refits of which half are on the hour, as midnights and most clock changes are."""
    refits = {}
    moments = rng.sample(range(start, end), 8) + rng.sample(range(start, end, 3600), 8)
    for second in sorted(set(moments)):
        watts = rng.choice(["0", "24", "36.501"] + ([] if watts == "none" else ["none"] * 2))
        refits[second] = (watts, "" if watts == "none" else rng.choice(list(SCHEDULES)))
    return refits


def make_lamps(rng, latitude, longitude, start, end):
    """Returns lamps of which some share a place or a schedule. Their names are alike, and unsorted."""
    far_east = (longitude + 280) % 360 - 180  # Dawn there is around the hour when the clocks change.
    still_out = ((start + 3 * DAY + rng.randrange(DAY // 2)) * 1000, None)
    return [
        Lamp("b", latitude, longitude, "73.125", "night", random_outages(rng, start, end)),
        Lamp("A", latitude, longitude, "150", "Night", random_outages(rng, start, end) + [still_out]),
        Lamp("a", latitude, far_east, "18.5", "", []),
        Lamp("a, 2", -latitude, far_east, "999.999", "night", random_outages(rng, start, end)),
        Lamp("B", latitude, longitude, "70", "night", random_outages(rng, start, end),
             random_refits(rng, "70", start, end)),
        Lamp("new", latitude, far_east, "none", "", random_outages(rng, start, end),
             random_refits(rng, "none", start + 2 * DAY, end)),
    ]


def write_time(rng, milliseconds, zone, offsets):
    """Writes a time in UTC, with any of the zone's offsets, or as a local time if that's clear."""
    if milliseconds is None:
        return ""
    moment = datetime(1970, 1, 1, tzinfo=timezone.utc) + timedelta(milliseconds=milliseconds)
    local = moment.astimezone(zone)
    forms = [moment.isoformat(), local.isoformat(), moment.astimezone(rng.choice(offsets)).isoformat()]
    if local.replace(fold=0).utcoffset() == local.replace(fold=1).utcoffset():
        forms.append(local.replace(tzinfo=None).isoformat(" "))
    return rng.choice(forms)


def write_town(rng, zone, offsets, lamps):
    windows = [[name, *window] for name in SCHEDULES for window in SCHEDULES[name]]
    outages = [[lamp.name, write_time(rng, a, zone, offsets), write_time(rng, b, zone, offsets)]
               for lamp in lamps for a, b in lamp.outages]
    refits = [[lamp.name, write_time(rng, second * 1000, zone, offsets), *fitting]
              for lamp in lamps for second, fitting in lamp.refits.items()]
    rng.shuffle(refits)
    rng.shuffle(windows)
    rng.shuffle(outages)
    write_csv("schedules.csv", "schedule,from,to,percent", windows)
    write_csv("lamps.csv", "lamp,latitude,longitude,watts,schedule", [lamp[:5] for lamp in lamps])
    write_csv("outages.csv", "lamp,start,end", outages)
    write_csv("refits.csv", "lamp,at,watts,schedule", refits)


@cache
def milliwatts(watts):
    return int(Decimal(watts) * 1000)


@cache
def level_at(schedule, minute):
    for opens, closes, percent in SCHEDULES[schedule]:
        if opens <= minute < closes or closes < opens and not closes <= minute < opens:
            return percent
    return 100


def fitting_at(lamp, second):
    past = [at for at in lamp.refits if at <= second]
    return lamp.refits[max(past)] if past else (lamp.watts, lamp.schedule)


def check_note(lamp, seconds, row):
    """`seconds` has each second of the row's day."""
    words = []
    for second in seconds:
        if second in lamp.refits:
            before, after = fitting_at(lamp, second - 1)[0], fitting_at(lamp, second)[0]
            words.append("installed" if before == "none" else "removed" if after == "none" else "refitted")
    if seconds and not words and all(fitting_at(lamp, second)[0] == "none" for second in seconds):
        words = ["no lamp"]

    notes = row["note"].split(" and ")
    others = [note for note in notes if note not in ("installed", "removed", "refitted", "no lamp")]
    assert notes == others + list(dict.fromkeys(words)), row


def check_days(lamp, angle, seconds, rows):
    """`seconds` has each second of the period, with the date and the time that the clocks showed."""
    def depth(second):
        return -elevation(lamp.latitude, lamp.longitude, second) - angle

    events = {(row["date"], clock): column == "dusk"
              for row in rows for column in ("dawn", "dusk") for clock in row[column].split()}
    out = set()
    for a, b in lamp.outages:
        out.update(range(a // 1000, seconds[-1][0] + 1 if b is None else -(-b // 1000)))

    days = [row["date"] for row in rows]
    burned, drawn, is_dark = dict.fromkeys(days, 0), dict.fromkeys(days, 0), depth(seconds[0][0]) > 0
    watts, schedule = fitting_at(lamp, seconds[0][0])
    for second, day, clock in seconds:
        # If the clocks show an event's time twice, the sun says which one is meant.
        if (day, clock) in events and abs(depth(second)) <= TOLERANCE:
            is_dark = events.pop((day, clock))
        if second % 60 == 0:
            below = depth(second)
            assert abs(below) <= TOLERANCE or (below > 0) == is_dark, (lamp.name, day, clock)
        if second in lamp.refits:
            watts, schedule = lamp.refits[second]
        if is_dark and second not in out and watts != "none":
            level = level_at(schedule, clock[:5])
            burned[day] += level > 0
            drawn[day] += level * milliwatts(watts)
    assert not events, f"the sun isn't at the angle for {lamp.name} at {events}"

    for row in rows:
        assert Decimal(row["burn_hours"]) * 10**4 == burned[row["date"]] * 10**4 // 3600, row
        assert Decimal(row["kwh"]) * 10**6 == drawn[row["date"]] // 360000, row
        check_note(lamp, [second for second, day, _ in seconds if day == row["date"]], row)


def check_total(total, rows):
    for column in ("burn_hours", "kwh"):
        assert Decimal(total[column]) == sum(Decimal(row[column]) for row in rows), total


def read_report(command):
    return list(csv.DictReader(io.StringIO(subprocess.check_output(command, text=True))))


def check_decimals(command, decimals, full_report):
    """Compares a report that has that many decimals with the one that has all six."""
    report, unit = read_report(command + ["--decimals", str(decimals)]), Decimal(10) ** -decimals
    assert [{**row, "kwh": ""} for row in report] == [{**row, "kwh": ""} for row in full_report]
    for row, full_row in zip(report, full_report):
        kwh, full_kwh = Decimal(row["kwh"]), Decimal(full_row["kwh"])
        assert row["kwh"] == f"{abs(kwh):.{decimals}f}", row
        if row["date"] != "total":
            assert abs(kwh - full_kwh) < unit, row
        elif row["lamp"]:
            assert kwh == full_kwh.quantize(unit, ROUND_DOWN), row
            check_total(row, [day for day in report if day["lamp"] == row["lamp"] and day is not row])
    check_total(report[-1], [row for row in report[:-1] if row["date"] == "total"])


def check(zone_name, latitude, longitude, angle, middle_text):
    zone, rng = ZoneInfo(zone_name), random.Random(middle_text)
    middle = date.fromisoformat(middle_text)
    days = [str(middle + timedelta(days=step)) for step in (-1, 0, 1)]
    midnight = (middle - date(1970, 1, 1)).days * DAY
    start, end = midnight - 2 * DAY, midnight + 3 * DAY
    lamps = make_lamps(rng, latitude, longitude, start, end)

    offsets = write_zone(zone, start, end)
    write_town(rng, zone, offsets, lamps)
    command = [os.environ["PROGRAM"], "--from", days[0], "--to", days[-1], "--angle", str(angle)]
    for name in ("zone", "schedules", "lamps", "outages", "refits"):
        command += [f"--{name}", f"{name}.csv"]
    *rows, grand_total = read_report(command)
    assert [(row["lamp"], row["date"]) for row in rows] == [
        (lamp.name, day) for lamp in lamps for day in days + ["total"]]

    seconds = [(second, *stamp(second, zone)[:19].split("T")) for second in range(start, end)]
    seconds = [each for each in seconds if each[1] in days]
    for lamp in lamps:
        *day_rows, total = [row for row in rows if row["lamp"] == lamp.name]
        check_days(lamp, angle, seconds, day_rows)
        check_total(total, day_rows)
    check_total(grand_total, [row for row in rows if row["date"] != "total"])
    for decimals in range(7):
        check_decimals(command, decimals, rows + [grand_total])


try:
    ZoneInfo("Europe/London")
except ZoneInfoNotFoundError:
    with open(os.environ["SKIP_FILE"], "w") as skip:
        skip.write("this machine has no time zone database")
    sys.exit(0)

for case in CASES:
    print(*case)
    check(*case)
