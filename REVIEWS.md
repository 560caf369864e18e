# Reviews

## 2027-01-06, at b5ff703
One bug was found, and it takes two slips in one file. Unless they say otherwise, the cases below use
example/zone.csv, `--angle 6` and the lamp `A,51.5,0,100,`.

### Bug: ditto marks and a short row lose an outage, with no warning
Bill 2026-10-24 with these outages. Both rows have a bare ditto mark, and the first leaves off its
empty last cell.

    lamp,start,end,cause,crew
    A,2026-10-24 02:00,2026-10-24 03:00,"
    A,2026-10-24 20:00,2026-10-24 23:00,",Bob

- **Right answer:** exit with 2 and name line 2, as it does for either slip alone. By rules 1 and 7
  of NOTES.md, time with no power is never paid for, and nothing is skipped. Typed rightly, the file
  gives 8.7069 hours and 0.870694 kWh.
- **What it did:** exited with 0, and billed 11.7069 hours and 1.170694 kWh, which includes all of
  the second outage. The same slips in the lamps' file leave a lamp out of the report.
- The file happens to be valid CSV, and passes the test of commas that NOTES.md describes. So that
  line of NOTES.md allows what rules 1 and 7 don't.

### For the owner to decide
These follow README.md and NOTES.md, but could hurt.
- **With few decimals, the last row can be far too low.** It loses up to one unit for each lamp.
  5,000 lamps of 24 W for June 2026 come to 21146.810000 kWh, but to `20000` with `--decimals 0`,
  which is 5.4% less. The ticket asks for this sum. Is it the figure to invoice?
- **A day can show more kWh than the lamp could have drawn.** Bill 80 W for 2026-10-20 and 21, with
  an outage from 00:10 on the 21st and `--decimals 0`. The full day shows `0`, and the ten minutes
  (0.013333 kWh) show `1`. That could be read as a charge for the outage.
- **A refit, however far off, hides a mistyped window.** Give the lamp the schedule `night`, with
  `night,22:00,00:00,50` and `Night,00:00,05:00,0`. If a refit in 2062 names `Night`, 2026-12-01 is
  billed at 1.351027 kWh, where the name typed rightly gives 0.851027.
- **A file cut short can change a number.** `night,23:00,05:00,50` without its last digit dims to
  5%, and 2026-10-24 costs 0.700694 kWh in place of 0.970694. An outage that loses its last `Z` ends
  an hour early that day. You accepted that a cut can go unnoticed, but README.md names neither case.
- **A proper note of two lines can be refused as a ditto mark,** as when an outage's fourth column
  is a quoted `Reported by`, a line break, and `J Smith, 4 High St, Leeds, LS1`.

Two gaps that you've already accepted are still there:
- A zone file with no summer time bills 0.413708 kWh in place of 0.363708 on 2026-06-01, with the
  example's schedule.
- At 89.9 degrees north on 2027-03-18, with `--angle 0.833`, the lamp burns for 11.9 hours. The
  Astronomical Almanac's short formulas give 17.2.

### Tried, with nothing wrong
- 400 random runs against a separate model, around real clock changes in ten zones, including
  changes at midnight, of half an hour, of two hours and of a whole day. They had overlapping and
  repeated outages, refits, and lamps in polar night and on the date line.
- Each of those again with `--decimals`, from 0 to 6, checking the sums and the other columns.
- Odd numbers, names and options, the years 0 and 9999, huge watts, a byte-order mark, other line
  endings, an empty file, a file pasted twice, and one given for the wrong option.
- A link, a pipe, the report fed back in, a file overwritten during a run, and a full disk.
- 300,000 lamps for a month (26 s), one lamp for 10,000 years (14 s), and 200,000 outages, 100,000
  schedules or 100,000 refits at one moment (a second or less each). A day of 5,000 lamps takes 0.2 s
  with 96 windows, but 17 s with a window for every minute, which no town is likely to have.
