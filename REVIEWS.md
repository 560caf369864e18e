# Reviews

## 2027-01-06, at b5ff703
One bug was found, and it takes two slips in one file. Unless they say otherwise, the cases below use
example/zone.csv, `--angle 6` and the lamp `A,51.5,0,100,`.

### Bug: ditto marks and a short row lose an outage, with no warning
Bill 2026-10-24 with these outages. Both rows have a bare ditto mark, and the first leaves off its
empty last cell.

    lamp,start,end,cause,crew
    A,2026-10-24 02:00,2026-10-24 03:00,"
    A,2026-10-24 20:00,2026-10-24 23:00,",Bob

- **Right answer:** exit with 2 and name line 2, as it does for either slip alone. By rules 1 and 7
  of NOTES.md, time with no power is never paid for, and nothing is skipped. Typed rightly, the file
  gives 8.7069 hours and 0.870694 kWh.
- **What it did:** exited with 0, and billed 11.7069 hours and 1.170694 kWh, which includes all of
  the second outage. The same slips in the lamps' file leave a lamp out of the report.
- The file happens to be valid CSV, and passes the test of commas that NOTES.md describes. So that
  line of NOTES.md allows what rules 1 and 7 don't.

### For the owner to decide
These follow README.md and NOTES.md, but could hurt.
- **With few decimals, the last row can be far too low.** It loses up to one unit for each lamp.
  5,000 lamps of 24 W for June 2026 come to 21146.810000 kWh, but to `20000` with `--decimals 0`,
  which is 5.4% less. The ticket asks for this sum. Is it the figure to invoice?
- **A day can show more kWh than the lamp could have drawn.** Bill 80 W for 2026-10-20 and 21, with
  an outage from 00:10 on the 21st and `--decimals 0`. The full day shows `0`, and the ten minutes
  (0.013333 kWh) show `1`. That could be read as a charge for the outage.
- **A refit, however far off, hides a mistyped window.** Give the lamp the schedule `night`, with
  `night,22:00,00:00,50` and `Night,00:00,05:00,0`. If a refit in 2062 names `Night`, 2026-12-01 is
  billed at 1.351027 kWh, where the name typed rightly gives 0.851027.
- **A file cut short can change a number.** `night,23:00,05:00,50` without its last digit dims to
  5%, and 2026-10-24 costs 0.700694 kWh in place of 0.970694. An outage that loses its last `Z` ends
  an hour early that day. You accepted that a cut can go unnoticed, but README.md names neither case.
- **A proper note of two lines can be refused as a ditto mark,** as when an outage's fourth column
  is a quoted `Reported by`, a line break, and `J Smith, 4 High St, Leeds, LS1`.

Two gaps that you've already accepted are still there:
- A zone file with no summer time bills 0.413708 kWh in place of 0.363708 on 2026-06-01, with the
  example's schedule.
- At 89.9 degrees north on 2027-03-18, with `--angle 0.833`, the lamp burns for 11.9 hours. The
  Astronomical Almanac's short formulas give 17.2.

### Tried, with nothing wrong
- 400 random runs against a separate model, around real clock changes in ten zones, including
  changes at midnight, of half an hour, of two hours and of a whole day. They had overlapping and
  repeated outages, refits, and lamps in polar night and on the date line.
- Each of those again with `--decimals`, from 0 to 6, checking the sums and the other columns.
- Odd numbers, names and options, the years 0 and 9999, huge watts, a byte-order mark, other line
  endings, an empty file, a file pasted twice, and one given for the wrong option.
- A link, a pipe, the report fed back in, a file overwritten during a run, and a full disk.
- 300,000 lamps for a month (26 s), one lamp for 10,000 years (14 s), and 200,000 outages, 100,000
  schedules or 100,000 refits at one moment (a second or less each). A day of 5,000 lamps takes 0.2 s
  with 96 windows, but 17 s with a window for every minute, which no town is likely to have.

## 2027-01-06, a second review, at e9b20eb
This one looked where the review above didn't, and found one small bug. The code hasn't changed, so
the bug with ditto marks is still there, and is the worse of the two. The cases use the same zone,
angle and lamp as above, and bill 2026-10-24, unless they say otherwise.

### Bug: a zero-width space lets a lamp be listed twice, and billed twice
The second name here ends in a zero-width space (U+200B), which can come with text that's pasted from
a web page. It can't be seen, so the two rows look the same.

    printf 'lamp,latitude,longitude,watts,schedule\nA,51.5,0,100,\nA\xe2\x80\x8b,51.5,0,100,\n' > lamps.csv

- **Right answer:** exit with 2, and say that the lamp "A" is listed twice, on line 3, as it does with
  a no-break space. NOTES.md says that spaces of any kind around a cell are ignored. Unicode doesn't
  class this one as white space, but the program takes a row or a name with nothing else as blank.
- **What it did:** exited with 0, and billed 2.541388 kWh in place of 1.270694. With the outage
  `A,2026-10-01 00:00,` it still billed 1.270694 kWh, for a lamp that had no power all day.
- U+FEFF and U+2060 do the same. After a name in the outages' file, U+200B gets the run refused with
  `--lamps has no lamp "A"`, which looks untrue.

### For the owner to decide
These follow README.md and NOTES.md, but could hurt. All but the last exit with 0.
- **A span of time is read as a UTC offset, even one that no place has.** The refit
  `A,2026-10-24 14:00-16:00,none,` removes the lamp at 06:00 the next day. So the 24th and 25th cost
  1.970694 kWh, where a removal at 16:00 gives 0.708250. The outage `A,2026-10-24 20:00-23:00,` leaves
  those three hours billed, and makes the lamp free for good from 19:00 on the 25th.
- **A longitude that has lost its minus sign is billed.** With the offset `-05:00` and the example's
  schedule, 100 W at `40.7,74` costs 1.351833 kWh on 2026-12-01, and at `40.7,-74` it costs 1.051027.
  The burn hours hardly differ, and there's no note. Only the dusk at 07:07 and dawn at 20:38 show it.
- **An outage with no end isn't closed by a later row.** Follow `A,2026-10-24 20:00,` with
  `A,2026-10-24 20:00,2026-10-26 09:00`, and refit the lamp at that end. 2026-12-01 still costs
  nothing, and no note says why.
- **Refits from before the zone file's dates can swap places,** if one is local and one isn't.
  `A,2025-07-01 10:00,none,` and `A,2025-07-01 09:30Z,24,` leave no lamp in 2026. With 2025's clock
  changes in the zone file, they leave one of 24 W, which costs 0.304966 kWh.
- **A lone outage is lost if it's appended to a header with no line break,** and the header ends in a
  column that's ignored, as in `lamp,start,end,causeA,2026-10-24 20:00,2026-10-24 23:00,storm`.
- **A file that isn't UTF-8 is refused with no line number,** even if the cause is one `é` in a note.

Lamps' names that differ only in how an accent is encoded are two lamps too, as NOTES.md allows.

### Tried, with nothing wrong
- Every day of 2027 in nine real places, from Longyearbyen to McMurdo, at 0.833, 6 and 12 degrees,
  against a separate formula for the sun, minute by minute. No day was more than about three minutes
  out, even as polar day or night began or ended. The notes agreed with the dawns and dusks, and days
  with a clock change, or a missing or second dusk, were the same when billed alone.
- 20,000 runs with random damage to one of the five files. None crashed, or printed a figure and then
  refused. In 600 files with blank rows and notes of several lines, each mistake named the right line.
- Ditto marks with CRLF, an unclosed quote, UTF-16, a tail of zero bytes, decimal commas, `50%`, and
  names in other scripts or that look like formulas. Days of 10, 20 and 46 hours.
- Empty, shortened and misplaced options, a closed standard output, and a limit on the output's size.
- A million blank rows, 16,384 columns, a note of three million lines, and 500,000 outages or refits
  of one lamp in reverse order (a second or less each). 100,000 lamps with clock changes up to 9999
  (3 s), and 5,000 lamps with 96 windows for a year (24 s).
