# lamp-hours

Streetlamps often have no meter, so a town pays for an estimate of the energy that they use. This
command works out that estimate for a billing clerk. It reads CSV files that describe the lamps, the
time zone, dimming schedules, outages and refits, and it prints each lamp's burn hours and
kilowatt-hours (kWh) for each local calendar day, as CSV.

## Billing a period
Run these two commands in the project's top folder. The first builds the program, and the second
bills the two lamps in example/ for three days. The clocks go back on the second day.

    stet build -o tmp/lamp-hours
    tmp/lamp-hours --lamps example/lamps.csv --zone example/zone.csv \
      --schedules example/schedules.csv --outages example/outages.csv \
      --refits example/refits.csv --from 2026-10-24 --to 2026-10-26 --angle 6

```
lamp,date,dawn,dusk,burn_hours,kwh,note
High St 1,2026-10-24,07:05:29,18:23:02,12.7075,0.679525,
High St 1,2026-10-25,06:07:07,17:21:09,13.7661,0.435842,25-hour day and refitted
High St 1,2026-10-26,06:08:47,17:19:17,12.8250,0.235800,
High St 1,total,,,39.2986,1.351167,
Mill Lane 2,2026-10-24,07:05:30,18:23:03,8.7075,0.317823,
Mill Lane 2,2026-10-25,06:07:10,17:21:10,12.2666,0.447733,25-hour day
Mill Lane 2,2026-10-26,06:08:48,17:19:18,6.1466,0.224353,removed
Mill Lane 2,total,,,27.1207,0.989909,
,total,,,66.4193,2.341076,all lamps
```

The period includes both `--from` and `--to`. A lamp is on while the center of the sun is more than
`--angle` degrees below the horizon: 0.833 is sunset, and 6 is the end of civil twilight. The sun's
position comes from the formulas of NOAA's solar calculator. `--schedules`, `--outages` and
`--refits` may be left out. So may `--decimals N`, which prints the kWh with N decimals, from 0 to 6,
in place of six.

If an option or a file has a mistake, the program prints no report, says where the mistake is and
exits with 2. If it can't write the report, it exits with 3. Some mistakes still give a report, so
read [Mistakes that can't be noticed](#mistakes-that-cant-be-noticed) before you rely on one.

## The files
Each file is UTF-8 CSV, with a header that has all of the columns below. example/ has one of each.
A file that isn't UTF-8 is refused, and the message names the first line with a wrong byte.
A cell with a `"` in it has to be in quotes, with that `"` doubled, so a ditto mark is `""""`.
Each row is one line, even the header or a blank row. A cell that runs over a line break is refused,
even in a column that's ignored, so keep notes on one line.

Spaces around a cell or a column's name are ignored, and so are the invisible characters U+200B,
U+200C, U+200D, U+2060, U+FEFF and U+00AD, in any mix. Inside a name they count. A file needn't
end with a line break.

**`--lamps`: `lamp,latitude,longitude,watts,schedule`.** Each lamp has its own name. North and east
are positive, in degrees. Watts may have three decimals. A lamp with an empty `schedule` isn't dimmed.
This is what a lamp had before its first refit. For one that's yet to be installed, write `none`, in
lower case, as the watts, and no schedule. A lamp of 0 watts is still a lamp, and has burn hours.

**`--zone`: `from,offset`.** It says which dates it's good for, and a period with any other day is
refused. This one covers all of 2026:

    from,offset
    2026-01-01,+00:00
    2026-03-29T01:00Z,+01:00
    2026-10-25T01:00Z,+00:00
    2027-01-01,unknown

- The first row has the opening date, which is the first local date that the file covers, and the
  UTC offset before any change, such as `-05:00`.
- The last row has the closing date, which is the first local date that it doesn't cover, and the
  word `unknown`. It has to be later than the opening date. Both are dates alone.
- Each row between them, if there are any, is a clock change, in order: the moment that it happens,
  as `2026-03-08T07:00Z` or `2026-03-08T02:00-05:00`, and the new offset. Its date, as written,
  can't be before the opening date or after the closing date.

List every change between the two dates. If the clocks never change, the file may be just one row
with an empty `from`, such as `,+05:30`, which covers every period.

**`--schedules`: `schedule,from,to,percent`.** Each row is a window on the local clock, such as
`23:00` to `05:00`, in which a lamp draws that whole percentage of its watts. At other times it draws
all of them, and at 0 it's off. A whole day is `00:00` to `24:00`. A schedule may have many windows,
which mustn't overlap. A schedule that no lamp uses is refused, since its name may be mistyped.
One that any refit names counts as used, whatever its date.

**`--outages`: `lamp,start,end`.** Times are local, as in `2026-10-24 20:00`, with seconds if you have
them, unless they end in `Z` or an offset. A local time that the clocks repeated or skipped is
refused, so give it its offset, as in `2026-10-25 01:30+01:00`. An empty `end` means that the lamp is
still out. Outages may overlap, and be in any order. They may begin or end outside the zone file's
dates, where a local time is read by its first or last offset.

A cell holds one time, and not a span such as `20:00-23:00`. So an offset has to be `Z`, `+00:00` or
the `offset` of any row of the zone file, in force then or not, and `-00:00` is always refused.

When a lamp is repaired, fill in its outage's `end`, or replace the row. An outage with no end is
refused if that lamp has one with an end that starts in the same second, whatever the period.

**`--refits`: `lamp,at,watts,schedule`.** From the moment `at` until its next refit, the lamp has
those watts and that schedule, which are written as in the lamps' file. So an empty `schedule` means
no dimming, and `none` removes the lamp. Its place never changes, and its outages carry on.

    lamp,at,watts,schedule
    High St 1,2026-10-25 11:30,24,night
    Mill Lane 2,2026-10-26 09:00,none,

`at` is written as an outage's start is, but can't have a fraction of a second. Rows may be in any
order. Refits before the period count, and those after it are checked but change nothing. A refit may
repeat what the lamp has. Two refits of one lamp at the same moment are refused, and so is `none`
when there's already no lamp.

## The report
A day runs from local midnight to midnight, so it has the end of one night and the start of the next.
Burn hours are the time that the lamp was lit, dimmed or not. Each day's figures are added up exactly
over all that the lamp had that day, and rounded down once. Totals are the sums of the printed
figures. `dawn` and `dusk` are local times, and are given even if there's no lamp. The note says:

| Note | When |
|-|-|
| `23-hour day`, `25-hour day` and so on | The clocks changed. |
| `never dark` | Dusk never comes, so nothing is charged. |
| `dark all day` | Dawn never comes, so the lamp burns all day. |
| `no dusk`, `no dawn` | The day has only the other one, as when dusk slips past midnight. |
| `installed`, `removed`, `refitted` | A refit that day had no lamp before it, none after it, or one on both sides. |
| `no lamp` | The day had no refit, and no lamp at any time. |
| `the clocks skip this day` | The zone jumped over the whole date. Nothing else is noted. |

Notes are joined by ` and `, as in `25-hour day and removed and installed`. The words for refits come
last, once each, in the order that they first happened. A refit at 00:00 belongs to the day that
begins.

**With `--decimals N`,** each figure in the `kwh` column has exactly N decimals, and no other column
changes. A lamp's total is its six-decimal one, rounded down. What's cut from a day is carried to
that lamp's next, so the days still add up to the total: four days of 0.6 kWh are `0`, `1`, `0` and
`1` in whole kWh. So a day can be above or below its six-decimal figure, by less than one unit of the
last printed place, and which it is can depend on `--from`. A day that cost nothing stays at 0. The
last row is the sum of the lamps' printed totals.

So **the last row can lose almost one unit for every lamp.** In whole kWh, the total of 5,000 lamps
can be almost 5,000 kWh below its six-decimal figure.

## Mistakes that can't be noticed
The program can't tell these from what you meant, so it may print a wrong bill with no warning.
Check for them yourself.

- **A longitude that has lost its minus sign is billed.** The lamp is taken to be in the east. Its
  burn hours hardly differ, but it may be dimmed in the wrong part of its night, or not at all. Look
  for odd times under `dawn` and `dusk`.
- **Names that only look alike are different lamps,** and each is billed, as with two ways of
  encoding an accent.
- **A clock change may be missing from the zone file.** The days after it are then billed by the
  wrong local time.
- **A refit, however far off, can hide a mistyped schedule name.** If one of the windows of `night`
  is typed as `Night`, and a refit in 2062 names `Night` too, that name counts as used. The lamps on
  `night` are then billed without that window.
- **A span that ends like one of the zone's offsets is read as one time.** Where the zone has
  `-05:00`, `02:00-05:00` means 02:00 at that offset.
- **A row with another start doesn't end an open outage,** so the lamp stays free until the open row
  is mended.
- **Local and UTC refits outside the zone file's dates can swap places,** since a local time there is
  read by the file's first or last offset. With example/zone.csv, `2025-07-01 10:00` comes after
  `2025-07-01 09:30Z`, though in London's summer it came before. The lamp then keeps the wrong refit.
- **A file that was cut short may still be read.** It may have lost whole rows, or end in what reads
  as a lamp with no schedule or an outage with no end. The cut can also shorten a number, so that 50
  percent becomes 5, or lose a `Z`, so that a UTC time is read as a local one.
- **A row that's joined to a header that ends in an ignored column can be lost.** If the line break
  is missing from `lamp,start,end,causeA,2026-10-24 20:00,2026-10-24 23:00,storm`, and no other row
  follows, the whole line is read as a header, and those three hours are billed.

## What's proved
A rule that's proved holds for every input, and `stet prove` checks that it does. The proofs are
about runs that don't crash, and they rely on the claims of Stet's own libraries. They leave out the
steps that are listed under [What's only tested](#whats-only-tested).

### Reading the files
- Nothing of the report is printed until every file that was given has been read and accepted. Once
  its options are accepted, a run exits with 0 only if it wrote the report without an error.
- Each line below a header is its own row, and none is skipped unless it's blank. Each becomes its own
  lamp, window, outage, refit, clock change, or opening or closing of the zone, with what that row
  says, and there are no others.
- No day is billed unless it's on or after the zone file's opening date and before its closing date,
  or the file is one row with an empty `from`.
- An outage goes to the lamp that its row names and to no other. It covers all of the written time,
  widened to whole seconds, and no more.
- An outage that ends in an earlier second than it starts is refused. Valid times are accepted if
  the end is in a later second, or is empty, so far as that row goes.
- No report is printed if a lamp has both an open and an ended outage that start in the same second.
- A refit goes to the lamp that its row names and to no other, at the whole second that's written.
  It changes nothing about that lamp but its watts and schedule, or whether it's there.
- A time with an offset is the second at which clocks with that offset showed it. A local time is
  accepted if, and only if, the clocks showed it exactly once.
- No outage or refit is read by an offset that's neither UTC nor in the zone file, or by `-00:00`.
- No schedule has two levels for one time.
- A report is printed only if every dimming window is under a schedule that the row of some lamp or
  refit names.

### Billing a lamp
These hold for a lamp's six-decimal bill, whatever the lamp, zone, angle and period are.
- A second inside any of the lamp's outages costs nothing, and nor does one in daylight or while
  there's no lamp. Any other second is charged once, at the watts that the lamp had then, and the
  level that its schedule then gave for the time on the clock. So outages that overlap are
  subtracted only once.
- At each second of the period, daylight is what the solar formulas give for the lamp's own place
  and the given angle, allowing at most one dawn or dusk in each half of a solar day. It doesn't
  depend on where the period begins or ends.
- The bill has each day of the period once. A day's figures are the sum over exactly the real
  seconds at which the clocks showed that date, rounded down once. So a repeated hour counts twice,
  and a skipped hour never counts.
- A refit changes no figure for a day that ended before it. One that repeats what the lamp already
  has changes no figure at all.
- On no day does the lamp burn for longer than it had power, and a day with no lamp costs nothing.
- Its total is exactly the sum of its days.

### Fewer decimals
These hold for each lamp's bill and any `--decimals`, but not for the total of all the lamps.
- The lamp's total is rounded down, so it's never raised, and is lowered by less than one unit of the
  last printed place. It's still exactly the sum of its days.
- The days up to any date add up to their six-decimal sum, rounded down. So no day depends on a later
  one.
- A day's kWh move by less than one unit of the last printed place, and a day that cost nothing
  still does.
- Nothing else in the bill changes, and at six decimals nothing does at all.

### The report's rows
- The report has each lamp that was read, once, billed by the zone, angle and period that were given.
- A lamp's rows have its name, and the dates, burn hours and kWh of its own bill, followed by that
  bill's total. The kWh are rounded to the decimals that were asked for.
- The last row is exactly the sum of the lamps' totals.

## What's only tested
Tests try these on many inputs, but nothing proves them. `stet test --scripts` runs all of the tests.

- **Options and cells.** The proofs don't cover reading the options, matching a row's cells to the
  columns, trimming those cells or reading their numbers.
- **Refusals.** They don't cover the refusals that aren't listed above, such as of refits that clash,
  or any refusal's message and the line that it names. Nor do they show that a run with no mistake is
  accepted.
- **The sun.** That the formulas match the real sun is only tested, and that includes how they use
  the place and the angle. From 1950 to 2050, dusk and dawn agree with a second formula to a fiftieth
  of a degree. Within half a degree of a pole that can be missed, and they're tested to a
  twenty-fifth, at the equinoxes of 2026. The sun's height changes so slowly there that a day can be
  hours out. Other years use the same formulas, unchecked.
- **Solar noon and midnight.** The proof about daylight needs each of them to be within half an hour
  of its mean time. That's checked on every call, and tested for the years 0 to 9999.
- **Printing.** The proofs stop at a row's cells. They don't cover writing out the digits of kWh with
  fewer decimals, writing the cells as CSV or printing all of it. Nor do they cover the order of the
  lamps, the header, the `dawn`, `dusk` and `note` columns, or that `--decimals` leaves those alone.
- **Crashes.** It isn't proved that the program never crashes. Arithmetic is checked as it runs, so
  it can't silently overflow. That the limit on watts keeps a total in range is only tested.

Scripts also test the built program as a whole. test/model.py compares it with a second-by-second
model on real clock changes. Each run has six lamps, which differ in place, watts, schedule, outages
and refits. It's skipped on a machine with no time zone database. test/large.sh bills 5,000 lamps for
a year, with 100,000 outages and as many refits, at six decimals and at two. Each run takes about ten
seconds.

## Finding your way in the code
Start at `run` in src/main.stet, which takes three steps.
1. src/inputs/loading.stet reads the files. Each has its own reader in that folder, and they share
   rows.stet, cells.stet and mistakes.stet.
2. src/inputs/checks.stet checks the files against each other and the period.
3. src/report.stet writes the CSV. It gets the figures from src/bill.stet and src/meter.stet, and
   the notes from src/day_notes.stet.

A module's tests are beside it, and src/scenes/ has the tests that span several modules, sorted by
subject. NOTES.md lists the rules that must always hold.
