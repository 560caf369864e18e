# Notes

## Open questions about the spec
There are none.

## Rules that must always hold
1. We never pay for a moment when a lamp had no power, and outages that overlap are subtracted only once.
2. A lamp is charged only from dusk to dawn, at its own place and the angle that we gave.
3. Each moment is charged once, at the watts that the lamp had then and the dimming level that its schedule then gave for the local clock, and never while there's no lamp.
4. A day is charged for the time that really passed on it. An hour that the clocks repeat counts twice, and one that they skip never counts.
5. The daily figures add up to the period's total, to the last digit, however many decimals are printed.
6. A refit changes no figure for a day that ended before it, or for another lamp. One that repeats what the lamp already has changes no figure at all.
7. Choosing fewer decimals never raises a lamp's total, and moves that total and each day's kWh by less than one unit of the last printed place.
8. `--decimals` changes nothing outside the `kwh` column, and `--decimals 6` gives the same report as leaving it out.
9. Every line below a header that isn't blank is read as its own row. Nothing is guessed or skipped, and a mistake in a file stops the run before any figure is printed.
10. No day is billed unless the zone file covers it. Its dates only decide whether a run is accepted, and change no figure.
11. No outage or refit is read by an offset that's neither UTC nor in the zone file.
12. A report is printed only if every dimming window belongs to a schedule that some lamp uses. One that a refit names counts as used, whatever its date.
13. No report is printed if a lamp has both an open and an ended outage that start in the same second.

## Other rules
### Options
- An option that's given twice is refused.
- `--angle` is from 0 to 90. A negative angle is refused, since it's most likely an elevation given by mistake. Nothing is added for refraction or height.
- `--decimals` may have a sign or leading zeros, as in `+3` or `03`, but no decimal point, so `3.0` is refused.

### Rows and names
- Columns may be in any order or case. Other columns and blank rows are ignored.
- Spaces of any kind around a cell are ignored, but a quoted cell has to have them inside the quotes. The six invisible characters that README.md lists count as spaces, so a row with nothing else is blank, and a name is printed without any that were around it.
- Lines end in LF or CR LF, and are numbered by those. A lone CR is refused, even in quotes, since an editor may show it as a line break.
- The names of lamps and schedules have to match exactly. A row that names one that isn't listed is refused, even if it's outside the period.
- A lamp's name can't be blank or have a control character.
- A lamp may be anywhere, even at a pole.

### Times
- Time is counted in whole seconds, and leap seconds are ignored.
- An outage's time needs a time of day. A date alone is refused, since it could mean either end of that day.
- An outage that ends before it starts is refused, even by a fraction of a second or outside the period.
- A refit's or a clock change's time may end in a decimal point and zeros, since that's still a whole second.
- A refit at 24:00 belongs to the day that begins, but a clock change at 24:00 counts as dated on the day that's written.
- The zone file's word `unknown` has to be in lower case.
- The zone's offsets are those in its `offset` column, and not one that only says when a change happens, in `from`. Offsets are compared by value, so `+01:00:00` is `+01:00`, and `-00:00:00` is refused as `-00:00` is. The zone file itself may still have `-00:00`.

### Which mistake is named first
- Rows that clash are only reported once each row of their file is right by itself.
- Of several open outages that are also listed as ended, even at the moment that they start, the first open row in the file is named.
- Of several refits that clash, by being at one moment or by removing a lamp that isn't there, the earliest in time is named.
- Of several schedules that no lamp uses, the first in the file is named. That, and a period that the zone file doesn't cover, are only reported once the files have no other mistake.

### The report
- Lamps are reported in the order of their file. A day with two dusks or dawns lists both, with a space between them.
- A name that a spreadsheet would run as a formula is printed after a `'`, and so is such a part of a name after a comma or a semicolon.
- A run is refused if its lamps, burning without a break for the period and two days more, would pass some 9 trillion kWh, which is the most that a total can hold. Each lamp counts at the most watts that it ever has, even before or after the period.
