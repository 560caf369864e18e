# Notes

## Open questions about the spec
There are none.

## Rules that must always hold
1. We never pay for a moment when a lamp had no power.
2. Outages that overlap are subtracted only once.
3. A day is charged for the time that really passed on it. An hour that the clocks repeat counts twice, and one that they skip never counts.
4. Each moment is charged at the dimming level that the local clock called for.
5. A lamp is charged only from dusk to dawn, at its own place and the angle that we gave.
6. The daily figures add up to the period's total, to the last digit, however many decimals are printed.
7. A mistake in a file stops the run before any figure is printed. Nothing is guessed or skipped.
8. No day is billed unless the zone file covers it.
9. A zone file's dates only decide whether a run is accepted. The same lamps and clock changes give the same figures.
10. A report is printed only if every dimming window belongs to a schedule that some lamp uses. One that a refit names counts as used, whatever its date.
11. Each moment is charged once, at the watts and schedule that the lamp had at that moment, and never while there's no lamp.
12. A refit changes no figure for a day that ended before it, or for another lamp.
13. A refit that repeats what the lamp already has changes no figure.
14. Choosing fewer decimals never raises a lamp's total, and lowers it by less than one unit of the last printed place.
15. A day's kWh is less than one unit of the last printed place from its figure at six decimals.
16. `--decimals` changes nothing outside the `kwh` column.
17. `--decimals 6` gives the same report as leaving it out.
18. Every line below a header that isn't blank is read as its own row, or the run is refused.
19. No outage or refit is read by an offset that's neither UTC nor in the zone file.
20. No report is printed if a lamp has both an open and an ended outage that start in the same second.

## Other rules
- Time is counted in whole seconds. An outage with a fraction of a second is widened to whole seconds, and leap seconds are ignored.
- The word `unknown` has to be in lower case. A clock change at 24:00 counts as dated on the day that's written, and not the next.
- An outage's time needs a time of day. A date alone is refused, since it could mean either end of that day.
- The zone's offsets are those in its `offset` column, and not one that only says when a change happens, in `from`. Offsets are compared by value, so `+01:00:00` is `+01:00`, and `-00:00:00` is refused as `-00:00` is. The zone file itself may still have `-00:00`.
- An outage for a lamp that isn't listed is refused, even if it's outside the period. So is one that ends before it starts, and a lamp whose schedule isn't listed.
- An open outage that's also listed as ended, even at the moment that it starts, is only reported once each row of its file is right by itself. Of several, the first open row in the file is named.
- A refit's time may end in a decimal point and zeros, as a clock change's may, since that's still a whole second. One at 24:00 belongs to the day that begins.
- Refits that clash, by being at one moment or by removing a lamp that isn't there, are only reported once each row of their file is right by itself. Of several clashes, the earliest in time is named.
- Of several schedules that no lamp uses, the first in the file is named. That, and a period that the zone file doesn't cover, are only reported once the files have no other mistake, such as a lamp whose schedule isn't listed.
- Columns may be in any order or case. Other columns, blank rows and spaces of any kind around a cell are ignored. The six invisible characters that README.md lists count as spaces, so a row with nothing else is blank, and a name is printed without any that were around it. A quoted cell has to have its spaces inside the quotes. The names of lamps and schedules have to match exactly.
- Lines end in LF or CR LF, and are numbered by those. A lone CR is refused, even in quotes, since an editor may show it as a line break.
- A lamp's name can't be blank or have a control character. One that a spreadsheet would run as a formula is printed after a `'`, and so is such a part of a name after a comma or a semicolon.
- Lamps are reported in the order of their file. A day with two dusks or dawns lists both, with a space between them.
- A lamp may be anywhere, even at a pole.
- `--angle` is from 0 to 90. A negative angle is refused, since it's most likely an elevation given by mistake. Nothing is added for refraction or height.
- With fewer decimals, what's cut from a day's kWh is carried to the lamp's next day, and never to an earlier day or another lamp. That's the only way to round the lamp's total down and keep rules 6 and 12.
- `--decimals` may have a sign or leading zeros, as in `+3` or `03`, but no decimal point, so `3.0` is refused.
- An option that's given twice is refused.
- A run is refused if its lamps, burning without a break for the period and two days more, would pass some 9 trillion kWh, which is the most that a total can hold. Each lamp counts at the most watts that it ever has, even before or after the period.
