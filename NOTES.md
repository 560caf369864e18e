# Notes

## Open questions about the spec
- **Is a dimming level a share of power or of light?** It's taken as a share of the lamp's watts, so 50% costs half.
- **Does dimming reduce burn hours?** It doesn't. An hour at 50% is one burn hour. A lamp at 0% is off, and isn't burning.
- **Is "the period's total" the sum of the printed days, or the exact total rounded once?** It's the sum of the printed days, so that a day's figures are the same on every bill that includes it.

## Rules that must always hold
1. We never pay for a moment when a lamp had no power.
2. Outages that overlap are subtracted only once.
3. A day is charged for the time that really passed on it. An hour that the clocks repeat counts twice, and one that they skip never counts.
4. Each moment is charged at the dimming level that the local clock called for.
5. A lamp is charged only from dusk to dawn, at its own place and the angle that we gave.
6. The daily figures add up to the period's total, to the last digit.
7. A mistake in a file stops the run before any figure is printed. Nothing is guessed or skipped.
