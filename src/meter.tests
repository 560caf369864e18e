import ./clocks { Offset }
import ./dimming { Schedule, Window }
import ./fittings { Power }
import ./samples { day, hour, london, utc }

fn dimmed(from: Int, to: Int, percent: Percent) -> Schedule {
  var schedule = Schedule.undimmed()
  expect schedule.add(Window { from, to, percent })
  schedule
}

// The lamp is one milliwatt, and in the dark all day, so that only the clocks and outages matter.
fn measure(clocks: Clocks, date: Str, schedule: Schedule, outages: [Outage] = []) -> Usage {
  fittings = Fittings.constant(Fitting { watts: 0.001, schedule })
  Meter.new(clocks, Timeline.constant(true), outages, fittings).measure(day(date))
}

// `drawn` is the sum of each hour's milliwatts times its percentage.
fn hours(elapsed: Int, burned: Int, drawn: Int) -> Usage {
  Usage { elapsed_seconds: elapsed * hour, burn_seconds: burned * hour, drawn: drawn * hour }
}

test "a repeated hour counts twice at its level, and a skipped hour never counts" {
  schedule = dimmed(hour, 2 * hour, 30)
  expect measure(london(), "2026-03-28", schedule) == hours(24, 24, 2330)
  expect measure(london(), "2026-03-29", schedule) == hours(23, 23, 2300)
  expect measure(london(), "2026-10-25", schedule) == hours(25, 25, 2360)
}

test "a window that ends inside the repeated hour opens again when the clocks go back" {
  expect measure(london(), "2026-10-25", dimmed(0, hour + 1800, 0)) == hours(25, 23, 2300)
}

test "an outage in the first of two repeated hours leaves the second" {
  outage = Outage { start: utc("2026-10-25T00:00"), end: utc("2026-10-25T01:00") }
  expect measure(london(), "2026-10-25", dimmed(hour, 2 * hour, 30), [outage, outage])
    == hours(25, 24, 2330)
}

test "when the clocks go back across midnight, the earlier day gets the time" {
  // Newfoundland used to change its clocks at 00:01.
  var offsets = Timeline<Offset>.constant(-9000)
  offsets.set_from(utc("2010-11-07T02:31"), -12_600)
  clocks = Clocks { offsets }
  expect measure(clocks, "2010-11-06", Schedule.undimmed()).burn_seconds == 25 * hour - 60
  expect measure(clocks, "2010-11-07", Schedule.undimmed()).burn_seconds == 24 * hour + 60
}

test "a day that the calendar skips costs nothing" {
  // Samoa had no 30 December 2011.
  var offsets = Timeline<Offset>.constant(-10 * hour)
  offsets.set_from(utc("2011-12-30T10:00"), 14 * hour)
  clocks = Clocks { offsets }
  expect measure(clocks, "2011-12-29", Schedule.undimmed()) == hours(24, 24, 2400)
  expect measure(clocks, "2011-12-30", Schedule.undimmed()) == hours(0, 0, 0)
  expect measure(clocks, "2011-12-31", Schedule.undimmed()) == hours(24, 24, 2400)
}

// Everything in the model happens on the hour, in the first four days of 1970.
type Hour = Int where 0 <= it < 96
type ClockHour = Int where 0 <= it < 24
type OffsetHours = Int where -24 < it < 24

// A lamp's milliwatts, and its one window.
type Model = (u16, ClockHour, ClockHour, Percent)

fn fitting_of(model: Model?) -> Fitting? {
  (milliwatts, from, to, percent) = try model
  schedule = if from == to { Schedule.undimmed() } else { dimmed(from * hour, to * hour, percent) }
  Fitting { watts: Power.units(Int(milliwatts)), schedule }
}

test "agrees with a model that looks at each hour" (
  changes: List<(Hour, OffsetHours)>,
  light: List<Hour>,
  cuts: List<(Hour, Hour)>,
  first: Model?,
  refits: List<(Hour, Model?)>,
) {
  light_hours = light.map(at => Int(at))
  var offsets = Timeline<Offset>.constant(0), is_dark = Timeline.constant(true)
  for (at, ahead) in changes.sorted() { offsets.set_from(at * hour, ahead * hour) }
  for at in 0..=96 { is_dark.set_from(at * hour, not light_hours.has(at)) }
  outages = cuts.map(((a, b)) => Outage { start: min(a, b) * hour, end: max(a, b) * hour })
  in_order = refits.sorted_by(refit => refit.0)
  var fittings = Fittings.constant(fitting_of(first))
  for (at, model) in in_order { fittings.set_from(at * hour, fitting_of(model)) }
  meter = Meter.new(Clocks { offsets }, is_dark, outages, fittings)

  for date in 0..4 {
    var elapsed = 0, burned = 0, drawn = 0
    for at in -48..144 {
      local = at + (changes.sorted().last_where(change => change.0 <= at)?.1 else 0)
      if local.floor_div(24) != date { continue }
      elapsed += 1
      if light_hours.has(at) or cuts.any(((a, b)) => min(a, b) <= at < max(a, b)) { continue }
      had = if in_order.last_where(refit => refit.0 <= at) is some(refit) { refit.1 } else { first }
      (milliwatts, from, to, percent) = had else continue
      level = if (local - from).floor_mod(24) < (to - from).floor_mod(24) { percent } else { 100 }
      if level > 0 { burned += 1 }
      drawn += level * milliwatts
    }

    expect meter.measure(date) == hours(elapsed, burned, drawn)
  }
}
