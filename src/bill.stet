// Turns a lamp's usage into the figures that are printed: one pair for each day, and their total.
import decimal
import time
import ./clocks { Clocks, around_day }
import ./fittings { Fittings, milliwatts_at, most_watts }
import ./meter { Meter, Usage, seconds_around }
import ./outages { Outage, is_unpowered }
import ./sun
import ./timeline

pub type Hours = Decimal(4)
pub type KilowattHours = Decimal(6)

// How many decimals the kWh are printed with.
pub type Decimals = Int where 0 <= it <= 6, "must be a whole number from 0 to 6"

// One unit of the last printed place, in the units of `KilowattHours`.
table last_place(decimals: Decimals) -> Int {
  0 => 1_000_000
  1 => 100_000
  2 => 10_000
  3 => 1000
  4 => 100
  5 => 10
  6 => 1
}

claim every decimals: Decimals { last_place(decimals) == 10.pow(6 - decimals) }

pub data Lamp { name: Text, place: sun.Place, fittings: Fittings, outages: List<Outage> = [] }

// Local calendar days, including both ends.
pub data Period { first: time.DayNumber, last: time.DayNumber } where first <= last

pub data Figures { hours: Hours, energy: KilowattHours }

// Both figures are rounded down, so that rounding never bills for time that wasn't used. An hour is
// 10,000 units of `Hours`, and a milliwatt at 100% for 3,600 seconds is one of `KilowattHours`.
spec fn Figures.stand_for(self, burn_seconds: Int, drawn: Int) -> Bool {
  @hours.units == (burn_seconds * 10_000).floor_div(3600)
    and @energy.units == drawn.floor_div(100 * 3600)
}

fn figures_for(usage: Usage) -> Figures {
  claim result.stand_for(usage.burn_seconds, usage.drawn)

  energy = Int.of(usage.drawn.floor_div(100 * 3600)) else panic("`can_count` allowed these watts")
  Figures { hours: to_hours(usage.burn_seconds), energy: KilowattHours.units(energy) }
}

pub fn to_hours(seconds: Int) -> Hours { Hours.units((seconds * 10_000).floor_div(3600)) }

// Writes kWh that have already been shortened, with exactly that many decimals.
pub fn energy_text(energy: KilowattHours, decimals: Decimals) -> Text {
  claim if decimals == 6 { result == "{energy}" }
  claim every count: Int {
    if energy.units == count * 10.pow(6 - decimals) { result == decimal.text(count, decimals) }
  }

  decimal.text(energy.units / last_place(decimals), decimals)
}

pub fn add_up(parts: [Figures]) -> Figures {
  claim result.hours.units == parts.sum(part => part.hours.units)
  claim result.energy.units == parts.sum(part => part.energy.units)

  Figures { hours: parts.sum(part => part.hours), energy: parts.sum(part => part.energy) }
}

// Returns whether the energy of all the lamps is sure to fit in a total, of some 9 trillion kWh.
pub fn can_count(lamps: [Lamp], period: Period) -> Bool {
  hours = (period.last - period.first + 3) * 24  // This covers `around_day` of each day.
  lamps.sum(lamp => i128(most_watts(lamp.fittings).units)) <= Int.max_value() / hours
}

pub data Day { number: time.DayNumber, elapsed_seconds: Int, figures: Figures }

pub type Bill { pub readonly days: List<Day>, pub readonly total: Figures }
  claim @total.hours.units == @days.sum(day => day.figures.hours.units)
  claim @total.energy.units == @days.sum(day => day.figures.energy.units)

// A day's figures stand for exactly the seconds that fall on it.
spec fn Day.is_charged_by(self, meter: Meter) -> Bool {
  @figures.stand_for(
    seconds_around(@number).sum(second => meter.burned_in(@number, second)),
    seconds_around(@number).sum(second => meter.drawn_in(@number, second)),
  )
}

pub fn Bill.new(meter: Meter, period: Period) -> Bill {
  claim result.days.size == period.last - period.first + 1
  claim every index, day in result.days {
    day.number == period.first + index and day.is_charged_by(meter)
  }

  var days = List<Day>()
  for number in period.first..period.last + 1 {
    usage = meter.measure(number)
    figures = figures_for(usage)
    days.push(Day { number, elapsed_seconds: usage.elapsed_seconds, figures })
  }

  total = add_up(days.map(day => day.figures))
  Bill { days, total }
}

// Whether `shorter` is `exact` rounded down to that many decimals. Both are millionths of a kWh.
spec fn is_rounded_down(shorter: Int, exact: Int, decimals: Decimals) -> Bool {
  shorter.floor_mod(last_place(decimals)) == 0 and 0 <= exact - shorter < last_place(decimals)
}

spec fn energy_of(days: [Day]) -> Int { days.sum(day => day.figures.energy.units) }

// Rounds the total's kWh down to that many decimals. Days that were each rounded down wouldn't add
// up to it, so what's cut from one is carried to the next. Carrying only forward means that a refit
// still can't change an earlier day.
pub fn Bill.shortened(self, decimals: Decimals) -> Bill {
  claim is_rounded_down(result.total.energy.units, @total.energy.units, decimals)
  claim result.total.hours == @total.hours and result.days.size == @days.size
  claim if decimals == 6 { result == self }

  // The same goes for the days up to any date, so none depends on a later one, or pays for it.
  claim every count in 0..=@days.size {
    is_rounded_down(energy_of(result.days[..count]), energy_of(@days[..count]), decimals)
  }

  claim every index, day in result.days { day.is_shortened_from(@days[index], decimals) }

  var days = List<Day>(), carried = KilowattHours.units(0)
  for done, day in @days {
    invariant days.size == done
    invariant carried.units == energy_of(@days[..done]) - energy_of(days)
    invariant is_rounded_down(energy_of(days), energy_of(@days[..done]), decimals)
    invariant every count in 0..=done {
      is_rounded_down(energy_of(days[..count]), energy_of(@days[..count]), decimals)
    }

    invariant every index, shorter in days { shorter.is_shortened_from(@days[index], decimals) }

    due = day.figures.energy + carried
    carried = KilowattHours.units(due.units.floor_mod(last_place(decimals)))
    days.push(Day { ..day, figures: Figures { ..day.figures, energy: due - carried } })
  }

  total = add_up(days.map(day => day.figures))
  Bill { days, total }
}

// Only the kWh differ, by less than the last printed place, and a day that cost nothing still does.
spec fn Day.is_shortened_from(self, exact: Day, decimals: Decimals) -> Bool {
  self == Day { ..exact, figures: Figures { ..exact.figures, energy: @figures.energy } }
    and @figures.energy.units.floor_mod(last_place(decimals)) == 0
    and (@figures.energy.units - exact.figures.energy.units).abs() < last_place(decimals)
    and if exact.figures.energy == 0 { @figures.energy == 0 }
}

pub fn Lamp.meter(self, clocks: Clocks, angle: sun.Depression, period: Period) -> Meter {
  claim result.clocks == clocks
  claim every second: Int {
    if @fittings.at(second) is some(fitting)
        and result.is_dark.at(second)
        and not is_unpowered(@outages, second) {
      fitting.schedule.calls_for(clocks.time_at(second), result.level_at(second))
    } else {
      result.level_at(second) == 0
    }
  }

  claim every second: Int {
    result.milliwatts_at(second) == milliwatts_at(@fittings, second)
  }

  // Throughout the period, it's dark when it is at the lamp's own place, by the given angle.
  claim every second: Int {
    if period.first <= clocks.day_at(second) <= period.last {
      result.is_dark.at(second) == sun.is_dark_at(@place, angle, second)
    }
  }

  (start, _) = around_day(period.first)
  (_, end) = around_day(period.last)
  Meter.new(clocks, sun.darkness(@place, angle, start, end), @outages, @fittings)
}

// The percentage of its watts that a lamp is charged for one second of a day, by the rules alone.
spec fn Lamp.level_on(self, clocks: Clocks, angle: sun.Depression, day: Int, second: Int) -> Int {
  opaque
  if clocks.day_at(second) != day or is_unpowered(@outages, second) { return 0 }
  if not sun.is_dark_at(@place, angle, second) { return 0 }
  windows = @fittings.at(second)?.schedule.windows else return 0
  windows.first_where(window => window.covers(clocks.time_at(second)))?.percent else 100
}

// That percentage, times the milliwatts that the lamp has at that second.
spec fn Lamp.drawn_on(self, clocks: Clocks, angle: sun.Depression, day: Int, second: Int) -> Int {
  @level_on(clocks, angle, day, second) * milliwatts_at(@fittings, second)
}

spec fn Day.is_owed_for(self, lamp: Lamp, clocks: Clocks, angle: sun.Depression) -> Bool {
  @figures.stand_for(
    seconds_around(@number)
      .sum(second => if lamp.level_on(clocks, angle, @number, second) > 0 { 1 } else { 0 }),
    seconds_around(@number).sum(second => lamp.drawn_on(clocks, angle, @number, second)),
  )
}

// A lamp's bill from end to end: each day stands for its own place and outages, and for the watts
// and schedule that it had at each second.
pub proof fn bill_follows_the_rules(
  lamp: Lamp,
  clocks: Clocks,
  angle: sun.Depression,
  period: Period,
) {
  claim if lamp.meter(clocks, angle, period) returns meter {
    if Bill.new(meter, period) returns bill {
      every day in bill.days { day.is_owed_for(lamp, clocks, angle) }
    }
  }

  if lamp.meter(clocks, angle, period) returns meter {
    if Bill.new(meter, period) returns bill {
      prove every day in bill.days { day.is_owed_for(lamp, clocks, angle) } by {
        same_levels(lamp, clocks, angle, meter, day)
      }
    }
  }
}

// If the meter and the rules agree on each second, they agree on the day.
proof fn same_levels(lamp: Lamp, clocks: Clocks, angle: sun.Depression, meter: Meter, day: Day) {
  require day.is_charged_by(meter)
  require every second in seconds_around(day.number) {
    meter.drawn_in(day.number, second) == lamp.drawn_on(clocks, angle, day.number, second)
      and (meter.burned_in(day.number, second) == 1)
        == (lamp.level_on(clocks, angle, day.number, second) > 0)
  }

  claim day.is_owed_for(lamp, clocks, angle)
}

// Whether `other` is the same lamp, but without its refit at `index`.
spec fn Lamp.is_refitted_from(self, other: Lamp, index: Int) -> Bool {
  0 <= index < @fittings.changes.size
    and identical(other, Lamp { ..self, fittings: other.fittings })
    and other.fittings.first == @fittings.first
    and other.fittings.changes == @fittings.changes.without(index)
}

// A refit changes no figure for a day that ended before it. One that repeats what the lamp already
// has changes no figure for any day. `bill_follows_the_rules` shows that each billed day is owed.
pub proof fn refit_leaves_day_alone(
  lamp: Lamp,
  other: Lamp,
  index: Int,
  clocks: Clocks,
  angle: sun.Depression,
  day: Day,
) {
  require lamp.is_refitted_from(other, index)
  require lamp.fittings.changes[index].value == other.fittings.at(lamp.fittings.changes[index].at)
    or every second: Int {
      if clocks.day_at(second) == day.number { second < lamp.fittings.changes[index].at }
    }

  claim day.is_owed_for(lamp, clocks, angle) == day.is_owed_for(other, clocks, angle)

  prove every second in seconds_around(day.number) {
    lamp.level_on(clocks, angle, day.number, second)
        == other.level_on(clocks, angle, day.number, second)
      and lamp.drawn_on(clocks, angle, day.number, second)
        == other.drawn_on(clocks, angle, day.number, second)
  } by {
    timeline.effect_of_change(lamp.fittings, other.fittings, index, second)
  }
}

// Nothing is owed for a day with no lamp at any time.
pub proof fn no_lamp_costs_nothing(lamp: Lamp, clocks: Clocks, angle: sun.Depression, day: Day) {
  require day.is_owed_for(lamp, clocks, angle)
  require every second: Int {
    if clocks.day_at(second) == day.number { lamp.fittings.at(second) is none }
  }

  claim day.figures == Figures { hours: 0, energy: 0 }
}
