// Turns a lamp's usage into the figures that are printed: one pair for each day, and their total.
import time
import ./clocks { Clocks, around_day }
import ./dimming { Schedule }
import ./meter { Meter, Usage, seconds_around }
import ./outages { Outage, is_unpowered }
import ./sun

pub type Hours = Decimal(4)
pub type KilowattHours = Decimal(6)
pub type Power = Decimal(3)
pub type Watts = Power where it >= 0, "can't be negative"

pub data Lamp {
  name: Text,
  place: sun.Place,
  watts: Watts,
  schedule: Schedule,
  schedule_name: Text = "",  // This is empty if the lamp isn't dimmed.
  outages: List<Outage> = [],
}

// Local calendar days, including both ends.
pub data Period { first: time.DayNumber, last: time.DayNumber } where first <= last

pub data Figures { hours: Hours, energy: KilowattHours }

// Both figures are rounded down, so that rounding never bills for time that wasn't used. An hour is
// 10,000 units of `Hours`, and a milliwatt at 100% for 3,600 seconds is one of `KilowattHours`.
spec fn Figures.stand_for(self, burn_seconds: Int, percent_seconds: Int, watts: Watts) -> Bool {
  @hours.units == (burn_seconds * 10_000).floor_div(3600)
    and @energy.units == (percent_seconds * watts.units).floor_div(100 * 3600)
}

fn figures_for(usage: Usage, watts: Watts) -> Figures {
  claim result.stand_for(usage.burn_seconds, usage.percent_seconds, watts)

  energy = usage.percent_seconds.mul_div(watts.units, 100 * 3600, :floor)
    else panic("`can_count` allowed these watts")
  Figures { hours: to_hours(usage.burn_seconds), energy: KilowattHours.units(energy) }
}

pub fn to_hours(seconds: Int) -> Hours { Hours.units((seconds * 10_000).floor_div(3600)) }

pub fn add_up(parts: [Figures]) -> Figures {
  claim result.hours.units == parts.sum(part => part.hours.units)
  claim result.energy.units == parts.sum(part => part.energy.units)

  Figures { hours: parts.sum(part => part.hours), energy: parts.sum(part => part.energy) }
}

// Returns whether the energy of all the lamps is sure to fit in a total, of some 9 trillion kWh.
pub fn can_count(lamps: [Lamp], period: Period) -> Bool {
  hours = (period.last - period.first + 3) * 24  // This covers `around_day` of each day.
  lamps.sum(lamp => i128(lamp.watts.units)) <= Int.max_value() / hours
}

pub data Day { number: time.DayNumber, elapsed_seconds: Int, figures: Figures }

pub type Bill { pub readonly days: List<Day>, pub readonly total: Figures }
  claim @total.hours.units == @days.sum(day => day.figures.hours.units)
  claim @total.energy.units == @days.sum(day => day.figures.energy.units)

// A day's figures stand for exactly the seconds that fall on it.
spec fn Day.is_charged_by(self, meter: Meter, watts: Watts) -> Bool {
  @figures.stand_for(
    seconds_around(@number).sum(second => meter.burned_in(@number, second)),
    seconds_around(@number).sum(second => meter.drawn_in(@number, second)),
    watts,
  )
}

pub fn Bill.new(meter: Meter, watts: Watts, period: Period) -> Bill {
  claim result.days.size == period.last - period.first + 1
  claim every index, day in result.days {
    day.number == period.first + index and day.is_charged_by(meter, watts)
  }

  var days = List<Day>()
  for number in period.first..period.last + 1 {
    usage = meter.measure(number)
    figures = figures_for(usage, watts)
    days.push(Day { number, elapsed_seconds: usage.elapsed_seconds, figures })
  }

  total = add_up(days.map(day => day.figures))
  Bill { days, total }
}

pub fn Lamp.meter(self, clocks: Clocks, angle: sun.Depression, period: Period) -> Meter {
  claim result.clocks == clocks
  claim every second: Int {
    if is_unpowered(@outages, second) or not result.is_dark.at(second) {
      result.level_at(second) == 0
    } else {
      @schedule.calls_for(clocks.time_at(second), result.level_at(second))
    }
  }

  // Throughout the period, it's dark when it is at the lamp's own place, by the given angle.
  claim every second: Int {
    if period.first <= clocks.day_at(second) <= period.last {
      result.is_dark.at(second) == sun.is_dark_at(@place, angle, second)
    }
  }

  (start, _) = around_day(period.first)
  (_, end) = around_day(period.last)
  Meter.new(clocks, sun.darkness(@place, angle, start, end), @outages, @schedule)
}

// The percentage of its watts that a lamp is charged for one second of a day, by the rules alone.
spec fn Lamp.level_on(self, clocks: Clocks, angle: sun.Depression, day: Int, second: Int) -> Int {
  opaque
  if clocks.day_at(second) != day or is_unpowered(@outages, second) { return 0 }
  if not sun.is_dark_at(@place, angle, second) { return 0 }
  @schedule.windows.first_where(window => window.covers(clocks.time_at(second)))?.percent else 100
}

spec fn Day.is_owed_for(self, lamp: Lamp, clocks: Clocks, angle: sun.Depression) -> Bool {
  @figures.stand_for(
    seconds_around(@number)
      .sum(second => if lamp.level_on(clocks, angle, @number, second) > 0 { 1 } else { 0 }),
    seconds_around(@number).sum(second => lamp.level_on(clocks, angle, @number, second)),
    lamp.watts,
  )
}

// A lamp's bill from end to end: each day stands for its own watts, place, schedule and outages.
pub proof fn bill_follows_the_rules(
  lamp: Lamp,
  clocks: Clocks,
  angle: sun.Depression,
  period: Period,
) {
  claim if lamp.meter(clocks, angle, period) returns meter {
    if Bill.new(meter, lamp.watts, period) returns bill {
      every day in bill.days { day.is_owed_for(lamp, clocks, angle) }
    }
  }

  if lamp.meter(clocks, angle, period) returns meter {
    if Bill.new(meter, lamp.watts, period) returns bill {
      prove every day in bill.days { day.is_owed_for(lamp, clocks, angle) } by {
        same_levels(lamp, clocks, angle, meter, day)
      }
    }
  }
}

// If the meter and the rules agree on each second, they agree on the day.
proof fn same_levels(lamp: Lamp, clocks: Clocks, angle: sun.Depression, meter: Meter, day: Day) {
  require day.is_charged_by(meter, lamp.watts)
  require every second in seconds_around(day.number) {
    meter.drawn_in(day.number, second) == lamp.level_on(clocks, angle, day.number, second)
  }

  claim day.is_owed_for(lamp, clocks, angle)

  spec seconds = seconds_around(day.number)
  prove seconds.sum(second => meter.drawn_in(day.number, second))
    == seconds.sum(second => lamp.level_on(clocks, angle, day.number, second))
}
