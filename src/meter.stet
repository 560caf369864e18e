// Adds up what a lamp does on one local day. It walks through real seconds, and asks the clocks
// what each one is called, so a repeated hour is met twice and a skipped hour isn't met at all.
import time
import ./clocks { Clocks, around_day, seconds_per_day }
import ./dimming { Percent }
import ./fittings { Fitting, Fittings, Watts, milliwatts_at }
import ./outages { Outage, is_unpowered, unpowered }
import ./timeline { Run, Timeline }

// What a fitting draws when it's dark and has power. `levels` goes by the time on the clock.
data Load { watts: Watts, levels: Timeline<Percent> }

fn load_of(fitting: Fitting?) -> Load {
  some(fitted) = fitting else return Load { watts: 0, levels: Timeline.constant(0) }
  Load { watts: fitted.watts, levels: fitted.schedule.levels() }
}

// All that decides what a lamp draws at each second.
pub type Meter {
  pub readonly clocks: Clocks,
  pub readonly is_dark: Timeline<Bool>,
  is_out: Timeline<Bool>,
  loads: Timeline<Load>,
}

// The percentage of its power that the lamp draws.
pub spec fn Meter.level_at(self, second: Int) -> Int {
  if @is_dark.at(second) and not @is_out.at(second) {
    @loads.at(second).levels.at(@clocks.time_at(second))
  } else {
    0
  }
}

pub spec fn Meter.milliwatts_at(self, second: Int) -> Int { @loads.at(second).watts.units }

pub fn Meter.new(
  clocks: Clocks,
  is_dark: Timeline<Bool>,
  outages: [Outage],
  fittings: Fittings,
) -> Meter {
  claim result.clocks == clocks and result.is_dark == is_dark
  claim every second: Int {
    if fittings.at(second) is some(fitting)
        and is_dark.at(second)
        and not is_unpowered(outages, second) {
      fitting.schedule.calls_for(clocks.time_at(second), result.level_at(second))
    } else {
      result.level_at(second) == 0
    }
  }

  claim every second: Int {
    result.milliwatts_at(second) == milliwatts_at(fittings, second)
  }

  var loads = Timeline.constant(load_of(fittings.first))
  for refit in fittings.changes { loads.set_from(refit.at, load_of(refit.value)) }
  Meter { clocks, is_dark, is_out: unpowered(outages), loads }
}

// Seconds that pass on the same day, with the lamp at the same level and, if it's lit, watts.
data Stretch { day: Int, level: Percent, watts: Watts = 0, until: Int }

fn Meter.stretch_from(self, start: Int, limit: Int) -> Stretch {
  require start < limit
  claim start < result.until <= limit
  claim every second in start..result.until {
    @clocks.day_at(second) == result.day
      and @level_at(second) == result.level
      and (result.level == 0 or @milliwatts_at(second) == result.watts.units)
  }

  clock = @clocks.read(start, limit)
  dark = @is_dark.run_from(start, clock.until)
  if not dark.value {
    return Stretch { day: clock.day, level: 0, until: dark.until }
  }

  out = @is_out.run_from(start, dark.until)
  if out.value {
    return Stretch { day: clock.day, level: 0, until: out.until }
  }

  load = @loads.run_from(start, out.until)
  level = load.value.levels.run_from(clock.time, clock.time + (load.until - start))
  until = start + (level.until - clock.time)
  Stretch { day: clock.day, level: level.value, watts: load.value.watts, until }
}

// `drawn` is the sum of each second's milliwatts times its level, so a milliwatt at full power adds
// 100 a second.
pub data Usage { elapsed_seconds: Int, burn_seconds: Int, drawn: i128 }

// What one second adds to each part of a day's usage.
pub spec fn Meter.elapsed_in(self, day: Int, second: Int) -> Int {
  if @clocks.day_at(second) == day { 1 } else { 0 }
}

pub spec fn Meter.burned_in(self, day: Int, second: Int) -> Int {
  if @clocks.day_at(second) == day and @level_at(second) > 0 { 1 } else { 0 }
}

pub spec fn Meter.drawn_in(self, day: Int, second: Int) -> Int {
  if @clocks.day_at(second) == day { @level_at(second) * @milliwatts_at(second) } else { 0 }
}

// Every second that can fall on a day, as `around_day` proves, each of them once.
pub spec fn seconds_around(day: Int) -> [Int] {
  range_list((day - 1) * seconds_per_day, (day + 2) * seconds_per_day)
}

pub fn Meter.measure(self, day: time.DayNumber) -> Usage {
  claim result.elapsed_seconds == seconds_around(day).sum(second => @elapsed_in(day, second))
  claim result.burn_seconds == seconds_around(day).sum(second => @burned_in(day, second))
  claim result.drawn == seconds_around(day).sum(second => @drawn_in(day, second))
  claim 0 <= result.burn_seconds <= result.elapsed_seconds

  (start, end) = around_day(day)
  var elapsed_seconds = 0, burn_seconds = 0, drawn = i128(0), now = start
  while now < end {
    invariant elapsed_seconds == range_list(start, now).sum(second => @elapsed_in(day, second))
    invariant burn_seconds == range_list(start, now).sum(second => @burned_in(day, second))
    invariant drawn == range_list(start, now).sum(second => @drawn_in(day, second))

    stretch = @stretch_from(now, end)
    proof steady_sum(start, now, stretch.until, second => @elapsed_in(day, second))
    proof steady_sum(start, now, stretch.until, second => @burned_in(day, second))
    proof steady_sum(start, now, stretch.until, second => @drawn_in(day, second))

    if stretch.day == day {
      length = stretch.until - now
      elapsed_seconds += length
      if stretch.level > 0 { burn_seconds += length }
      drawn += i128(length * stretch.level) * stretch.watts.units
    }

    now = stretch.until
  }

  Usage { elapsed_seconds, burn_seconds, drawn }
}

// Whatever the clocks, the sun and the refits do, a lamp can't burn for longer than it had power.
pub proof fn burns_only_with_power(
  clocks: Clocks,
  is_dark: Timeline<Bool>,
  outages: [Outage],
  fittings: Fittings,
  day: time.DayNumber,
) {
  claim Meter.new(clocks, is_dark, outages, fittings).measure(day).burn_seconds
    <= seconds_around(day).sum(second => {
      if clocks.day_at(second) == day and not is_unpowered(outages, second) { 1 } else { 0 }
    })
}

// Each second that a lamp burns costs at least 1% of its least watts, and at most all of its most.
pub proof fn draws_within_its_watts(meter: Meter, day: time.DayNumber, least: Int, most: Int) {
  require every second: Int { least <= meter.milliwatts_at(second) <= most }
  claim if meter.measure(day) returns usage {
    least * usage.burn_seconds <= usage.drawn <= 100 * most * usage.burn_seconds
  }

  spec seconds = seconds_around(day)
  sum_le(
    seconds,
    second => least * meter.burned_in(day, second),
    second => meter.drawn_in(day, second),
  )
  sum_le(
    seconds,
    second => meter.drawn_in(day, second),
    second => 100 * most * meter.burned_in(day, second),
  )
}

// Seconds that each add the same amount can be added by one multiplication.
proof fn steady_sum(start: Int, now: Int, until: Int, amount: fn(Int) -> Int) {
  require start <= now <= until, every second in now..until { amount(second) == amount(now) }
  claim range_list(start, until).sum(amount)
    == range_list(start, now).sum(amount) + (until - now) * amount(now)

  range_list_join(start, now, until)
  sum_bounds(range_list(now, until), amount, amount(now), amount(now))
}
