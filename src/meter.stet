// Adds up what a lamp does on one local day. It walks through real seconds, and asks the clocks
// what each one is called, so a repeated hour is met twice and a skipped hour isn't met at all.
import time
import ./clocks { Clocks, around_day, seconds_per_day }
import ./dimming { Percent, Schedule }
import ./outages { Outage, is_unpowered, unpowered }
import ./timeline { Run, Timeline }

// All that decides a lamp's level at each second.
pub type Meter {
  pub readonly clocks: Clocks,
  pub readonly is_dark: Timeline<Bool>,
  is_out: Timeline<Bool>,
  levels: Timeline<Percent>,  // This one goes by the time on the clock.
}

// The percentage of its power that the lamp draws.
pub spec fn Meter.level_at(self, second: Int) -> Int {
  if @is_dark.at(second) and not @is_out.at(second) {
    @levels.at(@clocks.time_at(second))
  } else {
    0
  }
}

pub fn Meter.new(
  clocks: Clocks,
  is_dark: Timeline<Bool>,
  outages: [Outage],
  schedule: Schedule,
) -> Meter {
  claim result.clocks == clocks and result.is_dark == is_dark
  claim every second: Int {
    if is_unpowered(outages, second) or not is_dark.at(second) {
      result.level_at(second) == 0
    } else {
      schedule.calls_for(clocks.time_at(second), result.level_at(second))
    }
  }

  Meter { clocks, is_dark, is_out: unpowered(outages), levels: schedule.levels() }
}

// Seconds that pass on the same day, with the lamp at the same level.
data Stretch { day: Int, level: Percent, until: Int }

fn Meter.stretch_from(self, start: Int, limit: Int) -> Stretch {
  require start < limit
  claim start < result.until <= limit
  claim every second in start..result.until {
    @clocks.day_at(second) == result.day and @level_at(second) == result.level
  }

  clock = @clocks.read(start, limit)
  dark = @is_dark.run_from(start, clock.until)
  if not dark.value {
    return Stretch { day: clock.day, level: 0, until: dark.until }
  }

  out = @is_out.run_from(start, dark.until)
  if out.value {
    return Stretch { day: clock.day, level: 0, until: out.until }
  }

  level = @levels.run_from(clock.time, clock.time + (out.until - start))
  Stretch { day: clock.day, level: level.value, until: start + (level.until - clock.time) }
}

// `percent_seconds` is the sum of each second's level, so a second at full power adds 100.
pub data Usage { elapsed_seconds: Int, burn_seconds: Int, percent_seconds: Int }

// What one second adds to each part of a day's usage.
pub spec fn Meter.elapsed_in(self, day: Int, second: Int) -> Int {
  if @clocks.day_at(second) == day { 1 } else { 0 }
}

pub spec fn Meter.burned_in(self, day: Int, second: Int) -> Int {
  if @clocks.day_at(second) == day and @level_at(second) > 0 { 1 } else { 0 }
}

pub spec fn Meter.drawn_in(self, day: Int, second: Int) -> Int {
  if @clocks.day_at(second) == day { @level_at(second) } else { 0 }
}

// Every second that can fall on a day, as `around_day` proves, each of them once.
pub spec fn seconds_around(day: Int) -> [Int] {
  range_list((day - 1) * seconds_per_day, (day + 2) * seconds_per_day)
}

pub fn Meter.measure(self, day: time.DayNumber) -> Usage {
  claim result.elapsed_seconds == seconds_around(day).sum(second => @elapsed_in(day, second))
  claim result.burn_seconds == seconds_around(day).sum(second => @burned_in(day, second))
  claim result.percent_seconds == seconds_around(day).sum(second => @drawn_in(day, second))
  claim 0 <= result.burn_seconds <= result.elapsed_seconds
  claim result.burn_seconds <= result.percent_seconds <= 100 * result.burn_seconds

  (start, end) = around_day(day)
  var elapsed_seconds = 0, burn_seconds = 0, percent_seconds = 0, now = start
  while now < end {
    invariant start <= now <= end
    invariant elapsed_seconds == range_list(start, now).sum(second => @elapsed_in(day, second))
    invariant burn_seconds == range_list(start, now).sum(second => @burned_in(day, second))
    invariant percent_seconds == range_list(start, now).sum(second => @drawn_in(day, second))
    invariant 0 <= burn_seconds <= elapsed_seconds
    invariant burn_seconds <= percent_seconds <= 100 * burn_seconds

    stretch = @stretch_from(now, end)
    proof steady_sum(start, now, stretch.until, second => @elapsed_in(day, second))
    proof steady_sum(start, now, stretch.until, second => @burned_in(day, second))
    proof steady_sum(start, now, stretch.until, second => @drawn_in(day, second))

    if stretch.day == day {
      length = stretch.until - now
      elapsed_seconds += length
      if stretch.level > 0 { burn_seconds += length }
      percent_seconds += length * stretch.level
    }

    now = stretch.until
  }

  Usage { elapsed_seconds, burn_seconds, percent_seconds }
}

// Whatever the clocks, the sun and the schedule do, a lamp can't burn for longer than it had power.
pub proof fn burns_only_with_power(
  clocks: Clocks,
  is_dark: Timeline<Bool>,
  outages: [Outage],
  schedule: Schedule,
  day: time.DayNumber,
) {
  claim Meter.new(clocks, is_dark, outages, schedule).measure(day).burn_seconds
    <= seconds_around(day).sum(second => {
      if clocks.day_at(second) == day and not is_unpowered(outages, second) { 1 } else { 0 }
    })
}

// Seconds that each add the same amount can be added by one multiplication.
proof fn steady_sum(start: Int, now: Int, until: Int, amount: fn(Int) -> Int) {
  require start <= now <= until, every second in now..until { amount(second) == amount(now) }
  claim range_list(start, until).sum(amount)
    == range_list(start, now).sum(amount) + (until - now) * amount(now)

  range_list_join(start, now, until)
  sum_bounds(range_list(now, until), amount, amount(now), amount(now))
}
