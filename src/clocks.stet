// What the town's clocks show at each second. A second is counted from 1970 in UTC, and a day is a
// local calendar day, counted from 1 January 1970.
import ./timeline { Timeline }

pub const seconds_per_day = 86_400

// How many seconds the clocks are ahead of UTC.
pub type Offset = Int where -seconds_per_day < it < seconds_per_day

// The time on a clock, in seconds after midnight.
pub type ClockTime = Int where 0 <= it < seconds_per_day

pub data Clocks { offsets: Timeline<Offset> }

pub spec fn Clocks.day_at(self, second: Int) -> Int {
  (second + @offsets.at(second)).floor_div(seconds_per_day)
}

pub spec fn Clocks.time_at(self, second: Int) -> Int {
  (second + @offsets.at(second)).floor_mod(seconds_per_day)
}

// Whether the clocks ever have this offset.
pub spec fn Clocks.has_offset(self, offset: Int) -> Bool {
  @offsets.first == offset or any change in @offsets.changes { change.value == offset }
}

// What the clocks show. They then tick evenly, on the same day, up to the second `until`.
pub data Reading { day: Int, time: ClockTime, until: Int }

// Reads the clocks at `start`, looking no further than `limit`.
pub fn Clocks.read(self, start: Int, limit: Int) -> Reading {
  require start < limit
  claim start < result.until <= limit
  claim every second in start..result.until {
    @day_at(second) == result.day and @time_at(second) == result.time + (second - start)
  }

  offset = @offsets.run_from(start, limit)
  local = start + offset.value
  time = local.floor_mod(seconds_per_day)
  midnight = start + (seconds_per_day - time)
  Reading { day: local.floor_div(seconds_per_day), time, until: min(offset.until, midnight) }
}

// Returns the start and the end of a stretch that has every second of a day in it, whatever the
// offsets are. The day itself may be in pieces, if the clocks go back across midnight.
pub fn around_day(day: Int) -> (Int, Int) {
  claim every clocks: Clocks {
    every second: Int {
      if clocks.day_at(second) == day { result.0 <= second < result.1 }
    }
  }

  ((day - 1) * seconds_per_day, (day + 2) * seconds_per_day)
}

// Returns each second at which the clocks show this day and time. There's none if they skip it, and
// more than one if they repeat it.
pub fn Clocks.seconds_showing(self, day: Int, time: ClockTime) -> List<Int> {
  claim every second: Int {
    result.has(second) == (@day_at(second) == day and @time_at(second) == time)
  }

  claim every j in 0..result.size {
    every i in 0..j { result[i] < result[j] }
  }

  (start, end) = around_day(day)
  var found = List<Int>(), now = start
  while now < end {
    invariant every second: Int {
      found.has(second) == (second < now and @day_at(second) == day and @time_at(second) == time)
    }

    reading = @read(now, end)
    second = now + (time - reading.time)
    if reading.day == day and now <= second < reading.until { found.push(second) }
    now = reading.until
  }

  found
}
