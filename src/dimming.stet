// A dimming schedule: the share of its power that a lamp draws at each time on the local clock.
import ./clocks { ClockTime, seconds_per_day }
import ./timeline { Timeline }

pub type Percent = Int where 0 <= it <= 100

// A part of each day, which runs past midnight if `to` is before `from`. `to` may be 24:00.
pub data Window { from: ClockTime, to: Int, percent: Percent }
  where 0 <= to <= seconds_per_day and from != to

pub fn Window.covers(self, time: Int) -> Bool {
  // The other claims rely on this function, so here it is another way: the window opened less than
  // its length ago.
  claim if 0 <= time < seconds_per_day {
    result
      == ((time - @from).floor_mod(seconds_per_day)
        < (@to - @from - 1).floor_mod(seconds_per_day) + 1)
  }

  if @from < @to { @from <= time < @to } else { time >= @from or time < @to }
}

pub type Schedule { pub readonly windows: List<Window> }
  // No time of day has two levels.
  claim every j in 0..@windows.size {
    every i in 0..j {
      every time in 0..seconds_per_day {
        not (@windows[i].covers(time) and @windows[j].covers(time))
      }
    }
  }

pub fn Schedule.undimmed() -> Schedule {
  claim result.windows.is_empty()

  Schedule { windows: [] }
}

// Returns false, and changes nothing, if the window overlaps one that's already there.
pub fn Schedule.add(edit self, window: Window) -> Bool {
  claim @windows == if result { old @windows + [window] } else { old @windows }
  claim result or any other in @windows { other.covers(window.from) or window.covers(other.from) }

  if @windows.any(other => other.covers(window.from) or window.covers(other.from)) { return false }
  @windows.push(window)
  true
}

// A time inside a window has that window's level, and any other has full power.
pub spec fn Schedule.calls_for(self, time: Int, percent: Int) -> Bool {
  (every window in @windows {
    if window.covers(time) { percent == window.percent }
  }) and (percent == 100 or any window in @windows { window.covers(time) })
}

// Returns the level at each time on the clock.
pub fn Schedule.levels(self) -> Timeline<Percent> {
  claim every time in 0..seconds_per_day { @calls_for(time, result.at(time)) }

  var levels = Timeline<Percent>.constant(100), now = 0
  while now < seconds_per_day {
    levels.set_from(now, @windows.first_where(window => window.covers(now))?.percent else 100)
    now = next_edge(@windows, now)
  }

  levels
}

// Returns the next time at which a window opens or closes, or else the end of the day.
fn next_edge(windows: [Window], now: ClockTime) -> Int {
  claim now < result <= seconds_per_day
  claim every window in windows {
    every time in now..result { window.covers(time) == window.covers(now) }
  }

  var next = seconds_per_day
  for window in windows {
    if window.from > now { next = min(next, window.from) }
    if window.to > now { next = min(next, window.to) }
  }

  next
}
