// Helpers that several modules' tests share.
import time
import ./clocks { Clocks }
import ./dimming { Schedule }
import ./fittings { Fitting, Fittings, Watts }
import ./timeline { Timeline }

pub const hour = 3600

// Takes a time such as 2026-03-29T01:00, in UTC.
pub fn utc(text: Str) -> Int {
  (time.parse("{text}:00Z") else panic("that's not a time")).seconds()
}

pub fn day(text: Str) -> Int {
  (time.Date.parse(text) else panic("that's not a date")).day_number()
}

pub fn london() -> Clocks {
  var offsets = Timeline<clocks.Offset>.constant(0)
  offsets.set_from(utc("2026-03-29T01:00"), hour)
  offsets.set_from(utc("2026-10-25T01:00"), 0)
  Clocks { offsets }
}

pub fn undimmed(watts: Watts) -> Fitting { Fitting { watts, schedule: Schedule.undimmed() } }

// A lamp that's never dimmed or refitted.
pub fn steady(watts: Watts) -> Fittings { Fittings.constant(undimmed(watts)) }
