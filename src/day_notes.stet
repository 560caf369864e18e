// Works out what the report says about a day besides its figures: its dawns, its dusks and its
// note.
import time
import ./bill { to_hours }
import ./clocks { ClockTime, Clocks, around_day, seconds_per_day }
import ./fittings { Fittings }
import ./timeline { Timeline }

// If dusk comes close to midnight, a local day can have none, or two. The same goes for dawn.
pub data Sky {
  dawns: List<ClockTime> = [],
  dusks: List<ClockTime> = [],
  is_ever_dark: Bool = false,
}

pub fn sky_on(day: time.DayNumber, clocks: Clocks, is_dark: Timeline<Bool>) -> Sky {
  (start, end) = around_day(day)
  var sky = Sky {}, now = start, was_dark = is_dark.value_at(start)
  while now < end {
    clock = clocks.read(now, end)
    dark = is_dark.run_from(now, clock.until)
    if clock.day == day {
      if dark.value { sky.is_ever_dark = true }
      if dark.value and not was_dark { sky.dusks.push(clock.time) }
      if was_dark and not dark.value { sky.dawns.push(clock.time) }
    }

    was_dark = dark.value
    now = dark.until
  }

  sky
}

// Says what a day's refits did, in the order that they happened, or else if there was no lamp.
pub fn lamp_remarks(day: time.DayNumber, clocks: Clocks, fittings: Fittings) -> List<Text> {
  (start, end) = around_day(day)
  var remarks = List<Text>()
  for refit in fittings.changes_in(start, end) {
    if clocks.read(refit.at, end).day != day { continue }
    had_lamp = fittings.value_at(refit.at - 1) is not none
    remarks.push_unique(refit_remark(had_lamp, refit.value is not none))
  }

  if remarks.is_empty() and not has_lamp_on(day, clocks, fittings) { remarks.push("no lamp") }
  remarks
}

table refit_remark(had_lamp: Bool, has_lamp: Bool) -> Str {
  false | _     => "installed"
  true  | false => "removed"
  true  | true  => "refitted"
}

// Even with no refit, one second can't speak for the day, since the day may be in pieces.
fn has_lamp_on(day: time.DayNumber, clocks: Clocks, fittings: Fittings) -> Bool {
  (start, end) = around_day(day)
  var now = start
  while now < end {
    clock = clocks.read(now, end)
    fitting = fittings.run_from(now, clock.until)
    if clock.day == day and fitting.value is not none { return true }
    now = fitting.until
  }

  false
}

// Says what's unusual about a day. The remarks about the lamp come last.
pub fn note_on(elapsed_seconds: Int, sky: Sky, remarks: [Text] = []) -> Text {
  if elapsed_seconds == 0 { return "the clocks skip this day" }

  var notes = List<Text>()
  if elapsed_seconds != seconds_per_day {
    notes.push("{to_hours(elapsed_seconds).text().without_trailing_zeros()}-hour day")
  }

  remark = sky_remark(not sky.dawns.is_empty(), not sky.dusks.is_empty(), sky.is_ever_dark)
  if remark is some(text) { notes.push(text) }
  notes.extend(remarks)
  notes.join(" and ")
}

table sky_remark(has_dawn: Bool, has_dusk: Bool, is_ever_dark: Bool) -> Str? {
  true  | true  | _     => none
  true  | false | _     => "no dusk"
  false | true  | _     => "no dawn"
  false | false | true  => "dark all day"
  false | false | false => "never dark"
}
