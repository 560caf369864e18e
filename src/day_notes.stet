// Works out what the report says about a day besides its figures: its dawns, dusks and note.
import time
import ./bill { to_hours }
import ./clocks { ClockTime, Clocks, around_day, seconds_per_day }
import ./fittings { Fittings }
import ./timeline { Timeline }

// If dusk comes close to midnight, a local day can have none, or two. The same goes for dawn.
pub data Sky {
  dawns: List<ClockTime> = [],
  dusks: List<ClockTime> = [],
  is_ever_dark: Bool = false,
}

pub fn sky_on(day: time.DayNumber, clocks: Clocks, darkness: Timeline<Bool>) -> Sky {
  var sky = Sky {}
  each_stretch(day, clocks, darkness, (start, clock, is_dark) => {
    was_dark = darkness.value_at(start - 1)
    if is_dark { sky.is_ever_dark = true }
    if is_dark and not was_dark { sky.dusks.push(clock) }
    if was_dark and not is_dark { sky.dawns.push(clock) }
  })

  sky
}

// Says what a day's refits did, in the order that they happened, or else if there was no lamp.
pub fn lamp_remarks(day: time.DayNumber, clocks: Clocks, fittings: Fittings) -> List<Text> {
  (start, end) = around_day(day)
  var remarks = List<Text>()
  for refit in fittings.changes_in(start, end) {
    if clocks.read(refit.at, end).day != day { continue }
    had_lamp = fittings.value_at(refit.at - 1) is not none
    remarks.push_unique(refit_remark(had_lamp, refit.value is not none))
  }

  if remarks.is_empty() and not has_lamp_on(day, clocks, fittings) { remarks.push("no lamp") }
  remarks
}

table refit_remark(had_lamp: Bool, has_lamp: Bool) -> Str {
  false | _     => "installed"
  true  | false => "removed"
  true  | true  => "refitted"
}

// Even with no refit, one second can't speak for the day, since the day may be in pieces.
fn has_lamp_on(day: time.DayNumber, clocks: Clocks, fittings: Fittings) -> Bool {
  var has_lamp = false
  each_stretch(day, clocks, fittings, (_, _, fitting) => {
    if fitting is not none { has_lamp = true }
  })

  has_lamp
}

// Cuts a local day into stretches in which a timeline keeps one value. `visit` gets each stretch's
// first second, the time on the clock then, and the value.
fn each_stretch<T: Copy + Owned + Equal>(
  day: time.DayNumber,
  clocks: Clocks,
  timeline: Timeline<T>,
  visit: fn(Int, ClockTime, T),
) {
  (start, end) = around_day(day)
  var now = start
  while now < end {
    clock = clocks.read(now, end)
    if clock.day == day {
      run = timeline.run_from(now, clock.until)
      visit(now, clock.time, run.value)
      now = run.until
    } else {
      now = clock.until
    }
  }
}

// Says what's unusual about a day. The remarks about the lamp come last.
pub fn note_on(elapsed_seconds: Int, sky: Sky, remarks: [Text]) -> Text {
  if elapsed_seconds == 0 { return "the clocks skip this day" }

  var notes = List<Text>()
  if elapsed_seconds != seconds_per_day {
    notes.push("{to_hours(elapsed_seconds).text().without_trailing_zeros()}-hour day")
  }

  remark = sky_remark(not sky.dawns.is_empty(), not sky.dusks.is_empty(), sky.is_ever_dark)
  if remark is some(text) { notes.push(text) }
  notes.extend(remarks)
  notes.join(" and ")
}

table sky_remark(has_dawn: Bool, has_dusk: Bool, is_ever_dark: Bool) -> Str? {
  true  | true  | _     => none
  true  | false | _     => "no dusk"
  false | true  | _     => "no dawn"
  false | false | true  => "dark all day"
  false | false | false => "never dark"
}
