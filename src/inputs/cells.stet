// Reads the cells that several files have: a time, and a lamp's watts and schedule.
import /src/dimming { Schedule }
import /src/fittings { Fitting, Power, Watts }
import /src/written_time { Stamp, falls_in, has_fraction }
import /src/zone { Zone }
import ./mistakes { BadRow, misread }

// Returns the second that a time falls in, and its fraction of that second.
pub fn read_time(column: Str, cell: Str, zone: Zone) -> (Int, Text) {
  claim if succeeds {
    falls_in(cell, zone.clocks, result.0) and result.1.is_empty() == not has_fraction(cell)
  }

  claim if fails {
    every second: Int { not falls_in(cell, zone.clocks, second) }
  }

  stamp = Stamp.parse(cell) else fail misread(column, cell, "like 2026-03-29T22:30")
  if not stamp.suits(zone) {
    reason = "a cell holds one time, and the zone has no such offset"
    fail BadRow { message: "{column}: {cell} can't be read, since {reason}" }
  }

  second = stamp.second(zone.clocks) catch unclear {
    fail BadRow { message: "{column}: {cell} {unclear.message}" }
  }

  (second, stamp.fraction)
}

// Whether a row's watts and schedule stand for this fitting, or for there being no lamp.
pub spec fn is_written_as(
  fitting: Fitting?,
  watts: Str,
  schedule: Str,
  schedules: Map<Text, Schedule>,
) -> Bool {
  some(fitted) = fitting else return watts == "none" and schedule.is_empty()
  Power.read(watts) == fitted.watts
    and fitted.schedule_name == schedule
    and if schedule.is_empty() {
      fitted.schedule.windows.is_empty()
    } else {
      schedules.get(schedule) == fitted.schedule
    }
}

// Returns none if there's no lamp. A number is read just as the csv module would read it.
pub fn read_watts(cell: Str) -> Watts? {
  if cell == "none" { return none }

  expected = "must be a number with at most 3 decimal places"
  if cell.is_empty() { fail BadRow { message: "watts: is empty, but {expected}" } }

  // A spreadsheet writes 1.5E+03 for a number whose other digits it has dropped.
  is_scaled_up = cell.lower_ascii().cut('e').1 is some(power) and not power.starts_with("-")
  if is_scaled_up or Power.read(cell) is not some(number) {
    fail BadRow { message: "watts: {expected}" }
  }

  some(Watts.of(number) else fail BadRow { message: "watts: can't be negative" })
}

pub fn fitting_of(watts: Watts?, schedule_name: Str, schedules: Map<Text, Schedule>) -> Fitting? {
  if watts is none and not schedule_name.is_empty() {
    fail misread("schedule", schedule_name, "empty when the watts are none")
  }

  Fitting { watts: try watts, schedule: find_schedule(schedules, schedule_name), schedule_name }
}

fn find_schedule(schedules: Map<Text, Schedule>, name: Str) -> Schedule {
  if name.is_empty() { return Schedule.undimmed() }
  schedules.get(name) else fail BadRow { message: "--schedules has no schedule \"{name}\"" }
}
