// Checks the files against each other and the period, once each is right by itself.
import /src/bill { Lamp, Period, can_count }
import /src/dimming { Schedule }
import /src/fittings { ever_has_schedule, schedule_names }
import /src/options { Options }
import /src/zone { Dates }
import ./lamps_file { LampRow }
import ./loading { Inputs }
import ./mistakes { in_file }
import ./refits_file { RefitRow }
import ./rows { decode_row }
import ./schedules_file { WindowRow }

pub fn check_inputs(inputs: Inputs, options: Options) {
  if not can_count(inputs.lamps, options.period()) {
    others = if options.refits is some(file) { ", with those in {file.text()}" } else { "" }
    fail in_file(options.lamps, "the watts add up to more than can be counted{others}")
  }

  if inputs.zone.dates is some(dates) and not covers(dates, options.period()) {
    covered = "from {dates.opening} until just before {dates.closing}"
    fail in_file(options.zone, "the file only covers the days {covered}")
  }

  if options.schedules is some(file)
      and first_unused(inputs.schedules, inputs.lamps) is some(name) {
    fail in_file(file, "no lamp uses the schedule \"{name}\"")
  }
}

fn covers(dates: Dates, period: Period) -> Bool {
  dates.opening.day_number() <= period.first and period.last < dates.closing.day_number()
}

// Returns the name of the first schedule that no lamp ever uses, which is most likely mistyped.
fn first_unused(schedules: Map<Text, Schedule>, lamps: [Lamp]) -> Text? {
  claim (result is none) == every name, _ in schedules {
    any lamp in lamps { ever_has_schedule(lamp.fittings, name) }
  }

  used = Set.of(lamps.flat_map(lamp => schedule_names(lamp.fittings)))
  schedules.keys().first_where(name => not used.has(name))
}

// Whether each window that was read is under a schedule that the row of some lamp or refit names.
pub spec fn uses_every_window() -> Bool {
  every decode_row<WindowRow> returned window { is_named_by_a_row(window.schedule) }
}

pub spec fn is_named_by_a_row(schedule: Text) -> Bool {
  (any decode_row<LampRow> returned lamp { lamp.schedule == schedule })
    or (any decode_row<RefitRow> returned refit { refit.schedule == schedule })
}
