// Reads the clerk's CSV files.
import csv
import ./bill { Lamp, Period }
import ./clocks { Clocks }
import ./dimming { Schedule }
import ./fittings { Fitting, Fittings, ever_has_schedule, schedule_names }
import ./inputs/cells { fitting_of, is_written_as, read_time, read_watts }
import ./inputs/lamps_file { LampRow }
import ./inputs/mistakes { BadRow, misread, unlisted }
import ./inputs/rows { decode_row, each_row, has_decoded, rows_in }
import ./inputs/schedules_file { WindowRow }
import ./outages { Outage, agree_on_repairs }
import ./timeline { Change }
import ./written_time { falls_in, has_fraction }
import ./zone { Dates, Zone }

pub fn covers(dates: Dates, period: Period) -> Bool {
  dates.opening.day_number() <= period.first and period.last < dates.closing.day_number()
}

// Returns the name of the first schedule that no lamp ever uses, which is most likely mistyped.
pub fn first_unused(schedules: Map<Text, Schedule>, lamps: [Lamp]) -> Text? {
  claim (result is none) == every name, _ in schedules {
    any lamp in lamps { ever_has_schedule(lamp.fittings, name) }
  }

  used = Set.of(lamps.flat_map(lamp => schedule_names(lamp.fittings)))
  schedules.keys().first_where(name => not used.has(name))
}

// Whether each window that was read is under a schedule that the row of some lamp or refit names.
pub spec fn uses_every_window() -> Bool {
  every decode_row<WindowRow> returned window { is_named_by_a_row(window.schedule) }
}

pub spec fn is_named_by_a_row(schedule: Text) -> Bool {
  (any decode_row<LampRow> returned lamp { lamp.schedule == schedule })
    or (any decode_row<RefitRow> returned refit { refit.schedule == schedule })
}

data OutageRow { lamp: Text, start: Text, end: Text }
OutageRow is csv.Csv

// Whether an outage is just the seconds that had no power for any part of them, by this row.
spec fn OutageRow.stands_for(self, outage: Outage, clocks: Clocks) -> Bool {
  falls_in(@start, clocks, outage.start)
    and if @end.is_empty() {
      outage.end == Int.max_value()
    } else {
      falls_in(@end, clocks, if has_fraction(@end) { outage.end - 1 } else { outage.end })
    }
}

// Gives each lamp its outages.
pub fn read_outages(text: Str, zone: Zone, edit lamps: Map<Text, Lamp>) {
  claim if succeeds { has_decoded<OutageRow>(rows_in(text)) }
  claim if succeeds {
    every decode_row<OutageRow> returned row {
      lamps.get(row.lamp) is some(lamp)
        and any outage in lamp.outages { row.stands_for(outage, zone.clocks) }
    }
  }

  claim every name, lamp in lamps {
    (old lamps).get(name) is some(was)
      and identical(lamp, Lamp { ..was, outages: lamp.outages })
      and every outage in lamp.outages {
        was.outages.has(outage) or any decode_row<OutageRow> returned row {
          row.lamp == name and row.stands_for(outage, zone.clocks)
        }
      }
  }

  claim if succeeds {
    every name, lamp in lamps {
      if (old lamps).get(name) is some(was) and was.outages.is_empty() {
        agree_on_repairs(lamp.outages)
      }
    }
  }

  claim lamps.keys() == (old lamps).keys()

  var open_lines = Map<Text, Map<Int, Int>>()
  each_row<OutageRow>(text, (row, line) => {
    invariant every name, listed in lamps {
      if (old lamps).get(name) is some(was) and was.outages.is_empty() {
        every outage in listed.outages {
          if outage.is_open() { has_line(open_lines, name, outage.start) }
        }
      }
    }

    edit lamp = lamps.get(row.lamp) else fail unlisted(row.lamp)
    outage = read_outage(row, zone)
    lamp.outages.push(outage)
    if outage.is_open() {
      edit by_start = open_lines.get_or_insert(row.lamp, Map())
      if not by_start.has(outage.start) { by_start[outage.start] = line }
    }
  })

  if first_left_open(lamps, open_lines) is some(line) {
    reason = "the outage has no end, but another row with the same start has one"
    fail BadRow { message: "{reason} (remove this row if the lamp was repaired)" }.on_line(line)
  }
}

spec fn has_line(open_lines: Map<Text, Map<Int, Int>>, lamp: Text, start: Int) -> Bool {
  open_lines.get(lamp) is some(by_start) and by_start.has(start)
}

// Returns the first line with an open outage that its lamp also has with an end. `open_lines` has
// the first line of each open outage, by its lamp and its start.
fn first_left_open(lamps: Map<Text, Lamp>, open_lines: Map<Text, Map<Int, Int>>) -> Int? {
  claim if result is none {
    every name, lamp in lamps {
      every outage in lamp.outages {
        if has_line(open_lines, name, outage.start) { outage.is_open() }
      }
    }
  }

  var lines = List<Int>()
  for name, by_start in open_lines {
    invariant if lines.is_empty() {
      every other, lamp in lamps {
        every outage in lamp.outages {
          if not _rest.has(other) and has_line(open_lines, other, outage.start) { outage.is_open() }
        }
      }
    }

    for at, outage in lamps[name].outages {
      invariant if lines.is_empty() {
        every seen in lamps[name].outages[..at] { seen.is_open() or not by_start.has(seen.start) }
      }

      if not outage.is_open() and by_start.get(outage.start) is some(line) { lines.push(line) }
    }
  }

  lines.min()
}

// A second that had no power for any part of it is out. With no end, the lamp is still out.
fn read_outage(row: OutageRow, zone: Zone) -> Outage {
  claim if succeeds { row.stands_for(result, zone.clocks) }
  claim every start: Int {
    every end: Int {
      if falls_in(row.start, zone.clocks, start)
          and (row.end.is_empty() or (falls_in(row.end, zone.clocks, end) and start < end)) {
        succeeds
      }
    }
  }

  claim every start: Int {
    every end: Int {
      if falls_in(row.start, zone.clocks, start)
          and falls_in(row.end, zone.clocks, end)
          and end < start {
        fails
      }
    }
  }

  (start, start_fraction) = read_time("start", row.start, zone)
  if row.end.is_empty() { return Outage { start, end: Int.max_value() } }

  (end, end_fraction) = read_time("end", row.end, zone)
  if end < start or (end == start and end_fraction < start_fraction) {
    fail BadRow { message: "the outage ends before it starts" }
  }

  Outage { start, end: if end_fraction.is_empty() { end } else { end + 1 } }
}

data RefitRow { lamp: Text, at: Text, watts: Text, schedule: Text }
RefitRow is csv.Csv

spec fn RefitRow.stands_for(
  self,
  change: Change<Fitting?>,
  clocks: Clocks,
  schedules: Map<Text, Schedule>,
) -> Bool {
  falls_in(@at, clocks, change.at)
    and not has_fraction(@at)
    and is_written_as(change.value, @watts, @schedule, schedules)
}

data Refit { lamp: Text, change: Change<Fitting?>, line: Int }

// Gives each lamp its refits.
pub fn read_refits(
  text: Str,
  zone: Zone,
  schedules: Map<Text, Schedule>,
  edit lamps: Map<Text, Lamp>,
) {
  claim if succeeds { has_decoded<RefitRow>(rows_in(text)) }
  claim if succeeds {
    every decode_row<RefitRow> returned row {
      lamps.get(row.lamp) is some(lamp)
        and any change in lamp.fittings.changes { row.stands_for(change, zone.clocks, schedules) }
    }
  }

  // A lamp only gains the refits whose rows name it, and nothing else about it changes.
  claim if succeeds {
    every name, lamp in lamps {
      (old lamps).get(name) is some(was)
        and identical(lamp, Lamp { ..was, fittings: lamp.fittings })
        and lamp.fittings.first == was.fittings.first
        and every change in lamp.fittings.changes {
          was.fittings.changes.has(change) or any decode_row<RefitRow> returned row {
            row.lamp == name and row.stands_for(change, zone.clocks, schedules)
          }
        }
    }
  }

  claim lamps.keys() == (old lamps).keys()

  // Whether there's a lamp to remove may depend on a later row, so all the rows are read first. The
  // sort is stable, so of two refits at one moment, it's the lower row that's refused.
  refits = read_refit_rows(text, zone, schedules, lamps)
  add_refits(edit lamps, refits.sorted_by(refit => refit.change.at))
}

fn read_refit_rows(
  text: Str,
  zone: Zone,
  schedules: Map<Text, Schedule>,
  lamps: Map<Text, Lamp>,
) -> List<Refit> {
  claim if succeeds {
    every decode_row<RefitRow> returned row {
      any refit in result {
        row.lamp == refit.lamp and row.stands_for(refit.change, zone.clocks, schedules)
      }
    }
  }

  claim if succeeds {
    every refit in result {
      any decode_row<RefitRow> returned row {
        row.lamp == refit.lamp and row.stands_for(refit.change, zone.clocks, schedules)
      }
    }
  }

  var refits = List<Refit>()
  each_row<RefitRow>(text, (row, line) => {
    if not lamps.has(row.lamp) { fail unlisted(row.lamp) }
    change = read_refit(row, zone, schedules)
    refits.push(Refit { lamp: row.lamp, change, line })
  })

  refits
}

fn read_refit(row: RefitRow, zone: Zone, schedules: Map<Text, Schedule>) -> Change<Fitting?> {
  claim if succeeds { row.stands_for(result, zone.clocks, schedules) }

  (at, fraction) = read_time("at", row.at, zone)
  if not fraction.is_empty() { fail misread("at", row.at, "a whole second") }
  Change { at, value: fitting_of(read_watts(row.watts), row.schedule, schedules) }
}

// The refits have to be in order of time.
fn add_refits(edit lamps: Map<Text, Lamp>, refits: [Refit]) {
  claim if succeeds { has_gained(lamps, old lamps, refits) }
  claim lamps.keys() == (old lamps).keys()

  for done, refit in refits {
    invariant has_gained(lamps, old lamps, refits[..done])

    add_refit(edit lamps[refit.lamp].fittings, refit.change) catch bad {
      fail bad.on_line(refit.line)
    }
  }
}

// Whether each lamp is as it was, but for having its own refits from among these.
spec fn has_gained(lamps: Map<Text, Lamp>, before: Map<Text, Lamp>, refits: [Refit]) -> Bool {
  (every refit in refits {
    lamps.get(refit.lamp) is some(lamp) and lamp.fittings.changes.has(refit.change)
  })
    and every name, lamp in lamps {
      before.get(name) is some(was)
        and identical(lamp, Lamp { ..was, fittings: lamp.fittings })
        and lamp.fittings.first == was.fittings.first
        and every change in lamp.fittings.changes {
          was.fittings.changes.has(change)
            or any refit in refits { refit.lamp == name and refit.change == change }
        }
    }
}

fn add_refit(edit fittings: Fittings, change: Change<Fitting?>) {
  claim if succeeds {
    fittings.changes == old fittings.changes + [change] and fittings.first == old fittings.first
  }

  claim fails
    == ((any earlier in old fittings.changes { earlier.at >= change.at })
      or (change.value is none and (old fittings).at(change.at) is none))

  if fittings.changes.last() is some(latest) and latest.at >= change.at {
    fail BadRow { message: "the lamp has another refit at the same moment" }
  }

  if change.value is none and fittings.value_at(change.at) is none {
    fail BadRow { message: "there's already no lamp at that moment" }
  }

  fittings.set_from(change.at, change.value)
}
