// Reads the file for --refits.
import csv
import /src/bill { Lamp }
import /src/clocks { Clocks }
import /src/dimming { Schedule }
import /src/fittings { Fitting, Fittings }
import /src/timeline { Change }
import /src/written_time { falls_in, has_fraction }
import /src/zone { Zone }
import ./cells { fitting_of, is_written_as, read_time, read_watts }
import ./mistakes { BadRow, misread, unlisted }
import ./rows { decode_row, each_row, has_decoded, rows_in }

pub data RefitRow { lamp: Text, at: Text, watts: Text, schedule: Text }
RefitRow is csv.Csv

spec fn RefitRow.stands_for(
  self,
  change: Change<Fitting?>,
  clocks: Clocks,
  schedules: Map<Text, Schedule>,
) -> Bool {
  falls_in(@at, clocks, change.at)
    and not has_fraction(@at)
    and is_written_as(change.value, @watts, @schedule, schedules)
}

data Refit { lamp: Text, change: Change<Fitting?>, line: Int }

// Gives each lamp its refits.
pub fn read_refits(
  text: Str,
  zone: Zone,
  schedules: Map<Text, Schedule>,
  edit lamps: Map<Text, Lamp>,
) {
  claim if succeeds { has_decoded<RefitRow>(rows_in(text)) }
  claim if succeeds {
    every decode_row<RefitRow> returned row {
      lamps.get(row.lamp) is some(lamp)
        and any change in lamp.fittings.changes { row.stands_for(change, zone.clocks, schedules) }
    }
  }

  // A lamp only gains the refits whose rows name it, and nothing else about it changes.
  claim if succeeds {
    every name, lamp in lamps {
      (old lamps).get(name) is some(was)
        and identical(lamp, Lamp { ..was, fittings: lamp.fittings })
        and lamp.fittings.first == was.fittings.first
        and every change in lamp.fittings.changes {
          was.fittings.changes.has(change) or any decode_row<RefitRow> returned row {
            row.lamp == name and row.stands_for(change, zone.clocks, schedules)
          }
        }
    }
  }

  claim lamps.keys() == (old lamps).keys()

  // Whether there's a lamp to remove may depend on a later row, so all the rows are read first. The
  // sort is stable, so of two refits at one moment, it's the lower row that's refused.
  refits = read_refit_rows(text, zone, schedules, lamps)
  add_refits(edit lamps, refits.sorted_by(refit => refit.change.at))
}

fn read_refit_rows(
  text: Str,
  zone: Zone,
  schedules: Map<Text, Schedule>,
  lamps: Map<Text, Lamp>,
) -> List<Refit> {
  claim if succeeds {
    every decode_row<RefitRow> returned row {
      any refit in result {
        row.lamp == refit.lamp and row.stands_for(refit.change, zone.clocks, schedules)
      }
    }
  }

  claim if succeeds {
    every refit in result {
      any decode_row<RefitRow> returned row {
        row.lamp == refit.lamp and row.stands_for(refit.change, zone.clocks, schedules)
      }
    }
  }

  var refits = List<Refit>()
  each_row<RefitRow>(text, (row, line) => {
    if not lamps.has(row.lamp) { fail unlisted(row.lamp) }
    change = read_refit(row, zone, schedules)
    refits.push(Refit { lamp: row.lamp, change, line })
  })

  refits
}

fn read_refit(row: RefitRow, zone: Zone, schedules: Map<Text, Schedule>) -> Change<Fitting?> {
  claim if succeeds { row.stands_for(result, zone.clocks, schedules) }

  (at, fraction) = read_time("at", row.at, zone)
  if not fraction.is_empty() { fail misread("at", row.at, "a whole second") }
  Change { at, value: fitting_of(read_watts(row.watts), row.schedule, schedules) }
}

// The refits have to be in order of time.
fn add_refits(edit lamps: Map<Text, Lamp>, refits: [Refit]) {
  claim if succeeds { has_gained(lamps, old lamps, refits) }
  claim lamps.keys() == (old lamps).keys()

  for done, refit in refits {
    invariant has_gained(lamps, old lamps, refits[..done])

    add_refit(edit lamps[refit.lamp].fittings, refit.change) catch bad {
      fail bad.on_line(refit.line)
    }
  }
}

// Whether each lamp is as it was, but for having its own refits from among these.
spec fn has_gained(lamps: Map<Text, Lamp>, before: Map<Text, Lamp>, refits: [Refit]) -> Bool {
  (every refit in refits {
    lamps.get(refit.lamp) is some(lamp) and lamp.fittings.changes.has(refit.change)
  })
    and every name, lamp in lamps {
      before.get(name) is some(was)
        and identical(lamp, Lamp { ..was, fittings: lamp.fittings })
        and lamp.fittings.first == was.fittings.first
        and every change in lamp.fittings.changes {
          was.fittings.changes.has(change)
            or any refit in refits { refit.lamp == name and refit.change == change }
        }
    }
}

fn add_refit(edit fittings: Fittings, change: Change<Fitting?>) {
  claim if succeeds {
    fittings.changes == old fittings.changes + [change] and fittings.first == old fittings.first
  }

  claim fails
    == ((any earlier in old fittings.changes { earlier.at >= change.at })
      or (change.value is none and (old fittings).at(change.at) is none))

  if fittings.changes.last() is some(latest) and latest.at >= change.at {
    fail BadRow { message: "the lamp has another refit at the same moment" }
  }

  if change.value is none and fittings.value_at(change.at) is none {
    fail BadRow { message: "there's already no lamp at that moment" }
  }

  fittings.set_from(change.at, change.value)
}
