// Reads each file that the options name, in the order that their mistakes are reported.
import cli
import io
import /src/bill { Lamp }
import /src/dimming { Schedule }
import /src/options { Options }
import /src/zone { Zone }
import ./lamps_file { read_lamps }
import ./mistakes { Mistake, in_file }
import ./outages_file { read_outages }
import ./refits_file { read_refits }
import ./rows { as_text }
import ./schedules_file { read_schedules }
import ./zone_file { read_zone }

// What the files say. The lamps have their outages and refits, and are in the order of their file.
pub data Inputs { zone: Zone, schedules: Map<Text, Schedule>, lamps: List<Lamp> }

// Whether `text` is what reading the file gave.
spec fn was_read(file: cli.File, text: Str) -> Bool {
  any io.read(path, _) returned contents { path == file.path() and contents == text.bytes }
}

// Whether each file that was given has been read, and its reader found no mistake.
pub spec fn has_read_every_file(options: Options) -> Bool {
  (any read_zone(text) returned _ { was_read(options.zone, text) })
    and (any read_lamps(text, _) returned _ { was_read(options.lamps, text) })
    and (if options.schedules is some(file) {
      any read_schedules(text) returned _ { was_read(file, text) }
    })
    and (if options.outages is some(file) {
      any read_outages(text, _, _) returned _ { was_read(file, text) }
    })
    and (if options.refits is some(file) {
      any read_refits(text, _, _, _) returned _ { was_read(file, text) }
    })
}

spec fn is_zone_as_read(zone: Zone) -> Bool {
  last read_zone returned found and identical(found, zone)
}

// Whether the lamps are as the last of their own file and these two left them.
spec fn are_lamps_as_read(lamps: Map<Text, Lamp>, outages: cli.File?, refits: cli.File?) -> Bool {
  if refits is not none {
    any read_refits(_, _, _, found) returned _ { identical(lamps, found) }
  } else if outages is not none {
    any read_outages(_, _, found) returned _ { identical(lamps, found) }
  } else {
    last read_lamps returned found and identical(lamps, found)
  }
}

pub fn load_inputs(options: Options) -> Inputs {
  claim if succeeds { has_read_every_file(options) }

  // Each reader gets what the earlier ones read, and the result has what the last one left.
  claim before read_lamps(_, schedules) {
    if options.schedules is none {
      schedules.is_empty()
    } else {
      last read_schedules returned found and identical(found, schedules)
    }
  }

  claim before read_outages(_, zone, lamps) {
    is_zone_as_read(zone) and are_lamps_as_read(lamps, outages: none, refits: none)
  }

  claim before read_refits(_, zone, schedules, lamps) {
    is_zone_as_read(zone)
      and (any read_lamps(_, given) returned _ { identical(given, schedules) })
      and are_lamps_as_read(lamps, options.outages, refits: none)
  }

  claim if succeeds {
    is_zone_as_read(result.zone) and any lamps: Map<Text, Lamp> {
      are_lamps_as_read(lamps, options.outages, options.refits)
        and identical(result.lamps, lamps.values())
    }
  }

  zone = load(options.zone, read_zone)
  schedules = if options.schedules is some(file) {
    load(file, read_schedules)
  } else {
    Map<Text, Schedule>()
  }

  var lamps = load(options.lamps, text => read_lamps(text, schedules))
  if options.outages is some(file) { load(file, text => read_outages(text, zone, edit lamps)) }
  if options.refits is some(file) {
    load(file, text => read_refits(text, zone, schedules, edit lamps))
  }

  Inputs { zone, schedules, lamps: lamps.values() }
}

fn load<T: Owned, E: Shown>(file: cli.File, parse: fn(Str) -> T fails E) -> T {
  bytes = io.read(file.path()) catch e { fail Mistake { message: "{e.unquoted()}" } }
  text = as_text(bytes) catch e { fail in_file(file, "{e}") }
  parse(text) catch e { fail in_file(file, "{e}") }
}
