// The command. It reads and checks every file before it prints anything. It exits with 2 for a
// mistake in the options or the files, and with 3 if the output couldn't be written.
import cli
import io
import system
import time
import ./bill { Decimals, Period }
import ./dimming { Schedule }
import ./fittings
import ./inputs/checks
import ./inputs/lamps_file { read_lamps }
import ./inputs/open_outages { none_is_open_and_ended }
import ./inputs/outages_file { read_outages }
import ./inputs/refits_file { read_refits }
import ./inputs/rows { as_text }
import ./inputs/schedules_file { read_schedules }
import ./inputs/zone_file { read_zone, zone_file_covers }
import ./report
import ./sun { Depression }

// Prints each streetlamp's estimated burn hours and kWh for each local day, as CSV.
data Options {
  lamps: cli.File,         // CSV of lamp,latitude,longitude,watts,schedule
  zone: cli.File,          // CSV of from,offset: its dates, the UTC offset and its changes
  schedules: cli.File?,    // CSV of schedule,from,to,percent
  outages: cli.File?,      // CSV of lamp,start,end
  refits: cli.File?,       // CSV of lamp,at,watts,schedule
  from: time.Date,         // the first day, as YYYY-MM-DD
  to: time.Date,           // the last day, which is included
  angle: Depression,       // how far below the horizon the sun is at dusk and dawn, such as 6
  decimals: Decimals = 6,  // how many decimals the kWh have, from 0 to 6
} where from <= to, "--to is before --from"

Options is cli.Cli {
  from as "--from DATE", to as "--to DATE", angle as "--angle DEGREES", decimals as "--decimals N"
}

// Each way that a run can fail holds the message for the user.
type Failure = bad_input(Text) | write_failed(Text)

fn load<T: Owned, E: Shown>(file: cli.File, parse: fn(Str) -> T fails E) -> T {
  bytes = io.read(file.path()) catch e { fail Failure.bad_input("{e.unquoted()}") }
  text = as_text(bytes) catch e { fail Failure.bad_input("{file.text()}: {e}") }
  parse(text) catch e { fail Failure.bad_input("{file.text()}: {e}") }
}

// Whether `text` is what reading the file gave.
spec fn was_read(file: cli.File, text: Str) -> Bool {
  any io.read(path, _) returned contents { path == file.path() and contents == text.bytes }
}

fn run(options: Options) {
  // Nothing is printed until each file that was given has been read and has no mistake.
  claim never uses Stdout except [io.with_stdout]
  claim before io.with_stdout(_) {
    (any read_zone(text) returned _ { was_read(options.zone, text) })
      and (any read_lamps(text, _) returned _ { was_read(options.lamps, text) })
      and (if options.schedules is some(file) {
        any read_schedules(text) returned _ { was_read(file, text) }
      })
      and (if options.outages is some(file) {
        any read_outages(text, _, _) returned _ { was_read(file, text) }
      })
      and (if options.refits is some(file) {
        any read_refits(text, _, _, _) returned _ { was_read(file, text) }
      })
  }

  // Each step gets what the earlier ones read.
  claim before read_lamps(_, schedules) {
    if options.schedules is none {
      schedules.is_empty()
    } else {
      last read_schedules returned found and identical(found, schedules)
    }
  }

  claim before read_outages(_, zone, lamps) {
    (last read_zone returned found_zone and identical(found_zone, zone))
      and (last read_lamps returned found and identical(found, lamps))
  }

  claim before read_refits(_, zone, schedules, lamps) {
    (last read_zone returned found_zone and identical(found_zone, zone))
      and (any read_lamps(_, given) returned _ { identical(given, schedules) })
      and if options.outages is none {
        last read_lamps returned found and identical(lamps, found)
      } else {
        any read_outages(_, _, found) returned _ { identical(lamps, found) }
      }
  }

  claim before report.write(lamps, clocks, angle, period, decimals, _) {
    (last read_zone returned zone and zone.clocks == clocks)
      and identical(angle, options.angle)
      and period.first == options.from.day_number()
      and period.last == options.to.day_number()
      and decimals == options.decimals
      and if options.refits is not none {
        any read_refits(_, _, _, found) returned _ { identical(lamps, found.values()) }
      } else if options.outages is none {
        last read_lamps returned found and identical(lamps, found.values())
      } else {
        any read_outages(_, _, found) returned _ { identical(lamps, found.values()) }
      }
  }

  // No day is billed unless the zone file covers it.
  claim before report.write(_, _, _, period, _, _) {
    every day in period.first..=period.last { zone_file_covers(day) }
  }

  // No lamp is left out for good by an outage that's also listed as ended.
  claim before report.write(lamps, _, _, _, _, _) {
    every lamp in lamps { none_is_open_and_ended(lamp.outages) }
  }

  // No dimming window is lost under a name that no lamp ever has.
  claim before io.with_stdout(_) { checks.uses_every_window() }

  claim if succeeds { report.write returned _ and report.write.calls.size == 1 }
  claim if succeeds { io.with_stdout returned _ }

  zone = load(options.zone, read_zone)
  schedules = if options.schedules is some(file) {
    load(file, read_schedules)
  } else {
    Map<Text, Schedule>()
  }

  var by_name = load(options.lamps, text => read_lamps(text, schedules))
  if options.outages is some(file) { load(file, text => read_outages(text, zone, edit by_name)) }

  if options.refits is some(file) {
    load(file, text => read_refits(text, zone, schedules, edit by_name))
  }

  lamps = by_name.values()
  period = Period { first: options.from.day_number(), last: options.to.day_number() }
  if not bill.can_count(lamps, period) {
    others = if options.refits is some(file) { ", with those in {file.text()}" } else { "" }
    too_many = "the watts add up to more than can be counted{others}"
    fail Failure.bad_input("{options.lamps.text()}: {too_many}")
  }

  if zone.dates is some(dates) and not checks.covers(dates, period) {
    covered = "from {dates.opening} until just before {dates.closing}"
    fail Failure.bad_input("{options.zone.text()}: the file only covers the days {covered}")
  }

  if options.schedules is some(file) and checks.first_unused(schedules, lamps) is some(name) {
    fail Failure.bad_input("{file.text()}: no lamp uses the schedule \"{name}\"")
  }

  prove every lamp in lamps {
    every name: Text {
      if fittings.ever_has_schedule(lamp.fittings, name) { checks.is_named_by_a_row(name) }
    }
  }

  prove every name, _ in schedules { checks.is_named_by_a_row(name) }
  io.with_stdout(add => {
    report.write(lamps, zone.clocks, options.angle, period, options.decimals, add)
  }) catch e {
    fail Failure.write_failed("the output is incomplete: {e.text()}")
  }
}

// Prints the message on standard error, with any control characters escaped, and returns the code.
fn report_error(exit_code: u8, message: Str) -> u8 {
  io.report(exit_code, "lamp-hours: {system.unquoted_line(message)}")
}

fn main() -> u8 {
  claim never uses Stdout except [run, cli.read, cli.report]
  claim if run failed _ { result != 0 }

  // Success means a whole report, unless cli says otherwise, as it does for --help.
  claim if result == 0 { run returned _ or cli.report returned 0 }

  // A second --outages mustn't quietly take the place of the first.
  options = cli.read<Options>("lamp-hours", reject_repeats: true) catch e { return cli.report(e) }
  run(options) catch failure {
    return match failure {
      :bad_input(message) => report_error(2, message)
      :write_failed(message) => report_error(3, message)
    }
  }

  0
}
