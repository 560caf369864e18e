// The command. It reads and checks every file before it prints anything. It exits with 2 for a
// mistake in the options or the files, and with 3 if the output couldn't be written.
import cli
import io
import system
import ./fittings
import ./inputs/checks { check_inputs, is_named_by_a_row, uses_every_window }
import ./inputs/loading { has_read_every_file, load_inputs }
import ./inputs/mistakes { Mistake }
import ./inputs/open_outages { none_is_open_and_ended }
import ./inputs/zone_file { zone_file_covers }
import ./options { Options }
import ./report

data LostOutput { message: Text }

fn run(options: Options) {
  // Nothing is printed until each file that was given has been read and has no mistake.
  claim never uses Stdout except [io.with_stdout]
  claim before io.with_stdout(_) { has_read_every_file(options) }

  // The report is of what those files say, for the options that were given.
  claim before load_inputs(given) { identical(given, options) }
  claim before report.write(lamps, clocks, angle, period, decimals, _) {
    (last load_inputs returned inputs
        and identical(lamps, inputs.lamps)
        and clocks == inputs.zone.clocks)
      and identical(angle, options.angle)
      and period.first == options.from.day_number()
      and period.last == options.to.day_number()
      and decimals == options.decimals
  }

  // No day is billed unless the zone file covers it.
  claim before report.write(_, _, _, period, _, _) {
    every day in period.first..=period.last { zone_file_covers(day) }
  }

  // No lamp is left out for good by an outage that's also listed as ended.
  claim before report.write(lamps, _, _, _, _, _) {
    every lamp in lamps { none_is_open_and_ended(lamp.outages) }
  }

  // No dimming window is lost under a name that no lamp ever has.
  claim before io.with_stdout(_) { uses_every_window() }

  claim if succeeds { report.write returned _ and report.write.calls.size == 1 }
  claim if succeeds { io.with_stdout returned _ }

  inputs = load_inputs(options)
  check_inputs(inputs, options)

  // `uses_every_window` is about rows, but the check was about lamps, so two steps connect them.
  // First, a lamp only has schedules that some row names.
  prove every lamp in inputs.lamps {
    every name: Text {
      if fittings.ever_has_schedule(lamp.fittings, name) { is_named_by_a_row(name) }
    }
  }

  // Then, since the check found a lamp for each schedule, some row names each schedule.
  prove every name, _ in inputs.schedules { is_named_by_a_row(name) }

  io.with_stdout(add => {
    report.write(
      inputs.lamps,
      inputs.zone.clocks,
      options.angle,
      options.period(),
      options.decimals,
      add,
    )
  }) catch e {
    fail LostOutput { message: "the output is incomplete: {e.text()}" }
  }
}

// Prints the message on standard error, with any control characters escaped, and returns the code.
fn report_error(exit_code: u8, message: Str) -> u8 {
  io.report(exit_code, "lamp-hours: {system.unquoted_line(message)}")
}

fn main() -> u8 {
  claim never uses Stdout except [run, cli.read, cli.report]
  claim if run failed _ { result != 0 }

  // Success means a whole report, unless cli says otherwise, as it does for --help.
  claim if result == 0 { run returned _ or cli.report returned 0 }

  // A second --outages mustn't quietly take the place of the first.
  options = cli.read<Options>("lamp-hours", reject_repeats: true) catch e { return cli.report(e) }
  run(options) catch failure {
    return match failure {
      Mistake(mistake) => report_error(2, mistake.message)
      LostOutput(lost) => report_error(3, lost.message)
    }
  }

  0
}
