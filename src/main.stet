// The command. It reads and checks every file before it prints anything. It exits with 2 for a
// mistake in the options or the files, and with 3 if the output couldn't be written.
import cli
import io
import system
import time
import ./bill { Period }
import ./dimming { Schedule }
import ./inputs
import ./report
import ./sun { Depression }

// Prints each streetlamp's estimated burn hours and kWh for each local day, as CSV.
data Options {
  lamps: cli.File,       // CSV of lamp,latitude,longitude,watts,schedule
  zone: cli.File,        // CSV of from,offset: the UTC offset and its changes
  schedules: cli.File?,  // CSV of schedule,from,to,percent
  outages: cli.File?,    // CSV of lamp,start,end
  from: time.Date,       // the first day, as YYYY-MM-DD
  to: time.Date,         // the last day, which is included
  angle: Depression,     // how far below the horizon the sun is at dusk and dawn, such as 6
} where from <= to, "--to is before --from"

Options is cli.Cli {
  from as "--from DATE", to as "--to DATE", angle as "--angle DEGREES"
}

// Each way that a run can fail holds the message for the user.
type Failure = bad_input(Text) | write_failed(Text)

fn load<T: Owned, E: Shown>(file: cli.File, parse: fn(Str) -> T fails E) -> T {
  text = io.read_text(file.path()) catch e { fail Failure.bad_input("{e.unquoted()}") }
  parse(text) catch e { fail Failure.bad_input("{file.text()}: {e}") }
}

fn run(options: Options) {
  clocks = load(options.zone, inputs.read_zone)
  schedules = if options.schedules is some(file) {
    load(file, inputs.read_schedules)
  } else {
    Map<Text, Schedule>()
  }

  var by_name = load(options.lamps, text => inputs.read_lamps(text, schedules))
  if options.outages is some(file) {
    load(file, text => inputs.read_outages(text, clocks, edit by_name))
  }

  lamps = by_name.values()
  period = Period { first: options.from.day_number(), last: options.to.day_number() }
  if not bill.can_count(lamps, period) {
    fail Failure.bad_input("{options.lamps.text()}: the watts add up to more than can be counted")
  }

  io.with_stdout(add => report.write(lamps, clocks, options.angle, period, add)) catch e {
    fail Failure.write_failed("the output is incomplete: {e.text()}")
  }
}

// Prints the message on standard error, with any control characters escaped, and returns the code.
fn report_error(exit_code: u8, message: Str) -> u8 {
  io.report(exit_code, "lamp-hours: {system.unquoted_line(message)}")
}

fn main() -> u8 {
  // A second --outages mustn't quietly take the place of the first.
  options = cli.read<Options>("lamp-hours", reject_repeats: true) catch e { return cli.report(e) }
  run(options) catch failure {
    return match failure {
      :bad_input(message) => report_error(2, message)
      :write_failed(message) => report_error(3, message)
    }
  }

  0
}
