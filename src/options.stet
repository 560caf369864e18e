// The command line. The comments on Options are what --help prints.
import cli
import time
import ./bill { Decimals, Period }
import ./sun { Depression }

// Prints each streetlamp's estimated burn hours and kWh for each local day, as CSV.
pub data Options {
  lamps: cli.File,         // CSV of lamp,latitude,longitude,watts,schedule
  zone: cli.File,          // CSV of from,offset: its dates, the UTC offset and its changes
  schedules: cli.File?,    // CSV of schedule,from,to,percent
  outages: cli.File?,      // CSV of lamp,start,end
  refits: cli.File?,       // CSV of lamp,at,watts,schedule
  from: time.Date,         // the first day, as YYYY-MM-DD
  to: time.Date,           // the last day, which is included
  angle: Depression,       // how far below the horizon the sun is at dusk and dawn, such as 6
  decimals: Decimals = 6,  // how many decimals the kWh have, from 0 to 6
} where from <= to, "--to is before --from"

pub Options is cli.Cli {
  from as "--from DATE", to as "--to DATE", angle as "--angle DEGREES", decimals as "--decimals N"
}

pub fn Options.period(self) -> Period {
  Period { first: @from.day_number(), last: @to.day_number() }
}
