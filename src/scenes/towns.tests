// The small towns that the tests in this folder bill, by running the real main.
import server/scenarios { CommandResult, run_command, write_file }
import /src/main { ExampleFile, all_files, files, with_tool }

pub const in_london = "51.5074,-0.1278"
const night = "night,23:00,05:00,50"
pub const night_and_part = "{night}\npart,00:00,05:00,0"
pub const changes_in_2026 = "2026-03-29T01:00Z,+01:00\n2026-10-25T01:00Z,+00:00"
pub const zone_for_2026 = "2026-01-01,+00:00\n{changes_in_2026}\n2027-01-01,unknown"

// The rows below the header in each of a town's files.
pub data Town {
  lamps: Text,
  zone: Text = zone_for_2026,
  schedules: Text = "",
  outages: Text = "",
  refits: Text? = none,  // With none, --refits is left out.
  replaced: (ExampleFile, List<u8>)? = none,
}

// Replaces one of the files, header and all.
pub fn Town.with_file(self, file: ExampleFile, contents: [u8]) -> Town {
  Town { ..self, replaced: (file, copy contents) }
}

// Runs the command on the town's files. With no `to`, it bills one day.
pub fn Town.bill(self, from: Str, to: Str? = none, options: Str = "") -> CommandResult {
  given = if @refits is none { files } else { all_files }
  var outcome: CommandResult? = none
  with_tool(() => {
    write_file("lamps.csv", "lamp,latitude,longitude,watts,schedule\n{@lamps}\n")
    write_file("zone.csv", "from,offset\n{@zone}\n")
    write_file("schedules.csv", "schedule,from,to,percent\n{@schedules}\n")
    write_file("outages.csv", "lamp,start,end\n{@outages}\n")
    if @refits is some(rows) { write_file("refits.csv", "lamp,at,watts,schedule\n{rows}\n") }
    if @replaced is some((file, contents)) { write_file(file.path, contents) }
    outcome = run_command("{given} --from {from} --to {to else from} --angle 6 {options}")
  })

  outcome else panic("the scene ran")
}

pub fn report_of(rows: Str) -> CommandResult {
  CommandResult { stdout: "lamp,date,dawn,dusk,burn_hours,kwh,note\n{rows}\n" }
}

// Each row's cells, without the note.
pub fn figures_in(outcome: CommandResult) -> List<Text> {
  expect outcome.exit_code == 0
  outcome.stdout.lines().map(row => Text(row.cut_last(',').0))
}

// Each optional file is given, but has no rows.
pub fn one_plain_lamp() -> Town { Town { lamps: "A,51.5,0,100,", refits: "" } }

pub fn one_dimmed_lamp() -> Town { Town { lamps: "A,{in_london},70,night", schedules: night } }

pub fn two_dimmed_lamps(refits: Str) -> Town {
  Town { lamps: "A,{in_london},70,night\nB,{in_london},70,night", schedules: night, refits }
}

pub fn refitted_on_15_december() -> Town {
  Town { ..one_dimmed_lamp(), schedules: night_and_part, refits: "A,2026-12-15 11:30,24,part" }
}

pub fn installed_and_removed() -> Town {
  refits = """
    Hit,2026-12-04 14:00,36.5,
    New,2026-12-02 20:00,24,night
    Hit,2026-12-02 00:00,none,
    """
  Town { lamps: "New,{in_london},none,\nHit,{in_london},70,night", schedules: night, refits }
}

pub fn refitted_in_each_repeated_hour() -> Town {
  Town {
    ..two_dimmed_lamps(refits: "A,2026-10-25 01:30+01:00,24,\nB,2026-10-25 01:30+00:00,24,"),
    outages: "B,2026-10-25 00:30,2026-10-25 03:00",
  }
}
