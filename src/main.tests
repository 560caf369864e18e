// These tests run the real main on a simulated machine, with the files in example/. Those in
// scenes/ take one subject each, and share these helpers.
import server/scenarios { CommandResult, run_command, start_command, write_file }

const lamps_csv: Str = embed "../example/lamps.csv"
const zone_csv: Str = embed "../example/zone.csv"
const schedules_csv: Str = embed "../example/schedules.csv"
const outages_csv: Str = embed "../example/outages.csv"
const refits_csv: Str = embed "../example/refits.csv"

pub const files =
  "--lamps lamps.csv --zone zone.csv --schedules schedules.csv --outages outages.csv"

pub const all_files = "{files} --refits refits.csv"
pub const october = "--from 2026-10-24 --to 2026-10-26 --angle 6"

pub fn with_tool(scene: fn()) {
  scenarios.run(
    main,
    autostart: false,
    files: [
      ("lamps.csv", lamps_csv),
      ("zone.csv", zone_csv),
      ("schedules.csv", schedules_csv),
      ("outages.csv", outages_csv),
      ("refits.csv", refits_csv),
    ],
    scene,
  )
}

pub fn refusal(message: Str) -> CommandResult {
  CommandResult { exit_code: 2, stderr: "lamp-hours: {message}\n" }
}

pub table ExampleFile | path: Str       | contents: Str {
  lamps               | "lamps.csv"     | lamps_csv
  zone                | "zone.csv"      | zone_csv
  schedules           | "schedules.csv" | schedules_csv
  outages             | "outages.csv"   | outages_csv
  refits              | "refits.csv"    | refits_csv
}

pub fn ExampleFile.rows(self) -> List<List<Text>> {
  @contents.lines().map(line => line.split(',').map(cell => Text(cell)))
}

// Expects the example's report when one of its files has these rows in place of its own.
pub fn expect_same_report(file: ExampleFile, rows: [List<Text>]) {
  with_tool(() => {
    expected = run_command("{all_files} {october}").stdout
    write_file(file.path, rows.map(row => row.join(",")).join("\n"))
    expect run_command("{all_files} {october}") == CommandResult { stdout: expected }
  })
}

// On the 25th, High St is dimmed for 7 hours and not 6. Mill Lane's two outages come to 4 hours on
// the 24th, and 1.5 on the 25th.
test "the example without its refits" with scenarios {
  expected = """
    lamp,date,dawn,dusk,burn_hours,kwh,note
    High St 1,2026-10-24,07:05:29,18:23:02,12.7075,0.679525,
    High St 1,2026-10-25,06:07:07,17:21:09,13.7661,0.718627,25-hour day
    High St 1,2026-10-26,06:08:47,17:19:17,12.8250,0.687750,
    High St 1,total,,,39.2986,2.085902,
    Mill Lane 2,2026-10-24,07:05:30,18:23:03,8.7075,0.317823,
    Mill Lane 2,2026-10-25,06:07:10,17:21:10,12.2666,0.447733,25-hour day
    Mill Lane 2,2026-10-26,06:08:48,17:19:18,12.8250,0.468112,
    Mill Lane 2,total,,,33.7991,1.233668,
    ,total,,,73.0977,3.319570,all lamps
    """
  with_tool(() => {
    expect run_command("{files} {october}") == CommandResult { stdout: "{expected}\n" }
  })
}

// High St's 25th is 7:07:07 at 70 W until dawn, and 6:38:51 at 24 W from dusk. Mill Lane's 26th
// ends at dawn.
test "the example in the README" with scenarios {
  expected = """
    lamp,date,dawn,dusk,burn_hours,kwh,note
    High St 1,2026-10-24,07:05:29,18:23:02,12.7075,0.679525,
    High St 1,2026-10-25,06:07:07,17:21:09,13.7661,0.435842,25-hour day and refitted
    High St 1,2026-10-26,06:08:47,17:19:17,12.8250,0.235800,
    High St 1,total,,,39.2986,1.351167,
    Mill Lane 2,2026-10-24,07:05:30,18:23:03,8.7075,0.317823,
    Mill Lane 2,2026-10-25,06:07:10,17:21:10,12.2666,0.447733,25-hour day
    Mill Lane 2,2026-10-26,06:08:48,17:19:18,6.1466,0.224353,removed
    Mill Lane 2,total,,,27.1207,0.989909,
    ,total,,,66.4193,2.341076,all lamps
    """
  with_tool(() => {
    expect run_command("{all_files} {october}") == CommandResult { stdout: "{expected}\n" }
  })
}

test "schedules and outages may be left out, in the first and last years" with scenarios {
  date = each("0000-01-01", "9999-12-31")
  with_tool(() => {
    write_file("pole.csv", "lamp,latitude,longitude,watts,schedule\npole,90,180,100,\n")
    write_file("zone.csv", "from,offset\n,+00:00\n")
    expect run_command(
      "--lamps pole.csv --zone zone.csv --from {date} --to {date} --angle 0"
    ).stdout.contains("pole,{date},,,24.0000,2.400000,dark all day\n")
  })
}

test "a mistake in the options is refused" with scenarios {
  with_tool(() => {
    expect run_command("{files} --from 2026-10-24 --to 2026-10-23 --angle 6")
      == refusal("--to is before --from (see --help)")
    expect run_command("{files} --from 2026-10-24 --to 2026-10-24 --angle -6")
      == refusal("--angle: must be from 0 to 90 degrees below the horizon (see --help)")
    expect run_command("{files} {october} --outages more.csv")
      == refusal("--outages was given twice (see --help)")
  })
}

test "a mistake in a file is named, and nothing is printed" with scenarios {
  with_tool(() => {
    expect run_command("--lamps lamps.csv --zone none.csv {october}")
      == refusal("none.csv: no such file or folder")
    expect run_command("--lamps lamps.csv --zone zone.csv {october}")
      == refusal(`lamps.csv: --schedules has no schedule "night", on line 2`)

    write_file("outages.csv", "{outages_csv}Mill Lane 3,2026-10-24 20:00,\n")
    expect run_command("{files} {october}")
      == refusal(`outages.csv: --lamps has no lamp "Mill Lane 3", on line 4`)

    write_file("lamps.csv", "{lamps_csv}Mill Lane 3,0,0,9000000000000000,\n")
    expect run_command("{files} {october}")
      == refusal("lamps.csv: the watts add up to more than can be counted")
  })
}

test "a reader that goes away ends the tool with 141" with scenarios {
  with_tool(() => {
    process = start_command("{files} {october}")
    process.close_output()
    expect process.wait_for_exit(1m) == 141
  })
}
