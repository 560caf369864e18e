// These tests run the real main on a simulated machine, with the files in example/.
import server/scenarios { CommandResult, run_command, start_command, write_file }

const lamps_csv: Str = embed "../example/lamps.csv"
const zone_csv: Str = embed "../example/zone.csv"
const schedules_csv: Str = embed "../example/schedules.csv"
const outages_csv: Str = embed "../example/outages.csv"
const refits_csv: Str = embed "../example/refits.csv"

const files = "--lamps lamps.csv --zone zone.csv --schedules schedules.csv --outages outages.csv"
const all_files = "{files} --refits refits.csv"
const october = "--from 2026-10-24 --to 2026-10-26 --angle 6"

fn with_tool(scene: fn()) {
  scenarios.run(
    main,
    autostart: false,
    files: [
      ("lamps.csv", lamps_csv),
      ("zone.csv", zone_csv),
      ("schedules.csv", schedules_csv),
      ("outages.csv", outages_csv),
      ("refits.csv", refits_csv),
    ],
    scene,
  )
}

fn refusal(message: Str) -> CommandResult {
  CommandResult { exit_code: 2, stderr: "lamp-hours: {message}\n" }
}

// On the 25th, High St is dimmed for 7 hours and not 6. Mill Lane's two outages come to 4 hours on
// the 24th, and 1.5 on the 25th.
test "the example without its refits" with scenarios {
  expected = """
    lamp,date,dawn,dusk,burn_hours,kwh,note
    High St 1,2026-10-24,07:05:29,18:23:02,12.7075,0.679525,
    High St 1,2026-10-25,06:07:07,17:21:09,13.7661,0.718627,25-hour day
    High St 1,2026-10-26,06:08:47,17:19:17,12.8250,0.687750,
    High St 1,total,,,39.2986,2.085902,
    Mill Lane 2,2026-10-24,07:05:30,18:23:03,8.7075,0.317823,
    Mill Lane 2,2026-10-25,06:07:10,17:21:10,12.2666,0.447733,25-hour day
    Mill Lane 2,2026-10-26,06:08:48,17:19:18,12.8250,0.468112,
    Mill Lane 2,total,,,33.7991,1.233668,
    ,total,,,73.0977,3.319570,all lamps
    """
  with_tool(() => {
    expect run_command("{files} {october}") == CommandResult { stdout: "{expected}\n" }
  })
}

// High St's 25th is 7:07:07 at 70 W until dawn, and 6:38:51 at 24 W from dusk. Mill Lane's 26th
// ends at dawn.
test "the example in the README" with scenarios {
  expected = """
    lamp,date,dawn,dusk,burn_hours,kwh,note
    High St 1,2026-10-24,07:05:29,18:23:02,12.7075,0.679525,
    High St 1,2026-10-25,06:07:07,17:21:09,13.7661,0.435842,25-hour day and refitted
    High St 1,2026-10-26,06:08:47,17:19:17,12.8250,0.235800,
    High St 1,total,,,39.2986,1.351167,
    Mill Lane 2,2026-10-24,07:05:30,18:23:03,8.7075,0.317823,
    Mill Lane 2,2026-10-25,06:07:10,17:21:10,12.2666,0.447733,25-hour day
    Mill Lane 2,2026-10-26,06:08:48,17:19:18,6.1466,0.224353,removed
    Mill Lane 2,total,,,27.1207,0.989909,
    ,total,,,66.4193,2.341076,all lamps
    """
  with_tool(() => {
    expect run_command("{all_files} {october}") == CommandResult { stdout: "{expected}\n" }
  })
}

test "schedules and outages may be left out, in the first and last years" with scenarios {
  date = each("0000-01-01", "9999-12-31")
  with_tool(() => {
    write_file("pole.csv", "lamp,latitude,longitude,watts,schedule\npole,90,180,100,\n")
    write_file("zone.csv", "from,offset\n,+00:00\n")
    expect run_command(
      "--lamps pole.csv --zone zone.csv --from {date} --to {date} --angle 0"
    ).stdout.contains("pole,{date},,,24.0000,2.400000,dark all day\n")
  })
}

test "a mistake in the options is refused" with scenarios {
  with_tool(() => {
    expect run_command("{files} --from 2026-10-24 --to 2026-10-23 --angle 6")
      == refusal("--to is before --from (see --help)")
    expect run_command("{files} --from 2026-10-24 --to 2026-10-24 --angle -6")
      == refusal("--angle: must be from 0 to 90 degrees below the horizon (see --help)")
    expect run_command("{files} {october} --outages more.csv")
      == refusal("--outages was given twice (see --help)")
  })
}

test "a mistake in a file is named, and nothing is printed" with scenarios {
  with_tool(() => {
    expect run_command("--lamps lamps.csv --zone none.csv {october}")
      == refusal("none.csv: no such file or folder")
    expect run_command("--lamps lamps.csv --zone zone.csv {october}")
      == refusal(`lamps.csv: --schedules has no schedule "night", on line 2`)

    write_file("outages.csv", "{outages_csv}Mill Lane 3,2026-10-24 20:00,\n")
    expect run_command("{files} {october}")
      == refusal(`outages.csv: --lamps has no lamp "Mill Lane 3", on line 4`)

    write_file("lamps.csv", "{lamps_csv}Mill Lane 3,0,0,9000000000000000,\n")
    expect run_command("{files} {october}")
      == refusal("lamps.csv: the watts add up to more than can be counted")
  })
}

table ExampleFile | path: Str       | contents: Str {
  lamps           | "lamps.csv"     | lamps_csv
  zone            | "zone.csv"      | zone_csv
  schedules       | "schedules.csv" | schedules_csv
  outages         | "outages.csv"   | outages_csv
  refits          | "refits.csv"    | refits_csv
}

fn expect_whole_report_or_none(file: ExampleFile, contents: [u8]) {
  with_tool(() => {
    write_file(file.path, contents)
    outcome = run_command("{all_files} {october}")
    if outcome.exit_code == 0 {
      expect outcome.stdout.ends_with(",all lamps\n") and outcome.stderr == ""
    } else {
      expect outcome.exit_code == 2 and outcome.stdout == ""
    }
  })
}

// Changes one byte of a file, or cuts the file there.
test "a damaged file gives a whole report or none" (file: ExampleFile, position: u16, new_byte: u8?)
    with scenarios {
  var contents = copy file.contents.bytes
  index = Int(position) % contents.size
  if new_byte is some(byte) { contents[index] = byte } else { contents.truncate(index) }
  expect_whole_report_or_none(file, contents)
}

// Few of those random files are accepted, so this makes sure that some are.
test "a file that's cut short anywhere gives a whole report or none" with scenarios {
  file = each(ExampleFile.all)
  expect_whole_report_or_none(file, file.contents.bytes[..each(0..file.contents.size)])
}

test "a reader that goes away ends the tool with 141" with scenarios {
  with_tool(() => {
    process = start_command("{files} {october}")
    process.close_output()
    expect process.wait_for_exit(1m) == 141
  })
}

fn ExampleFile.rows(self) -> List<List<Text>> {
  @contents.lines().map(line => line.split(',').map(cell => Text(cell)))
}

// Expects the example's report when one of its files has these rows in place of its own.
fn expect_same_report(file: ExampleFile, rows: [List<Text>]) {
  with_tool(() => {
    expected = run_command("{all_files} {october}").stdout
    write_file(file.path, rows.map(row => row.join(",")).join("\n"))
    expect run_command("{all_files} {october}") == CommandResult { stdout: expected }
  })
}

const invisible = "\u{200b} \u{200c}\u{200d}\u{a0}\u{2060}\u{feff}\t\u{ad}"
const spaces: List<Text> = [" ", "\t", "\u{a0}", "\u{2009}", "\u{202f}", "\u{3000} ", invisible]

test "no kind of space around any cell changes the report" with scenarios {
  (file, space) = (each(ExampleFile.all), spaces[each(0..spaces.size)])
  var rows = file.rows()
  (row, column) = (each(0..rows.size), each(0..rows[0].size))
  rows[row][column] = "{space}{rows[row][column]}{space}"
  expect_same_report(file, rows)
}

test "no blank row, wherever it is and however wide, changes the report" with scenarios {
  file = each(ExampleFile.all)
  var rows = file.rows()
  width = each(1, rows[0].size, rows[0].size + 1)
  rows.insert(each(0..=rows.size), List.filled(width, Text(each("", " ", "\u{a0}", invisible))))
  expect_same_report(file, rows)
}

test "no other columns, wherever they are and whatever their names, change the report"
    with scenarios {
  file = each(ExampleFile.all)
  var rows = file.rows()
  (column, heading) = (each(0..=rows[0].size), each("", " ", "note"))
  for index in 0..rows.size {
    cell = if index == 0 { heading } else { "7" }
    rows[index].insert(column, cell)
    rows[index].push(cell)
  }

  expect_same_report(file, rows)
}

// The other side of those two: what can't be ignored mustn't be.
test "a needed column that's there twice, or a row of the wrong width, is refused" with scenarios {
  file = each(ExampleFile.all)
  var rows = file.rows()
  column = each(0..rows[0].size)
  match each(0..3) {
    0 => for edit row in rows { row.push(" {row[column]}") }
    1 => rows[1].insert(column, "")
    else => _ = rows[1].remove(column)
  }

  with_tool(() => {
    write_file(file.path, rows.map(row => row.join(",")).join("\n"))
    outcome = run_command("{all_files} {october}")
    expect outcome.exit_code == 2 and outcome.stdout == ""
  })
}

const in_london = "51.5074,-0.1278"
const night = "night,23:00,05:00,50"
const night_and_part = "{night}\npart,00:00,05:00,0"
const changes_in_2026 = "2026-03-29T01:00Z,+01:00\n2026-10-25T01:00Z,+00:00"
const zone_for_2026 = "2026-01-01,+00:00\n{changes_in_2026}\n2027-01-01,unknown"

// The rows below the header in each of a town's files.
data Town {
  lamps: Text,
  zone: Text = zone_for_2026,
  schedules: Text = "",
  outages: Text = "",
  refits: Text? = none,  // With none, --refits is left out.
  replaced: (ExampleFile, List<u8>)? = none,
}

// Replaces one of the files, header and all.
fn Town.with_file(self, file: ExampleFile, contents: [u8]) -> Town {
  Town { ..self, replaced: (file, copy contents) }
}

// Runs the command on the town's files. With no `to`, it bills one day.
fn Town.bill(self, from: Str, to: Str? = none, options: Str = "") -> CommandResult {
  given = if @refits is none { files } else { all_files }
  var outcome: CommandResult? = none
  with_tool(() => {
    write_file("lamps.csv", "lamp,latitude,longitude,watts,schedule\n{@lamps}\n")
    write_file("zone.csv", "from,offset\n{@zone}\n")
    write_file("schedules.csv", "schedule,from,to,percent\n{@schedules}\n")
    write_file("outages.csv", "lamp,start,end\n{@outages}\n")
    if @refits is some(rows) { write_file("refits.csv", "lamp,at,watts,schedule\n{rows}\n") }
    if @replaced is some((file, contents)) { write_file(file.path, contents) }
    outcome = run_command("{given} --from {from} --to {to else from} --angle 6 {options}")
  })

  outcome else panic("the scene ran")
}

fn one_dimmed_lamp() -> Town { Town { lamps: "A,{in_london},70,night", schedules: night } }

// Each optional file is given, but has no rows.
fn one_plain_lamp() -> Town { Town { lamps: "A,51.5,0,100,", refits: "" } }

fn report_of(rows: Str) -> CommandResult {
  CommandResult { stdout: "lamp,date,dawn,dusk,burn_hours,kwh,note\n{rows}\n" }
}

test "last year's zone file doesn't give a bill for this June" with scenarios {
  town = Town { ..one_dimmed_lamp(), zone: ",+00:00\n{changes_in_2026}" }
  outcome = town.bill("2027-06-01", "2027-06-30")
  expect outcome.exit_code == 2 and outcome.stdout == "" and outcome.stderr.contains("zone.csv")
}

// London's clocks go forward and back at 01:00 UTC on these days.
const summer_times: List<(Int, Text, Text)> = [
  (2025, "03-30", "10-26"),
  (2026, "03-29", "10-25"),
  (2027, "03-28", "10-31"),
]

test "a zone file gives the right bill for the days that it says it covers, and no other"
    with scenarios {
  first_year = each(2025..=2027)
  last_year = each(first_year..=2027)
  (has_opening, has_closing) = (each(false, true), each(true, false))
  var rows: List<Text> = [if has_opening { "{first_year}-01-01,Z" } else { ",Z" }]
  for (year, forward, back) in summer_times {
    if first_year <= year <= last_year {
      rows.append(["{year}-{forward}T01:00Z,+01:00", "{year}-{back}T01:00Z,Z"])
    }
  }

  if has_closing { rows.push("{last_year + 1}-01-01,unknown") }

  // The clocks have one offset throughout each period, so the right bill needs no changes.
  (from, to, offset) = each(
    ("2025-06-15", "2025-06-15", "+01:00"),
    ("2025-12-31", "2026-01-01", "Z"),
    ("2026-01-01", "2026-01-01", "Z"),
    ("2026-06-15", "2026-06-16", "+01:00"),
    ("2026-12-31", "2026-12-31", "Z"),
    ("2026-12-31", "2027-01-01", "Z"),
    ("2027-06-15", "2027-06-15", "+01:00"),
  )
  outcome = Town { ..one_dimmed_lamp(), zone: rows.join("\n") }.bill(from, to)
  if has_opening and has_closing and "{first_year}-01-01" <= from and to <= "{last_year}-12-31" {
    unchanging = Town { ..one_dimmed_lamp(), zone: ",{offset}" }
    expect outcome == CommandResult { stdout: unchanging.bill(from, to).stdout }
  } else {
    expect outcome.exit_code == 2 and outcome.stdout == ""
  }
}

test "a period that the zone file doesn't cover is refused with both of its dates" with scenarios {
  (from, to) = each(
    ("2026-12-31", "2027-01-01"),
    ("2025-12-31", "2026-01-01"),
    ("2025-12-31", "2027-01-01"),
    ("2027-06-01", "2027-06-30"),
  )
  expect one_dimmed_lamp().bill(from, to) == refusal(
    "zone.csv: the file only covers the days from 2026-01-01 until just before 2027-01-01"
  )
}

test "a change with a mistyped year is refused" with scenarios {
  town = Town { ..one_dimmed_lamp(), zone: zone_for_2026.replace("2026-10", "2062-10") }
  expect town.bill("2026-12-01") == refusal(
    `zone.csv: from: must be dated from 2026-01-01 to 2027-01-01, but is "2062-10-25T01:00Z", on line 4`
  )
}

test "a zone file may cover one day, with outages that run outside it" with scenarios {
  town = Town {
    ..one_dimmed_lamp(),
    zone: "2026-10-25,+01:00\n2026-10-25T01:00Z,+00:00\n2026-10-26,unknown",
    outages: "A,2026-10-20 08:00,2026-10-25 00:30\nA,2026-10-25 22:00,2026-11-02 09:00",
  }

  expected = """
    A,2026-10-25,06:07:07,17:21:09,11.2661,0.596127,25-hour day
    A,total,,,11.2661,0.596127,
    ,total,,,11.2661,0.596127,all lamps
    """
  expect town.bill("2026-10-25") == report_of(expected)
}

test "a zone file may have no changes between its dates" with scenarios {
  town = Town {
    ..one_dimmed_lamp(),
    zone: "2027-06-01,+01:00\n2027-07-01,unknown",
    outages: "A,2027-06-15 22:30,2027-06-16 12:00",
  }

  expected = """
    A,2027-06-15,03:55:18,22:06:59,4.3052,0.164111,
    A,total,,,4.3052,0.164111,
    ,total,,,4.3052,0.164111,all lamps
    """
  expect town.bill("2027-06-15") == report_of(expected)
}

test "a window under a mistyped name isn't billed at full power" with scenarios {
  windows = "night,22:00,00:00,50\nnight,00:00,05:00,0"
  typed = Town { ..one_dimmed_lamp(), zone: ",+00:00", schedules: windows }
  expected = """
    A,2026-12-01,07:04:42,16:34:02,9.5111,0.595777,
    A,total,,,9.5111,0.595777,
    ,total,,,9.5111,0.595777,all lamps
    """
  expect typed.bill("2026-12-01") == report_of(expected)

  mistyped = Town { ..one_dimmed_lamp(), schedules: "night,22:00,00:00,50\nNight,00:00,05:00,0" }
  expect mistyped.bill("2026-12-01") == refusal(`schedules.csv: no lamp uses the schedule "Night"`)
}

const schedule_names: List<Text> = ["night", "Night", "eco", ""]

// Schedules with as many windows have the same ones, so only their names tell them apart.
test "a report is printed just when the lamps and the windows name the same schedules"
    with scenarios {
  var wanted = List<Text>(), listed = List<Text>()
  var lamps = "lamp,latitude,longitude,watts,schedule\n", windows = "schedule,from,to,percent\n"
  for index in 0..each(0..=2) {
    name = schedule_names[each(0..4)]
    lamps.add("L{index},0,0,70,{name}\n")
    wanted.push(name)
  }

  for _ in 0..each(0..=3) {
    name = schedule_names[each(0..3)]
    hour = listed.count(other => other == name)
    windows.add("{name},0{hour}:00,0{hour}:30,50\n")
    listed.push(name)
  }

  with_tool(() => {
    write_file("lamps.csv", lamps)
    write_file("schedules.csv", windows)
    outcome = run_command("--lamps lamps.csv --zone zone.csv --schedules schedules.csv {october}")
    if wanted.find_where(name => name != "" and not listed.has(name)) is some(at) {
      expect outcome
        == refusal("lamps.csv: --schedules has no schedule \"{wanted[at]}\", on line {at + 2}")
    } else if listed.first_where(name => not wanted.has(name)) is some(unused) {
      expect outcome == refusal("schedules.csv: no lamp uses the schedule \"{unused}\"")
    } else {
      expect outcome.exit_code == 0 and outcome.stdout.ends_with(",all lamps\n")
    }
  })
}

fn refitted_on_15_december() -> Town {
  Town { ..one_dimmed_lamp(), schedules: night_and_part, refits: "A,2026-12-15 11:30,24,part" }
}

fn installed_and_removed() -> Town {
  refits = """
    Hit,2026-12-04 14:00,36.5,
    New,2026-12-02 20:00,24,night
    Hit,2026-12-02 00:00,none,
    """
  Town { lamps: "New,{in_london},none,\nHit,{in_london},70,night", schedules: night, refits }
}

fn two_dimmed_lamps(refits: Str) -> Town {
  Town { lamps: "A,{in_london},70,night\nB,{in_london},70,night", schedules: night, refits }
}

fn refitted_in_each_repeated_hour() -> Town {
  Town {
    ..two_dimmed_lamps(refits: "A,2026-10-25 01:30+01:00,24,\nB,2026-10-25 01:30+00:00,24,"),
    outages: "B,2026-10-25 00:30,2026-10-25 03:00",
  }
}

test "a refit changes the watts and the schedule from its moment on" with scenarios {
  expected = """
    A,2026-12-14,07:18:39,16:31:34,14.7847,0.824930,
    A,2026-12-15,07:19:28,16:31:44,14.7955,0.517017,refitted
    A,2026-12-16,07:20:14,16:31:57,9.8047,0.235313,
    A,total,,,39.3849,1.577260,
    ,total,,,39.3849,1.577260,all lamps
    """
  expect refitted_on_15_december().bill("2026-12-14", "2026-12-16") == report_of(expected)
}

test "lamps are installed and removed" with scenarios {
  expected = """
    New,2026-12-01,07:04:42,16:34:02,0.0000,0.000000,no lamp
    New,2026-12-02,07:05:59,16:33:32,4.0000,0.084000,installed
    New,2026-12-03,07:07:13,16:33:06,14.5686,0.277646,
    New,2026-12-04,07:08:26,16:32:43,14.5952,0.278286,
    New,total,,,33.1638,0.639932,
    Hit,2026-12-01,07:04:42,16:34:02,14.5111,0.805777,
    Hit,2026-12-02,07:05:59,16:33:32,0.0000,0.000000,removed
    Hit,2026-12-03,07:07:13,16:33:06,0.0000,0.000000,no lamp
    Hit,2026-12-04,07:08:26,16:32:43,7.4547,0.272097,installed
    Hit,total,,,21.9658,1.077874,
    ,total,,,55.1296,1.717806,all lamps
    """
  expect installed_and_removed().bill("2026-12-01", "2026-12-04") == report_of(expected)
}

test "a refit may be in either of the repeated hours, and an outage carries on through it"
    with scenarios {
  expected = """
    A,2026-10-25,06:07:07,17:21:09,13.7661,0.346886,25-hour day and refitted
    A,total,,,13.7661,0.346886,
    B,2026-10-25,06:07:07,17:21:09,10.2661,0.251886,25-hour day and refitted
    B,total,,,10.2661,0.251886,
    ,total,,,24.0322,0.598772,all lamps
    """
  expect refitted_in_each_repeated_hour().bill("2026-10-25") == report_of(expected)
}

test "refits may be before or after the period, or repeat what the lamp has" with scenarios {
  lamps = "A,{in_london},150,\nB,{in_london},70,night\nC,{in_london},70,night"
  refits = """
    A,2027-02-01 12:00,24,part
    A,2025-06-01 12:00,70,night
    B,2026-12-01 02:00:01,70,night
    B,2026-12-01 20:00:03,70,night
    C,2026-12-01 21:00,24,
    C,2026-12-01 18:00,none,
    """
  expected = """
    A,2026-12-01,07:04:42,16:34:02,14.5111,0.805777,
    A,total,,,14.5111,0.805777,
    B,2026-12-01,07:04:42,16:34:02,14.5111,0.805777,refitted
    B,total,,,14.5111,0.805777,
    C,2026-12-01,07:04:42,16:34:02,11.5111,0.492777,removed and installed
    C,total,,,11.5111,0.492777,
    ,total,,,40.5333,2.104331,all lamps
    """
  expect Town { lamps, schedules: night_and_part, refits }.bill("2026-12-01") == report_of(expected)
}

test "a lamp that became 24 W on 15 December owes 16.472049 kWh for the month" with scenarios {
  town = Town { ..one_dimmed_lamp(), refits: "A,2026-12-15 11:30,24,night" }
  (from, to) = ("2026-12-01", "2026-12-31")
  expect town.bill(from, to).stdout.ends_with(",16.472049,all lamps\n")
  expect town.bill(from, to, "--decimals 2").stdout.ends_with(",16.47,all lamps\n")
}

test "a mistake in the refits is named with its line, even after the period" with scenarios {
  (rows, message) = each(
    (
      "A,2026-06-01 12:00,24,\nA,2026-06-01T11:00Z,36,",
      "the lamp has another refit at the same moment, on line 3",
    ),
    (
      "A,2026-10-25 01:30,24,",
      "at: 2026-10-25 01:30 happened more than once, since the clocks went back, so add its UTC offset, on line 2",
    ),
    (
      "A,2026-12-20 12:00,none,\nA,2026-12-10 12:00,none,",
      "there's already no lamp at that moment, on line 2",
    ),
    ("A,2026-12-01 12:00,24,\na,2026-12-20 12:00,none,", `--lamps has no lamp "a", on line 3`),
  )
  town = Town { lamps: "A,{in_london},70,", refits: rows }
  expect town.bill("2026-12-01") == refusal("refits.csv: {message}")
}

test "a schedule that neither a lamp nor a refit names is refused" with scenarios {
  town = Town {
    lamps: "A,{in_london},none,",
    schedules: night_and_part,
    refits: "A,2030-01-01 12:00,24,night",
  }

  expect town.bill("2026-12-01") == refusal(`schedules.csv: no lamp uses the schedule "part"`)
}

test "a refit's watts count toward the limit" with scenarios {
  town = Town { lamps: "A,{in_london},70,", refits: "A,2030-01-01 12:00,9000000000000000," }
  expect town.bill("2026-12-01")
    == refusal("lamps.csv: the watts add up to more than can be counted, with those in refits.csv")
}

type SecondOfDay = Int where 0 <= it < 86_400
type Refitting = repeats | brighter | removed

// Each row's cells, without the note.
fn figures_in(outcome: CommandResult) -> List<Text> {
  expect outcome.exit_code == 0
  outcome.stdout.lines().map(row => Text(row.cut_last(',').0))
}

test "a refit leaves earlier days and other lamps alone, and a repeat changes no figure" (
  second: SecondOfDay,
  kind: Refitting,
) with scenarios {
  clock = [second / 3600, second / 60 % 60, second % 60].map(part => part.zero_pad(2)).join(":")
  fitting = match kind {
    :repeats => "73.333,night"
    :brighter => "150,"
    :removed => "none,"
  }

  earlier = "A,2026-10-24 20:00:07,73.333,night"
  refit = "A,2026-10-25 {clock}+01:00,{fitting}"
  before = figures_in(two_dimmed_lamps(earlier).bill("2026-10-24", "2026-10-26"))
  after = figures_in(two_dimmed_lamps("{refit}\n{earlier}").bill("2026-10-24", "2026-10-26"))
  expect after[1] == before[1] and after[5..9] == before[5..9]
  expect (after == before) == (kind is :repeats)
}

test "fewer decimals keep their zeros, and the last row adds up the printed totals" with scenarios {
  expected = """
    New,2026-12-01,07:04:42,16:34:02,0.0000,0.000,no lamp
    New,2026-12-02,07:05:59,16:33:32,4.0000,0.084,installed
    New,2026-12-03,07:07:13,16:33:06,14.5686,0.277,
    New,2026-12-04,07:08:26,16:32:43,14.5952,0.278,
    New,total,,,33.1638,0.639,
    Hit,2026-12-01,07:04:42,16:34:02,14.5111,0.805,
    Hit,2026-12-02,07:05:59,16:33:32,0.0000,0.000,removed
    Hit,2026-12-03,07:07:13,16:33:06,0.0000,0.000,no lamp
    Hit,2026-12-04,07:08:26,16:32:43,7.4547,0.272,installed
    Hit,total,,,21.9658,1.077,
    ,total,,,55.1296,1.716,all lamps
    """
  expect installed_and_removed().bill("2026-12-01", "2026-12-04", "--decimals 3")
    == report_of(expected)
}

// At 5, 3, 2 and 0 decimals, days that were each rounded down would fall short of the total.
test "the days add up to the total at any number of decimals" with scenarios {
  (decimals, first, second, third, total) = each(
    (6, "0.824930", "0.517017", "0.235313", "1.577260"),
    (5, "0.82493", "0.51701", "0.23532", "1.57726"),
    (4, "0.8249", "0.5170", "0.2353", "1.5772"),
    (3, "0.824", "0.517", "0.236", "1.577"),
    (2, "0.82", "0.52", "0.23", "1.57"),
    (1, "0.8", "0.5", "0.2", "1.5"),
    (0, "0", "1", "0", "1"),
  )
  expected = """
    A,2026-12-14,07:18:39,16:31:34,14.7847,{first},
    A,2026-12-15,07:19:28,16:31:44,14.7955,{second},refitted
    A,2026-12-16,07:20:14,16:31:57,9.8047,{third},
    A,total,,,39.3849,{total},
    ,total,,,39.3849,{total},all lamps
    """
  expect refitted_on_15_december().bill("2026-12-14", "2026-12-16", "--decimals {decimals}")
    == report_of(expected)
}

test "a 25-hour day with an outage and refits may have two decimals" with scenarios {
  expected = """
    A,2026-10-25,06:07:07,17:21:09,13.7661,0.34,25-hour day and refitted
    A,total,,,13.7661,0.34,
    B,2026-10-25,06:07:07,17:21:09,10.2661,0.25,25-hour day and refitted
    B,total,,,10.2661,0.25,
    ,total,,,24.0322,0.59,all lamps
    """
  expect refitted_in_each_repeated_hour().bill("2026-10-25", options: "--decimals 2")
    == report_of(expected)
}

test "whole kWh have no decimal point" with scenarios {
  town = Town { lamps: "Mast,{in_london},1000,\nPath,{in_london},24,", refits: "" }
  expected = """
    Mast,2026-12-01,07:04:42,16:34:02,14.5111,14,
    Mast,total,,,14.5111,14,
    Path,2026-12-01,07:04:42,16:34:02,14.5111,0,
    Path,total,,,14.5111,0,
    ,total,,,29.0222,14,all lamps
    """
  expect town.bill("2026-12-01", options: "--decimals 0") == report_of(expected)
}

test "six decimals give the same report as leaving the option out" with scenarios {
  with_tool(() => {
    expect run_command("{all_files} {october} --decimals 6")
      == CommandResult { stdout: run_command("{all_files} {october}").stdout }
  })
}

test "any other number of decimals is refused, and so is giving it twice" with scenarios {
  (wrong, message) = each(
    ("7", "--decimals: must be a whole number from 0 to 6"),
    ("-1", "--decimals: must be a whole number from 0 to 6"),
    ("2.5", "--decimals has to be an integer"),
    ("two", "--decimals has to be an integer"),
    ("99999999999999999999", "--decimals is out of range"),
    ("6 --decimals 6", "--decimals was given twice"),
  )
  with_tool(() => {
    expect run_command("{files} {october} --decimals {wrong}") == refusal("{message} (see --help)")
  })
}

// Each of the other days is some 0.8 kWh, so there's always something to carry.
test "what's carried is never billed on a day with no power or no lamp" with scenarios {
  town = Town {
    ..one_dimmed_lamp(),
    outages: "A,2026-12-02 00:00,2026-12-03 00:00",
    refits: "A,2026-12-05 00:00,none,",
  }

  rows = figures_in(town.bill("2026-12-01", "2026-12-05", "--decimals 0"))
  column = rows.map(row => Text(row.cut_last(',').1 else panic("a row has commas")))
  expect column == ["kwh", "0", "0", "1", "1", "0", "2", "2"]
}

test "with fewer decimals, a refit still leaves earlier days and other lamps alone" (
  watts: u8,
  decimals: Decimals,
) with scenarios {
  (from, to, options) = ("2026-12-01", "2026-12-06", "--decimals {decimals}")
  refit = "A,2026-12-04 00:00,{watts},"
  before = figures_in(two_dimmed_lamps(refits: "").bill(from, to, options))
  after = figures_in(two_dimmed_lamps(refit).bill(from, to, options))
  expect after[1..4] == before[1..4] and after[8..15] == before[8..15]
}

fn runs_over(file: ExampleFile, line: Int) -> CommandResult {
  advice = `keep notes on one line, and write a ditto mark as """"`
  refusal("{file.path}: a quote isn't closed, on line {line} ({advice})")
}

test "ditto marks and a short row don't lose an outage or a lamp" with scenarios {
  outages = """
    lamp,start,end,cause,crew
    A,2026-10-24 02:00,2026-10-24 03:00,"
    A,2026-10-24 20:00,2026-10-24 23:00,",Bob
    """
  lamps = """
    lamp,latitude,longitude,watts,schedule,street,crew
    A,51.5,0,100,,"
    B,51.5,0,100,,",Bob
    """
  expect one_plain_lamp().with_file(:outages, "{outages}\n").bill("2026-10-24")
    == runs_over(:outages, 2)
  expect one_plain_lamp().with_file(:lamps, "{lamps}\n").bill("2026-10-24") == runs_over(:lamps, 2)
}

test "a proper note of two lines is refused too" with scenarios {
  rows = "A,51.5,0,100,,\nB,51.5,0,100,,\"Reported by\nJ Smith\"\n"
  expect one_plain_lamp()
      .with_file(:lamps, "lamp,latitude,longitude,watts,schedule,note\n{rows}")
      .bill("2026-10-24")
    == runs_over(:lamps, 3)
}

test "no cell of any file may run over a line break, even in the header or a blank row"
    with scenarios {
  (file, line_break) = (each(ExampleFile.all), each("\n", "\r\n", "\r"))
  var rows = file.rows()
  for edit row in rows { row.push("note") }
  rows.insert(0, [""])
  rows.push(["", " "])
  at = each(0..rows.size)
  column = each(0..rows[at].size)
  rows[at][column] = "\"{rows[at][column]}{line_break}\""
  with_tool(() => {
    write_file(file.path, rows.map(row => row.join(",")).join("\n"))
    expect run_command("{all_files} {october}") == runs_over(file, at + 1)
  })
}

test "a ditto mark is refused on its own line, whatever comes below it" with scenarios {
  (gap, line_end) = (each(0..=2), each("\n", "\r\n"))
  below = each("", `"`, `",Bob`, `"storm, then flood",`, `pole 6" high,`, `"""",`)
  row = "A,2026-10-24 02:00,2026-10-24 03:00"
  text = "lamp,start,end,cause,crew\n{"\n".repeat(gap)}{row},{each(`"`, `",Bob`)}\n{row},{below}\n"
  expect one_plain_lamp().with_file(:outages, text.replace("\n", line_end)).bill("2026-10-24")
    == runs_over(:outages, 2 + gap)
}

fn no_such_offset(file: ExampleFile, column: Str, cell: Str, line: Int) -> CommandResult {
  reason = "a cell holds one time, and the zone has no such offset"
  refusal("{file.path}: {column}: {cell} can't be read, since {reason}, on line {line}")
}

test "a span of time isn't read as a UTC offset" with scenarios {
  span = "2026-10-24 {each("20:00-23:00", "14:00-16:00", "02:00-05:00", "20:00-00:00")}"
  proper = "A,2026-10-24 20:00+01:00,2026-10-24 22:00Z"
  expect Town { ..one_plain_lamp(), outages: "{proper}\nA,{span}," }.bill("2026-10-24")
    == no_such_offset(:outages, "start", span, 3)
  expect Town { ..one_plain_lamp(), refits: "A,{span},none," }.bill("2026-10-24")
    == no_such_offset(:refits, "at", span, 2)
}

fn left_open(line: Int) -> CommandResult {
  reason = "the outage has no end, but another row with the same start has one"
  refusal("outages.csv: {reason} (remove this row if the lamp was repaired), on line {line}")
}

test "a repaired lamp doesn't stay free for good, whatever the period" with scenarios {
  open = "A,2026-10-24 20:00,"
  ended = "A,2026-10-24 {each("20:00", "19:00Z")},2026-10-26 09:00"
  date = each("2026-12-01", "2026-01-01")
  expect Town { ..one_plain_lamp(), outages: "{open}\n{ended}" }.bill(date) == left_open(2)
  expect Town { ..one_plain_lamp(), outages: "{ended}\n{open}" }.bill(date) == left_open(3)
  expect Town { ..one_plain_lamp(), outages: ended }.bill("2026-12-01").stdout
    .ends_with(",1.451027,all lamps\n")
}

test "other overlaps and repeats are billed, at any of the zone's offsets" with scenarios {
  zone = """
    2026-01-01,-05:00
    2026-03-08T07:00Z,-04:00
    2026-11-01T06:00Z,-05:00
    2027-01-01,unknown
    """
  outages = """
    A,2026-12-01 02:00-04:00,2026-12-01 08:00+00:00
    A,2026-12-01 22:00-05:00,
    A,2026-12-01 22:00,
    A,2026-12-01 22:00:01,2026-12-01 23:00
    """
  town = Town { lamps: "A,40.7,-74,100,", zone, outages, refits: "A,2026-12-01 17:00Z,24," }
  expected = """
    A,2026-12-01,06:30:18,16:59:41,9.5102,0.570626,refitted
    A,total,,,9.5102,0.570626,
    ,total,,,9.5102,0.570626,all lamps
    """
  expect town.bill("2026-12-01") == report_of(expected)
}

test "an invisible character doesn't bill a lamp twice, or hide it from its outages"
    with scenarios {
  lamps = "lamp,latitude,longitude,watts,schedule\nA,51.5,0,100,\nA\u{200b},51.5,0,100,\n"
  rows: List<Text> = [
    "lamp,start\u{200b},end,cause",
    "A\u{200b},2026-10-24 02:00,2026-10-24 03:00,\"storm, then flood\"",
    "\u{2060} A \u{feff},2026-10-24 20:00\u{200b},2026-10-24 23:00,\"\"\"\"",
  ]
  expected = """
    A,2026-10-24,07:04:57,18:22:32,8.7069,0.870694,
    A,total,,,8.7069,0.870694,
    ,total,,,8.7069,0.870694,all lamps
    """
  expect one_plain_lamp().with_file(:lamps, lamps).bill("2026-10-24")
    == refusal(`lamps.csv: the lamp "A" is listed twice, on line 3`)
  expect one_plain_lamp().with_file(:outages, "{rows.join("\n")}\n").bill("2026-10-24")
    == report_of(expected)
}

fn not_utf8(file: ExampleFile, line: Int) -> CommandResult {
  refusal("{file.path}: it isn't UTF-8 text, on line {line} (save the file as UTF-8)")
}

test "a note that isn't UTF-8 is refused with its line" with scenarios {
  var contents = copy "lamp,start,end,cause\nA,2026-10-24 20:00,,by the caf".bytes
  contents.append([0xe9, '\n'])
  expect one_plain_lamp().with_file(:outages, contents).bill("2026-10-24") == not_utf8(:outages, 2)
}

// An accent from another encoding, a character that's cut short, and half of a UTF-16 pair.
const bad_bytes: List<List<u8>> = [[0xe9], [0xe2, 0x80], [0xed, 0xa0, 0x80]]

test "in any file, the first line that isn't UTF-8 is named" with scenarios {
  (file, line_end) = (each(ExampleFile.all), each("\n", "\r\n"))
  bad = bad_bytes[each(0..bad_bytes.size)]
  var lines = "\u{a0}\n\n{file.contents}".lines().map(line => copy line.bytes)
  first = each(0..lines.size)
  lines[first] = if each(false, true) { bad + lines[first] } else { lines[first] + bad }
  for edit later in lines[first + 1..] { later.extend(bad) }
  with_tool(() => {
    write_file(file.path, lines.join(line_end.bytes))
    expect run_command("{all_files} {october}") == not_utf8(file, first + 1)
  })
}
