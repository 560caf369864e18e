// Schedules whose names may be mistyped.
import server/scenarios { run_command, write_file }
import /src/main { october, refusal, with_tool }
import ./towns { Town, in_london, night_and_part, one_dimmed_lamp, report_of }

test "a window under a mistyped name isn't billed at full power" with scenarios {
  windows = "night,22:00,00:00,50\nnight,00:00,05:00,0"
  typed = Town { ..one_dimmed_lamp(), zone: ",+00:00", schedules: windows }
  expected = """
    A,2026-12-01,07:04:42,16:34:02,9.5111,0.595777,
    A,total,,,9.5111,0.595777,
    ,total,,,9.5111,0.595777,all lamps
    """
  expect typed.bill("2026-12-01") == report_of(expected)

  mistyped = Town { ..one_dimmed_lamp(), schedules: "night,22:00,00:00,50\nNight,00:00,05:00,0" }
  expect mistyped.bill("2026-12-01") == refusal(`schedules.csv: no lamp uses the schedule "Night"`)
}

const schedule_names: List<Text> = ["night", "Night", "eco", ""]

// Schedules with as many windows have the same ones, so only their names tell them apart.
test "a report is printed just when the lamps and the windows name the same schedules"
    with scenarios {
  var wanted = List<Text>(), listed = List<Text>()
  var lamps = "lamp,latitude,longitude,watts,schedule\n", windows = "schedule,from,to,percent\n"
  for index in 0..each(0..=2) {
    name = schedule_names[each(0..4)]
    lamps.add("L{index},0,0,70,{name}\n")
    wanted.push(name)
  }

  for _ in 0..each(0..=3) {
    name = schedule_names[each(0..3)]
    hour = listed.count(other => other == name)
    windows.add("{name},0{hour}:00,0{hour}:30,50\n")
    listed.push(name)
  }

  with_tool(() => {
    write_file("lamps.csv", lamps)
    write_file("schedules.csv", windows)
    outcome = run_command("--lamps lamps.csv --zone zone.csv --schedules schedules.csv {october}")
    if wanted.find_where(name => name != "" and not listed.has(name)) is some(at) {
      expect outcome
        == refusal("lamps.csv: --schedules has no schedule \"{wanted[at]}\", on line {at + 2}")
    } else if listed.first_where(name => not wanted.has(name)) is some(unused) {
      expect outcome == refusal("schedules.csv: no lamp uses the schedule \"{unused}\"")
    } else {
      expect outcome.exit_code == 0 and outcome.stdout.ends_with(",all lamps\n")
    }
  })
}

test "a schedule that neither a lamp nor a refit names is refused" with scenarios {
  town = Town {
    lamps: "A,{in_london},none,",
    schedules: night_and_part,
    refits: "A,2030-01-01 12:00,24,night",
  }

  expect town.bill("2026-12-01") == refusal(`schedules.csv: no lamp uses the schedule "part"`)
}

test "windows that overlap by one second are refused" with scenarios {
  windows = "night,23:00,05:00,50\nnight,05:00,06:00,80\nnight,22:00,23:00:01,70"
  expect Town { lamps: "A,51.5,0,100,night", schedules: windows }.bill("2026-10-24")
    == refusal(`schedules.csv: the schedule "night" has windows that overlap, on line 4`)
}
