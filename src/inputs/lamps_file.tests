import /src/samples { steady }
import ./readers { lamps_of, mistake_in }
import ./schedules_file { read_schedules }

test "a lamp has a place, its watts and perhaps a schedule" {
  lamps = lamps_of("b,51.5,-0.12,70.5,night\na,-90,180,0,\n")
  expect lamps.keys() == ["b", "a"]
  expect lamps["b"].place == Place { latitude: 51.5, longitude: -0.12 }
  expect lamps["b"].fittings.first is some(b) and b.watts == 70.5 and b.schedule.windows.size == 1
  expect lamps["a"].fittings == steady(0)
}

test "a lamp may be yet to be installed" {
  expect lamps_of("a,0,0,none,")["a"].fittings == Fittings.constant(none)
}

// The proofs stop short of which cell goes in which field, so this tries each order of the columns.
test "a lamp's cells are found by their column's name" {
  var cells = [
    (" LAMP", " b"),
    ("Latitude", "51.5"),
    ("longitude ", "-0.12"),
    ("Watts", "70.5 "),
    ("schedule", "night"),
    ("remark", "7"),
  ]
  for at in 1..cells.size { cells.swap(at, each(0..at + 1)) }
  schedules = read_schedules("percent,to,schedule,from\n50,05:00,night,23:00")
  text = "{cells.map(cell => cell.0).join(",")}\n{cells.map(cell => cell.1).join(",")}"
  expect read_lamps(text, schedules) == lamps_of("b,51.5,-0.12,70.5,night")
}

table BadLamps     | rows: Str            | message: Str {
  no_name          | ",0,0,1,"            | "the lamp has no name, on line 2"
  escape           | "a\u{1b},0,0,1,"     | "the lamp's name has a control character, on line 2"
  twice            | "a,0,0,1,\na,1,1,1," | `the lamp "a" is listed twice, on line 3`
  past_the_pole    | "a,90.1,0,1,"        | "latitude: must be from -90 to 90, on line 2"
  not_a_number     | "a,NaN,0,1,"         | "latitude: must be from -90 to 90, on line 2"
  too_far_east     | "a,0,181,1,"         | "longitude: must be from -180 to 180, on line 2"
  negative_watts   | "a,0,0,-1,"          | "watts: can't be negative, on line 2"
  no_watts         | "a,0,0,,"            | "watts: is empty, but must be a number with at most 3 decimal places, on line 2"
  too_exact        | "a,0,0,1.0001,"      | "watts: must be a number with at most 3 decimal places, on line 2"
  upper_case_none  | "a,0,0,None,"        | "watts: must be a number with at most 3 decimal places, on line 2"
  dimmed_none      | "a,0,0,none,night"   | `schedule: must be empty when the watts are none, but is "night", on line 2`
  unknown_schedule | "a,0,0,1,nihgt"      | `--schedules has no schedule "nihgt", on line 2`
}

test "mistakes in the lamps" {
  bad = each(BadLamps.all)
  expect mistake_in(() => lamps_of(bad.rows)) == bad.message
}
