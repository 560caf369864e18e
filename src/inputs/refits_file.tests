import /src/samples { steady, undimmed, utc }
import ./readers { just_night, mistake_in, refitted }
import ./zone_file { read_zone }

test "each lamp gets its own refits, whatever order the rows are in" {
  var rows = [
    "a,2026-07-01 12:00,none,",
    "a,2026-10-25 01:30+01:00,0,",
    "a,2026-10-25 01:30Z,24.5,night",
    "b,2026-07-01T11:00:00.000Z,36,",
  ]
  for at in 1..rows.size { rows.swap(at, each(0..at + 1)) }
  lamps = refitted(rows.join("\n"))

  dimmed = Fitting { watts: 24.5, schedule: just_night()["night"], schedule_name: "night" }
  var a = steady(70), b = Fittings.constant(none)
  a.set_from(utc("2026-07-01T11:00"), none)
  a.set_from(utc("2026-10-25T00:30"), undimmed(0))
  a.set_from(utc("2026-10-25T01:30"), dimmed)
  b.set_from(utc("2026-07-01T11:00"), undimmed(36))
  expect lamps["a"].fittings == a and lamps["b"].fittings == b
}

test "a refit outside the zone's dates is read by its first or last offset" {
  zone = read_zone("from,offset\n2026-10-25,+01:00\n2026-10-25T01:00Z,Z\n2026-10-26,unknown")
  lamps = refitted("a,2026-01-01 12:00,1,\na,2027-06-30 24:00,2,", zone)
  expect lamps["a"].fittings.changes.map(change => change.at)
    == [utc("2026-01-01T11:00"), utc("2027-07-01T00:00")]
}

table BadRefit     | row: Str                        | message: Str {
  unknown_lamp     | "A,2026-07-01 12:00,24,"        | `--lamps has no lamp "A"`
  unknown_schedule | "a,2026-07-01 12:00,24,Night"   | `--schedules has no schedule "Night"`
  no_watts         | "a,2026-07-01 12:00,,"          | "watts: is empty, but must be a number with at most 3 decimal places"
  negative_watts   | "a,2026-07-01 12:00,-1,"        | "watts: can't be negative"
  upper_case_none  | "a,2026-07-01 12:00,NONE,"      | "watts: must be a number with at most 3 decimal places"
  dimmed_none      | "a,2026-07-01 12:00,none,night" | `schedule: must be empty when the watts are none, but is "night"`
  no_time          | "a,,24,"                        | `at: must be like 2026-03-29T22:30, but is ""`
  date_alone       | "a,2026-07-01,24,"              | `at: must be like 2026-03-29T22:30, but is "2026-07-01"`
  skipped          | "a,2026-03-29 01:30,24,"        | "at: 2026-03-29 01:30 never happened, since the clocks skipped it"
  repeated         | "a,2026-10-25 01:30,24,"        | "at: 2026-10-25 01:30 happened more than once, since the clocks went back, so add its UTC offset"
  fraction         | "a,2026-07-01 12:00:00.5,24,"   | `at: must be a whole second, but is "2026-07-01 12:00:00.5"`
  never_installed  | "b,2026-07-01 12:00,none,"      | "there's already no lamp at that moment"
}

test "mistakes in a refit" {
  bad = each(BadRefit.all)
  expect mistake_in(() => refitted(bad.row)) == "{bad.message}, on line 2"
}

test "of two refits at one moment, however it's written, the lower is refused" {
  (at, watts) = (each("2026-07-01 24:00", "2026-07-01T23:00Z"), each("24", "none"))
  expect mistake_in(() => refitted("a,2026-07-02 00:00,{watts},\nb,{at},1,\n\na,{at},{watts},"))
    == "the lamp has another refit at the same moment, on line 5"
}

type Minute = Int where 0 <= it < 10
type SomeRefits = List<(Bool, Minute, Bool)> where it.size <= 6

// Each row says whether it's for the lamp a, its minute, and whether there's a lamp after it.
test "refits are accepted just when none clashes, and a row that clashes is named" (
  rows: SomeRefits,
) {
  var text = "", mistakes = List<Text>()
  for index, (is_a, minute, stays) in rows {
    text.add(
      "{if is_a { "a" } else { "b" }},2026-01-01 00:0{minute},{if stays { "1" } else { "none" }},\n"
    )
    earlier = rows.filter(row => row.0 == is_a and row.1 < minute)
    if rows[..index].any(row => row.0 == is_a and row.1 == minute) {
      mistakes.push("the lamp has another refit at the same moment, on line {index + 2}")
    } else if not stays and not (earlier.max_by(row => row.1)?.2 else is_a) {
      mistakes.push("there's already no lamp at that moment, on line {index + 2}")
    }
  }

  expect if mistakes.is_empty() {
    mistake_in(() => refitted(text)) == "accepted"
  } else {
    mistakes.has(mistake_in(() => refitted(text)))
  }
}
