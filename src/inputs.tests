import ./inputs/mistakes { Mistake }
import ./inputs/readers { just_night, lamps_of, mistake_in, outages_in, outages_of, refitted }
import ./inputs/zone_file { read_zone }
import ./samples { steady, undimmed, utc }

test "an outage belongs to its own lamp, and may not have ended" {
  rows = "a,2026-07-01 23:00,2026-07-02 01:00\nb,2026-01-01 00:00,\na,2026-12-01T00:00Z,"
  expect outages_of(rows) == [
    Outage { start: utc("2026-07-01T22:00"), end: utc("2026-07-02T00:00") },
    Outage { start: utc("2026-12-01T00:00"), end: Int.max_value() },
  ]
}

test "an outage's cells are found by their column's name, and only a blank row is ignored" {
  expect outages_in("End,lamp,start,remark\n , ,,\n1970-01-01 00:02 , a,1970-01-01 00:01,\n")
    == [Outage { start: 60, end: 120 }]
  expect outages_in("End,lamp,start,remark\n,,,a fuse blew\n") fails Mistake { .. }
}

test "an outage outside the zone's dates is read by its first or last offset" {
  zone = read_zone("from,offset\n2026-10-25,+01:00\n2026-10-25T01:00Z,Z\n2026-10-26,unknown")
  var lamps = lamps_of("a,0,0,1,")
  read_outages("lamp,start,end\na,2026-01-01 12:00,2027-07-01 12:00", zone, edit lamps)
  expect lamps["a"].outages
    == [Outage { start: utc("2026-01-01T11:00"), end: utc("2027-07-01T12:00") }]
}

test "an outage is widened to whole seconds" {
  expect outages_of("a,1970-01-01T00:00:01.9Z,1970-01-01T00:00:03.1Z")
    == [Outage { start: 1, end: 4 }]
}

test "an outage can't end before it starts, even within one second" {
  end = each("01", "01.000", "01.1", "01.49999999999", "01.05")
  expect mistake_in(() => outages_of("a,1970-01-01T00:00:01.5Z,1970-01-01T00:00:{end}Z"))
    == "the outage ends before it starts, on line 2"
}

test "an outage may begin and end within one second" {
  end = each("01.5", "01.500", "01.50001", "01.6", "02")
  expect outages_of("a,1970-01-01T00:00:01.50Z,1970-01-01T00:00:{end}Z")
    == [Outage { start: 1, end: 2 }]
}

test "outages without a header aren't taken for an empty list" {
  expect outages_in("a,2026-07-01 23:00,2026-07-02 01:00\n") fails Mistake { .. }
}

test "mistakes in the outages" {
  expect mistake_in(() => outages_of("c,2026-07-01 23:00,")) == `--lamps has no lamp "c", on line 2`
  expect mistake_in(() => outages_of("a,2026-07-01 23:00,2026-07-01 01:00"))
    == "the outage ends before it starts, on line 2"
  expect mistake_in(() => outages_of("a,2026-07-01 23:00,2026-07-02"))
    == `end: must be like 2026-03-29T22:30, but is "2026-07-02", on line 2`
  expect mistake_in(() => outages_of("a,2026-03-29 01:30,"))
    == "start: 2026-03-29 01:30 never happened, since the clocks skipped it, on line 2"
  expect mistake_in(() => outages_of("a,2026-10-25 01:30,")).contains("so add its UTC offset")
}

test "each lamp gets its own refits, whatever order the rows are in" {
  var rows = [
    "a,2026-07-01 12:00,none,",
    "a,2026-10-25 01:30+01:00,0,",
    "a,2026-10-25 01:30Z,24.5,night",
    "b,2026-07-01T11:00:00.000Z,36,",
  ]
  for at in 1..rows.size { rows.swap(at, each(0..at + 1)) }
  lamps = refitted(rows.join("\n"))

  dimmed = Fitting { watts: 24.5, schedule: just_night()["night"], schedule_name: "night" }
  var a = steady(70), b = Fittings.constant(none)
  a.set_from(utc("2026-07-01T11:00"), none)
  a.set_from(utc("2026-10-25T00:30"), undimmed(0))
  a.set_from(utc("2026-10-25T01:30"), dimmed)
  b.set_from(utc("2026-07-01T11:00"), undimmed(36))
  expect lamps["a"].fittings == a and lamps["b"].fittings == b
}

test "a refit outside the zone's dates is read by its first or last offset" {
  zone = read_zone("from,offset\n2026-10-25,+01:00\n2026-10-25T01:00Z,Z\n2026-10-26,unknown")
  lamps = refitted("a,2026-01-01 12:00,1,\na,2027-06-30 24:00,2,", zone)
  expect lamps["a"].fittings.changes.map(change => change.at)
    == [utc("2026-01-01T11:00"), utc("2027-07-01T00:00")]
}

table BadRefit     | row: Str                        | message: Str {
  unknown_lamp     | "A,2026-07-01 12:00,24,"        | `--lamps has no lamp "A"`
  unknown_schedule | "a,2026-07-01 12:00,24,Night"   | `--schedules has no schedule "Night"`
  no_watts         | "a,2026-07-01 12:00,,"          | "watts: is empty, but must be a number with at most 3 decimal places"
  negative_watts   | "a,2026-07-01 12:00,-1,"        | "watts: can't be negative"
  upper_case_none  | "a,2026-07-01 12:00,NONE,"      | "watts: must be a number with at most 3 decimal places"
  dimmed_none      | "a,2026-07-01 12:00,none,night" | `schedule: must be empty when the watts are none, but is "night"`
  no_time          | "a,,24,"                        | `at: must be like 2026-03-29T22:30, but is ""`
  date_alone       | "a,2026-07-01,24,"              | `at: must be like 2026-03-29T22:30, but is "2026-07-01"`
  skipped          | "a,2026-03-29 01:30,24,"        | "at: 2026-03-29 01:30 never happened, since the clocks skipped it"
  repeated         | "a,2026-10-25 01:30,24,"        | "at: 2026-10-25 01:30 happened more than once, since the clocks went back, so add its UTC offset"
  fraction         | "a,2026-07-01 12:00:00.5,24,"   | `at: must be a whole second, but is "2026-07-01 12:00:00.5"`
  never_installed  | "b,2026-07-01 12:00,none,"      | "there's already no lamp at that moment"
}

test "mistakes in a refit" {
  bad = each(BadRefit.all)
  expect mistake_in(() => refitted(bad.row)) == "{bad.message}, on line 2"
}

test "of two refits at one moment, however it's written, the lower is refused" {
  (at, watts) = (each("2026-07-01 24:00", "2026-07-01T23:00Z"), each("24", "none"))
  expect mistake_in(() => refitted("a,2026-07-02 00:00,{watts},\nb,{at},1,\n\na,{at},{watts},"))
    == "the lamp has another refit at the same moment, on line 5"
}

type Minute = Int where 0 <= it < 10
type SomeRefits = List<(Bool, Minute, Bool)> where it.size <= 6

// Each row says whether it's for the lamp a, its minute, and whether there's a lamp after it.
test "refits are accepted just when none clashes, and a row that clashes is named" (
  rows: SomeRefits,
) {
  var text = "", mistakes = List<Text>()
  for index, (is_a, minute, stays) in rows {
    text.add(
      "{if is_a { "a" } else { "b" }},2026-01-01 00:0{minute},{if stays { "1" } else { "none" }},\n"
    )
    earlier = rows.filter(row => row.0 == is_a and row.1 < minute)
    if rows[..index].any(row => row.0 == is_a and row.1 == minute) {
      mistakes.push("the lamp has another refit at the same moment, on line {index + 2}")
    } else if not stays and not (earlier.max_by(row => row.1)?.2 else is_a) {
      mistakes.push("there's already no lamp at that moment, on line {index + 2}")
    }
  }

  expect if mistakes.is_empty() {
    mistake_in(() => refitted(text)) == "accepted"
  } else {
    mistakes.has(mistake_in(() => refitted(text)))
  }
}

// Ways to write an outage's start, and which of two seconds each falls in.
table Start  | written: Str               | second: Int {
  local      | "2026-07-02 00:00"         | 0
  end_of_day | "2026-07-01 24:00+01:00"   | 0
  in_utc     | "2026-07-01T23:00:00.999Z" | 0
  next       | "2026-07-02 00:00:01"      | 1
}

type End = open | at_once | later
type SomeOutages = List<(Bool, Start, End)> where it.size <= 6

// Each row says whether it's for the lamp a, and when it starts and ends.
test "outages are accepted just when no open one has ended, and the first that has is named" (
  rows: SomeOutages,
) {
  var text = ""
  for (is_a, start, end) in rows {
    written_end = match end {
      :open => ""
      :at_once => start.written
      :later => "2026-07-03 00:00"
    }

    text.add("{if is_a { "a" } else { "b" }},{start.written},{written_end}\n")
  }

  ended = rows.filter(row => row.2 is not :open).map(row => (row.0, row.1.second))
  first = rows.find_where(row => row.2 is :open and ended.has((row.0, row.1.second)))
  expect if first is some(at) {
    mistake_in(() => outages_of(text))
      .ends_with("(remove this row if the lamp was repaired), on line {at + 2}")
  } else {
    mistake_in(() => outages_of(text)) == "accepted"
  }

  // A row that's wrong by itself is reported first, even from the end of the file.
  expect mistake_in(() => outages_of("{text}c,2026-07-02 00:00,"))
    == "--lamps has no lamp \"c\", on line {rows.size + 2}"
}
