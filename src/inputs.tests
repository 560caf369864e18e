import ./samples { hour, london }

fn zone_mistake(text: Str) -> Text {
  _ = read_zone(text) catch mistake { return "{mistake}" }
  "accepted"
}

fn schedule_mistake(rows: Str) -> Text {
  _ = read_schedules("schedule,from,to,percent\n{rows}") catch mistake { return "{mistake}" }
  "accepted"
}

test "a zone is its first offset and its changes" {
  expect read_zone("from,offset\n,Z\n2026-03-29T01:00Z,+01:00\n2026-10-25T02:00+01:00,+00:00\n")
    == london()
}

test "a file may be as a spreadsheet saves it" {
  expect read_zone("\u{feff}Offset, Remark, From\r\n +05:30 ,\"India, all year\",\r\n,,\r\n")
    == Clocks { offsets: Timeline<Offset>.constant(19_800) }
}

test "mistakes in a zone" {
  expect zone_mistake("") == `the header has no column "from"`
  expect zone_mistake("from,offset\n") == "there's no row with an offset"
  expect zone_mistake("from,offset\n,1") == `offset: must be like +01:00, but is "1", on line 2`
  expect zone_mistake("from,offset\n,Z,Z")
    == "a row has a different number of cells than the header, on line 2"
  expect zone_mistake("from,offset\n2026-03-29T01:00Z,Z")
    == `from: must be empty in the first row, but is "2026-03-29T01:00Z", on line 2`
  expect zone_mistake("from,offset\n,Z\n{each("", "2026-03-29T01:00", "2026-03-29T01:00:00.5Z")},Z")
    .starts_with("from: must be a whole second with its offset")
  expect zone_mistake("from,offset\n,Z\n2026-03-29T01:00Z,+01:00\n2026-03-29T02:00+01:00,Z")
    == `from: must be later than the row above, but is "2026-03-29T02:00+01:00", on line 4`
}

test "a schedule's rows may be anywhere in the file" {
  schedules = read_schedules(
    "schedule,from,to,percent\nnight,23:00,05:00,50\neco,00:00,24:00,80\nnight,05:00,06:00,0\n"
  )
  expect schedules.keys() == ["night", "eco"]
  expect schedules["night"].windows == [
    Window { from: 23 * hour, to: 5 * hour, percent: 50 },
    Window { from: 5 * hour, to: 6 * hour, percent: 0 },
  ]
}

test "mistakes in a schedule" {
  expect schedule_mistake(",23:00,05:00,50") == "the schedule has no name, on line 2"
  expect schedule_mistake("a,23:00,05:00,101") == "percent: must be 0 to 100, on line 2"
  expect schedule_mistake("a,24:00,05:00,50")
    == `from: must be from 00:00 to 23:59:59, but is "24:00", on line 2`
  expect schedule_mistake("a,23:00,5am,50")
    == `to: must be from 00:00 to 24:00, but is "5am", on line 2`
  expect schedule_mistake("a,05:00,05:00,50")
    == "from and to are the same (a whole day is 00:00 to 24:00), on line 2"
  expect schedule_mistake("a,23:00,05:00,50\na,04:59,06:00,50")
    == `the schedule "a" has windows that overlap, on line 3`
}
