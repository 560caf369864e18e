import /src/samples { london }
import ./readers { mistake_in }

// A zone file for 2026, with these rows between its dates.
fn zone_with(changes: Str) -> Text { "from,offset\n2026-01-01,Z\n{changes}\n2027-01-01,unknown\n" }

test "a zone is its dates, its first offset and its changes" {
  zone = read_zone(zone_with("2026-03-29T01:00Z,+01:00\n2026-10-25T02:00+01:00,+00:00"))
  expect zone.clocks == london()
  expect zone.dates is some(dates) and "{dates.opening} {dates.closing}" == "2026-01-01 2027-01-01"
}

test "a file may be as a spreadsheet saves it" {
  zone = read_zone("\u{feff}Offset, Remark, From\r\n +05:30 ,\"India, all year\",\r\n,,\r\n")
  expect zone.clocks == Clocks { offsets: Timeline<Offset>.constant(19_800) } and zone.dates is none
}

test "mistakes in a zone" {
  expect mistake_in(() => read_zone("")) == `the header has no column "from"`
  expect mistake_in(() => read_zone("from,offset,From"))
    == `the header has more than one column "from"`
  expect mistake_in(() => read_zone("from,offset\n")) == "there's no row with an offset"
  expect mistake_in(() => read_zone("from,offset\n,1"))
    == `offset: must be like +01:00, but is "1", on line 2`
  expect mistake_in(() => read_zone("from,offset\n,unknown"))
    == `offset: must be like +01:00, but is "unknown", on line 2`
  expect mistake_in(() => read_zone("from,offset\n,Z,Z"))
    == "a row has a different number of cells than the header, on line 2"
  expect mistake_in(() => read_zone(zone_with("2026-03-29T01:00Z,1")))
    == `offset: must be like +01:00, but is "1", on line 3`
  expect mistake_in(
    () => read_zone(
      zone_with("{each("", "2026-03-29", "2026-03-29T01:00", "2026-03-29T01:00:00.5Z")},Z")
    )
  ).starts_with("from: must be a whole second with its offset")
  expect mistake_in(
    () => read_zone(zone_with("2026-03-29T01:00Z,+01:00\n2026-03-29T02:00+01:00,Z"))
  ) == `from: must be later than the row above, but is "2026-03-29T02:00+01:00", on line 4`
}

const no_opening = `the first row, on line 2, has no opening date: add the first date that the file covers, as in "2026-01-01,+00:00"`

fn no_closing(line: Int) -> Text {
  "the last row, on line {line}, has no closing date: add a row with the first date that it doesn't cover, as in \"2027-01-01,unknown\""
}

test "a zone that lacks a date is told what to add" {
  change = "2026-03-29T01:00Z,+01:00"
  expect mistake_in(() => read_zone("from,offset\n,Z\n{change}")) == "{no_opening}; {no_closing(3)}"
  expect mistake_in(() => read_zone("from,offset\n,Z\n,Z")) == "{no_opening}; {no_closing(3)}"
  expect mistake_in(() => read_zone("from,offset\n{change}")) == "{no_opening}; {no_closing(2)}"
  expect mistake_in(() => read_zone("from,offset\n2027-01-01,unknown")) == no_opening
  expect mistake_in(() => read_zone("from,offset\n2026-01-01,Z")) == no_closing(2)
  for first in [",Z", change, "2026-01-01T00:00Z,Z", "2026-02-30,Z"] {
    expect mistake_in(() => read_zone("from,offset\n{first}\n2027-01-01,unknown")) == no_opening
  }

  for last in [
    change,
    ",unknown",
    "2027-01-01T00:00Z,unknown",
    "2027-01-01,Z",
    "2027-01-01,Unknown",
  ] {
    expect mistake_in(() => read_zone("from,offset\n2026-01-01,Z\n{last}")) == no_closing(3)
  }
}

test "a zone closes later than it opens" {
  (closing, changes) = (each("2026-01-01", "2025-12-31"), each("", "2026-03-29T01:00Z,+01:00"))
  expect mistake_in(() => read_zone("from,offset\n2026-01-01,Z\n{changes}\n{closing},unknown"))
    == "from: must be later than the opening date, 2026-01-01, but is \"{closing}\", on line 4"
}

test "no row comes after a zone's closing row" {
  rows =
    each("2026-06-01T00:00Z,Z", "2028-01-01,unknown", "2027-03-28T01:00Z,Z\n2028-01-01,unknown")
  expect mistake_in(() => read_zone("{zone_with("")}\n{rows}"))
    == "no row may come after the closing row, on line 6"
}

test "a change's date, as it's written, is from the opening date to the closing date" {
  for from in ["2026-01-01T00:00+14:00", "2027-01-01T23:59-12:00", "2027-01-01 24:00Z"] {
    expect mistake_in(() => read_zone(zone_with("{from},+01:00"))) == "accepted"
  }

  // The mistyped row is named, and not the good one below it.
  for from in ["2025-12-31T23:59-12:00", "2025-12-31T24:00Z", "2027-01-02T00:00+14:00"] {
    expect mistake_in(() => read_zone(zone_with("{from},+01:00\n2026-10-25T01:00Z,Z")))
      == "from: must be dated from 2026-01-01 to 2027-01-01, but is \"{from}\", on line 3"
  }
}
