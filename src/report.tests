import ./clocks { Offset }
import ./fittings { Power }
import ./samples { day, hour, london, steady, undimmed, utc }
import ./sun { Place }
import ./timeline { Timeline }

fn lamp_at(name: Str, latitude: F64) -> Lamp {
  Lamp { name, place: Place { latitude, longitude: 0.0 }, fittings: steady(100) }
}

fn report(lamps: [Lamp], first: Str, last: Str, clocks: Clocks = london()) -> List<Text> {
  var output = List<u8>()
  write(
    lamps,
    clocks,
    6.0,
    Period { first: day(first), last: day(last) },
    decimals: 6,
    part => output.extend(part),
  )
  (output.into_text() else panic("the report is text")).lines().map(line => Text(line))
}

test "each lamp has its days and its total, and the last row is the total of all" {
  expect report([lamp_at("north", 89.0), lamp_at("south", -89.0)], "2026-10-24", "2026-10-25") == [
    "lamp,date,dawn,dusk,burn_hours,kwh,note",
    "north,2026-10-24,,,24.0000,2.400000,dark all day",
    "north,2026-10-25,,,25.0000,2.500000,25-hour day and dark all day",
    "north,total,,,49.0000,4.900000,",
    "south,2026-10-24,,,0.0000,0.000000,never dark",
    "south,2026-10-25,,,0.0000,0.000000,25-hour day and never dark",
    "south,total,,,0.0000,0.000000,",
    ",total,,,49.0000,4.900000,all lamps",
  ]
}

type WholeLatitude = Int where -90 <= it <= 90
type SomeLamps = List<(WholeLatitude, u16)> where it.size <= 5

// Returns a column of figures, without their decimal points.
fn units_in(rows: [Text], column: Int) -> List<Int> {
  rows.map(row => row.split(',').get(column)?.replace(".", "").to_int() else panic("not a figure"))
}

test "a lamp's rows are the same alone as among others, and the printed days add up" (
  town: SomeLamps,
) {
  var lamps = List<Lamp>(), rows_alone = List<Text>()
  for index, (latitude, watts) in town {
    fittings = steady(Power.units(Int(watts)))
    lamps.push(Lamp { ..lamp_at("L{index}", F64(latitude)), fittings })
    rows_alone.extend(report(lamps[index..], "2026-10-24", "2026-10-26")[1..5])
  }

  rows = report(lamps, "2026-10-24", "2026-10-26")
  expect rows[1..rows.size - 1] == rows_alone

  days = rows_alone.filter(row => not row.contains("total"))
  for column in [4, 5] {
    expect units_in(rows.last_items(1), column) == [units_in(days, column).sum()]
  }
}

test "with no lamps, the total is nothing" {
  expect report([], "2026-01-01", "2026-01-01")[1..] == [",total,,,0.0000,0.000000,all lamps"]
}

test "a name is quoted if it has to be, and can't run as a spreadsheet's formula" {
  expect report([lamp_at("High St, 4", 0.0)], "2026-01-01", "2026-01-01")[1]
    .starts_with(`"High St, 4",`)
  expect report([lamp_at("=1+1", 0.0)], "2026-01-01", "2026-01-01")[1].contains("'=1+1")
}

test "a day that isn't 24 hours long says so" {
  var offsets = Timeline<Offset>.constant(-10 * hour)
  offsets.set_from(utc("2011-12-30T10:00"), 14 * hour)
  offsets.set_from(utc("2011-12-30T20:00"), 14 * hour + 1800)
  expect report([lamp_at("a", 89.0)], "2011-12-30", "2011-12-31", Clocks { offsets })[1..3] == [
    "a,2011-12-30,,,0.0000,0.000000,the clocks skip this day",
    "a,2011-12-31,,,23.5000,2.350000,23.5-hour day and dark all day",
  ]
}

expect clock_text(7 * hour + 5 * 60 + 9) == "07:05:09"

fn notes_of(lamp: Lamp, first: Str, last: Str, clocks: Clocks = london()) -> List<Text> {
  rows = report([lamp], first, last, clocks)
  rows[1..rows.size - 2].map(row => Text(row.cut_last(',').1 else panic("a row has commas")))
}

// A lamp that's there at first, with whether it is after each refit. The times are in UTC.
fn refitted(refits: [(Str, Bool)], latitude: F64 = 51.5) -> Lamp {
  var lamp = lamp_at("a", latitude)
  for (at, is_there) in refits {
    lamp.fittings.set_from(utc(at), if is_there { some(undimmed(100)) } else { none })
  }

  lamp
}

test "a refit is noted on its local day, and one at 00:00 on the day that begins" {
  lamp =
    refitted([("2026-06-01T22:59", true), ("2026-06-02T23:00", false), ("2026-06-04T23:00", true)])
  expect notes_of(lamp, "2026-06-01", "2026-06-06")
    == ["refitted", "", "removed", "no lamp", "installed", ""]
}

test "each word comes once, in the order that they first happened, after any other note" {
  var refits = List<(Str, Bool)>()
  for index, at in [
    "2026-10-25T01:00", "2026-10-25T02:00", "2026-10-25T03:00", "2026-10-25T04:00",
  ] {
    refits.push((at, index % 2 == 1))
  }

  refits.append([("2026-10-25T05:00", true), ("2026-10-25T06:00", false)])
  expect notes_of(refitted(refits, 89.0), "2026-10-25", "2026-10-26") == [
    "25-hour day and dark all day and removed and installed and refitted",
    "dark all day and no lamp",
  ]
}

test "a day that the clocks skip doesn't say that there was no lamp" {
  var offsets = Timeline<Offset>.constant(-10 * hour)
  offsets.set_from(utc("2011-12-30T10:00"), 14 * hour)
  lamp = refitted([("2011-01-01T00:00", false), ("2011-12-30T10:00", true)])
  expect notes_of(lamp, "2011-12-29", "2011-12-31", Clocks { offsets })
    == ["no lamp", "the clocks skip this day", "installed"]
}
