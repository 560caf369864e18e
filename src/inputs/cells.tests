import csv
import ./readers { mistake_in, outages_of, refitted }
import ./zone_file { read_zone }

data NumberOfWatts { watts: Watts }
NumberOfWatts is csv.Csv

fn watts_by_csv(cell: Str) -> Text {
  rows = csv.decode<NumberOfWatts>("watts,other\n{cell},x", ',') catch wrong { return "{wrong}" }
  "{rows[0].watts}"
}

fn watts_as_read(cell: Str) -> Text {
  watts = read_watts(cell) catch bad { return "{bad.on_line(2)}" }
  "{watts else panic("the cell isn't none")}"
}

// The column is text to the csv module, so that it can hold `none`. Its numbers should still follow
// the same rules as those that the module reads.
test "a number of watts is accepted or refused just as the csv module would" {
  for sign in ["", "+", "-", "'"] {
    for digits in ["", "0", "070", "70.", ".5", "1.500", "1.0001", "7 0", "9223372036854775.808"] {
      for suffix in ["", "e", "e0", "e2", "E2", "E+02", "e-0", "e-2", "E-03", "e-1000", "W"] {
        cell = "{sign}{digits}{suffix}"
        expect watts_as_read(cell) == watts_by_csv(cell)
      }
    }
  }
}

// Each offset's spelling, and its minutes ahead of UTC.
const written_offsets: List<(Text, Int)> = [
  ("Z", 0),
  ("+00:00", 0),
  ("-00:00", 0),
  ("-00:00:00", 0),
  ("+05:00", 300),
  ("-05:00", -300),
  ("-05:00:00", -300),
  ("-05:30", -330),
]

test "a time in any column is accepted just when its offset is UTC or one of the zone's" {
  (first, first_minutes) = written_offsets[each(0..written_offsets.size)]
  (later, later_minutes) = written_offsets[each(0..written_offsets.size)]
  changes = "2026-03-01T00:00+05:00,{later}\n2026-04-01T00:00-00:00,+09:00"
  zone = read_zone("from,offset\n2026-01-01,{first}\n{changes}\n2027-01-01,unknown")
  for (offset, minutes) in written_offsets {
    cell = "2026-07-01 02:00{offset}"
    is_allowed = [0, first_minutes, later_minutes].has(minutes) and not offset.starts_with("-00")
    reason = "can't be read, since a cell holds one time, and the zone has no such offset"
    for (column, outcome) in [
      ("start", mistake_in(() => outages_of("a,{cell},", zone))),
      ("end", mistake_in(() => outages_of("a,2026-06-01 00:00,{cell}", zone))),
      ("at", mistake_in(() => refitted("a,{cell},none,", zone))),
    ] {
      expect outcome == if is_allowed { "accepted" } else { "{column}: {cell} {reason}, on line 2" }
    }
  }
}
