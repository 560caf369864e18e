// Reads the file for --outages.
import csv
import /src/bill { Lamp }
import /src/clocks { Clocks }
import /src/outages { Outage, agree_on_repairs }
import /src/written_time { falls_in, has_fraction }
import /src/zone { Zone }
import ./cells { read_time }
import ./mistakes { BadRow, unlisted }
import ./rows { decode_row, each_row, has_decoded, rows_in }

data OutageRow { lamp: Text, start: Text, end: Text }
OutageRow is csv.Csv

// Whether an outage is just the seconds that had no power for any part of them, by this row.
spec fn OutageRow.stands_for(self, outage: Outage, clocks: Clocks) -> Bool {
  falls_in(@start, clocks, outage.start)
    and if outage.end is some(end) {
      falls_in(@end, clocks, if has_fraction(@end) { end - 1 } else { end })
    } else {
      @end.is_empty()
    }
}

// Gives each lamp its outages.
pub fn read_outages(text: Str, zone: Zone, edit lamps: Map<Text, Lamp>) {
  claim if succeeds { has_decoded<OutageRow>(rows_in(text)) }
  claim if succeeds {
    every decode_row<OutageRow> returned row {
      lamps.get(row.lamp) is some(lamp)
        and any outage in lamp.outages { row.stands_for(outage, zone.clocks) }
    }
  }

  claim every name, lamp in lamps {
    (old lamps).get(name) is some(was)
      and identical(lamp, Lamp { ..was, outages: lamp.outages })
      and every outage in lamp.outages {
        was.outages.has(outage) or any decode_row<OutageRow> returned row {
          row.lamp == name and row.stands_for(outage, zone.clocks)
        }
      }
  }

  claim if succeeds {
    every name, lamp in lamps {
      if (old lamps).get(name) is some(was) and was.outages.is_empty() {
        agree_on_repairs(lamp.outages)
      }
    }
  }

  claim lamps.keys() == (old lamps).keys()

  var open_lines = Map<Text, Map<Int, Int>>()
  each_row<OutageRow>(text, (row, line) => {
    invariant every name, listed in lamps {
      if (old lamps).get(name) is some(was) and was.outages.is_empty() {
        every outage in listed.outages {
          if outage.is_open() { has_line(open_lines, name, outage.start) }
        }
      }
    }

    edit lamp = lamps.get(row.lamp) else fail unlisted(row.lamp)
    outage = read_outage(row, zone)
    lamp.outages.push(outage)
    if outage.is_open() {
      edit by_start = open_lines.get_or_insert(row.lamp, Map())
      if not by_start.has(outage.start) { by_start[outage.start] = line }
    }
  })

  if first_left_open(lamps, open_lines) is some(line) {
    reason = "the outage has no end, but another row with the same start has one"
    fail BadRow { message: "{reason} (remove this row if the lamp was repaired)" }.on_line(line)
  }
}

spec fn has_line(open_lines: Map<Text, Map<Int, Int>>, lamp: Text, start: Int) -> Bool {
  open_lines.get(lamp) is some(by_start) and by_start.has(start)
}

// Returns the first line with an open outage that its lamp also has with an end. `open_lines` has
// the first line of each open outage, by its lamp and its start.
fn first_left_open(lamps: Map<Text, Lamp>, open_lines: Map<Text, Map<Int, Int>>) -> Int? {
  claim if result is none {
    every name, lamp in lamps {
      every outage in lamp.outages {
        if has_line(open_lines, name, outage.start) { outage.is_open() }
      }
    }
  }

  var lines = List<Int>()
  for name, by_start in open_lines {
    invariant if lines.is_empty() {
      every other, lamp in lamps {
        every outage in lamp.outages {
          if not _rest.has(other) and has_line(open_lines, other, outage.start) { outage.is_open() }
        }
      }
    }

    for at, outage in lamps[name].outages {
      invariant if lines.is_empty() {
        every seen in lamps[name].outages[..at] { seen.is_open() or not by_start.has(seen.start) }
      }

      if not outage.is_open() and by_start.get(outage.start) is some(line) { lines.push(line) }
    }
  }

  lines.min()
}

// A second that had no power for any part of it is out. With no end, the lamp is still out.
fn read_outage(row: OutageRow, zone: Zone) -> Outage {
  claim if succeeds { row.stands_for(result, zone.clocks) }
  claim every start: Int {
    every end: Int {
      if falls_in(row.start, zone.clocks, start)
          and (row.end.is_empty() or (falls_in(row.end, zone.clocks, end) and start < end)) {
        succeeds
      }
    }
  }

  claim every start: Int {
    every end: Int {
      if falls_in(row.start, zone.clocks, start)
          and falls_in(row.end, zone.clocks, end)
          and end < start {
        fails
      }
    }
  }

  (start, start_fraction) = read_time("start", row.start, zone)
  if row.end.is_empty() { return Outage { start, end: none } }

  (end, end_fraction) = read_time("end", row.end, zone)
  if end < start or (end == start and end_fraction < start_fraction) {
    fail BadRow { message: "the outage ends before it starts" }
  }

  Outage { start, end: if end_fraction.is_empty() { end } else { end + 1 } }
}
