// Reads the file for --outages.
import csv
import /src/bill { Lamp }
import /src/clocks { Clocks }
import /src/outages { Outage }
import /src/written_time { falls_in, has_fraction }
import /src/zone { Zone }
import ./cells { read_time }
import ./mistakes { BadRow, unlisted }
import ./open_outages { OpenRows, none_is_open_and_ended }
import ./rows { decode_row, each_row, has_decoded, rows_in }

data OutageRow { lamp: Text, start: Text, end: Text }
OutageRow is csv.Csv

// Whether an outage is just the seconds that had no power for any part of them, by this row.
spec fn OutageRow.stands_for(self, outage: Outage, clocks: Clocks) -> Bool {
  falls_in(@start, clocks, outage.start)
    and if outage.end is some(end) {
      falls_in(@end, clocks, if has_fraction(@end) { end - 1 } else { end })
    } else {
      @end.is_empty()
    }
}

// Gives each lamp its outages.
pub fn read_outages(text: Str, zone: Zone, edit lamps: Map<Text, Lamp>) {
  claim if succeeds { has_decoded<OutageRow>(rows_in(text)) }
  claim if succeeds {
    every decode_row<OutageRow> returned row {
      lamps.get(row.lamp) is some(lamp)
        and any outage in lamp.outages { row.stands_for(outage, zone.clocks) }
    }
  }

  claim every name, lamp in lamps {
    (old lamps).get(name) is some(was)
      and identical(lamp, Lamp { ..was, outages: lamp.outages })
      and every outage in lamp.outages {
        was.outages.has(outage) or any decode_row<OutageRow> returned row {
          row.lamp == name and row.stands_for(outage, zone.clocks)
        }
      }
  }

  claim if succeeds {
    every name, lamp in lamps {
      if (old lamps).get(name) is some(was) and was.outages.is_empty() {
        none_is_open_and_ended(lamp.outages)
      }
    }
  }

  claim lamps.keys() == (old lamps).keys()

  var open_rows = OpenRows.new()
  each_row<OutageRow>(text, (row, line) => {
    invariant every name, listed in lamps {
      if (old lamps).get(name) is some(was) and was.outages.is_empty() {
        every outage in listed.outages {
          if outage.is_open() { open_rows.has(name, outage.start) }
        }
      }
    }

    edit lamp = lamps.get(row.lamp) else fail unlisted(row.lamp)
    outage = read_outage(row, zone)
    lamp.outages.push(outage)
    if outage.is_open() { open_rows.add(row.lamp, outage.start, line) }
  })

  open_rows.refuse_open_and_ended(lamps)
}

// A second that had no power for any part of it is out. With no end, the lamp is still out.
fn read_outage(row: OutageRow, zone: Zone) -> Outage {
  claim if succeeds { row.stands_for(result, zone.clocks) }
  claim every start: Int {
    every end: Int {
      if falls_in(row.start, zone.clocks, start)
          and (row.end.is_empty() or (falls_in(row.end, zone.clocks, end) and start < end)) {
        succeeds
      }
    }
  }

  claim every start: Int {
    every end: Int {
      if falls_in(row.start, zone.clocks, start)
          and falls_in(row.end, zone.clocks, end)
          and end < start {
        fails
      }
    }
  }

  (start, start_fraction) = read_time("start", row.start, zone)
  if row.end.is_empty() { return Outage { start, end: none } }

  (end, end_fraction) = read_time("end", row.end, zone)
  if end < start or (end == start and end_fraction < start_fraction) {
    fail BadRow { message: "the outage ends before it starts" }
  }

  Outage { start, end: if end_fraction.is_empty() { end } else { end + 1 } }
}
