// One rule: no outage is listed both as open and as ended. A clerk who adds a row for a repair, and
// leaves the open row in, would otherwise make the lamp free for good.
import /src/bill { Lamp }
import /src/outages { Outage }
import ./mistakes { BadRow }

// Two of a lamp's outages count as the same one if they start in the same second.
pub spec fn none_is_open_and_ended(outages: [Outage]) -> Bool {
  every one in outages {
    every other in outages {
      if one.start == other.start and one.end is none { other.end is none }
    }
  }
}

// The first line that lists each open outage, by its lamp and then its start. Few outages are open,
// so keeping only these is what lets a large file be checked quickly.
pub type OpenRows { lines: Map<Text, Map<Int, Int>> }

pub fn OpenRows.new() -> OpenRows { OpenRows { lines: Map() } }

pub spec fn OpenRows.has(self, lamp: Text, start: Int) -> Bool {
  @lines.get(lamp) is some(by_start) and by_start.has(start)
}

pub fn OpenRows.add(edit self, lamp: Text, start: Int, line: Int) {
  edit by_start = @lines.get_or_insert(lamp, Map())
  if not by_start.has(start) { by_start[start] = line }
}

// Fails with the first of these rows whose outage its lamp also has with an end.
pub fn OpenRows.refuse_open_and_ended(self, lamps: Map<Text, Lamp>) {
  claim if succeeds {
    every name, lamp in lamps {
      every outage in lamp.outages {
        if @has(name, outage.start) { outage.is_open() }
      }
    }
  }

  var clashes = List<Int>()
  for name, by_start in @lines {
    invariant if clashes.is_empty() {
      every other, lamp in lamps {
        every outage in lamp.outages {
          if not _rest.has(other) and @has(other, outage.start) { outage.is_open() }
        }
      }
    }

    for at, outage in lamps[name].outages {
      invariant if clashes.is_empty() {
        every seen in lamps[name].outages[..at] { seen.is_open() or not by_start.has(seen.start) }
      }

      if not outage.is_open() and by_start.get(outage.start) is some(line) { clashes.push(line) }
    }
  }

  if clashes.min() is some(line) {
    reason = "the outage has no end, but another row with the same start has one"
    fail BadRow { message: "{reason} (remove this row if the lamp was repaired)" }.on_line(line)
  }
}
