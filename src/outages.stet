// When a lamp had no power. Times are seconds since 1970 in UTC.
import ./timeline { Timeline }

// The power was off from `start` up to, but not including, `end`. With no end, the outage is open,
// and the lamp is still out.
pub data Outage { start: Int, end: Int? } where start <= (end else start)

pub fn Outage.is_open(self) -> Bool { @end is none }

pub spec fn is_unpowered(outages: [Outage], second: Int) -> Bool {
  any outage in outages {
    outage.start <= second and if outage.end is some(end) { second < end }
  }
}

// Returns a timeline that's true while any of the outages lasts. They may overlap, in any order.
pub fn unpowered(outages: [Outage]) -> Timeline<Bool> {
  claim every second: Int { result.at(second) == is_unpowered(outages, second) }

  in_order = outages.sorted_by(outage => outage.start)
  var is_out = Timeline.constant(false), restored = Int.min_value()
  for done, outage in in_order {
    invariant every second: Int { is_out.at(second) == is_unpowered(in_order[..done], second) }
    invariant every earlier in in_order[..done] { earlier.end is some(end) and end <= restored }
    invariant restored == Int.min_value()
      or any earlier in in_order[..done] { earlier.end == restored }

    is_out.set_from(outage.start, true)
    end = outage.end else break  // The power never comes back, so later outages add nothing.

    // An earlier outage may outlast this one.
    restored = max(restored, end)
    is_out.set_from(restored, false)
  }

  is_out
}
