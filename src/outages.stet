// When a lamp had no power. Times are seconds since 1970 in UTC.
import ./timeline { Timeline }

// The power was off from `start` up to, but not including, `end`.
pub data Outage { start: Int, end: Int } where start <= end

// Whether the outage has no end, so the lamp is still out.
pub fn Outage.is_open(self) -> Bool { @end == Int.max_value() }

// Whether outages that start in the same second are either all open or all ended.
pub spec fn agree_on_repairs(outages: [Outage]) -> Bool {
  every one in outages {
    every other in outages {
      if one.start == other.start and one.end == Int.max_value() { other.end == one.end }
    }
  }
}

pub spec fn is_unpowered(outages: [Outage], second: Int) -> Bool {
  any outage in outages { outage.start <= second < outage.end }
}

// Returns a timeline that's true while any of the outages lasts. They may overlap, in any order.
pub fn unpowered(outages: [Outage]) -> Timeline<Bool> {
  claim every second: Int { result.at(second) == is_unpowered(outages, second) }

  in_order = outages.sorted_by(outage => outage.start)
  var is_out = Timeline.constant(false), restored = Int.min_value()
  for done, outage in in_order {
    invariant every second: Int { is_out.at(second) == is_unpowered(in_order[..done], second) }
    invariant every earlier in in_order[..done] { earlier.end <= restored }
    invariant restored == Int.min_value()
      or any earlier in in_order[..done] { earlier.end == restored }

    // An earlier outage may outlast this one.
    restored = max(restored, outage.end)
    is_out.set_from(outage.start, true)
    is_out.set_from(restored, false)
  }

  is_out
}
