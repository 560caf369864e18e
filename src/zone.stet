// What a zone file says: what the town's clocks show, and the dates for which that's known.
import time
import ./clocks { Clocks }

// The first local date that a zone file covers, and the first after it that it doesn't.
pub data Dates { opening: time.Date, closing: time.Date }

pub type Zone {
  pub readonly clocks: Clocks,
  pub readonly dates: Dates?,  // There are none if the clocks never change.
  distinct_offsets: Set<Int>,  // This saves looking through what may be thousands of changes.
}
  claim every offset: Int { @distinct_offsets.has(offset) == @clocks.has_offset(offset) }

pub fn Zone.new(take clocks: Clocks, dates: Dates?) -> Zone {
  claim identical(result.clocks, clocks) and result.dates == dates

  var distinct_offsets = Set<Int>()
  distinct_offsets.add(clocks.offsets.first)
  for change in clocks.offsets.changes { distinct_offsets.add(change.value) }
  Zone { clocks, dates, distinct_offsets }
}

pub fn Zone.has_offset(self, offset: Int) -> Bool {
  claim result == @clocks.has_offset(offset)

  @distinct_offsets.has(offset)
}
