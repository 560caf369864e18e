// A value that changes at certain seconds, and stays the same in between. The zone's offset, a
// dimming schedule, darkness, and a lamp's outages and fittings are all timelines.

// From the second `at` on, the value is `value`.
pub data Change<T> { at: Int, value: T }

pub type Timeline<T: Copy + Owned + Equal> {
  pub readonly first: T,
  pub readonly changes: List<Change<T>>,
}
  claim every j in 0..@changes.size {
    every i in 0..j { @changes[i].at < @changes[j].at }
  }

// A value, and the first second at which it may be different.
pub data Run<T> { value: read T, until: Int }

// What a timeline means: the latest change that has happened by `second` decides.
spec fn value_after<T: Copy + Owned + Equal>(first: T, changes: [Change<T>], second: Int) -> T {
  latest = changes.last() else return first
  if latest.at <= second { return latest.value }
  value_after(first, changes[..changes.size - 1], second)
}

pub spec fn Timeline.at(self, second: Int) -> T { value_after(@first, @changes, second) }

pub fn Timeline.constant(value: T) -> Timeline<T> {
  claim every second: Int { result.at(second) == value }

  Timeline { first: value, changes: [] }
}

// Sets the value for `start` and all later seconds, in place of any changes among them.
pub fn Timeline.set_from(edit self, start: Int, value: T) {
  claim every second: Int {
    @at(second) == if second >= start { value } else { (old self).at(second) }
  }

  while @changes.last() is some(latest) and latest.at >= start {
    invariant every second: Int { second >= start or @at(second) == (old self).at(second) }

    _ = @changes.pop()
  }

  @changes.push(Change { at: start, value })
}

// Returns the changes from `start` up to, but not including, `end`.
pub fn Timeline.changes_in(self, start: Int, end: Int) -> [Change<T>] {
  require start <= end

  later = @changes[@changes.partition_point(change => change.at < start)..]
  later[..later.partition_point(change => change.at < end)]
}

pub fn Timeline.value_at(self, second: Int) -> read T {
  claim result == @at(second)

  past = @changes.partition_point(change => change.at <= second)
  if past == 0 { @first } else { @changes[past - 1].value }
}

// Returns the value at `start`, and how long it lasts, looking no further than `limit`.
pub fn Timeline.run_from(self, start: Int, limit: Int) -> Run<T> {
  require start < limit
  claim start < result.until <= limit
  claim every second in start..result.until { @at(second) == result.value }

  past = @changes.partition_point(change => change.at <= start)
  value = if past == 0 { @first } else { @changes[past - 1].value }
  until = if past == @changes.size { limit } else { min(@changes[past].at, limit) }
  Run { value, until }
}

// One change makes no difference before its second, and none at all if it repeats the value.
pub proof fn effect_of_change<T: Copy + Owned + Equal>(
  timeline: Timeline<T>,
  without: Timeline<T>,
  index: Int,
  second: Int,
) {
  require 0 <= index < timeline.changes.size
  require without.first == timeline.first and without.changes == timeline.changes.without(index)
  claim if second < timeline.changes[index].at
      or timeline.changes[index].value == without.at(timeline.changes[index].at) {
    timeline.at(second) == without.at(second)
  }

  effect_in_list(timeline.first, timeline.changes, index, second)
}

proof fn effect_in_list<T: Copy + Owned + Equal>(
  first: T,
  changes: [Change<T>],
  index: Int,
  second: Int,
) {
  require 0 <= index < changes.size
  require every j in 0..changes.size {
    every i in 0..j { changes[i].at < changes[j].at }
  }

  claim value_after(first, changes.without(index), changes[index].at)
    == value_after(first, changes[..index], changes[index].at)
  claim if second < changes[index].at
      or changes[index].value == value_after(first, changes[..index], changes[index].at) {
    value_after(first, changes, second) == value_after(first, changes.without(index), second)
  }

  spec earlier = changes[..changes.size - 1]
  if index < earlier.size { effect_in_list(first, earlier, index, second) }
}
