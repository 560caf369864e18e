// Few seconds, so that changes often fall on the same one.
type Second = Int where 0 <= it < 12

test "a timeline agrees with a list of every second's value" (settings: List<(Second, u8)>) {
  var timeline = Timeline.constant(u8(0)), values = List.filled(12, u8(0))
  for (start, value) in settings {
    timeline.set_from(start, value)
    for second in start..12 { values[second] = value }
  }

  for start in 0..12 {
    expect timeline.value_at(start) == values[start]
    run = timeline.run_from(start, 12)
    expect start < run.until <= 12
    for second in start..run.until { expect values[second] == run.value }
  }
}

test "a run lasts until the next change, or the limit" {
  var timeline = Timeline.constant(1)
  timeline.set_from(10, 2)
  expect timeline.run_from(-5, 99) == Run { value: 1, until: 10 }
  expect timeline.run_from(-5, 7) == Run { value: 1, until: 7 }
  expect timeline.run_from(10, 99) == Run { value: 2, until: 99 }
}
