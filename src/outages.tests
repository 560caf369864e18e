type Second = Int where 0 <= it < 16

fn seconds_out(outages: [Outage]) -> List<Int> {
  is_out = unpowered(outages)
  var seconds = List<Int>()
  for second in -1..20 {
    if is_out.run_from(second, 20).value { seconds.push(second) }
  }

  seconds
}

fn outage(start: Int, end: Int?) -> Outage { Outage { start, end } }

expect seconds_out([]) == []
expect seconds_out([outage(3, 3)]) == []
expect seconds_out([outage(5, 7), outage(3, 5)]) == [3, 4, 5, 6]
expect seconds_out([outage(1, 3), outage(1, 3)]) == [1, 2]

test "a short outage inside a long one doesn't bring the power back" {
  expect seconds_out([outage(1, 6), outage(2, 3), outage(4, 4)]) == [1, 2, 3, 4, 5]
}

test "no other outage ends an open one" {
  expect seconds_out([outage(17, 18), outage(16, none), outage(15, 17)]) == [15, 16, 17, 18, 19]
}

test "a second is out if any outage has it" (ends: List<(Second, Second)>) {
  outages = ends.map(((a, b)) => outage(min(a, b), max(a, b)))
  found = seconds_out(outages)
  for second in -1..20 {
    expect found.has(second) == ends.any(((a, b)) => min(a, b) <= second < max(a, b))
  }
}
