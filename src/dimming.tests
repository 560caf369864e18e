import ./samples { hour }

type Hour = Int where 0 <= it < 24

fn window(from: Int, to: Int, percent: Percent) -> Window {
  Window { from: from * hour, to: to * hour, percent }
}

fn level(schedule: Schedule, time: Int) -> Int {
  schedule.levels().run_from(time, seconds_per_day).value
}

test "a window runs past midnight, and ends just before its last time" {
  var schedule = Schedule.undimmed()
  expect schedule.add(window(23, 5, 40))
  expect [23 * hour - 1, 23 * hour, 0, 5 * hour - 1, 5 * hour].map(time => level(schedule, time))
    == [100, 40, 40, 40, 100]
}

test "a window from 00:00 to 24:00 is the whole day" {
  var schedule = Schedule.undimmed()
  expect schedule.add(window(0, 24, 70))
  expect level(schedule, 0) == 70 and level(schedule, seconds_per_day - 1) == 70
  expect not schedule.add(window(23, 0, 70))
}

test "a schedule agrees with a list of each hour's level" (rows: List<(Hour, Hour, Percent)>) {
  var schedule = Schedule.undimmed(), by_hour = Map<Int, Int>()
  for (from, to, percent) in rows {
    if from == to { continue }
    hours = List.filled_by((to - from).floor_mod(24), step => (from + step) % 24)
    is_free = not hours.any(each => by_hour.has(each))
    expect schedule.add(window(from, to, percent)) == is_free
    if is_free {
      for each in hours { by_hour[each] = percent }
    }
  }

  for each in 0..24 {
    expect level(schedule, each * hour) == (by_hour.get(each) else 100)
  }
}
