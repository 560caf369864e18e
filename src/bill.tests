import ./samples { day, london, utc }

fn lamp(watts: Watts, outages: [Outage] = []) -> Lamp {
  place = sun.Place { latitude: 51.5, longitude: 0.0 }
  Lamp { name: "a", place, watts, schedule: Schedule.undimmed(), outages }
}

fn bill_for(billed: Lamp, first: Int, last: Int) -> Bill {
  period = Period { first, last }
  Bill.new(billed.meter(london(), 6.0, period), billed.watts, period)
}

fn usage(burn_seconds: Int, percent: Int) -> Usage {
  Usage { elapsed_seconds: 86_400, burn_seconds, percent_seconds: burn_seconds * percent }
}

expect figures_for(usage(36_000, 100), 70) == Figures { hours: 10, energy: 0.7 }
expect figures_for(usage(5400, 50), 33.5) == Figures { hours: 1.5, energy: 0.025125 }
expect figures_for(usage(1, 100), 100) == Figures { hours: 0.0002, energy: 0.000027 }

test "a lamp that's out for the whole period costs nothing" {
  outage = Outage { start: utc("2026-03-28T00:00"), end: utc("2026-03-30T23:00") }
  expect bill_for(lamp(100, [outage]), day("2026-03-28"), day("2026-03-30")).total
    == Figures { hours: 0, energy: 0 }
}

type DayOfYear = Int where 0 <= it < 364

test "a year costs the same however it's split into two bills" (split: DayOfYear) {
  (first, last) = (day("2026-01-01"), day("2026-12-31"))
  whole = bill_for(lamp(73.3), first, last)
  early = bill_for(lamp(73.3), first, first + split)
  late = bill_for(lamp(73.3), first + split + 1, last)
  expect early.days + late.days == whole.days
  expect add_up([early.total, late.total]) == whole.total
}

test "the most watts that can be counted don't overflow" {
  period = Period { first: 0, last: 0 }
  most = Power.units(Int.max_value() / 72)
  expect can_count([lamp(most)], period)
  expect not can_count([lamp(most), lamp(0.001)], period)
  expect bill_for(lamp(most), 0, 0).total.energy > 0
}
