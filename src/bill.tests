import ./fittings { Power, Watts }
import ./samples { day, london, steady, undimmed, utc }

fn lamp(watts: Watts, outages: [Outage] = []) -> Lamp {
  place = sun.Place { latitude: 51.5, longitude: 0.0 }
  Lamp { name: "a", place, fittings: steady(watts), outages }
}

fn bill_for(billed: Lamp, first: Int, last: Int) -> Bill {
  period = Period { first, last }
  Bill.new(billed.meter(london(), 6.0, period), period)
}

fn usage(burn_seconds: Int, percent: Int, watts: Watts) -> Usage {
  Usage { elapsed_seconds: 86_400, burn_seconds, drawn: burn_seconds * percent * watts.units }
}

expect figures_for(usage(36_000, 100, 70)) == Figures { hours: 10, energy: 0.7 }
expect figures_for(usage(5400, 50, 33.5)) == Figures { hours: 1.5, energy: 0.025125 }
expect figures_for(usage(1, 100, 100)) == Figures { hours: 0.0002, energy: 0.000027 }

test "a lamp that's out for the whole period costs nothing" {
  outage = Outage { start: utc("2026-03-28T00:00"), end: utc("2026-03-30T23:00") }
  expect bill_for(lamp(100, [outage]), day("2026-03-28"), day("2026-03-30")).total
    == Figures { hours: 0, energy: 0 }
}

type DayOfYear = Int where 0 <= it < 364

test "a year costs the same however it's split into two bills" (split: DayOfYear) {
  (first, last) = (day("2026-01-01"), day("2026-12-31"))
  whole = bill_for(lamp(73.3), first, last)
  early = bill_for(lamp(73.3), first, first + split)
  late = bill_for(lamp(73.3), first + split + 1, last)
  expect early.days + late.days == whole.days
  expect add_up([early.total, late.total]) == whole.total
}

test "the most watts that can be counted don't overflow" {
  period = Period { first: 0, last: 0 }
  most = Power.units(Int.max_value() / 72)
  expect can_count([lamp(most)], period)
  expect not can_count([lamp(most), lamp(0.001)], period)
  expect bill_for(lamp(most), 0, 0).total.energy > 0
}

test "the limit counts a lamp at the most watts that it ever has" {
  period = Period { first: 0, last: 0 }
  var refitted = lamp(1)
  refitted.fittings.set_from(
    each(-1_000_000, 0, 1_000_000),
    undimmed(Power.units(Int.max_value() / 72)),
  )
  refitted.fittings.set_from(2_000_000, none)
  expect can_count([refitted], period)
  expect not can_count([refitted, lamp(0.001)], period)
}

// Both figures would be a unit short if each part of the day were rounded by itself.
test "a day with a refit is rounded down once" {
  var polar = Lamp { ..lamp(0.05), place: sun.Place { latitude: 90.0, longitude: 0.0 } }
  polar.fittings.set_from(utc("2026-01-01T12:00") + 1, undimmed(0.05))
  expect bill_for(polar, day("2026-01-01"), day("2026-01-01")).total
    == Figures { hours: 24, energy: 0.0012 }
}

fn bill_of(energies: [KilowattHours]) -> Bill {
  days = List.filled_by(energies.size, number => {
    Day {
      number,
      elapsed_seconds: 86_400,
      figures: Figures { hours: 1.2345, energy: energies[number] },
    }
  })

  Bill { days, total: add_up(days.map(billed => billed.figures)) }
}

test "what's cut from a day is carried forward, past any day that cost nothing" {
  expect bill_of([0.6, 0.6, 0.6, 0, 0.6]).shortened(0) == bill_of([0, 1, 0, 0, 1])
  expect bill_of([0.000999, 0.084, 0.000001]).shortened(3) == bill_of([0, 0.084, 0.001])
}

test "the days up to any date add up to what they did, rounded down" (millionths: List<u32>) {
  decimals = each(0..=6)
  exact = bill_of(millionths.map(units => KilowattHours.units(units)))
  shorter = exact.shortened(decimals)
  for count in 0..=millionths.size {
    expect exact.days[..count].sum(billed => billed.figures.energy).round(decimals, :down)
      == shorter.days[..count].sum(billed => billed.figures.energy)
  }
}
