import /src/samples { hour }
import ./readers { mistake_in, schedules_of }

test "a schedule's rows may be anywhere in the file" {
  schedules = read_schedules(
    "schedule,from,to,percent\nnight,23:00,05:00,50\neco,00:00,24:00,80\nnight,05:00,06:00,0\n"
  )
  expect schedules.keys() == ["night", "eco"]
  expect schedules["night"].windows == [
    Window { from: 23 * hour, to: 5 * hour, percent: 50 },
    Window { from: 5 * hour, to: 6 * hour, percent: 0 },
  ]
}

test "mistakes in a schedule" {
  expect mistake_in(() => schedules_of(",23:00,05:00,50")) == "the schedule has no name, on line 2"
  expect mistake_in(() => schedules_of("a,23:00,05:00,101"))
    == "percent: must be 0 to 100, on line 2"
  expect mistake_in(() => schedules_of("a,24:00,05:00,50"))
    == `from: must be from 00:00 to 23:59:59, but is "24:00", on line 2`
  expect mistake_in(() => schedules_of("a,23:00,5am,50"))
    == `to: must be from 00:00 to 24:00, but is "5am", on line 2`
  expect mistake_in(() => schedules_of("a,05:00,05:00,50"))
    == "from and to are the same (a whole day is 00:00 to 24:00), on line 2"
  expect mistake_in(() => schedules_of("a,23:00,05:00,50\na,04:59,06:00,50"))
    == `the schedule "a" has windows that overlap, on line 3`
}
