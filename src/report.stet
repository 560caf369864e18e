// Writes the report as CSV: each lamp's days and its total, and then the total of all the lamps.
import csv
import time
import ./bill { Bill, Figures, Lamp, Period, add_up, to_hours }
import ./clocks { ClockTime, Clocks, around_day, seconds_per_day }
import ./sun { Depression }
import ./timeline { Timeline }

// Passes the report to `add` a lamp at a time, so that a large one needn't fit in memory.
pub fn write<E>(
  lamps: [Lamp],
  clocks: Clocks,
  angle: Depression,
  period: Period,
  add: fn([u8]) fails E,
) {
  var out = csv.Writer.for_people(',', line_ending: :lf), totals = List<Figures>()
  out.write_row(["lamp", "date", "dawn", "dusk", "burn_hours", "kwh", "note"])

  for lamp in lamps {
    meter = lamp.meter(clocks, angle, period)
    lamp_bill = Bill.new(meter, lamp.watts, period)
    for day in lamp_bill.days {
      write_day(edit out, lamp.name, day, sky_on(day.number, clocks, meter.is_dark))
    }

    write_total(edit out, lamp.name, lamp_bill.total, note: "")
    totals.push(lamp_bill.total)
    add(out.take_text())
  }

  write_total(edit out, "", add_up(totals), note: "all lamps")
  add(out.take_text())
}

fn write_day(edit out: csv.Writer, lamp: Str, day: bill.Day, sky: Sky) {
  out.write_row([
    lamp,
    "{time.Date.from_day_number(day.number)}",
    sky.dawns.map(clock_text).join(" "),
    sky.dusks.map(clock_text).join(" "),
    "{day.figures.hours}",
    "{day.figures.energy}",
    note_on(day.elapsed_seconds, sky),
  ])
}

fn write_total(edit out: csv.Writer, lamp: Str, total: Figures, note: Str) {
  out.write_row([lamp, "total", "", "", "{total.hours}", "{total.energy}", note])
}

fn clock_text(clock: ClockTime) -> Text {
  "{(clock / 3600).zero_pad(2)}:{(clock / 60 % 60).zero_pad(2)}:{(clock % 60).zero_pad(2)}"
}

// If dusk comes close to midnight, a local day can have none, or two. The same goes for dawn.
data Sky { dawns: List<ClockTime> = [], dusks: List<ClockTime> = [], is_ever_dark: Bool = false }

fn sky_on(day: time.DayNumber, clocks: Clocks, is_dark: Timeline<Bool>) -> Sky {
  (start, end) = around_day(day)
  var sky = Sky {}, now = start, was_dark = is_dark.run_from(start, end).value
  while now < end {
    clock = clocks.read(now, end)
    dark = is_dark.run_from(now, clock.until)
    if clock.day == day {
      if dark.value { sky.is_ever_dark = true }
      if dark.value and not was_dark { sky.dusks.push(clock.time) }
      if was_dark and not dark.value { sky.dawns.push(clock.time) }
    }

    was_dark = dark.value
    now = dark.until
  }

  sky
}

// Says what's unusual about a day.
fn note_on(elapsed_seconds: Int, sky: Sky) -> Text {
  if elapsed_seconds == 0 { return "the clocks skip this day" }

  var notes = List<Text>()
  if elapsed_seconds != seconds_per_day {
    notes.push("{to_hours(elapsed_seconds).text().without_trailing_zeros()}-hour day")
  }

  remark = sky_remark(not sky.dawns.is_empty(), not sky.dusks.is_empty(), sky.is_ever_dark)
  if remark is some(text) { notes.push(text) }
  notes.join(" and ")
}

table sky_remark(has_dawn: Bool, has_dusk: Bool, is_ever_dark: Bool) -> Str? {
  true  | true  | _     => none
  true  | false | _     => "no dusk"
  false | true  | _     => "no dawn"
  false | false | true  => "dark all day"
  false | false | false => "never dark"
}
