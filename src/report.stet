// Writes the report as CSV: each lamp's days and its total, and then the total of all the lamps.
import csv
import time
import ./bill { Bill, Decimals, Figures, Lamp, Period, add_up, energy_text }
import ./clocks { ClockTime, Clocks }
import ./day_notes { Sky, lamp_remarks, note_on, sky_on }
import ./sun { Depression }

const header: List<Text> = ["lamp", "date", "dawn", "dusk", "burn_hours", "kwh", "note"]

// Whether a row has this name, and these figures under their own headings.
spec fn shows(cells: [Text], lamp: Str, figures: Figures, decimals: Decimals) -> Bool {
  cells.size == header.size
    and cells[0] == lamp
    and cells[4] == "{figures.hours}"
    and cells[5] == energy_text(figures.energy, decimals)
}

// Passes the report to `add` a lamp at a time, so that a large one needn't fit in memory.
pub fn write<E>(
  lamps: [Lamp],
  clocks: Clocks,
  angle: Depression,
  period: Period,
  decimals: Decimals,
  add: fn([u8]) fails E,
) {
  // Each lamp is billed once, in order, by the clocks, angle, period and decimals that were given.
  claim before write_lamp(_, lamp, its_clocks, its_angle, its_period, its_decimals) {
    lamps.get(write_lamp.calls.size) is some(next)
      and identical(lamp, next)
      and its_clocks == clocks
      and identical(its_angle, angle)
      and its_period == period
      and its_decimals == decimals
  }

  claim if succeeds { write_lamp.calls.size == lamps.size }

  // The total of all the lamps comes last, and is the sum of the totals that were written for them.
  claim before write_total_of_all(_, totals, its_decimals) {
    its_decimals == decimals
      and totals.size == lamps.size
      and every index, total in totals { write_lamp.calls.get(index)?.result == total }
  }

  claim if succeeds { write_total_of_all.calls.size == 1 }

  // The header is the only other row, and a `send` follows each row. Turning rows into text, and
  // that `send` passes on all of it, are only tested.
  claim if succeeds {
    csv.Writer.write_row.calls.size == 2 + lamps.size * (period.last - period.first + 2)
  }

  claim if succeeds {
    after csv.Writer.write_row(_, _) returned _ { send returned _ }
  }

  var out = csv.Writer.for_people(',', line_ending: :lf), totals = List<Figures>()
  out.write_row(header)

  for done, lamp in lamps {
    invariant csv.Writer.write_row.calls.size == 1 + done * (period.last - period.first + 2)

    totals.push(write_lamp(edit out, lamp, clocks, angle, period, decimals))
    send(edit out, add)
  }

  write_total_of_all(edit out, totals, decimals)
  send(edit out, add)
}

fn send<E>(edit out: csv.Writer, add: fn([u8]) fails E) { add(out.take_text()) }

// Writes a row for each day of the lamp's own bill, and then one for its total, which it returns.
fn write_lamp(
  edit out: csv.Writer,
  lamp: Lamp,
  clocks: Clocks,
  angle: Depression,
  period: Period,
  decimals: Decimals,
) -> Figures {
  claim result == Bill.new(lamp.meter(clocks, angle, period), period).shortened(decimals).total
  claim csv.Writer.write_row.calls.size == period.last - period.first + 2
  claim before csv.Writer.write_row(_, cells) {
    owed = Bill.new(lamp.meter(clocks, angle, period), period).shortened(decimals)
    if owed.days.get(csv.Writer.write_row.calls.size) is some(day) {
      shows(cells, lamp.name, day.figures, decimals)
        and cells[1] == "{time.Date.from_day_number(day.number)}"
    } else {
      shows(cells, lamp.name, owed.total, decimals) and cells[1] == "total"
    }
  }

  meter = lamp.meter(clocks, angle, period)
  lamp_bill = Bill.new(meter, period).shortened(decimals)
  for day in lamp_bill.days {
    sky = sky_on(day.number, clocks, meter.is_dark)
    remarks = lamp_remarks(day.number, clocks, lamp.fittings)
    write_day(edit out, lamp.name, day, decimals, sky, remarks)
  }

  write_total(edit out, lamp.name, lamp_bill.total, decimals, note: "")
  lamp_bill.total
}

fn write_total_of_all(edit out: csv.Writer, totals: [Figures], decimals: Decimals) {
  claim csv.Writer.write_row.calls.size == 1
  claim before csv.Writer.write_row(_, cells) {
    shows(cells, "", add_up(totals), decimals) and cells[1] == "total"
  }

  write_total(edit out, "", add_up(totals), decimals, note: "all lamps")
}

fn write_day(
  edit out: csv.Writer,
  lamp: Str,
  day: bill.Day,
  decimals: Decimals,
  sky: Sky,
  remarks: [Text],
) {
  out.write_row([
    lamp,
    "{time.Date.from_day_number(day.number)}",
    sky.dawns.map(clock_text).join(" "),
    sky.dusks.map(clock_text).join(" "),
    "{day.figures.hours}",
    energy_text(day.figures.energy, decimals),
    note_on(day.elapsed_seconds, sky, remarks),
  ])
}

fn write_total(edit out: csv.Writer, lamp: Str, total: Figures, decimals: Decimals, note: Str) {
  out.write_row([lamp, "total", "", "", "{total.hours}", energy_text(total.energy, decimals), note])
}

fn clock_text(clock: ClockTime) -> Text {
  "{(clock / 3600).zero_pad(2)}:{(clock / 60 % 60).zero_pad(2)}:{(clock % 60).zero_pad(2)}"
}
