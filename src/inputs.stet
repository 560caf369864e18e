// Reads the clerk's CSV files.
import csv
import time
import ./bill { Lamp, Period }
import ./clocks { ClockTime, Clocks, Offset }
import ./dimming { Percent, Schedule, Window }
import ./fittings { Fitting, Fittings, Power, Watts, ever_has_schedule, schedule_names }
import ./inputs/mistakes { BadRow, Mistake, misread, unlisted, with_line }
import ./inputs/rows { decode_row, each_row, has_decoded, rows_in }
import ./outages { Outage, agree_on_repairs }
import ./sun { Latitude, Longitude, Place }
import ./timeline { Change, Timeline }
import ./written_time {
  Stamp, falls_in, has_fraction, is_exactly, parse_clock, parse_offset, written_clock,
  written_offset,
}
import ./zone { Dates, Zone }

pub fn covers(dates: Dates, period: Period) -> Bool {
  dates.opening.day_number() <= period.first and period.last < dates.closing.day_number()
}

data ZoneRow { from: Text, offset: Text }
ZoneRow is csv.Csv

spec fn ZoneRow.stands_for(self, change: Change<Offset>) -> Bool {
  written_offset(@offset) == change.value and is_exactly(@from, change.at)
}

spec fn ZoneRow.is_opening_of(self, zone: Zone) -> Bool {
  written_offset(@offset) == zone.clocks.offsets.first
    and if zone.dates is some(dates) {
      time.parsed_date(@from) == dates.opening
    } else {
      @from.is_empty()
    }
}

spec fn ZoneRow.is_closing_of(self, zone: Zone) -> Bool {
  @offset == "unknown" and zone.dates is some(dates) and time.parsed_date(@from) == dates.closing
}

spec fn ZoneRow.is_in(self, zone: Zone) -> Bool {
  @is_opening_of(zone)
    or @is_closing_of(zone)
    or (zone.dates is not none
      and any change in zone.clocks.offsets.changes { @stands_for(change) })
}

spec fn ZoneRow.opens_by(self, day: Int) -> Bool {
  @offset != "unknown" and time.parsed_date(@from) is some(date) and time.epoch_day(date) <= day
}

spec fn ZoneRow.closes_after(self, day: Int) -> Bool {
  @offset == "unknown" and time.parsed_date(@from) is some(date) and day < time.epoch_day(date)
}

// Whether the zone file that was read vouches for a day, by its dates or by having no changes.
pub spec fn zone_file_covers(day: Int) -> Bool {
  (every decode_row<ZoneRow> returned row { row.from.is_empty() })
    or ((any decode_row<ZoneRow> returned row { row.opens_by(day) })
      and (any decode_row<ZoneRow> returned row { row.closes_after(day) }))
}

// The first row has the opening date and the offset before any change, the last has the closing
// date, and each row between them has a change. A lone row with no date holds for good.
pub fn read_zone(text: Str) -> Zone {
  claim if succeeds { has_decoded<ZoneRow>(rows_in(text)) }
  claim if succeeds {
    every decode_row<ZoneRow> returned row { row.is_in(result) }
  }

  // Neither the first offset, a date nor a change is made up.
  claim if succeeds {
    any decode_row<ZoneRow> returned row { row.is_opening_of(result) }
  }

  claim if succeeds and result.dates is not none {
    any decode_row<ZoneRow> returned row { row.is_closing_of(result) }
  }

  claim if succeeds {
    every change in result.clocks.offsets.changes {
      any decode_row<ZoneRow> returned row { row.stands_for(change) }
    }
  }

  // A change can't be checked until the closing date is known, so all the rows are read first.
  zone_of(read_zone_rows(text))
}

// Returns each row with its line.
fn read_zone_rows(text: Str) -> List<(ZoneRow, Int)> {
  claim if succeeds {
    every decode_row<ZoneRow> returned row {
      any kept in result { kept.0 == row }
    }
  }

  claim if succeeds {
    every kept in result {
      any decode_row<ZoneRow> returned row { kept.0 == row }
    }
  }

  var rows = List<(ZoneRow, Int)>()
  each_row<ZoneRow>(text, (row, line) => rows.push((row, line)))
  rows
}

fn zone_of(rows: [(ZoneRow, Int)]) -> Zone {
  claim if succeeds { rows.size > 0 and rows[0].0.is_opening_of(result) }
  claim if succeeds {
    changes = result.clocks.offsets.changes
    if result.dates is none {
      rows.size == 1 and changes.is_empty()
    } else {
      rows.size == changes.size + 2
        and rows[rows.size - 1].0.is_closing_of(result)
        and every at, change in changes { rows[at + 1].0.stands_for(change) }
    }
  }

  (first, first_line) = rows.first() else fail Mistake { message: "there's no row with an offset" }
  dates = if rows.size == 1 and first.from.is_empty() { none } else { some(read_dates(rows)) }
  first_offset = read_offset(first) catch bad { fail bad.on_line(first_line) }
  var offsets = Timeline.constant(first_offset)
  if dates is some(limits) {
    for at in 1..rows.size - 1 {
      (row, line) = rows[at]
      add_change(edit offsets, row, limits) catch bad { fail bad.on_line(line) }
    }
  }

  Zone.new(Clocks { offsets }, dates)
}

fn ZoneRow.is_closing(self) -> Bool { @offset == "unknown" }

fn read_dates(rows: [(ZoneRow, Int)]) -> Dates {
  require not rows.is_empty()

  if rows.find_where(((row, _)) => row.is_closing()) is some(at)
      and rows.get(at + 1) is some((_, line)) {
    fail BadRow { message: "no row may come after the closing row" }.on_line(line)
  }

  (first, first_line) = rows[0]
  (last, last_line) = rows[rows.size - 1]
  opening = if first.is_closing() { none } else { time.Date.parse(first.from) }
  closing = if last.is_closing() { time.Date.parse(last.from) } else { none }
  no_opening = with_line("the first row", first_line) + ", has no opening date: {how_to_open}"
  no_closing = with_line("the last row", last_line) + ", has no closing date: {how_to_close}"
  dates = match (opening, closing) {
    (none, none) => fail Mistake { message: "{no_opening}; {no_closing}" }
    (none, _) => fail Mistake { message: no_opening }
    (_, none) => fail Mistake { message: no_closing }
    (some(from), some(until)) => Dates { opening: from, closing: until }
  }

  if dates.closing <= dates.opening {
    fail misread("from", last.from, "later than the opening date, {dates.opening}")
      .on_line(last_line)
  }

  dates
}

const how_to_open = `add the first date that the file covers, as in "2026-01-01,+00:00"`

const how_to_close =
  `add a row with the first date that it doesn't cover, as in "2027-01-01,unknown"`

fn read_offset(row: ZoneRow) -> Offset {
  parse_offset(row.offset) else fail misread("offset", row.offset, "like +01:00")
}

fn add_change(edit offsets: Timeline<Offset>, row: ZoneRow, dates: Dates) {
  claim if succeeds {
    offsets.changes.last() is some(added)
      and row.stands_for(added)
      and offsets.changes == old offsets.changes + [added]
      and offsets.first == old offsets.first
  }

  offset = read_offset(row)
  second = whole_second(row.from)
    else fail misread("from", row.from, "a whole second with its offset, like 2026-03-29T01:00Z")
  if offsets.changes.last() is some(latest) and second <= latest.at {
    fail misread("from", row.from, "later than the row above")
  }

  // This is the date as it's written, whatever the offset is, and even at 24:00.
  date = time.Date.parse(row.from.first_bytes(10)) else panic("a time begins with its date")
  if date < dates.opening or date > dates.closing {
    fail misread("from", row.from, "dated from {dates.opening} to {dates.closing}")
  }

  offsets.set_from(second, offset)
}

fn whole_second(text: Str) -> Int? {
  stamp = try Stamp.parse(text)
  if stamp.fraction.is_empty() { stamp.second_by_offset() } else { none }
}

data WindowRow { schedule: Text, from: Text, to: Text, percent: Percent }
WindowRow is csv.Csv

spec fn WindowRow.stands_for(self, window: Window) -> Bool {
  written_clock(@from) == window.from
    and written_clock(@to) == window.to
    and @percent == window.percent
}

pub fn read_schedules(text: Str) -> Map<Text, Schedule> {
  claim if succeeds { has_decoded<WindowRow>(rows_in(text)) }
  claim if succeeds {
    every decode_row<WindowRow> returned row {
      result.get(row.schedule) is some(schedule)
        and any window in schedule.windows { row.stands_for(window) }
    }
  }

  claim if succeeds {
    every name, schedule in result {
      every window in schedule.windows {
        any decode_row<WindowRow> returned row { row.schedule == name and row.stands_for(window) }
      }
    }
  }

  var schedules = Map<Text, Schedule>()
  each_row<WindowRow>(text, (row, _) => {
    if row.schedule.is_empty() { fail BadRow { message: "the schedule has no name" } }
    if not schedules.get_or_insert(row.schedule, Schedule.undimmed()).add(read_window(row)) {
      fail BadRow { message: "the schedule \"{row.schedule}\" has windows that overlap" }
    }
  })

  schedules
}

fn read_window(row: WindowRow) -> Window {
  from = parse_time_of_day(row.from) else fail misread("from", row.from, "from 00:00 to 23:59:59")
  to = parse_clock(row.to) else fail misread("to", row.to, "from 00:00 to 24:00")
  if from == to {
    fail BadRow { message: "from and to are the same (a whole day is 00:00 to 24:00)" }
  }

  Window { from, to, percent: row.percent }
}

fn parse_time_of_day(text: Str) -> ClockTime? { ClockTime.of(try parse_clock(text)) }

// Whether a row's watts and schedule stand for this fitting, or for there being no lamp.
spec fn is_written_as(
  fitting: Fitting?,
  watts: Str,
  schedule: Str,
  schedules: Map<Text, Schedule>,
) -> Bool {
  some(fitted) = fitting else return watts == "none" and schedule.is_empty()
  Power.read(watts) == fitted.watts
    and fitted.schedule_name == schedule
    and if schedule.is_empty() {
      fitted.schedule.windows.is_empty()
    } else {
      schedules.get(schedule) == fitted.schedule
    }
}

// Returns none if there's no lamp. A number is read just as the csv module would read it.
fn read_watts(cell: Str) -> Watts? {
  if cell == "none" { return none }

  expected = "must be a number with at most 3 decimal places"
  if cell.is_empty() { fail BadRow { message: "watts: is empty, but {expected}" } }

  // A spreadsheet writes 1.5E+03 for a number whose other digits it has dropped.
  is_scaled_up = cell.lower_ascii().cut('e').1 is some(power) and not power.starts_with("-")
  if is_scaled_up or Power.read(cell) is not some(number) {
    fail BadRow { message: "watts: {expected}" }
  }

  some(Watts.of(number) else fail BadRow { message: "watts: can't be negative" })
}

fn fitting_of(watts: Watts?, schedule_name: Str, schedules: Map<Text, Schedule>) -> Fitting? {
  if watts is none and not schedule_name.is_empty() {
    fail misread("schedule", schedule_name, "empty when the watts are none")
  }

  Fitting { watts: try watts, schedule: find_schedule(schedules, schedule_name), schedule_name }
}

data LampRow { lamp: Text, latitude: Latitude, longitude: Longitude, watts: Text, schedule: Text }
LampRow is csv.Csv

spec fn LampRow.stands_for(self, lamp: Lamp, schedules: Map<Text, Schedule>) -> Bool {
  lamp.name == @lamp
    and identical(lamp.place, Place { latitude: @latitude, longitude: @longitude })
    and is_written_as(lamp.fittings.first, @watts, @schedule, schedules)
    and lamp.fittings.changes.is_empty()
    and lamp.outages.is_empty()
}

// Returns the lamps by name, in the file's order, with no outages or refits yet.
pub fn read_lamps(text: Str, schedules: Map<Text, Schedule>) -> Map<Text, Lamp> {
  claim if succeeds { has_decoded<LampRow>(rows_in(text)) }
  claim if succeeds { result.size == decode_row<LampRow>.calls.size }
  claim if succeeds {
    every decode_row<LampRow> returned row {
      result.get(row.lamp) is some(lamp) and row.stands_for(lamp, schedules)
    }
  }

  claim if succeeds {
    every name, lamp in result {
      any decode_row<LampRow> returned row { row.lamp == name and row.stands_for(lamp, schedules) }
    }
  }

  var lamps = Map<Text, Lamp>()
  each_row<LampRow>(text, (row, _) => {
    watts = read_watts(row.watts)
    if row.lamp.is_empty() { fail BadRow { message: "the lamp has no name" } }
    if row.lamp.chars.any(char => char.is_unsafe_to_print()) {
      fail BadRow { message: "the lamp's name has a control character" }
    }

    if lamps.has(row.lamp) {
      fail BadRow { message: "the lamp \"{row.lamp}\" is listed twice" }
    }

    lamps[row.lamp] = Lamp {
      name: row.lamp,
      place: Place { latitude: row.latitude, longitude: row.longitude },
      fittings: Fittings.constant(fitting_of(watts, row.schedule, schedules)),
    }
  })

  lamps
}

fn find_schedule(schedules: Map<Text, Schedule>, name: Str) -> Schedule {
  if name.is_empty() { return Schedule.undimmed() }
  schedules.get(name) else fail BadRow { message: "--schedules has no schedule \"{name}\"" }
}

// Returns the name of the first schedule that no lamp ever uses, which is most likely mistyped.
pub fn first_unused(schedules: Map<Text, Schedule>, lamps: [Lamp]) -> Text? {
  claim (result is none) == every name, _ in schedules {
    any lamp in lamps { ever_has_schedule(lamp.fittings, name) }
  }

  used = Set.of(lamps.flat_map(lamp => schedule_names(lamp.fittings)))
  schedules.keys().first_where(name => not used.has(name))
}

// Whether each window that was read is under a schedule that the row of some lamp or refit names.
pub spec fn uses_every_window() -> Bool {
  every decode_row<WindowRow> returned window { is_named_by_a_row(window.schedule) }
}

pub spec fn is_named_by_a_row(schedule: Text) -> Bool {
  (any decode_row<LampRow> returned lamp { lamp.schedule == schedule })
    or (any decode_row<RefitRow> returned refit { refit.schedule == schedule })
}

data OutageRow { lamp: Text, start: Text, end: Text }
OutageRow is csv.Csv

// Whether an outage is just the seconds that had no power for any part of them, by this row.
spec fn OutageRow.stands_for(self, outage: Outage, clocks: Clocks) -> Bool {
  falls_in(@start, clocks, outage.start)
    and if @end.is_empty() {
      outage.end == Int.max_value()
    } else {
      falls_in(@end, clocks, if has_fraction(@end) { outage.end - 1 } else { outage.end })
    }
}

// Gives each lamp its outages.
pub fn read_outages(text: Str, zone: Zone, edit lamps: Map<Text, Lamp>) {
  claim if succeeds { has_decoded<OutageRow>(rows_in(text)) }
  claim if succeeds {
    every decode_row<OutageRow> returned row {
      lamps.get(row.lamp) is some(lamp)
        and any outage in lamp.outages { row.stands_for(outage, zone.clocks) }
    }
  }

  claim every name, lamp in lamps {
    (old lamps).get(name) is some(was)
      and identical(lamp, Lamp { ..was, outages: lamp.outages })
      and every outage in lamp.outages {
        was.outages.has(outage) or any decode_row<OutageRow> returned row {
          row.lamp == name and row.stands_for(outage, zone.clocks)
        }
      }
  }

  claim if succeeds {
    every name, lamp in lamps {
      if (old lamps).get(name) is some(was) and was.outages.is_empty() {
        agree_on_repairs(lamp.outages)
      }
    }
  }

  claim lamps.keys() == (old lamps).keys()

  var open_lines = Map<Text, Map<Int, Int>>()
  each_row<OutageRow>(text, (row, line) => {
    invariant every name, listed in lamps {
      if (old lamps).get(name) is some(was) and was.outages.is_empty() {
        every outage in listed.outages {
          if outage.is_open() { has_line(open_lines, name, outage.start) }
        }
      }
    }

    edit lamp = lamps.get(row.lamp) else fail unlisted(row.lamp)
    outage = read_outage(row, zone)
    lamp.outages.push(outage)
    if outage.is_open() {
      edit by_start = open_lines.get_or_insert(row.lamp, Map())
      if not by_start.has(outage.start) { by_start[outage.start] = line }
    }
  })

  if first_left_open(lamps, open_lines) is some(line) {
    reason = "the outage has no end, but another row with the same start has one"
    fail BadRow { message: "{reason} (remove this row if the lamp was repaired)" }.on_line(line)
  }
}

spec fn has_line(open_lines: Map<Text, Map<Int, Int>>, lamp: Text, start: Int) -> Bool {
  open_lines.get(lamp) is some(by_start) and by_start.has(start)
}

// Returns the first line with an open outage that its lamp also has with an end. `open_lines` has
// the first line of each open outage, by its lamp and its start.
fn first_left_open(lamps: Map<Text, Lamp>, open_lines: Map<Text, Map<Int, Int>>) -> Int? {
  claim if result is none {
    every name, lamp in lamps {
      every outage in lamp.outages {
        if has_line(open_lines, name, outage.start) { outage.is_open() }
      }
    }
  }

  var lines = List<Int>()
  for name, by_start in open_lines {
    invariant if lines.is_empty() {
      every other, lamp in lamps {
        every outage in lamp.outages {
          if not _rest.has(other) and has_line(open_lines, other, outage.start) { outage.is_open() }
        }
      }
    }

    for at, outage in lamps[name].outages {
      invariant if lines.is_empty() {
        every seen in lamps[name].outages[..at] { seen.is_open() or not by_start.has(seen.start) }
      }

      if not outage.is_open() and by_start.get(outage.start) is some(line) { lines.push(line) }
    }
  }

  lines.min()
}

// A second that had no power for any part of it is out. With no end, the lamp is still out.
fn read_outage(row: OutageRow, zone: Zone) -> Outage {
  claim if succeeds { row.stands_for(result, zone.clocks) }
  claim every start: Int {
    every end: Int {
      if falls_in(row.start, zone.clocks, start)
          and (row.end.is_empty() or (falls_in(row.end, zone.clocks, end) and start < end)) {
        succeeds
      }
    }
  }

  claim every start: Int {
    every end: Int {
      if falls_in(row.start, zone.clocks, start)
          and falls_in(row.end, zone.clocks, end)
          and end < start {
        fails
      }
    }
  }

  (start, start_fraction) = read_time("start", row.start, zone)
  if row.end.is_empty() { return Outage { start, end: Int.max_value() } }

  (end, end_fraction) = read_time("end", row.end, zone)
  if end < start or (end == start and end_fraction < start_fraction) {
    fail BadRow { message: "the outage ends before it starts" }
  }

  Outage { start, end: if end_fraction.is_empty() { end } else { end + 1 } }
}

// Returns the second that a time falls in, and its fraction of that second.
fn read_time(column: Str, cell: Str, zone: Zone) -> (Int, Text) {
  claim if succeeds {
    falls_in(cell, zone.clocks, result.0) and result.1.is_empty() == not has_fraction(cell)
  }

  claim if fails {
    every second: Int { not falls_in(cell, zone.clocks, second) }
  }

  stamp = Stamp.parse(cell) else fail misread(column, cell, "like 2026-03-29T22:30")
  if not stamp.suits(zone) {
    reason = "a cell holds one time, and the zone has no such offset"
    fail BadRow { message: "{column}: {cell} can't be read, since {reason}" }
  }

  second = stamp.second(zone.clocks) catch unclear {
    fail BadRow { message: "{column}: {cell} {unclear.message}" }
  }

  (second, stamp.fraction)
}

data RefitRow { lamp: Text, at: Text, watts: Text, schedule: Text }
RefitRow is csv.Csv

spec fn RefitRow.stands_for(
  self,
  change: Change<Fitting?>,
  clocks: Clocks,
  schedules: Map<Text, Schedule>,
) -> Bool {
  falls_in(@at, clocks, change.at)
    and not has_fraction(@at)
    and is_written_as(change.value, @watts, @schedule, schedules)
}

data Refit { lamp: Text, change: Change<Fitting?>, line: Int }

// Gives each lamp its refits.
pub fn read_refits(
  text: Str,
  zone: Zone,
  schedules: Map<Text, Schedule>,
  edit lamps: Map<Text, Lamp>,
) {
  claim if succeeds { has_decoded<RefitRow>(rows_in(text)) }
  claim if succeeds {
    every decode_row<RefitRow> returned row {
      lamps.get(row.lamp) is some(lamp)
        and any change in lamp.fittings.changes { row.stands_for(change, zone.clocks, schedules) }
    }
  }

  // A lamp only gains the refits whose rows name it, and nothing else about it changes.
  claim if succeeds {
    every name, lamp in lamps {
      (old lamps).get(name) is some(was)
        and identical(lamp, Lamp { ..was, fittings: lamp.fittings })
        and lamp.fittings.first == was.fittings.first
        and every change in lamp.fittings.changes {
          was.fittings.changes.has(change) or any decode_row<RefitRow> returned row {
            row.lamp == name and row.stands_for(change, zone.clocks, schedules)
          }
        }
    }
  }

  claim lamps.keys() == (old lamps).keys()

  // Whether there's a lamp to remove may depend on a later row, so all the rows are read first. The
  // sort is stable, so of two refits at one moment, it's the lower row that's refused.
  refits = read_refit_rows(text, zone, schedules, lamps)
  add_refits(edit lamps, refits.sorted_by(refit => refit.change.at))
}

fn read_refit_rows(
  text: Str,
  zone: Zone,
  schedules: Map<Text, Schedule>,
  lamps: Map<Text, Lamp>,
) -> List<Refit> {
  claim if succeeds {
    every decode_row<RefitRow> returned row {
      any refit in result {
        row.lamp == refit.lamp and row.stands_for(refit.change, zone.clocks, schedules)
      }
    }
  }

  claim if succeeds {
    every refit in result {
      any decode_row<RefitRow> returned row {
        row.lamp == refit.lamp and row.stands_for(refit.change, zone.clocks, schedules)
      }
    }
  }

  var refits = List<Refit>()
  each_row<RefitRow>(text, (row, line) => {
    if not lamps.has(row.lamp) { fail unlisted(row.lamp) }
    change = read_refit(row, zone, schedules)
    refits.push(Refit { lamp: row.lamp, change, line })
  })

  refits
}

fn read_refit(row: RefitRow, zone: Zone, schedules: Map<Text, Schedule>) -> Change<Fitting?> {
  claim if succeeds { row.stands_for(result, zone.clocks, schedules) }

  (at, fraction) = read_time("at", row.at, zone)
  if not fraction.is_empty() { fail misread("at", row.at, "a whole second") }
  Change { at, value: fitting_of(read_watts(row.watts), row.schedule, schedules) }
}

// The refits have to be in order of time.
fn add_refits(edit lamps: Map<Text, Lamp>, refits: [Refit]) {
  claim if succeeds { has_gained(lamps, old lamps, refits) }
  claim lamps.keys() == (old lamps).keys()

  for done, refit in refits {
    invariant has_gained(lamps, old lamps, refits[..done])

    add_refit(edit lamps[refit.lamp].fittings, refit.change) catch bad {
      fail bad.on_line(refit.line)
    }
  }
}

// Whether each lamp is as it was, but for having its own refits from among these.
spec fn has_gained(lamps: Map<Text, Lamp>, before: Map<Text, Lamp>, refits: [Refit]) -> Bool {
  (every refit in refits {
    lamps.get(refit.lamp) is some(lamp) and lamp.fittings.changes.has(refit.change)
  })
    and every name, lamp in lamps {
      before.get(name) is some(was)
        and identical(lamp, Lamp { ..was, fittings: lamp.fittings })
        and lamp.fittings.first == was.fittings.first
        and every change in lamp.fittings.changes {
          was.fittings.changes.has(change)
            or any refit in refits { refit.lamp == name and refit.change == change }
        }
    }
}

fn add_refit(edit fittings: Fittings, change: Change<Fitting?>) {
  claim if succeeds {
    fittings.changes == old fittings.changes + [change] and fittings.first == old fittings.first
  }

  claim fails
    == ((any earlier in old fittings.changes { earlier.at >= change.at })
      or (change.value is none and (old fittings).at(change.at) is none))

  if fittings.changes.last() is some(latest) and latest.at >= change.at {
    fail BadRow { message: "the lamp has another refit at the same moment" }
  }

  if change.value is none and fittings.value_at(change.at) is none {
    fail BadRow { message: "there's already no lamp at that moment" }
  }

  fittings.set_from(change.at, change.value)
}
