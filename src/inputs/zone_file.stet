// Reads the file for --zone.
import csv
import time
import /src/clocks { Clocks, Offset }
import /src/timeline { Change, Timeline }
import /src/written_time { Stamp, is_exactly, parse_offset, written_offset }
import /src/zone { Dates, Zone }
import ./mistakes { BadRow, Mistake, misread, with_line }
import ./rows { decode_row, each_row, has_decoded, rows_in }

data ZoneRow { from: Text, offset: Text }
ZoneRow is csv.Csv

spec fn ZoneRow.stands_for(self, change: Change<Offset>) -> Bool {
  written_offset(@offset) == change.value and is_exactly(@from, change.at)
}

spec fn ZoneRow.is_opening_of(self, zone: Zone) -> Bool {
  written_offset(@offset) == zone.clocks.offsets.first
    and if zone.dates is some(dates) {
      time.parsed_date(@from) == dates.opening
    } else {
      @from.is_empty()
    }
}

spec fn ZoneRow.is_closing_of(self, zone: Zone) -> Bool {
  @offset == "unknown" and zone.dates is some(dates) and time.parsed_date(@from) == dates.closing
}

spec fn ZoneRow.is_in(self, zone: Zone) -> Bool {
  @is_opening_of(zone)
    or @is_closing_of(zone)
    or (zone.dates is not none
      and any change in zone.clocks.offsets.changes { @stands_for(change) })
}

spec fn ZoneRow.opens_by(self, day: Int) -> Bool {
  @offset != "unknown" and time.parsed_date(@from) is some(date) and time.epoch_day(date) <= day
}

spec fn ZoneRow.closes_after(self, day: Int) -> Bool {
  @offset == "unknown" and time.parsed_date(@from) is some(date) and day < time.epoch_day(date)
}

// Whether the zone file that was read vouches for a day, by its dates or by having no changes.
pub spec fn zone_file_covers(day: Int) -> Bool {
  (every decode_row<ZoneRow> returned row { row.from.is_empty() })
    or ((any decode_row<ZoneRow> returned row { row.opens_by(day) })
      and (any decode_row<ZoneRow> returned row { row.closes_after(day) }))
}

// The first row has the opening date and the offset before any change, the last has the closing
// date, and each row between them has a change. A lone row with no date holds for good.
pub fn read_zone(text: Str) -> Zone {
  claim if succeeds { has_decoded<ZoneRow>(rows_in(text)) }
  claim if succeeds {
    every decode_row<ZoneRow> returned row { row.is_in(result) }
  }

  // Neither the first offset, a date nor a change is made up.
  claim if succeeds {
    any decode_row<ZoneRow> returned row { row.is_opening_of(result) }
  }

  claim if succeeds and result.dates is not none {
    any decode_row<ZoneRow> returned row { row.is_closing_of(result) }
  }

  claim if succeeds {
    every change in result.clocks.offsets.changes {
      any decode_row<ZoneRow> returned row { row.stands_for(change) }
    }
  }

  // A change can't be checked until the closing date is known, so all the rows are read first.
  zone_of(read_zone_rows(text))
}

// Returns each row with its line.
fn read_zone_rows(text: Str) -> List<(ZoneRow, Int)> {
  claim if succeeds {
    every decode_row<ZoneRow> returned row {
      any kept in result { kept.0 == row }
    }
  }

  claim if succeeds {
    every kept in result {
      any decode_row<ZoneRow> returned row { kept.0 == row }
    }
  }

  var rows = List<(ZoneRow, Int)>()
  each_row<ZoneRow>(text, (row, line) => rows.push((row, line)))
  rows
}

fn zone_of(rows: [(ZoneRow, Int)]) -> Zone {
  claim if succeeds { rows.size > 0 and rows[0].0.is_opening_of(result) }
  claim if succeeds {
    changes = result.clocks.offsets.changes
    if result.dates is none {
      rows.size == 1 and changes.is_empty()
    } else {
      rows.size == changes.size + 2
        and rows[rows.size - 1].0.is_closing_of(result)
        and every at, change in changes { rows[at + 1].0.stands_for(change) }
    }
  }

  (first, first_line) = rows.first() else fail Mistake { message: "there's no row with an offset" }
  dates = if rows.size == 1 and first.from.is_empty() { none } else { some(read_dates(rows)) }
  first_offset = read_offset(first) catch bad { fail bad.on_line(first_line) }
  var offsets = Timeline.constant(first_offset)
  if dates is some(limits) {
    for at in 1..rows.size - 1 {
      (row, line) = rows[at]
      add_change(edit offsets, row, limits) catch bad { fail bad.on_line(line) }
    }
  }

  Zone.new(Clocks { offsets }, dates)
}

fn ZoneRow.is_closing(self) -> Bool { @offset == "unknown" }

fn read_dates(rows: [(ZoneRow, Int)]) -> Dates {
  require not rows.is_empty()

  if rows.find_where(((row, _)) => row.is_closing()) is some(at)
      and rows.get(at + 1) is some((_, line)) {
    fail BadRow { message: "no row may come after the closing row" }.on_line(line)
  }

  (first, first_line) = rows[0]
  (last, last_line) = rows[rows.size - 1]
  opening = if first.is_closing() { none } else { time.Date.parse(first.from) }
  closing = if last.is_closing() { time.Date.parse(last.from) } else { none }
  no_opening = with_line("the first row", first_line) + ", has no opening date: {how_to_open}"
  no_closing = with_line("the last row", last_line) + ", has no closing date: {how_to_close}"
  dates = match (opening, closing) {
    (none, none) => fail Mistake { message: "{no_opening}; {no_closing}" }
    (none, _) => fail Mistake { message: no_opening }
    (_, none) => fail Mistake { message: no_closing }
    (some(from), some(until)) => Dates { opening: from, closing: until }
  }

  if dates.closing <= dates.opening {
    fail misread("from", last.from, "later than the opening date, {dates.opening}")
      .on_line(last_line)
  }

  dates
}

const how_to_open = `add the first date that the file covers, as in "2026-01-01,+00:00"`

const how_to_close =
  `add a row with the first date that it doesn't cover, as in "2027-01-01,unknown"`

fn read_offset(row: ZoneRow) -> Offset {
  parse_offset(row.offset) else fail misread("offset", row.offset, "like +01:00")
}

fn add_change(edit offsets: Timeline<Offset>, row: ZoneRow, dates: Dates) {
  claim if succeeds {
    offsets.changes.last() is some(added)
      and row.stands_for(added)
      and offsets.changes == old offsets.changes + [added]
      and offsets.first == old offsets.first
  }

  offset = read_offset(row)
  second = whole_second(row.from)
    else fail misread("from", row.from, "a whole second with its offset, like 2026-03-29T01:00Z")
  if offsets.changes.last() is some(latest) and second <= latest.at {
    fail misread("from", row.from, "later than the row above")
  }

  // This is the date as it's written, whatever the offset is, and even at 24:00.
  date = time.Date.parse(row.from.first_bytes(10)) else panic("a time begins with its date")
  if date < dates.opening or date > dates.closing {
    fail misread("from", row.from, "dated from {dates.opening} to {dates.closing}")
  }

  offsets.set_from(second, offset)
}

fn whole_second(text: Str) -> Int? {
  stamp = try Stamp.parse(text)
  if stamp.fraction.is_empty() { stamp.second_by_offset() } else { none }
}
