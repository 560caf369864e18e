// Reads the clerk's CSV files. The first mistake stops the run, since skipping a row could change
// the bill.
import csv
import ./clocks { ClockTime, Clocks, Offset }
import ./dimming { Percent, Schedule, Window }
import ./timeline { Timeline }
import ./written_time { Stamp, parse_clock, parse_offset }

// What's wrong with a file, and where. The readers may also fail with the csv module's own errors.
pub data Mistake { message: Text }

pub Mistake is Shown {
  fn text(self) -> Text { @message }
}

// What's wrong with the row that's being read. `each_row` adds its line, as the csv module does.
data BadRow { message: Text }

// Columns are found by name, in any order or case, and other columns are ignored.
fn each_row<T: csv.Csv + Owned>(text: Str, handle: fn(T) fails BadRow) {
  var reader = csv.named_reader(text, ',')
  reader.rename_columns(name => name.trim().lower_ascii())

  // Without this, a file with no header would lose its only row and not be noticed.
  for column in csv.column_names<T>() {
    if not reader.names.has(column) {
      fail Mistake { message: "the header has no column \"{column}\"" }
    }
  }

  while reader.next() {
    if reader.row.all(cell => cell.is_blank()) { continue }
    row = reader.decode<T>(csv.RecordOptions { trim_cells: true })
    handle(row) catch bad {
      fail Mistake { message: "{bad.message}, on line {reader.line}" }
    }
  }
}

fn misread(column: Str, cell: Str, expected: Str) -> BadRow {
  BadRow { message: "{column}: must be {expected}, but is \"{cell}\"" }
}

data ZoneRow { from: Text, offset: Text }
ZoneRow is csv.Csv

// The first row has the offset before any change, and each later row has a change.
pub fn read_zone(text: Str) -> Clocks {
  var offsets: Timeline<Offset>? = none
  each_row<ZoneRow>(text, row => {
    offset = parse_offset(row.offset) else fail misread("offset", row.offset, "like +01:00")
    if edit offsets is some(earlier) {
      add_change(edit earlier, row.from, offset)
    } else {
      if not row.from.is_empty() { fail misread("from", row.from, "empty in the first row") }
      offsets = Timeline.constant(offset)
    }
  })

  Clocks { offsets: offsets else fail Mistake { message: "there's no row with an offset" } }
}

fn add_change(edit offsets: Timeline<Offset>, from: Str, offset: Offset) {
  second = whole_second(from)
    else fail misread("from", from, "a whole second with its offset, like 2026-03-29T01:00Z")
  if offsets.changes.last() is some(latest) and second <= latest.at {
    fail misread("from", from, "later than the row above")
  }

  offsets.set_from(second, offset)
}

fn whole_second(text: Str) -> Int? {
  stamp = try Stamp.parse(text)
  if stamp.has_fraction { none } else { stamp.second_by_offset() }
}

data WindowRow { schedule: Text, from: Text, to: Text, percent: Percent }
WindowRow is csv.Csv

pub fn read_schedules(text: Str) -> Map<Text, Schedule> {
  var schedules = Map<Text, Schedule>()
  each_row<WindowRow>(text, row => {
    if row.schedule.is_empty() { fail BadRow { message: "the schedule has no name" } }
    if not schedules.get_or_insert(row.schedule, Schedule.undimmed()).add(read_window(row)) {
      fail BadRow { message: "the schedule \"{row.schedule}\" has windows that overlap" }
    }
  })

  schedules
}

fn read_window(row: WindowRow) -> Window {
  from = parse_time_of_day(row.from) else fail misread("from", row.from, "from 00:00 to 23:59:59")
  to = parse_clock(row.to) else fail misread("to", row.to, "from 00:00 to 24:00")
  if from == to {
    fail BadRow { message: "from and to are the same (a whole day is 00:00 to 24:00)" }
  }

  Window { from, to, percent: row.percent }
}

fn parse_time_of_day(text: Str) -> ClockTime? { ClockTime.of(try parse_clock(text)) }
