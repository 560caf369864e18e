// Reads the file for --schedules.
import csv
import /src/clocks { ClockTime }
import /src/dimming { Percent, Schedule, Window }
import /src/written_time { parse_clock, written_clock }
import ./mistakes { BadRow, misread }
import ./rows { decode_row, each_row, has_decoded, rows_in }

pub data WindowRow { schedule: Text, from: Text, to: Text, percent: Percent }
WindowRow is csv.Csv

spec fn WindowRow.stands_for(self, window: Window) -> Bool {
  written_clock(@from) == window.from
    and written_clock(@to) == window.to
    and @percent == window.percent
}

pub fn read_schedules(text: Str) -> Map<Text, Schedule> {
  claim if succeeds { has_decoded<WindowRow>(rows_in(text)) }
  claim if succeeds {
    every decode_row<WindowRow> returned row {
      result.get(row.schedule) is some(schedule)
        and any window in schedule.windows { row.stands_for(window) }
    }
  }

  claim if succeeds {
    every name, schedule in result {
      every window in schedule.windows {
        any decode_row<WindowRow> returned row { row.schedule == name and row.stands_for(window) }
      }
    }
  }

  var schedules = Map<Text, Schedule>()
  each_row<WindowRow>(text, (row, _) => {
    if row.schedule.is_empty() { fail BadRow { message: "the schedule has no name" } }
    if not schedules.get_or_insert(row.schedule, Schedule.undimmed()).add(read_window(row)) {
      fail BadRow { message: "the schedule \"{row.schedule}\" has windows that overlap" }
    }
  })

  schedules
}

fn read_window(row: WindowRow) -> Window {
  from = parse_time_of_day(row.from) else fail misread("from", row.from, "from 00:00 to 23:59:59")
  to = parse_clock(row.to) else fail misread("to", row.to, "from 00:00 to 24:00")
  if from == to {
    fail BadRow { message: "from and to are the same (a whole day is 00:00 to 24:00)" }
  }

  Window { from, to, percent: row.percent }
}

fn parse_time_of_day(text: Str) -> ClockTime? { ClockTime.of(try parse_clock(text)) }
