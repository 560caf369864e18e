// Reads the file for --lamps.
import csv
import /src/bill { Lamp }
import /src/dimming { Schedule }
import /src/fittings { Fittings }
import /src/sun { Latitude, Longitude, Place }
import ./cells { fitting_of, is_written_as, read_watts }
import ./mistakes { BadRow }
import ./rows { decode_row, each_row, has_decoded, rows_in }

pub data LampRow {
  lamp: Text,
  latitude: Latitude,
  longitude: Longitude,
  watts: Text,
  schedule: Text,
}

LampRow is csv.Csv

spec fn LampRow.stands_for(self, lamp: Lamp, schedules: Map<Text, Schedule>) -> Bool {
  lamp.name == @lamp
    and identical(lamp.place, Place { latitude: @latitude, longitude: @longitude })
    and is_written_as(lamp.fittings.first, @watts, @schedule, schedules)
    and lamp.fittings.changes.is_empty()
    and lamp.outages.is_empty()
}

// Returns the lamps by name, in the file's order, with no outages or refits yet.
pub fn read_lamps(text: Str, schedules: Map<Text, Schedule>) -> Map<Text, Lamp> {
  claim if succeeds { has_decoded<LampRow>(rows_in(text)) }
  claim if succeeds { result.size == decode_row<LampRow>.calls.size }
  claim if succeeds {
    every decode_row<LampRow> returned row {
      result.get(row.lamp) is some(lamp) and row.stands_for(lamp, schedules)
    }
  }

  claim if succeeds {
    every name, lamp in result {
      any decode_row<LampRow> returned row { row.lamp == name and row.stands_for(lamp, schedules) }
    }
  }

  var lamps = Map<Text, Lamp>()
  each_row<LampRow>(text, (row, _) => {
    watts = read_watts(row.watts)
    if row.lamp.is_empty() { fail BadRow { message: "the lamp has no name" } }
    if row.lamp.chars.any(char => char.is_unsafe_to_print()) {
      fail BadRow { message: "the lamp's name has a control character" }
    }

    if lamps.has(row.lamp) {
      fail BadRow { message: "the lamp \"{row.lamp}\" is listed twice" }
    }

    lamps[row.lamp] = Lamp {
      name: row.lamp,
      place: Place { latitude: row.latitude, longitude: row.longitude },
      fittings: Fittings.constant(fitting_of(watts, row.schedule, schedules)),
    }
  })

  lamps
}
