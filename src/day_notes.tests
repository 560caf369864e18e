import ./clocks { Offset }
import ./samples { hour, london, steady, undimmed }

test "a dusk near midnight is listed on the day that it falls on" {
  var is_dark = Timeline.constant(false)
  for (dusk, dawn) in [(24 * hour, 26 * hour), (48 * hour - 1, 50 * hour)] {
    is_dark.set_from(dusk, true)
    is_dark.set_from(dawn, false)
  }

  expect sky_on(0, london(), is_dark) == Sky {}
  expect sky_on(1, london(), is_dark)
    == Sky { dawns: [2 * hour], dusks: [0, 24 * hour - 1], is_ever_dark: true }
  expect note_on(seconds_per_day, sky_on(2, london(), is_dark), []) == "no dusk"
}

expect note_on(seconds_per_day, Sky { dusks: [0], is_ever_dark: true }, []) == "no dawn"

// Everything in the model happens on the hour, in the first four days of 1970.
type Hour = Int where 0 <= it < 96
type OffsetHours = Int where -24 < it < 24

test "the remarks agree with a model that looks at each hour, however the days are cut up" (
  changes: List<(Hour, OffsetHours)>,
  was_there: Bool,
  events: List<(Hour, Bool)>,
) {
  var offsets = Timeline<Offset>.constant(0), refits = Map<Int, Bool>()
  for (at, ahead) in changes.sorted() { offsets.set_from(at * hour, ahead * hour) }
  for (at, is_there) in events { refits[at] = is_there }

  var fittings = if was_there { steady(1) } else { Fittings.constant(none) }, is_there = was_there
  var words = Map<Int, List<Text>>(), days_with_a_lamp = Set<Int>()
  for at in -48..144 {
    date = (at + (changes.sorted().last_where(change => change.0 <= at)?.1 else 0)).floor_div(24)
    if refits.get(at) is some(stays) and (is_there or stays) {
      fittings.set_from(at * hour, if stays { some(undimmed(1)) } else { none })
      word = if not is_there { "installed" } else if stays { "refitted" } else { "removed" }
      words.get_or_insert(date, []).push_unique(word)
      is_there = stays
    }

    if is_there { days_with_a_lamp.add(date) }
  }

  for date in 0..4 {
    if not words.has(date) {
      words[date] = if days_with_a_lamp.has(date) { [] } else { ["no lamp"] }
    }

    expect lamp_remarks(date, Clocks { offsets }, fittings) == words[date]
  }
}
