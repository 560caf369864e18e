// Dusk and dawn, by the formulas of NOAA's solar calculator (Meeus, Astronomical Algorithms).
//
// The sun only rises from solar midnight to solar noon, and only sinks from then to the next
// midnight. So each of those half days has at most one dawn or dusk, which a binary search finds.
// A half day that has none, as in a polar summer, needs no special case. Within half a degree of
// a pole, the changing declination can turn the sun back a little, and that's ignored.
//
// A claim can only add up `is_dark_at` over a day if the functions that it calls are sure to
// return, which is why some of them claim that.
import math { pi }
import ./clocks { seconds_per_day }
import ./timeline { Timeline }

// Degrees north of the equator, and east of Greenwich.
pub type Latitude = F64 where -90.0 <= it <= 90.0, "must be from -90 to 90"
pub type Longitude = F64 where -180.0 <= it <= 180.0, "must be from -180 to 180"

// Degrees from the horizon down to the center of the sun.
pub type Depression = F64 where 0.0 <= it <= 90.0, "must be from 0 to 90 degrees below the horizon"

pub data Place { latitude: Latitude, longitude: Longitude }

const half_day = seconds_per_day / 2
const seconds_per_degree = 240.0   // The Earth turns once a day.
const max_sundial_lead = 1800      // In seconds. It's about 1,000 in our time.
const epoch_j2000 = 946_728_000.0  // Noon on 1 January 2000.
const seconds_per_century = 36_525.0 * 86_400.0

// `sundial_lead` is the equation of time: how many seconds a sundial is ahead of mean solar time.
data Position { sin_declination: F64, sundial_lead: F64 }

fn position(second: F64) -> Position {
  t = (second - epoch_j2000) / seconds_per_century
  mean_longitude = (280.46646 + t * (36_000.76983 + t * 0.0003032)).to_radians()
  anomaly = (357.52911 + t * (35_999.05029 - t * 0.0001537)).to_radians()
  eccentricity = 0.016708634 - t * (0.000042037 + t * 0.0000001267)
  node = (125.04 - 1934.136 * t).to_radians()

  center = anomaly.sin() * (1.914602 - t * (0.004817 + t * 0.000014))
    + (2.0 * anomaly).sin() * (0.019993 - t * 0.000101)
    + (3.0 * anomaly).sin() * 0.000289
  apparent_longitude = mean_longitude + (center - 0.00569 - 0.00478 * node.sin()).to_radians()

  arcseconds = 21.448 - t * (46.815 + t * (0.00059 - t * 0.001813))
  obliquity = (23.0 + 26.0 / 60.0 + arcseconds / 3600.0 + 0.00256 * node.cos()).to_radians()

  y = (obliquity / 2.0).tan().powi(2)
  lead = y * (2.0 * mean_longitude).sin()
    - 2.0 * eccentricity * anomaly.sin()
    + 4.0 * eccentricity * y * anomaly.sin() * (2.0 * mean_longitude).cos()
    - 0.5 * y * y * (4.0 * mean_longitude).sin()
    - 1.25 * eccentricity * eccentricity * (2.0 * anomaly).sin()

  Position {
    sin_declination: obliquity.sin() * apparent_longitude.sin(),
    sundial_lead: lead.to_degrees() * seconds_per_degree,
  }
}

// A solar noon or midnight. The sine of the sun's elevation is then `middle + swing`, where `swing`
// is positive at noon and negative at midnight.
data Transit { second: Int, middle: F64, swing: F64 }

// How many whole seconds a place's mean solar time is ahead of UTC.
fn solar_offset(place: Place) -> Int {
  claim never panics
  claim terminates
  claim -half_day <= result <= half_day

  (place.longitude * seconds_per_degree).to_int() else panic("a longitude is finite")
}

// Transit 0 is the solar midnight that begins 1 January 1970, and transit 1 is that day's noon.
// Returns none if the formulas put it far from its mean time, as they do in no year from 0 to 9999.
fn transit(place: Place, number: Int) -> Transit? {
  claim if result is some(found) {
    (found.second + solar_offset(place) - number * half_day).abs() <= max_sundial_lead
  }

  mean_time = F64(number * half_day) - place.longitude * seconds_per_degree
  sun = position(mean_time)
  expected = number * half_day - solar_offset(place)
  second = try (mean_time - sun.sundial_lead).round()
    .to_int(expected - max_sundial_lead, expected + max_sundial_lead)

  latitude = place.latitude.to_radians()
  swing = latitude.cos() * (1.0 - sun.sin_declination.powi(2)).sqrt()
  Transit {
    second,
    middle: latitude.sin() * sun.sin_declination,
    swing: if number.floor_mod(2) == 1 { swing } else { -swing },
  }
}

// A height is the sine of an elevation.
fn Transit.is_below(self, height: F64) -> Bool { @middle + @swing < height }

fn Transit.is_just_before(self, next: Transit) -> Bool {
  0 < i128(next.second) - @second < seconds_per_day
}

// Returns the sine of the sun's elevation, `elapsed` seconds after `from`. The declination moves by
// at most a fifth of a degree before `to`, and so is taken to move evenly.
fn height_between(from: Transit, to: Transit, elapsed: Int) -> F64 {
  share = F64(elapsed) / F64(to.second - from.second)
  middle = from.middle * (1.0 - share) + to.middle * share
  swing = from.swing * (1.0 - share) - to.swing * share
  middle + swing * (pi * share).cos()
}

// Returns the second of the dusk or the dawn between two transits, of which only one is dark.
fn crossing(from: Transit, to: Transit, height: F64) -> Int {
  require from.is_just_before(to)
  claim never panics
  claim terminates
  claim from.second <= result <= to.second

  // The sun is on the old side of the angle a second before, and on the new side then.
  claim result == from.second
    or (height_between(from, to, result - 1 - from.second) < height) == from.is_below(height)
  claim result == to.second
    or (height_between(from, to, result - from.second) < height) != from.is_below(height)

  was_below = from.is_below(height)
  from.second + (to.second - from.second).partition_point(elapsed => {
    (height_between(from, to, elapsed) < height) == was_below
  })
}

// The height at which dusk and dawn fall.
fn height_at(angle: Depression) -> F64 {
  claim never panics
  claim terminates

  -angle.to_radians().sin()
}

// Whether the sun is more than `angle` below the horizon at one second, whatever period that is in.
// That `transit` and `height_between` match the real sun is only tested.
pub spec fn is_dark_at(place: Place, angle: Depression, second: Int) -> Bool {
  is_below_at(place, height_at(angle), second)
}

spec fn is_below_at(place: Place, height: F64, second: Int) -> Bool {
  number = latest_transit(place, second)
  from = transit(place, number) else return false
  to = transit(place, number + 1) else return false
  is_below_between(from, to, height, second)
}

spec fn is_below_between(from: Transit, to: Transit, height: F64, second: Int) -> Bool {
  if from.is_below(height) == to.is_below(height) or not from.is_just_before(to) {
    return from.is_below(height)
  }

  if second < crossing(from, to, height) { from.is_below(height) } else { to.is_below(height) }
}

// The number of the last transit that has happened by `second`.
spec fn latest_transit(place: Place, second: Int) -> Int {
  nearest = (second + solar_offset(place) + half_day / 2).floor_div(half_day)
  if transit(place, nearest) is some(near) and near.second <= second {
    nearest
  } else {
    nearest - 1
  }
}

// Returns a timeline that's true while the sun is more than `angle` below the horizon. It's good
// for the seconds from `start` up to `end`, and each of its changes is a dusk or a dawn.
pub fn darkness(place: Place, angle: Depression, start: Int, end: Int) -> Timeline<Bool> {
  claim every second in start..end { result.at(second) == is_dark_at(place, angle, second) }

  times_below(place, height_at(angle), start, end)
}

fn times_below(place: Place, height: F64, start: Int, end: Int) -> Timeline<Bool> {
  claim every second in start..end { result.at(second) == is_below_at(place, height, second) }

  // The longitude moves a transit by up to one half day, and the equation of time by a little more.
  first = start.floor_div(half_day) - 2
  last = end.ceil_div(half_day) + 2

  var from = transit(place, first) else sundial_is_off()
  var dark = Timeline.constant(from.is_below(height))
  for number in first..last {
    invariant transit(place, number) is some(latest) and identical(from, latest)
    invariant every second: Int {
      if second >= from.second { dark.at(second) == from.is_below(height) }
    }

    invariant every second in start..from.second {
      dark.at(second) == is_below_at(place, height, second)
    }

    to = transit(place, number + 1) else sundial_is_off()
    prove every second in from.second..to.second { latest_transit(place, second) == number }

    prove every second in from.second..to.second {
      is_below_at(place, height, second) == is_below_between(from, to, height, second)
    }

    if to.is_below(height) != from.is_below(height) {
      dark.set_from(crossing(from, to, height), to.is_below(height))
    }

    from = to
  }

  dark
}

fn sundial_is_off() -> never { panic("a sundial is within half an hour of mean time") }
