// Dusk and dawn, by the formulas of NOAA's solar calculator (Meeus, Astronomical Algorithms).
//
// The sun only rises from solar midnight to solar noon, and only sinks from then to the next
// midnight. So each of those half days has at most one dawn or dusk, which a binary search finds.
// A half day that has none, as in a polar summer, needs no special case.
import math { pi }
import ./clocks { seconds_per_day }
import ./timeline { Timeline }

// Degrees north of the equator, and east of Greenwich.
pub type Latitude = F64 where -90.0 <= it <= 90.0, "must be from -90 to 90"
pub type Longitude = F64 where -180.0 <= it <= 180.0, "must be from -180 to 180"

// Degrees from the horizon down to the center of the sun.
pub type Depression = F64 where 0.0 <= it <= 90.0, "must be from 0 to 90 degrees below the horizon"

pub data Place { latitude: Latitude, longitude: Longitude }

const half_day = seconds_per_day / 2
const seconds_per_degree = 240.0   // The Earth turns once a day.
const epoch_j2000 = 946_728_000.0  // Noon on 1 January 2000.
const seconds_per_century = 36_525.0 * 86_400.0

// `sundial_lead` is the equation of time: how many seconds a sundial is ahead of mean solar time.
data Position { sin_declination: F64, sundial_lead: F64 }

fn position(second: F64) -> Position {
  t = (second - epoch_j2000) / seconds_per_century
  mean_longitude = (280.46646 + t * (36_000.76983 + t * 0.0003032)).to_radians()
  anomaly = (357.52911 + t * (35_999.05029 - t * 0.0001537)).to_radians()
  eccentricity = 0.016708634 - t * (0.000042037 + t * 0.0000001267)
  node = (125.04 - 1934.136 * t).to_radians()

  center = anomaly.sin() * (1.914602 - t * (0.004817 + t * 0.000014))
    + (2.0 * anomaly).sin() * (0.019993 - t * 0.000101)
    + (3.0 * anomaly).sin() * 0.000289
  apparent_longitude = mean_longitude + (center - 0.00569 - 0.00478 * node.sin()).to_radians()

  arcseconds = 21.448 - t * (46.815 + t * (0.00059 - t * 0.001813))
  obliquity = (23.0 + 26.0 / 60.0 + arcseconds / 3600.0 + 0.00256 * node.cos()).to_radians()

  y = (obliquity / 2.0).tan().powi(2)
  lead = y * (2.0 * mean_longitude).sin()
    - 2.0 * eccentricity * anomaly.sin()
    + 4.0 * eccentricity * y * anomaly.sin() * (2.0 * mean_longitude).cos()
    - 0.5 * y * y * (4.0 * mean_longitude).sin()
    - 1.25 * eccentricity * eccentricity * (2.0 * anomaly).sin()

  Position {
    sin_declination: obliquity.sin() * apparent_longitude.sin(),
    sundial_lead: lead.to_degrees() * seconds_per_degree,
  }
}

// A solar noon or midnight. The sine of the sun's elevation is then `middle + swing`, where `swing`
// is positive at noon and negative at midnight.
data Transit { second: Int, middle: F64, swing: F64 }

// Transit 0 is the solar midnight that begins 1 January 1970, and transit 1 is that day's noon.
fn transit(place: Place, number: Int) -> Transit {
  mean_time = F64(number * half_day) - place.longitude * seconds_per_degree
  sun = position(mean_time)
  latitude = place.latitude.to_radians()
  swing = latitude.cos() * (1.0 - sun.sin_declination.powi(2)).sqrt()
  Transit {
    second: (mean_time - sun.sundial_lead).round().to_int()
      else panic("a transit's time is finite"),
    middle: latitude.sin() * sun.sin_declination,
    swing: if number.floor_mod(2) == 1 { swing } else { -swing },
  }
}

// Returns the sine of the sun's elevation, `elapsed` seconds after `from`. The declination moves by
// at most a fifth of a degree before `to`, and so is taken to move evenly.
fn height_between(from: Transit, to: Transit, elapsed: Int) -> F64 {
  share = F64(elapsed) / F64(to.second - from.second)
  middle = from.middle * (1.0 - share) + to.middle * share
  swing = from.swing * (1.0 - share) - to.swing * share
  middle + swing * (pi * share).cos()
}

// Returns a timeline that's true while the sun is more than `angle` below the horizon. It's good
// for the seconds from `start` up to `end`, and each of its changes is a dusk or a dawn.
pub fn darkness(place: Place, angle: Depression, start: Int, end: Int) -> Timeline<Bool> {
  dark_below = -angle.to_radians().sin()

  // The longitude moves a transit by up to one half day, and the equation of time by a little more.
  first = start.floor_div(half_day) - 2
  last = end.ceil_div(half_day) + 2

  var from = transit(place, first)
  var is_dark = from.middle + from.swing < dark_below
  var dark = Timeline.constant(is_dark)
  for number in first + 1..=last {
    to = transit(place, number)
    if (to.middle + to.swing < dark_below) != is_dark {
      wait = (to.second - from.second).partition_point(elapsed => {
        (height_between(from, to, elapsed) < dark_below) == is_dark
      })

      is_dark = not is_dark
      dark.set_from(from.second + wait, is_dark)
    }

    from = to
  }

  dark
}
