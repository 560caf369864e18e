import ./samples { utc }

const sunset_angle = 0.833

// Returns the dusks and dawns in the 24 hours from `start`, each with whether it's then dark.
fn events(place: Place, angle: Depression, start: Str) -> List<(Int, Bool)> {
  (from, to) = (utc(start), utc(start) + seconds_per_day)
  darkness(place, angle, from, to).changes
    .filter(change => from <= change.at < to)
    .map(change => (change.at, change.value))
}

// Almanacs give times to the minute.
fn expect_day(place: Place, angle: Depression, start: Str, dawn: Str, dusk: Str) {
  [(first, false), (second, true)] = events(place, angle, start) else panic("not a dawn and a dusk")
  expect (first - utc(dawn)).abs() <= 60
  expect (second - utc(dusk)).abs() <= 60
}

test "dawn and dusk are at their well-known times" {
  london = Place { latitude: 51.5074, longitude: -0.1278 }
  expect_day(london, sunset_angle, "2026-06-21T00:00", "2026-06-21T03:43", "2026-06-21T20:21")
  expect_day(london, sunset_angle, "2026-12-21T00:00", "2026-12-21T08:04", "2026-12-21T15:53")
  expect_day(london, 6.0, "2026-12-21T00:00", "2026-12-21T07:23", "2026-12-21T16:34")

  sydney = Place { latitude: -33.8688, longitude: 151.2093 }
  expect_day(sydney, sunset_angle, "2026-06-20T14:00", "2026-06-20T21:00", "2026-06-21T06:54")

  new_york = Place { latitude: 40.7128, longitude: -74.006 }
  expect_day(new_york, sunset_angle, "2026-06-21T04:00", "2026-06-21T09:25", "2026-06-22T00:31")
}

test "far north, dusk never comes in June, and dawn never comes in December" {
  svalbard = Place { latitude: 78.22, longitude: 15.65 }
  for (start, is_dark) in [("2026-06-21T00:00", false), ("2026-12-21T00:00", true)] {
    end = utc(start) + seconds_per_day
    run = darkness(svalbard, 6.0, utc(start), end).run_from(utc(start), end)
    expect run.value == is_dark and run.until == end
  }
}

test "a pole has one dawn and one dusk in a year" {
  pole = Place { latitude: 90.0, longitude: 0.0 }
  dark = darkness(pole, 6.0, utc("2026-01-01T00:00"), utc("2027-01-01T00:00"))
  expect dark.first and dark.changes.map(change => change.value) == [false, true]
}

// The sun's elevation in degrees, by another method: the Astronomical Almanac's short formulas,
// with right ascension and sidereal time.
fn almanac_elevation(place: Place, second: Int) -> F64 {
  days = F64(second) / 86_400.0 - 10_957.5
  anomaly = (357.528 + 0.9856003 * days).to_radians()
  ecliptic =
    (280.46 + 0.9856474 * days + 1.915 * anomaly.sin() + 0.02 * (2.0 * anomaly).sin()).to_radians()
  tilt = (23.439 - 0.0000004 * days).to_radians()
  ascension = (tilt.cos() * ecliptic.sin()).atan2(ecliptic.cos())
  declination = (tilt.sin() * ecliptic.sin()).asin()
  hour_angle = (280.46061837 + 360.98564736629 * days + place.longitude).to_radians() - ascension
  latitude = place.latitude.to_radians()
  (
    latitude.sin() * declination.sin() + latitude.cos() * declination.cos() * hour_angle.cos()
  ).clamp(-1.0, 1.0)
    .asin()
    .to_degrees()
}

// Compares one day's darkness with the almanac's, to `tolerance` degrees of the sun's elevation.
fn expect_agreement(place: Place, angle: Depression, day: Int, tolerance: F64) {
  (start, end) = (day * seconds_per_day, (day + 1) * seconds_per_day)
  dark = darkness(place, angle, start, end)
  for second in start..end by 600 {
    depth = -almanac_elevation(place, second) - angle
    if depth.abs() > tolerance { expect dark.run_from(second, end).value == (depth > 0.0) }
  }

  for change in dark.changes {
    expect (almanac_elevation(place, change.at) + angle).abs() <= tolerance
  }
}

type WholeLatitude = Int where -90 <= it <= 90
type WholeLongitude = Int where -180 <= it <= 180
type WholeAngle = Int where 0 <= it <= 90
type NearbyDay = Int where -7300 <= it <= 29_200  // The almanac's formulas suit 1950 to 2050.

test "darkness agrees with another formula, to a fiftieth of a degree" (
  north: WholeLatitude,
  east: WholeLongitude,
  below: WholeAngle,
  day: NearbyDay,
) {
  expect_agreement(Place { latitude: F64(north), longitude: F64(east) }, F64(below), day, 0.02)
}

// Thousandths of a degree. The angles are those that towns use.
type FineLatitude = Int where -89_500 <= it <= 89_500
type FineLongitude = Int where -180_000 <= it <= 180_000
type FineAngle = Int where 0 <= it <= 18_000

test "it agrees between whole degrees too, up to half a degree from a pole" (
  north: FineLatitude,
  east: FineLongitude,
  below: FineAngle,
  day: NearbyDay,
) {
  place = Place { latitude: F64(north) / 1000.0, longitude: F64(east) / 1000.0 }
  expect_agreement(place, F64(below) / 1000.0, day, 0.02)
}

// Here the declination can turn the sun back within a half day, so a shallow dawn and dusk can be
// missed together. That's worst at about 89.9 degrees, where it passes a fiftieth of a degree.
test "closer to a pole, it agrees to a twenty-fifth of a degree" {
  latitude = each(1.0, -1.0) * each(89.6, 89.8, 89.88, 89.9, 89.92, 89.99)
  equinox = utc(each("2026-03-20T00:00", "2026-09-23T00:00")) / seconds_per_day
  for step in 0..40 {
    for day in equinox - 2..=equinox + 2 {
      expect_agreement(Place { latitude, longitude: 10.0 }, F64(step) * 0.01, day, 0.04)
    }
  }
}

test "a day's dusk and dawn don't depend on the period that's asked for" (
  north: WholeLatitude,
  east: WholeLongitude,
  day: NearbyDay,
) {
  place = Place { latitude: F64(north), longitude: F64(east) }
  (start, end) = (day * seconds_per_day, (day + 1) * seconds_per_day)
  short = darkness(place, 6.0, start, end)
  long = darkness(place, 6.0, start - 400_000, end + 400_000)
  expect short.run_from(start, end) == long.run_from(start, end)
  expect short.changes.filter(change => start <= change.at < end)
    == long.changes.filter(change => start <= change.at < end)
}

// `darkness` panics if a sundial's lead passes `max_sundial_lead`. The lead changes by under a
// minute a day, so a look every ten days leaves room for the days between.
test "in every year that a date can have, a sundial is well within its limit" {
  for day in -719_540..2_932_910 by 10 {
    expect position(F64(day * seconds_per_day)).sundial_lead.abs() < F64(max_sundial_lead - 5 * 60)
  }
}
