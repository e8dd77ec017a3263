// The Ministry's eight times for places at the edges of Indonesia, to within a couple of minutes.
import time { Date }

// In degrees. `east` is from the meridian of the place's time zone.
pub table Place | north: F64 | east: F64 {
  sabang        | 5.89       | -9.68
  pontianak     | -0.03      | 4.34
  banyuwangi    | -8.22      | 9.37
  merauke       | -8.49      | 5.4
  rote          | -10.95     | 3.2
}

pub const eight_headings = "Tanggal Imsak Subuh Terbit Dhuha Dzuhur Ashar Maghrib Isya"

const degree = 0.017453292519943295

// The times are in the order of `eight_headings`. At Subuh, the sun is 20 degrees down by the
// Ministry's reckoning, and 18 by Muhammadiyah's.
pub fn almanac(place: Place, date: Date, subuh_depth: F64 = 20.0) -> List<Int> {
  orbit = F64(date.day_of_year() - 81) * 360.0 / 365.0 * degree
  (latitude, declination) = (place.north * degree, 23.44 * degree * orbit.sin())
  sun_ahead = 9.87 * (2.0 * orbit).sin() - 7.53 * orbit.cos() - 1.5 * orbit.sin()
  noon = 720.0 - 4.0 * place.east - sun_ahead
  shadow = (1.0 / (1.0 + (latitude - declination).abs().tan())).atan() / degree
  [dawn, horizon, dhuha, ashar, dusk] = [-subuh_depth, -1.0, 4.5, shadow, -18.0].map(altitude => {
    height = (altitude * degree).sin() - latitude.sin() * declination.sin()
    4.0 * (height / (latitude.cos() * declination.cos())).acos() / degree
  }) else panic("there are five altitudes")

  // Each time is a little late, to be safe, but for sunrise, which is a little early.
  [
    -dawn - 8.0,
    2.0 - dawn,
    -horizon - 3.0,
    2.0 - dhuha,
    3.0,
    ashar + 2.0,
    horizon + 2.0,
    dusk + 2.0,
  ].map(from_noon => (noon + from_noon).ceil().to_int() else panic("the sun rises and sets"))
}

test "it agrees with Rote's row for the longest day" {
  expected = [228, 238, 318, 347, 709, 916, 1093, 1171]
  for at, minute in almanac(:rote, Date { year: 2027, month: 12, day: 21 }) {
    expect (minute - expected[at]).abs() <= 2
  }
}
