// Works out an example prayer table, so that there's something to see before a school pastes its
// own. It's for Jombang in East Java, and is good to a couple of minutes.
import time { Date }
import ./prayers { Adhan, PrayerTimes }
import ./timetable { Timetable }

const radians_per_degree = 0.017453292519943295
const latitude = -7.55 * radians_per_degree
const longitude_degrees = 112.23
const time_zone_degrees = 105.0

// Indonesian tables add a little to each time, to be safe.
const caution_minutes = 2.0

pub fn example_table(year: Int) -> Timetable {
  first = Date { year, month: 1, day: 1 }
  Timetable { first, rows: first.through(Date { year, month: 12, day: 31 }).map(times_on) }
}

fn times_on(date: Date) -> PrayerTimes {
  // The angle of the Earth round its orbit, from about the March equinox.
  orbit = F64(date.day_of_year() - 81) * 360.0 / 365.0 * radians_per_degree
  declination = 23.44 * radians_per_degree * orbit.sin()
  sun_ahead = 9.87 * (2.0 * orbit).sin() - 7.53 * orbit.cos() - 1.5 * orbit.sin()
  noon = 720.0 - 4.0 * (longitude_degrees - time_zone_degrees) - sun_ahead

  // At Ashar, a shadow has grown from its length at noon by its object's height.
  ashar_altitude = (1.0 / (1.0 + (latitude - declination).abs().tan())).atan()
  PrayerTimes {
    subuh: adhan(noon - from_noon(-20.0 * radians_per_degree, declination)),
    dzuhur: adhan(noon + 1.0),
    ashar: adhan(noon + from_noon(ashar_altitude, declination)),
    maghrib: adhan(noon + from_noon(-1.0 * radians_per_degree, declination)),
    isya: adhan(noon + from_noon(-18.0 * radians_per_degree, declination)),
  }
}

// The minutes between noon and when the sun is at this altitude.
fn from_noon(altitude: F64, declination: F64) -> F64 {
  height = altitude.sin() - latitude.sin() * declination.sin()
  4.0 * (height / (latitude.cos() * declination.cos())).acos() / radians_per_degree
}

fn adhan(minute: F64) -> Adhan {
  (minute + caution_minutes).ceil().to_int() else panic("the sun rises and sets in Java")
}
