import time { Date }
import ./example { example_school }
import ./prayers { PrayerTimes }
import ./timetable { Timetable }
import ./year { plan_year }

// From Monday 7 June, Subuh's reserve starts at 03:50, 03:49, 03:48 and 03:47.
fn four_days(sleep_goal: Int, rest_counts_as_sleep: Bool) -> List<(Int, Int)> {
  rows = List.filled_by(4, at => PrayerTimes {
    subuh: 240 - at,
    dzuhur: 690,
    ashar: 900,
    maghrib: 1060,
    isya: 1130,
  })

  school = School {
    ..example_school(2027),
    table: Timetable { first: Date { year: 2027, month: 6, day: 7 }, rows },
    activities: [
      Activity {
        id: 1,
        name: "nap",
        kind: :rest,
        tie: :clock(780),
        minutes: 30,
        days: [:ordinary],
      },
      Activity {
        id: 2,
        name: "study",
        kind: :study,
        tie: :clock(1200),
        minutes: 60,
        days: [:ordinary],
      },
    ],
    sleep_goal,
    rest_counts_as_sleep,
  }

  short_nights(plan_year(school), school).map(night => (Int(night.row), night.minutes()))
}

test "a night runs to the next morning, and one that just meets the goal isn't short" {
  expect four_days(408, false) == [(2, 407), (3, 407)]
  expect four_days(407, false).is_empty()
}

test "rest is added only if it counts" {
  expect four_days(439, true) == [(1, 438), (2, 437), (3, 437)]
}
