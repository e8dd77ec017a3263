import time { Date }
import ./example { example_school }
import ./prayers { PrayerTimes }
import ./school { School }
import ./timetable { Timetable }
import ./year { plan_year }

test "a clash runs over the days when its activity isn't due, and ends when it fits" {
  // The table starts on a Wednesday. The lesson ends at 11:20, so it needs Dzuhur at 11:30 or
  // later.
  rows = [690, 689, 689, 689, 690, 689].map(dzuhur => PrayerTimes {
    subuh: 240,
    dzuhur,
    ashar: 900,
    maghrib: 1060,
    isya: 1130,
  })

  school = School {
    ..example_school(2027),
    table: Timetable { first: Date { year: 2027, month: 6, day: 9 }, rows },
    activities: [
      Activity {
        id: 1,
        name: "lesson",
        kind: :lesson,
        tie: :clock(620),
        minutes: 60,
        days: [:ordinary],
      },
    ],
  }

  expect clashes_in(plan_year(school), school.activities) == [
    Clash { activity: 0, first: 1, last: 3, dates: 2 },
    Clash { activity: 0, first: 5, last: 5, dates: 1 },
  ]
}

test "the example routine fits, wherever in the year Ramadan falls" {
  school = example_school(each(2027, 2030, 2036, 2044))
  expect clashes_in(plan_year(school), school.activities).is_empty()
}
