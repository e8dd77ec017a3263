// What the tests share, beginning with a school that's small enough to work out by hand.
import json
import test_tabs { BrowserTab, css, open_blank_tab }
import time { Date }
import ./rules/calendar { Details }
import ./rules/editing { renumber }
import ./rules/example { example_school }
import ./rules/prayers { PrayerDay, PrayerTimes, Reserve }
import ./rules/routine { Activity, DayKind, Length, StartTime, Tie }
import ./rules/school { School }
import ./rules/timetable { Timetable }

pub fn june(day: Int) -> Date { Date { year: 2027, month: 6, day } }

// It has ten days from Monday 7 June 2027. Subuh starts at 04:00 and is a minute earlier each day,
// and Ashar starts at 15:00 and is a minute later. So with 5 minutes' leeway, the first sheet lasts
// for six days and the second for four:
//
//   7 to 12 June    Wake 03:25, Tahfiz 15:25, but on Friday 03:26 and 15:24
//   13 to 16 June   Wake 03:20, Tahfiz 15:30
pub fn small_school() -> School {
  rows = List.filled_by(10, day => PrayerTimes {
    subuh: 240 - day,
    dzuhur: 690,
    ashar: 900 + day,
    maghrib: 1060,
    isya: 1130,
  })

  usual = Reserve { before: 10, after: 20 }
  days: List<DayKind> = [:ordinary, :friday]
  School {
    name: "Darul Hikmah",
    table: Timetable { first: Date { year: 2027, month: 6, day: 7 }, rows },
    reserves: [
      usual,
      usual,
      usual,
      usual,
      usual,
      Reserve { before: 30, after: 50 },
      Reserve { before: 10, after: 80 },
    ],
    activities: [
      Activity { id: 1, name: "Wake", kind: :living, tie: :before(:subuh, 0), minutes: 20, days },
      Activity {
        id: 2,
        name: "Fiqh",
        kind: :lesson,
        tie: :clock(570),
        minutes: 110,
        shorten_to: 60,
        days,
      },
      Activity {
        id: 3,
        name: "Nap",
        kind: :rest,
        tie: :clock(780),
        minutes: 30,
        days: [:ordinary],
      },
      Activity {
        id: 4,
        name: "Tahfiz",
        kind: :recitation,
        tie: :after(:ashar, 0),
        minutes: 60,
        days,
      },
      Activity { id: 5, name: "Homework", kind: :study, tie: :clock(1200), minutes: 70, days },
    ],
    leeway: 5,
    sleep_goal: 405,
    rest_counts_as_sleep: true,
  }
}

// Snack is at 15:45, which is in Tahfiz's way.
pub fn school_with_snack() -> School {
  var school = small_school()
  days: List<DayKind> = [:ordinary, :friday]
  school.activities.push(Activity {
    id: 6,
    name: "Snack",
    kind: :meal,
    tie: :clock(945),
    minutes: 15,
    days,
  })

  school
}

// The example for 2027, with only the rows of its table from `first` up to `end`. Row 31 is Monday
// 1 February, and Ramadan is in rows 38 to 67.
pub fn part_of_example(first: Int, end: Int) -> School {
  usual = example_school(2027)
  table = Timetable { first: usual.table.date(first), rows: usual.table.rows[first..end] }
  School { ..usual, table }
}

pub fn with_holiday(first: Int, last: Int, take school: School = small_school()) -> School {
  details = Details { name: "Home visit", kind: :holiday, first: june(first), last: june(last) }
  school.calendar.put(school.calendar.unused_id(), details)
  school
}

// The first entry's own activities get ids from 50, and the next one's from 100.
pub fn with_special(
  take school: School,
  name: Str,
  first: Date,
  last: Date,
  dropped: List<Int> = [],
  own: List<Activity> = [],
) -> School {
  id = school.calendar.unused_id()
  school.calendar.put(id, Details { name, kind: :special, first, last })
  at = school.calendar.entries.find_where(it => it.id == id) else panic("it was refused")
  school.calendar.set_dropped_and_own(at, dropped, renumber(own, after: 50 * id - 1))
  school
}

// The prayers take 03:50–04:20, 11:20–11:50, 14:50–15:20, 17:30–18:00 and 18:40–19:10.
pub const sample_day = PrayerDay(
  PrayerTimes { subuh: 240, dzuhur: 690, ashar: 900, maghrib: 1060, isya: 1130 },
  [Reserve { before: 10, after: 20 }; 5],
)

// An activity for ordinary days, to be laid out by itself. It has no id of its own.
pub fn activity(name: Str, tie: Tie, minutes: Length, shorten_to: Length? = none) -> Activity {
  Activity { id: 0, name, kind: :study, tie, minutes, shorten_to, days: [:ordinary] }
}

// An activity on the clock, for an entry's own list. `with_special` gives it its id.
pub fn own_activity(name: Str, start: StartTime, minutes: Length) -> Activity {
  Activity { id: 0, name, kind: :lesson, tie: :clock(start), minutes, days: DayKind.all.list() }
}

// Exams are from 9 to 11 June. They drop Fiqh, and have Exam from 08:00 to 10:00 on ordinary days.
pub fn with_exams(school: School = small_school()) -> School {
  exam = Activity { ..own_activity("Exam", 480, 120), days: [:ordinary] }
  with_special(school, "Exams", june(9), june(11), dropped: [2], own: [exam])
}

pub fn open_school(school: School = small_school()) -> BrowserTab {
  tab = open_blank_tab()
  tab.store(:local, "school", json.encode(school))
  tab.visit("/")
  tab
}

// A field's entry takes effect at Enter.
pub fn enter(tab: BrowserTab, field: Str, text: Str) {
  tab.type(field, text)
  tab.press("enter")
}

// Fills in and sends the calendar's form, for two dates in June 2027.
pub fn add_entry(tab: BrowserTab, name: Str, kind: Str, first: Int, last: Int) {
  tab.click("Add entry")
  tab.type(css("dialog input:not([type=date])"), name)
  tab.type(css("dialog select"), kind)
  tab.type("First date", "{june(first)}")
  tab.type("Last date", "{june(last)}")
  tab.click("Save")
}
