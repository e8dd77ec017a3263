import time { Date }
import ../helpers { june, own_activity, small_school, with_exams, with_special }
import ./calendar { Details }
import ./example { example_school }
import ./notice { notice_for }
import ./routine { Activity }
import ./school { School }
import ./year { plan_year }

// Its only sheet has Wake at 03:20 and Tahfiz at 15:30, from Saturday to Thursday.
fn one_sheet_school() -> School { School { ..small_school(), leeway: 10 } }

// The bells in one column of the sheet with this number.
fn printed(school: School, number: Size, is_friday: Bool = false) -> List<Text> {
  notice_for(number - 1, plan_year(school)).columns
    .filter(it => it.is_friday == is_friday)
    .flat_map(it => it.lines)
    .filter(it => it.use is :activity(_))
    .map(it => "{it.when.label()}{if it.has_changed { " ●" } else { "" }} {it.name}")
}

test "exams keep the usual bells, except in a column that the usual sheet hasn't got" {
  school = with_exams(one_sheet_school())
  expect printed(school, 1) == [
    "03:20–03:40 Wake",
    "09:30–11:20 Fiqh",
    "13:00–13:30 Nap",
    "15:30–16:30 Tahfiz",
    "20:00–21:10 Homework",
  ]
  expect printed(school, 2) == [
    "03:20–03:40 Wake",
    "08:00–10:00 ● Exam",
    "13:00–13:30 Nap",
    "15:30–16:30 Tahfiz",
    "20:00–21:10 Homework",
  ]
  expect printed(school, 2, is_friday: true)
    == ["03:26–03:46 Wake", "15:24–16:24 Tahfiz", "20:00–21:10 Homework"]
}

test "a lesson that's put back gives way to the exam, and the rest are as usual" {
  var school = with_exams(one_sheet_school())
  school.calendar.set_dropped_and_own(0, [], copy school.calendar.entries[0].activities)
  expect printed(school, 2) == [
    "03:20–03:40 Wake",
    "08:00–10:00 ● Exam",
    "10:00–11:20 ● Fiqh",
    "13:00–13:30 Nap",
    "15:30–16:30 Tahfiz",
    "20:00–21:10 Homework",
  ]
}

test "a special sheet passes over another, to the regular one before it" {
  school = with_special(with_exams(one_sheet_school()), "Guests", june(8), june(8), dropped: [3])
  expect printed(school, 2)
    == ["03:20–03:40 Wake", "09:30–11:20 Fiqh", "15:30–16:30 Tahfiz", "20:00–21:10 Homework"]
  expect printed(school, 3) == printed(with_exams(one_sheet_school()), 2)
}

test "an activity that the entry pushes along has its own time" {
  talk = Activity { ..own_activity("Talk", 0, 30), tie: :after(:ashar, 0) }
  school = with_special(one_sheet_school(), "Guests", june(8), june(8), own: [talk])
  expect printed(school, 2) == [
    "03:20–03:40 Wake",
    "09:30–11:20 Fiqh",
    "13:00–13:30 Nap",
    "15:21–15:51 ● Talk",
    "15:51–16:51 ● Tahfiz",
    "20:00–21:10 Homework",
  ]
}

test "special days that begin the table have no usual sheet" {
  var school = with_exams(one_sheet_school())
  school.calendar.put(1, Details { name: "Exams", kind: :special, first: june(7), last: june(8) })
  expect printed(school, 1) == [
    "03:25–03:45 Wake",
    "08:00–10:00 Exam",
    "13:00–13:30 Nap",
    "15:25–16:25 Tahfiz",
    "20:00–21:10 Homework",
  ]
}

fn example_with(
  take school: School,
  name: Str,
  date: Str,
  dropped: List<Text>,
  own: Activity,
) -> School {
  day = Date.parse(date) else panic("it's a date")
  ids = school.activities.filter(it => dropped.has(it.name)).map(it => it.id)
  with_special(school, name, day, day, dropped: ids, own: [own])
}

test "in the example, Independence Day and Hari Santri change only what they add" {
  lessons: List<Text> = ["Morning lessons", "Late-morning lessons", "Afternoon lessons"]
  flag = own_activity("Flag ceremony", 420, 60)
  var school = example_with(example_school(2027), "Independence Day", "2027-08-17", lessons, flag)
  var (usual, special) = (printed(school, 8).map(it => it.replace(" ●", "")), printed(school, 9))
  expect special.size == 13
    and special.filter(it => not usual.has(it)) == ["07:00–08:00 ● Flag ceremony"]
  expect ["03:40–04:00 Wake and tahajud", "12:10–12:40 Lunch", "15:21–16:20 Kitab kuning"].all(
    it => special.has(it)
  )

  parade = own_activity("Parade", 420, 150)
  school = example_with(school, "Hari Santri", "2027-10-22", ["Friday clean-up"], parade)
  expect plan_year(school).sheets.size == 14
  usual = printed(school, 11, is_friday: true).map(it => it.replace(" ●", ""))
  special = printed(school, 12, is_friday: true)
  expect special.size == usual.size
    and special.filter(it => not usual.has(it)) == ["07:00–09:30 ● Parade"]
  expect ["10:00–10:45 Surah Al-Kahf", "12:15–12:45 Lunch"].all(it => special.has(it))
}

fn wake_and_tahfiz(school: School) -> List<Text> {
  printed(school, 2).filter(it => it.ends_with("Wake") or it.ends_with("Tahfiz"))
}

test "a usual bell isn't kept in a prayer's reserved time" {
  // Sheet 1 has Wake until 03:45 and Tahfiz from 15:25, which are each a minute too far on 13 June.
  school = with_special(small_school(), "Guests", june(13), june(13))
  expect wake_and_tahfiz(school) == ["03:24–03:44 ● Wake", "15:26–16:26 ● Tahfiz"]
}

test "a usual bell is kept as far as the leeway, and no further" {
  var school = with_special(one_sheet_school(), "Guests", june(8), june(8))
  school.table.rows[1].subuh = 240
  expect wake_and_tahfiz(school) == ["03:20–03:40 Wake", "15:30–16:30 Tahfiz"]
  school.table.rows[1].subuh = 241
  expect wake_and_tahfiz(school) == ["03:31–03:51 ● Wake", "15:30–16:30 Tahfiz"]
}

test "an added activity shortens for a usual bell if it may, and otherwise the bell gives way" {
  tea = own_activity("Tea", 985, 30)
  fixed = with_special(one_sheet_school(), "Guests", june(8), june(8), own: [tea])
  expect printed(fixed, 2)[3..5] == ["15:21–16:21 ● Tahfiz", "16:25–16:55 ● Tea"]
  short_tea = Activity { ..tea, shorten_to: 20 }
  yielding = with_special(one_sheet_school(), "Guests", june(8), june(8), own: [short_tea])
  expect printed(yielding, 2)[3..5] == ["15:30–16:30 Tahfiz", "16:30–16:55 ● Tea"]
}

test "an activity isn't left alone if the entry changes it on just one of the column's dates" {
  // Tahfiz would ideally end at 16:21, 16:22 and 16:23 on 8, 9 and 10 June, and Tea is at 16:22.
  var school = one_sheet_school()
  school.activities[3].shorten_to = 30
  tea = Activity { ..own_activity("Tea", 982, 30), shorten_to: 20 }
  expect printed(with_special(school, "Guests", june(8), june(9), own: [tea]), 2)[3..5]
    == ["15:30–16:30 Tahfiz", "16:30–16:50 ● Tea"]
  expect printed(with_special(school, "Guests", june(8), june(10), own: [tea]), 2)[3..5]
    == ["15:25–16:20 ● Tahfiz", "16:22–16:52 ● Tea"]
}

test "of two usual bells that can't both be kept, the earlier is" {
  // Sport is usually at 16:50, and ideally at 16:55 on 8 June. Talk needs 25 minutes before it.
  var school = one_sheet_school()
  school.activities.push(Activity {
    ..own_activity("Sport", 0, 40),
    id: 6,
    tie: :before(:maghrib, 0),
  })

  school.table.rows[1].maghrib = 1065
  talk = Activity { ..own_activity("Talk", 0, 25), tie: :after(:ashar, 60) }
  school = with_special(school, "Guests", june(8), june(8), own: [talk])
  expect printed(school, 1)[3..5] == ["15:30–16:30 Tahfiz", "16:50–17:30 Sport"]
  expect printed(school, 2)[3..6]
    == ["15:30–16:30 Tahfiz", "16:30–16:55 ● Talk", "16:55–17:35 ● Sport"]
}

test "a column isn't compared with an earlier sheet than the usual one" {
  // Sheet 1 has a Friday column, but sheet 2 begins on Sunday 13 June and has none.
  var school = small_school()
  school.table.rows.extend([school.table.rows[9], school.table.rows[9]].list())
  school = with_special(school, "Guests", june(18), june(18))
  expect printed(school, 1, is_friday: true)[0] == "03:26–03:46 Wake"
  expect printed(school, 3, is_friday: true)
    == ["03:21–03:41 Wake", "09:30–11:00 Fiqh", "15:29–16:29 Tahfiz", "20:00–21:10 Homework"]
}

test "an added activity is marked, even with the name and times of one that's dropped" {
  nap = own_activity("Nap", 780, 30)
  school = with_special(one_sheet_school(), "Guests", june(8), june(8), dropped: [3], own: [nap])
  expect printed(school, 2).filter(it => it.contains("●")) == ["13:00–13:30 ● Nap"]
}

test "every bell is marked if the usual column has none" {
  school = with_exams(School { ..one_sheet_school(), activities: [] })
  expect printed(school, 2) == ["08:00–10:00 ● Exam"]
}
