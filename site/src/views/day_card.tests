import test_tabs { css, open_tab }
import ../helpers { enter, open_school, school_with_snack, with_holiday }
import ../rules/clock { Span }
import ../rules/routine { Activity }
import ./ring { sector, spoke }

with test_tabs

test "a first visit shows today in the example school" {
  tab = open_tab("/")
  expect tab.texts(css(".day h2")) == ["Monday 1 March 2027"]
  expect tab.has_text(css(".face"), "22 Ramadan") and tab.has_text(css(".agenda"), "Sahur")
}

test "the day is listed in order, and adds up" {
  tab = open_school()
  expect tab.texts(css(".agenda li")) == [
    "00:00–03:25 Sleep", "03:25–03:45 Wake", "03:50–04:20 Subuh", "09:30–11:20 Fiqh",
    "11:20–11:50 Dzuhur", "13:00–13:30 Nap", "14:50–15:20 Ashar", "15:25–16:25 Tahfiz",
    "17:30–18:00 Maghrib", "18:40–19:10 Isya", "20:00–21:10 Homework", "21:10–24:00 Sleep",
  ]
  expect tab.texts(css(".totals li")) == [
    "Prayer 2 h 30 min",
    "Lessons 1 h 50 min",
    "Recitation 1 h",
    "Study 1 h 10 min",
    "Meals 0 min",
    "Rest 30 min",
    "Chores and sport 20 min",
    "Free time 10 h 25 min",
    "Sleep 6 h 15 min",
    "In all 24 h",
  ]
  expect tab.texts(css(".findings li")) == ["Sleep that night: 6 h 45 min, with rest"]
}

test "on Friday, Jumu’ah shortens the lesson, and the lack of a nap makes the night short" {
  tab = open_school()
  enter(tab, "Date", "2027-06-11")
  expect tab.texts(css(".agenda li"))[3..5] == ["09:30–11:00 Fiqh −20 min", "11:00–12:20 Jumu’ah"]
  expect tab.texts(css(".findings li")) == ["Sleep that night: 6 h 15 min (30 min short)"]
}

test "a moved activity is marked, and one that has only shortened isn't" {
  var school = school_with_snack()
  expect open_school(school).texts(css(".agenda li"))[7..9]
    == ["15:45–16:00 Snack", "16:00–17:00 Tahfiz Moved"]
  school.activities[3].shorten_to = 20
  tab = open_school(school)
  expect tab.texts(css(".agenda li"))[7..9] == ["15:25–15:45 Tahfiz −40 min", "15:45–16:00 Snack"]
  tab.press_in("Day of the year", "end")
  expect tab.texts(css(".agenda li"))[7..9] == ["15:45–16:00 Snack", "16:00–17:00 Tahfiz Moved"]
}

test "the mark doesn't cut off a name, even beside the minutes that were lost" {
  var school = school_with_snack()
  school.activities[3] = Activity {
    ..school.activities[3],
    name: "Tahfiz and muraja’ah",
    minutes: 120,
    shorten_to: 60,
  }

  tab = open_school(school)
  expect tab.texts(css(".agenda li"))[8] == "16:00–17:30 Tahfiz and muraja’ah Moved −30 min"
  for width in [390, 820, 1200, 1440] {
    tab.resize(width, 800)
    expect not tab.overflows_horizontally(css(".agenda .moved"))
  }
}

test "the dial draws the chosen day's blocks and adhans" {
  tab = open_school()
  tab.click("Day after")
  expect tab.texts(css(".adhan .name")) == ["Subuh", "Dzuhur", "Ashar", "Maghrib", "Isya"]
  expect tab.texts(css(".adhan text:last-child")) == ["03:59", "11:30", "15:01", "17:40", "18:50"]
  expect tab.count(css(".adhan path[d='{spoke(901, 110.0, 221.0)}']")) == 1
  tahfiz = css(".sector[data-tone=recitation] path")
  expect tab.attribute(tahfiz, "d") == sector(Span { start: 925, end: 985 }, 110.0, 206.0)
  tab.hover(css(".agenda li[data-tone=recitation]"))
  expect tab.texts(css(".face text:not(.hour)")) == ["Tahfiz", "15:25–16:25", "1 h"]
}

test "the date can't leave the table" {
  tab = open_school()
  expect tab.is_disabled("Day before")
  enter(tab, "Date", "2027-06-16")
  expect tab.is_disabled("Day after")
  enter(tab, "Date", "2027-06-17")
  expect tab.texts(css(".day h2")) == ["Wednesday 16 June 2027"]
}

test "a holiday shows its name and its prayers, and adds up" {
  tab = open_school(with_holiday(13, 16))
  enter(tab, "Date", "2027-06-13")
  expect tab.texts(css(".findings li")) == ["Home visit", "The students are at home"]
  expect tab.texts(css(".agenda li")) == [
    "00:00–03:44 Sleep", "03:44–04:14 Subuh", "11:20–11:50 Dzuhur", "14:56–15:26 Ashar",
    "17:30–18:00 Maghrib", "18:40–19:10 Isya", "19:10–24:00 Sleep",
  ]
  expect tab.texts(css(".totals .sum")) == ["In all 24 h"]
}
