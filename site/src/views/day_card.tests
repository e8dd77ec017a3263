import test_tabs { css, open_tab }
import ../helpers { enter, open_school }
import ../rules/clock { Span }
import ./ring { sector, spoke }

with test_tabs

test "a first visit shows today in the example school" {
  tab = open_tab("/")
  expect tab.texts(css(".day h2")) == ["Monday 1 March 2027"]
  expect tab.has_text(css(".face"), "22 Ramadan") and tab.has_text(css(".agenda"), "Sahur")
}

test "the day is listed in order, and adds up" {
  tab = open_school()
  expect tab.texts(css(".agenda li")) == [
    "00:00 Sleep 3 h 25 min", "03:25 Wake 20 min", "03:45 Free time 5 min", "03:50 Subuh 30 min",
    "04:20 Free time 5 h 10 min", "09:30 Fiqh 1 h 50 min", "11:20 Dzuhur 30 min",
    "11:50 Free time 1 h 10 min", "13:00 Nap 30 min", "13:30 Free time 1 h 20 min",
    "14:50 Ashar 30 min", "15:20 Free time 5 min", "15:25 Tahfiz 1 h", "16:25 Free time 1 h 5 min",
    "17:30 Maghrib 30 min", "18:00 Free time 40 min", "18:40 Isya 30 min", "19:10 Free time 50 min",
    "20:00 Homework 1 h 10 min", "21:10 Sleep 2 h 50 min",
  ]
  expect tab.texts(css(".totals li")) == [
    "Prayer 2 h 30 min",
    "Lessons 1 h 50 min",
    "Recitation 1 h",
    "Study 1 h 10 min",
    "Meals 0 min",
    "Rest 30 min",
    "Chores and sport 20 min",
    "Free time 10 h 25 min",
    "Sleep 6 h 15 min",
    "In all 24 h",
  ]
  expect tab.texts(css(".findings li")) == ["Sleep that night: 6 h 45 min, with rest"]
}

test "on Friday, Jumu’ah shortens the lesson, and the lack of a nap makes the night short" {
  tab = open_school()
  enter(tab, "Date", "2027-06-11")
  expect tab.texts(css(".agenda li"))[4..6]
    == ["09:30 Fiqh −20 1 h 30 min", "11:00 Jumu’ah 1 h 20 min"]
  expect tab.texts(css(".findings li")) == ["Sleep that night: 6 h 15 min (30 min short)"]
}

test "the dial draws the chosen day's blocks and adhans" {
  tab = open_school()
  tab.click("Day after")
  expect tab.texts(css(".adhan .name")) == ["Subuh", "Dzuhur", "Ashar", "Maghrib", "Isya"]
  expect tab.texts(css(".adhan text:last-child")) == ["03:59", "11:30", "15:01", "17:40", "18:50"]
  expect tab.count(css(".adhan path[d='{spoke(901, 110.0, 221.0)}']")) == 1
  tahfiz = css(".sector[data-tone=recitation] path")
  expect tab.attribute(tahfiz, "d") == sector(Span { start: 925, end: 985 }, 110.0, 206.0)
  tab.hover(css(".agenda li[data-tone=recitation]"))
  expect tab.texts(css(".face text:not(.hour)")) == ["Tahfiz", "15:25–16:25", "1 h"]
}

test "the date can't leave the table" {
  tab = open_school()
  expect tab.is_disabled("Day before")
  enter(tab, "Date", "2027-06-16")
  expect tab.is_disabled("Day after")
  enter(tab, "Date", "2027-06-17")
  expect tab.texts(css(".day h2")) == ["Wednesday 16 June 2027"]
}
