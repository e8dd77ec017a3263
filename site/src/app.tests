import test_tabs { css, open_tab }
import ./viewing { Screen }
import ./helpers {
  june, open_school, school_with_snack, small_school, with_exams, with_holiday, with_special,
}

with test_tabs

test "no screen spills over the side of a phone" {
  tab = open_tab("/")
  tab.resize(390, 800)
  for screen in ["Prayer times", "Calendar", "Sleep and clashes", "Bell sheets", "Day and year"] {
    tab.click(screen)
    expect not tab.overflows_horizontally(css("html"))
  }
}

test "an entry's long name doesn't spill over the side of a phone" {
  name = "Haflah".repeat(20)
  tab = open_school(with_special(small_school(), name, june(8), june(9)))
  tab.resize(390, 800)
  tab.click("Calendar")
  tab.click(name)
  expect not tab.overflows_horizontally(css("html"))
  tab.click("See the day")
  expect not tab.overflows_horizontally(css("html"))
  tab.click("Bell sheets")
  tab.click("Show all")
  expect not tab.overflows_horizontally(css("html"))
}

test "nothing that's clicked or typed at random breaks the page" {
  set_time_limit(3m)
  open_school().run_random_steps(120)
}

test "random steps don't break a school with a calendar either" {
  set_time_limit(3m)
  tab = open_school(with_holiday(13, 17, with_exams()))
  tab.click("Calendar")
  tab.click("Exams")
  tab.run_random_steps(80)
}

test "if every date is a holiday, nothing is short or clashes, and every screen opens" {
  tab = open_school(with_holiday(7, 16, school_with_snack()))
  for screen in Screen.all {
    tab.click(screen.label)
    expect tab.count(css("main .card")) > 0 and tab.count(css(".count, .paper")) == 0
  }

  tab.click("Sleep and clashes")
  expect tab.is_visible("Every activity fits on every date.")
  expect tab.texts(css(".verdict")) == ["Every date has at least 6 h 45 min of sleep."]
}
