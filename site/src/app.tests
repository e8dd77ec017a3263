import test_tabs { BrowserTab, css, open_tab }
import ./rules/calendar { Details }
import ./viewing { Screen }
import ./helpers {
  add_entry, june, open_school, own_activity, school_with_snack, small_school, with_exams,
  with_holiday, with_special,
}

with test_tabs

test "no screen spills over the side of a phone" {
  tab = open_tab("/")
  tab.resize(390, 800)
  for screen in ["Prayer times", "Calendar", "Sleep and clashes", "Bell sheets", "Day and year"] {
    tab.click(screen)
    expect not tab.overflows_horizontally(css("html"))
  }
}

test "an entry's long name doesn't spill over the side of a phone" {
  name = "Haflah".repeat(20)
  tab = open_school(with_special(small_school(), name, june(8), june(9)))
  tab.resize(390, 800)
  tab.click("Calendar")
  tab.click(name)
  expect not tab.overflows_horizontally(css("html"))
  tab.click("See the day")
  expect not tab.overflows_horizontally(css("html"))
  tab.click("Bell sheets")
  tab.click("Show all")
  expect not tab.overflows_horizontally(css("html"))
}

test "nothing that's clicked or typed at random breaks the page" {
  set_time_limit(3m)
  open_school().run_random_steps(120)
}

test "random steps don't break a school with a calendar either" {
  set_time_limit(3m)
  tab = open_school(with_holiday(13, 17, with_exams()))
  tab.click("Calendar")
  tab.click("Exams")
  tab.run_random_steps(80)
}

test "if every date is a holiday, nothing is short or clashes, and every screen opens" {
  tab = open_school(with_holiday(7, 16, school_with_snack()))
  for screen in Screen.all {
    tab.click(screen.label)
    expect tab.count(css("main .card")) > 0 and tab.count(css(".count, .paper")) == 0
  }

  tab.click("Sleep and clashes")
  expect tab.is_visible("Every activity fits on every date.")
  expect tab.texts(css(".verdict")) == ["Every date has at least 6 h 45 min of sleep."]
}

const arabic = "عيد"

// How often the name is in these texts, other than between Unicode's marks that isolate it.
fn bare_names(texts: [Text]) -> Int {
  texts.join("\n").replace("\u{2068}{arabic}\u{2069}", "").split_text(arabic).list().size - 1
}

// A <bdi> keeps a name's direction to itself, and so does a label of its own on the dial.
fn expect_names_apart(tab: BrowserTab) {
  apart = bare_names(tab.texts(css("bdi, svg text")))
  expect apart > 0 and bare_names(tab.texts(css("body"))) == apart
}

test "no name on any screen can disturb the words and numbers beside it" {
  set_time_limit(2m)
  own = [own_activity(arabic, 570, 60)]
  var school = with_special(school_with_snack(), arabic, june(7), june(8), own: own)
  school = with_special(school, arabic, june(10), june(10), own: own)
  school.calendar.put(9, Details { name: arabic, kind: :holiday, first: june(16), last: june(16) })
  school.name = arabic
  for edit activity in school.activities { activity.name = arabic }
  tab = open_school(school)
  expect tab.has_text(css(".findings"), "No room for") and tab.has_text(css(".agenda"), "Moved")
  expect bare_names([tab.attribute(css("[data-kind=holiday]"), "title") else arabic]) == 0
  for screen in Screen.all {
    tab.click(screen.label)
    expect_names_apart(tab)
  }

  tab.click("Show all")
  expect tab.count(css(".exception")) > 0 and tab.count(css(".omitted")) > 0
  expect_names_apart(tab)

  tab.click("Calendar")
  tab.click(css(".entries tbody tr:first-child .link"))
  add_entry(tab, "Trip", "Holiday", 8, 9)
  expect tab.has_text(css("dialog"), "That shares a date with")
  expect_names_apart(tab)

  tab.click("Cancel")
  tab.click("Day and year")
  tab.press_in("Day of the year", "end")
  tab.click("Bell sheets")
  expect tab.has_text(css(".papers"), "which is in the holiday")
  expect_names_apart(tab)
}
