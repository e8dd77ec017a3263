import test_tabs { BrowserTab, css }
import ../helpers { open_school, school_with_snack, small_school }
import ../rules/example { example_school }

with test_tabs

test "a clash is listed, and leads to its day and its activity" {
  var school = small_school()
  school.activities[1].shorten_to = none
  school.activities[2].tie = :clock(690)
  tab = open_school(school)
  tab.click("Sleep and clashes")
  expect tab.texts(css(".clashes tbody tr"))
    == ["Nap 7 June – 16 June 2027 9", "Fiqh 11 June 2027 1"]
  tab.click("Fiqh")
  expect tab.texts(css(".day h2")) == ["Friday 11 June 2027"] and tab.is_focused("Edit Fiqh")
  tab.click("May shorten")
  tab.click("Sleep and clashes")
  expect tab.texts(css(".clashes .link")) == ["Nap"]
}

test "a routine with no clashes says so" {
  tab = open_school()
  tab.click("Sleep and clashes")
  expect tab.is_visible("Every activity fits on every date.")
}

fn rows_under(tab: BrowserTab, title: Str) -> List<Text> {
  tab.texts(css("table[aria-label='{title}'] tbody tr"))
}

test "a moved activity is listed and counted, and leads to its day and its activity" {
  tab = open_school(school_with_snack())
  expect tab.texts(css(".count")) == ["10"]
  tab.click("Sleep and clashes")
  expect rows_under(tab, "Moved") == ["Tahfiz 7 June – 16 June 2027 10"]
  expect tab.count(css(".clashes tbody tr")) == 1
  expect not tab.is_visible("Every activity fits on every date.")
  tab.click("Tahfiz")
  expect tab.texts(css(".day h2")) == ["Monday 7 June 2027"] and tab.is_focused("Edit Tahfiz")
}

test "moved activities are listed apart from those with no room" {
  var school = school_with_snack()
  school.activities[1].shorten_to = none
  school.activities[3].shorten_to = 20
  tab = open_school(school)
  tab.click("Sleep and clashes")
  expect rows_under(tab, "No room for") == ["Fiqh 11 June 2027 1"]
  expect rows_under(tab, "Moved") == ["Tahfiz 13 June – 16 June 2027 4"]
  tab.click("Tahfiz")
  expect tab.texts(css(".day h2")) == ["Sunday 13 June 2027"]
}

test "an activity with no room isn't listed as moved" {
  var school = school_with_snack()
  school.activities[5].minutes = 90
  tab = open_school(school)
  tab.click("Sleep and clashes")
  expect rows_under(tab, "No room for") == ["Tahfiz 7 June – 16 June 2027 10"]
  expect not tab.is_visible("Moved") and not tab.is_visible("Every activity fits on every date.")
}

test "the example fits, until Evening study may not shorten" {
  tab = open_school(example_school(2027))
  tab.click("Edit Evening study")
  tab.click("Sleep and clashes")
  expect tab.is_visible("Every activity fits on every date.")
  tab.click("Day and year")
  tab.click("May shorten")
  tab.click("Sleep and clashes")
  expect not tab.is_visible("Every activity fits on every date.")
  expect rows_under(tab, "Moved") == [
    "Evening study 1 January – 8 March 2027 67",
    "Evening study 21 December – 31 December 2027 11",
  ]
}
