import test_tabs { css }
import ../helpers { open_school, small_school }

with test_tabs

test "a clash is listed, and leads to its day and its activity" {
  var school = small_school()
  school.activities[1].shorten_to = none
  school.activities[2].tie = :clock(690)
  tab = open_school(school)
  tab.click("Sleep and clashes")
  expect tab.texts(css(".clashes tbody tr"))
    == ["Nap 7 June – 16 June 2027 9", "Fiqh 11 June 2027 1"]
  tab.click("Fiqh")
  expect tab.texts(css(".day h2")) == ["Friday 11 June 2027"] and tab.is_focused("Edit Fiqh")
  tab.click("May shorten")
  tab.click("Sleep and clashes")
  expect tab.texts(css(".clashes .link")) == ["Nap"]
}

test "a routine with no clashes says so" {
  tab = open_school()
  tab.click("Sleep and clashes")
  expect tab.is_visible("Every activity fits on every date.")
}
