import test_tabs { css }
import ../helpers { open_school, with_holiday }

with test_tabs

test "every short date is listed with its night, and leads to its day" {
  tab = open_school()
  expect tab.texts(css(".count")) == ["6"]
  tab.click("Sleep and clashes")
  expect tab.texts(css(".verdict"))
    == ["Short of 6 h 45 min on 6 dates. The least is 6 h 15 min, on Fri 11 Jun 2027."]
  expect tab.texts(css(".short-dates tbody tr")) == [
    "Fri 11 Jun 2027 30 min 6 h 15 min 21:10–03:25 0 min",
    "Sat 12 Jun 2027 5 min 6 h 40 min 21:10–03:20 30 min",
    "Sun 13 Jun 2027 5 min 6 h 40 min 21:10–03:20 30 min",
    "Mon 14 Jun 2027 5 min 6 h 40 min 21:10–03:20 30 min",
    "Tue 15 Jun 2027 5 min 6 h 40 min 21:10–03:20 30 min",
    "Wed 16 Jun 2027 5 min 6 h 40 min 21:10–03:20 30 min",
  ]
  tab.click("Sat 12 Jun 2027")
  expect tab.texts(css(".day h2")) == ["Saturday 12 June 2027"]
}

test "the chart hangs each short date below the line" {
  tab = open_school()
  tab.click("Sleep and clashes")
  expect tab.attribute(css(".enough"), "d") == "M0 0h1v0h-1zM1 0h1v0h-1zM2 0h1v0h-1zM3 0h1v-1h-1z"
  expect (tab.attribute(css(".lacking"), "d") else "").starts_with("M4 0h1v30h-1zM5 0h1v5h-1z")
  expect tab.texts(css(".scale > *")) == ["7 h", "6 h 45 min", "6 h 15 min"]
}

test "the list follows the goal, and whether rest counts" {
  tab = open_school()
  tab.click("Sleep and clashes")
  tab.type("Sleep needed", "6 h 15 min")
  expect tab.texts(css(".verdict")) == ["Every date has at least 6 h 15 min of sleep."]
  expect tab.count(css(".count")) == 0
  tab.click("Rest in the day counts too")
  expect tab.texts(css(".short-dates .link")).map(it => it.first_bytes(3))
    == ["Sat", "Sun", "Mon", "Tue", "Wed"]
}

test "a holiday's nights aren't listed or charted, and the one before it runs until Subuh" {
  tab = open_school(with_holiday(13, 16))
  expect tab.texts(css(".count")) == ["1"]
  tab.click("Sleep and clashes")
  expect tab.texts(css(".short-dates tbody tr"))
    == ["Fri 11 Jun 2027 30 min 6 h 15 min 21:10–03:25 0 min"]
  expect tab.attribute(css(".enough"), "d")
    == "M0 0h1v0h-1zM1 0h1v0h-1zM2 0h1v0h-1zM3 0h1v-1h-1zM5 0h1v-19h-1z"
  expect tab.attribute(css(".lacking"), "d") == "M4 0h1v30h-1z"
  tab.type("Sleep needed", "10 h")
  expect tab.texts(css(".short-dates .link")).map(it => it.words().list()[1].to_int())
    == [7, 8, 9, 10, 11, 12]
  expect tab.texts(css(".short-dates tbody tr"))[5]
    == "Sat 12 Jun 2027 2 h 56 min 7 h 4 min 21:10–03:44 30 min"
}
