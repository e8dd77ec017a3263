import test_tabs { css, open_tab }
import ../helpers { enter, open_school }

with test_tabs

test "more time for a prayer is taken from the lesson before it, and not from the prayer" {
  tab = open_school()
  tab.click("Prayer times")
  expect tab.is_visible("Ramadan doesn't fall within this prayer table.")
  enter(tab, "Minutes before Dzuhur", "25")
  enter(tab, "Minutes after Dzuhur", "45")
  enter(tab, "Minutes after Subuh", "200")
  tab.click("Day and year")
  expect tab.texts(css(".agenda li"))[2..5]
    == ["03:50–04:20 Subuh", "09:30–11:05 Fiqh −15 min", "11:05–12:15 Dzuhur"]
}

test "correcting Ramadan moves the fast and its Tarawih" {
  tab = open_tab("/")
  tab.click("Prayer times")
  tab.type("First fast of 1448 H", "Saturday 6 February 2027")
  tab.type("Last fast of 1448 H", "6 March 2027 (29 days)")
  tab.click("Day and year")
  expect tab.has_text(css(".face"), "24 Ramadan")
  for _ in 0..4 { tab.click("Day after") }
  expect tab.has_text(css(".agenda"), "Tarawih")
  tab.click("Day after")
  expect tab.has_text(css(".agenda"), "Sahur") and not tab.has_text(css(".agenda"), "Tarawih")
  tab.click("Day after")
  expect not tab.has_text(css(".agenda"), "Sahur")
}

test "Jumu’ah's minutes change Friday's noon, and no other prayer" {
  tab = open_school()
  tab.click("Prayer times")
  enter(tab, "Minutes before Jumu’ah", "40")
  enter(tab, "Minutes after Jumu’ah", "65")
  tab.click("Day and year")
  prayers = css(".agenda li[data-tone=prayer]")
  expect tab.texts(prayers)[1] == "11:20–11:50 Dzuhur"
  for _ in 0..4 { tab.click("Day after") }
  expect tab.texts(prayers) == [
    "03:46–04:16 Subuh",
    "10:50–12:35 Jumu’ah",
    "14:54–15:24 Ashar",
    "17:30–18:00 Maghrib",
    "18:40–19:10 Isya",
  ]
}
