import test_tabs { BrowserTab, css, open_tab, role }
import ../helpers { open_school }

with test_tabs

const two_days = "Kamis, 01/07/2027 04:11 04:21 11:38 14:58 17:28 18:42\nJumat, 02/07/2027 04:11 04:21 11:38 14:58 17:38 18:43"

fn at_prayer_times(tab: BrowserTab) -> BrowserTab {
  tab.click("Prayer times")
  tab
}

test "a pasted table is read back, and then replaces the example" {
  tab = open_tab("/")
  tab.click("Paste your own")
  tab.paste("Prayer table", two_days)
  expect tab.texts(css(".alert.success")) == [
    "2 days, 1 July – 2 July 2027. The first has Subuh 04:21, Dzuhur 11:38, Ashar 14:58, Maghrib 17:28, Isya 18:42.",
  ]
  tab.click("Use this table")
  expect tab.value("Prayer table") == "" and not tab.is_visible("Paste your own")
  expect tab.texts(css("tbody tr")) == [
    "Thu 1 Jul 2027 04:21 11:38 14:58 17:28 18:42",
    "Fri 2 Jul 2027 04:21 11:38 14:58 17:38 18:43",
  ]
  expect tab.texts(css(".jumps li")) == ["Maghrib moves by 10 minutes on 2 July 2027."]
  tab.click("Day and year")
  expect tab.texts(css(".adhan text:last-child")) == ["04:21", "11:38", "14:58", "17:28", "18:42"]
  tab.click("Undo")
  expect tab.is_visible("Paste your own")
}

test "a table with a mistake can't be used, and stays in the box to be mended" {
  tab = at_prayer_times(open_school())
  tab.paste("Prayer table", two_days.replace("02/07", "03/07"))
  tab.click("Day and year")
  tab.click(role(:tab, "Prayer times"))
  expect tab.texts(role(:alert))
    == ["Line 2: 2 July 2027 should come next, but this is 3 July 2027."]
  expect tab.is_disabled("Use this table") and tab.is_disabled("Correct the current table")
}

test "a routine that had no dates is no longer held once a table is pasted" {
  tab = open_school()
  tab.click("Ramadan")
  at_prayer_times(tab).paste("Prayer table", two_days)
  tab.click("Use this table")
  tab.click("Day and year")
  expect tab.texts(css(".segmented [aria-pressed=true]")) == ["Ordinary"]
}

test "the current table can be put back in the box" {
  tab = at_prayer_times(open_school())
  tab.click("Correct the current table")
  expect tab.has_text(css(".alert.success"), "10 days, 7 June – 16 June 2027.")
}

test "a dropped file is read, unless it isn't text" {
  tab = at_prayer_times(open_school())
  tab.add_file("jadwal.xlsx", "application/zip", [0x50, 0x4b, 0xff, 0xfe])
  tab.add_file("jadwal.csv", "text/csv", two_days.bytes)
  tab.drop_files("Prayer table", ["jadwal.xlsx"])
  expect tab.has_text(css(".toast"), "That isn't a text file.")
  tab.drop_files("Prayer table", ["jadwal.csv"])
  expect tab.value("Prayer table") == two_days
}

test "two files that are dropped together are both read" {
  tab = at_prayer_times(open_school())
  tab.add_file("juni.csv", "text/csv", "30/06/2027,04:11,04:21,11:38,14:58,17:28,18:42".bytes)
  tab.add_file("juli.csv", "text/csv", two_days.bytes)
  tab.drop_files("Prayer table", ["juni.csv", "juli.csv"])
  expect tab.has_text(css(".alert.success"), "3 days, 30 June – 2 July 2027.")
}

test "a drop puts all of its files in the box, or else changes nothing and says so" {
  set_time_limit(2m)
  are_text = [each(true, false), each(true, false), each(true, false)]
  tab = at_prayer_times(open_school())
  tab.paste("Prayer table", "before")
  names: List<Text> = ["a", "b", "c"]
  for at, name in names {
    tab.add_file(name, "text/csv", if are_text[at] { name.bytes } else { [0xff] })
  }

  tab.drop_files("Prayer table", names)
  is_readable = not are_text.has(false)
  expect tab.value("Prayer table") == if is_readable { "a\nb\nc" } else { "before" }
  expect tab.count(css(".toast")) == if is_readable { 0 } else { 1 }
}

test "damaged storage gives the example, and says so" {
  tab = open_school()
  tab.store(:local, "school", `{"name": 3}`)
  tab.reload()
  expect tab.has_text(role(:alert), "couldn't be read") and tab.is_visible("Paste your own")
}

test "a move of four minutes is pointed out and one of three isn't, and only four are listed" {
  tab = at_prayer_times(open_school())
  rows = """
    01/11/2027 03:44 11:18 14:34 17:30 18:41
    02/11/2027 03:48 11:22 14:38 17:34 18:45
    03/11/2027 03:51 11:25 14:41 17:37 18:48
    """
  tab.paste("Prayer table", rows)
  tab.click("Use this table")
  expect tab.texts(css(".jumps li")) == [
    "Subuh moves by 4 minutes on 2 November 2027.",
    "Dzuhur moves by 4 minutes on 2 November 2027.",
    "Ashar moves by 4 minutes on 2 November 2027.",
    "Maghrib moves by 4 minutes on 2 November 2027.",
    "And 1 more.",
  ]
}
