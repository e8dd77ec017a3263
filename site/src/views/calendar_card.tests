import test_tabs { BrowserTab, css, open_tab, role }
import ../helpers { add_entry, open_school, small_school, with_exams, with_holiday }
import ../rules/timetable { Timetable }

with test_tabs

fn at_calendar(tab: BrowserTab) -> BrowserTab {
  tab.click("Calendar")
  tab
}

fn entries(tab: BrowserTab) -> List<Text> { tab.texts(css(".entries tbody tr")) }

const exams = "Exams Special days 9 June – 11 June 2027"

test "entries are listed in date order, marked if they leave the table, and saved" {
  tab = at_calendar(open_school())
  expect tab.is_visible("There are no holidays or special days yet.")
  add_entry(tab, "Night prayer", "Special days", 17, 17)
  add_entry(tab, "Home visit", "Holiday", 13, 16)
  add_entry(tab, "Arrival", "Special days", 6, 7)
  tab.reload()
  expect entries(at_calendar(tab)) == [
    "Arrival Special days 6 June – 7 June 2027 Partly outside the table",
    "Home visit Holiday 13 June – 16 June 2027",
    "Night prayer Special days 17 June 2027 Outside the table",
  ]
  tab.click("Home visit")
  tab.click("See the day")
  expect tab.texts(css(".day h2, .findings .entry")) == ["Sunday 13 June 2027", "Home visit"]
}

test "a refusal gives its reason, and leaves nothing to undo" {
  tab = at_calendar(open_school(with_exams()))
  for (name, first, last, reason) in [
    ("Home visit", 11, 12, "That shares a date with Exams, 9 June – 11 June 2027."),
    ("Home visit", 16, 15, "The last date is before the first."),
    (" ", 12, 13, "Give the entry a name."),
  ] {
    add_entry(tab, name, "Holiday", first, last)
    expect tab.texts(css("dialog .alert")) == [reason]
    tab.click("Cancel")
    expect entries(tab) == [exams] and tab.is_disabled("Undo")
  }

  add_entry(tab, "Home visit", "Holiday", 12, 13)
  expect entries(tab) == [exams, "Home visit Holiday 12 June – 13 June 2027"]
}

test "an edit is one step, and can't move an entry onto another or blank its date" {
  tab = at_calendar(open_school(with_holiday(13, 16, with_exams())))
  tab.click("Home visit")
  tab.click("Edit entry")
  tab.type("First date", "")
  tab.click("Save")
  expect tab.texts(css("dialog .alert")) == ["Enter a first and a last date."]
  tab.type("First date", "2027-06-07")
  tab.click("Save")
  expect tab.has_text(css("dialog .alert"), "Exams")
  tab.type("Last date", "2027-06-08")
  tab.type("Name", "Open days")
  tab.type("Kind", "Special days")
  tab.click("Save")
  expect entries(tab) == ["Open days Special days 7 June – 8 June 2027", exams]
  tab.click("Undo")
  expect entries(tab) == [exams, "Home visit Holiday 13 June – 16 June 2027"]
  expect tab.is_disabled("Undo")
}

test "Undo brings back a removed entry, with what it adds and drops" {
  tab = at_calendar(open_school(with_exams()))
  tab.click("Exams")
  tab.click("Remove entry")
  expect entries(tab).is_empty()
  tab.click("Undo")
  tab.click("See the day")
  expect tab.texts(css(".agenda [data-tone=lesson]")) == ["08:00–10:00 Exam"]
}

test "an entry keeps its dates when another table is pasted" {
  table = Timetable { first: small_school().table.date(3), rows: small_school().table.rows[3..] }
  tab = open_school(with_exams())
  tab.click("Prayer times")
  tab.type("Prayer table", table.as_text())
  tab.click("Use this table")
  expect entries(at_calendar(tab)) == ["{exams} Partly outside the table"]
  tab.click("Bell sheets")
  expect tab.texts(css(".index li"))[0] == "1 10 June – 11 June 2027 Exams"
}

test "two tabs that are both adding an entry can't take the same date" {
  (first, second) = (at_calendar(open_school()), at_calendar(open_tab("/")))
  first.click("Add entry")
  first.type("Name", "Home visit")
  add_entry(second, "Sports day", "Special days", 7, 7)
  first.click("Save")
  expect first.has_text(css("dialog .alert"), "Sports day")
  first.type("First date", "2027-06-08")
  first.type("Last date", "2027-06-08")
  first.click("Save")
  expect entries(second)
    == ["Sports day Special days 7 June 2027", "Home visit Holiday 8 June 2027"]
}
