import test_tabs { BrowserTab, css, open_tab, role }
import ../helpers { add_entry, enter, open_school, small_school, with_exams, with_holiday }
import ../rules/school { School }

with test_tabs

// Each date from 7 to 16 June that has this activity, with its times.
fn runs(tab: BrowserTab, name: Str) -> List<Text> {
  tab.click("Day and year")
  tab.press_in("Day of the year", "home")
  var found = List<Text>()
  for day in 7..=16 {
    for line in tab.texts(css(".agenda li")) {
      if line.contains(name) { found.push("{day} {line.cut(' ').0}") }
    }

    tab.press("right")
  }

  found
}

fn dates_with(tab: BrowserTab, name: Str) -> List<Text> {
  runs(tab, name).map(line => "{line.cut(' ').0}")
}

fn open_exams(tab: BrowserTab) {
  tab.click("Calendar")
  tab.click("Exams")
}

const outside_exams: List<Text> = ["7", "8", "12", "13", "14", "15", "16"]

test "exams drop a lesson, and add an activity on their ordinary days" {
  set_time_limit(2m)
  tab = open_school()
  tab.click("Calendar")
  add_entry(tab, "Exams", "Special days", 9, 11)
  tab.click("Drop Fiqh")
  tab.click("Add its own activity")
  expect tab.is_focused("Name") and tab.count(css(".fields fieldset :checked")) == 4
  enter(tab, "Name", "Exam")
  tab.type("Tied to", "The clock")
  enter(tab, "Starts at", "08:00")
  enter(tab, "Minutes long", "120")
  for kind in ["Friday", "Ramadan", "Ramadan Friday"] {
    tab.click(css(".fields label", text: kind))
  }

  expect tab.texts(css(".summary")) == ["Exam At 08:00 · 2 h · ordinary days"]
  expect runs(tab, "Exam") == ["9 08:00–10:00", "10 08:00–10:00"]
  expect dates_with(tab, "Fiqh") == outside_exams
  tab.click("Sleep and clashes")
  expect tab.is_visible("Every activity fits on every date.")
}

test "a lesson that's put back gives way to the exam, and only the exams' sheet says so" {
  set_time_limit(2m)
  tab = open_school(with_exams())
  open_exams(tab)
  tab.click("Drop Fiqh")
  expect runs(tab, "Fiqh")[2..5] == ["9 10:00–11:20", "10 10:00–11:20", "11 09:30–11:00"]
  open_exams(tab)
  tab.click("Edit Exam")
  enter(tab, "Starts at", "09:00")
  tab.click("Sleep and clashes")
  expect tab.texts(css(".clashes tbody tr")) == ["Fiqh 9 June – 10 June 2027 2"]
  tab.click("Bell sheets")
  tab.click("1 7 June – 12 June 2027")
  expect tab.count(css(".omitted")) == 0
  tab.click("2 9 June – 11 June 2027 Exams")
  expect tab.texts(css(".omitted")) == ["No room for: Fiqh"]
}

test "the day's list and the sleep figures go by the usual bells that exams keep" {
  set_time_limit(2m)
  tab = open_school(with_exams(School { ..small_school(), leeway: 10 }))
  expect runs(tab, "Wake")[1..5]
    == ["8 03:20–03:40", "9 03:20–03:40", "10 03:20–03:40", "11 03:26–03:46"]
  expect runs(tab, "Tahfiz")[2] == "9 15:30–16:30"
  tab.click("Sleep and clashes")
  short = tab.texts(css(".short-dates tbody tr"))
  expect short.size == 9
    and short[1..3] == [
      "Tue 8 Jun 2027 5 min 6 h 40 min 21:10–03:20 30 min",
      "Wed 9 Jun 2027 5 min 6 h 40 min 21:10–03:20 30 min",
    ]
}

test "what's dropped stays dropped when it's renamed, varied, moved, reloaded and backed up" {
  set_time_limit(2m)
  tab = open_school(with_exams())
  enter(tab, "Date", "2027-06-11")
  expect tab.texts(css(".summary .badge")) == ["Dropped"]
  tab.click("Edit Fiqh")
  enter(tab, "Name", "Ushul")
  tab.click("Vary on Fridays")
  tab.press_in("Move Ushul", "space")
  tab.press("down")
  tab.press("down")
  tab.press("space")
  expect tab.texts(css(".summary .title")) == ["Exam", "Wake", "Tahfiz", "Homework", "Ushul"]
  expect dates_with(tab, "Ushul") == outside_exams
  tab.reload()
  expect dates_with(tab, "Ushul") == outside_exams
  tab.click("Backup")
  tab.click("Download a backup")
  other = open_tab("/", browser: "office")
  other.add_file("school-day.json", "application/json", tab.downloads()[0].body)
  other.click("Backup")
  other.type(css("dialog input[type=file]"), "school-day.json")
  other.click("Open it")
  expect dates_with(other, "Ushul") == outside_exams and dates_with(other, "Exam") == ["9", "10"]
  expect dates_with(other, "Homework").size == 10
}

test "other edits carry through, and a new activity isn't dropped in a removed one's place" {
  set_time_limit(2m)
  tab = open_school(with_exams())
  tab.click("Edit Homework")
  enter(tab, "Minutes long", "40")
  expect runs(tab, "Homework")[2] == "9 20:00–20:40"
  open_exams(tab)
  tab.click("Drop Homework")
  expect dates_with(tab, "Homework") == outside_exams
  tab.click(css(".fields button", text: "Remove"))
  tab.click("Add activity")
  expect dates_with(tab, "New activity").has("9")
}

test "an entry's own activities can be varied, reordered and removed, beside their day" {
  set_time_limit(2m)
  tab = open_school(with_exams())
  enter(tab, "Date", "2027-06-09")
  tab.click("Add its own activity")
  tab.type("Tied to", "The clock")
  enter(tab, "Starts at", "08:30")
  expect tab.has_text(css(".findings"), "No room for New activity")
  tab.press_in("Move New activity", "space")
  tab.press("up")
  tab.press("space")
  expect tab.texts(css(".own .badge")) == ["No room on 2 dates"]
  tab.click("Vary on Fridays")
  enter(tab, "Minutes long", "30")
  expect runs(tab, "New activity") == ["9 08:30–08:45", "10 08:30–08:45", "11 08:30–09:00"]
  tab.click("Sleep and clashes")
  tab.click("Exam")
  expect tab.texts(css(".day h2")) == ["Wednesday 9 June 2027"] and tab.is_focused("Edit Exam")
  tab.click("Remove")
  expect tab.texts(css(".own .title")) == ["New activity", "New activity"]
}

test "special days that become a holiday, and then special again, have lost nothing" {
  tab = open_school(with_exams())
  open_exams(tab)
  for kind in ["Holiday", "Special days"] {
    tab.click("Edit entry")
    tab.type("Kind", kind)
    tab.click("Save")
    expect tab.is_visible("Edit Exam") == (kind == "Special days")
  }

  expect tab.is_checked("Drop Fiqh") and not tab.is_checked("Drop Nap")
}

test "the buttons for a kind of day pass over a holiday" {
  tab = open_school(with_holiday(7, 10))
  tab.click(role(:button, "Ordinary"))
  expect tab.texts(css(".day h2")) == ["Saturday 12 June 2027"]
}

test "starting over empties the calendar" {
  set_time_limit(2m)
  tab = open_school(with_exams())
  tab.click("Backup")
  tab.click("Start over from the example")
  expect tab.screen().contains("So will your calendar.")
  tab.click("Start over")
  tab.click("Calendar")
  expect tab.is_visible("There are no holidays or special days yet.")
}

// The headings in the routine's card, its rows' names, and the rows that are marked as dropped.
fn routine_card(tab: BrowserTab) -> (List<Text>, List<Text>, List<Text>) {
  rows = tab.texts(css(".routine .summary"))
  (
    tab.texts(css(".routine h3")),
    tab.texts(css(".routine .title")),
    rows.filter_map(it => if it.cut_text(" Dropped") is (name, some(_)) { "{name}" } else { none }),
  )
}

fn expect_exams_listed(tab: BrowserTab) {
  (headings, names, dropped) = routine_card(tab)
  expect headings == ["Added for Exams", "From the routine"] and dropped == ["Fiqh"]
  expect names == ["Exam", "Wake", "Fiqh", "Nap", "Tahfiz", "Homework"]
}

test "the list keeps what exams add and drop during a drag from them, until it's let go" {
  set_time_limit(2m)
  tab = open_school(with_exams())
  enter(tab, "Date", "2027-06-09")
  width = tab.bounding_box("Day of the year").width
  tab.point_at("Day of the year", width * 0.25, 100.0)
  tab.pointer_down()
  tab.point_at("Day of the year", width * 0.75, 100.0)
  expect tab.texts(css(".day h2")) == ["Monday 14 June 2027"]
  expect_exams_listed(tab)
  tab.pointer_up()
  expect routine_card(tab) == ([], ["Wake", "Fiqh", "Nap", "Tahfiz", "Homework"], [])
}

test "a kind of day that has no date is listed without the exams, until another date is shown" {
  set_time_limit(2m)
  tab = open_school(with_exams())
  enter(tab, "Date", "2027-06-09")
  tab.click("Ramadan")
  expect tab.texts(css(".day h2")) == ["Wednesday 9 June 2027"]
  expect tab.texts(css(".segmented [aria-pressed=true]")) == ["Ramadan"]
  expect routine_card(tab) == ([], [], [])
  tab.click("Day after")
  expect tab.texts(css(".segmented [aria-pressed=true]")) == ["Ordinary"]
  expect_exams_listed(tab)
}
