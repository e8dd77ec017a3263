import json
import test_tabs { BrowserTab, css, open_tab, role }
import ../helpers { enter, june, open_school, own_activity, small_school, with_special }
import ../rules/example { example_school }
import ../rules/school { School }
import ../rules/year { plan_year }

with test_tabs

fn listed(tab: BrowserTab) -> List<Text> { tab.texts(css(".summary .title")) }

fn times_of(tab: BrowserTab, name: Str) -> List<Text> {
  tab.texts(css(".agenda li", showing: name))
}

fn move_once(tab: BrowserTab, name: Str, direction: Str) {
  tab.press_in("Move {name}", "space")
  tab.press(direction)
  tab.press("space")
}

test "each activity says what it's tied to, and how long it is" {
  expect open_school().texts(css(".summary")) == [
    "Wake Before Subuh · 20 min",
    "Fiqh At 09:30 · 1 h 50 min, at least 1 h",
    "Nap At 13:00 · 30 min",
    "Tahfiz After Ashar · 1 h",
    "Homework At 20:00 · 1 h 10 min",
  ]
}

test "tying an activity to another prayer moves it, and is saved" {
  tab = open_school()
  tab.click("Edit Tahfiz")
  tab.type("Tied to", "Before Maghrib")
  enter(tab, "Minutes between", "10")
  tab.reload()
  expect times_of(tab, "Tahfiz") == ["16:20–17:20 Tahfiz"]
}

test "tying an activity to the clock leaves it where it was, until its time is changed" {
  tab = open_school()
  tab.click(css(".agenda button", showing: "Tahfiz"))
  tab.type("Tied to", "The clock")
  expect times_of(tab, "Tahfiz") == ["15:25–16:25 Tahfiz"]
  enter(tab, "Starts at", "16:05")
  expect times_of(tab, "Tahfiz") == ["16:05–17:05 Tahfiz"]
}

test "an activity with no room says so, until it may shorten enough" {
  tab = open_school()
  tab.click("Edit Tahfiz")
  tab.type("Tied to", "After Maghrib")
  expect tab.texts(css(".summary .badge")) == ["No room on 10 dates"]
  expect tab.has_text(css(".findings"), "No room for Tahfiz") and times_of(tab, "Tahfiz").is_empty()
  tab.click("May shorten")
  expect times_of(tab, "Tahfiz") == ["18:00–18:40 Tahfiz −20 min"]
  enter(tab, "Fewest minutes", "41")
  expect times_of(tab, "Tahfiz").is_empty()
}

test "a length that's blank, too short or too long changes nothing" {
  tab = open_school()
  tab.click("Edit Nap")
  enter(tab, "Minutes long", each("", "0", "481", "-5"))
  expect times_of(tab, "Nap") == ["13:00–13:30 Nap"] and tab.is_disabled("Undo")
}

test "a Friday variation changes Fridays alone" {
  tab = open_school()
  tab.click("Friday")
  expect listed(tab) == ["Wake", "Fiqh", "Tahfiz", "Homework"]
  tab.click("Edit Homework")
  tab.click("Vary on Fridays")
  enter(tab, "Minutes long", "30")
  expect times_of(tab, "Homework") == ["20:00–20:30 Homework"]
  tab.click(role(:button, "Ordinary"))
  expect times_of(tab, "Homework") == ["20:00–21:10 Homework"]
}

test "an activity that's taken off this kind of day stays listed while it's open" {
  tab = open_school()
  tab.click("Edit Wake")
  tab.click(css("fieldset label", text: "Ordinary"))
  expect times_of(tab, "Wake").is_empty() and listed(tab).has("Wake")
  tab.click("Edit Wake")
  expect not listed(tab).has("Wake")
}

test "Ramadan's routine can be written though the table has no Ramadan" {
  tab = open_school()
  tab.click("Ramadan")
  expect tab.is_visible("The prayer table has no Ramadan days, so they can't be drawn.")
  expect tab.is_visible("There's nothing on Ramadan days yet but the prayers.")
  tab.click("Add activity")
  expect tab.is_focused("Name")
  enter(tab, "Name", " Sahur ")
  expect listed(tab) == ["Sahur"] and times_of(tab, "Sahur").is_empty()
}

test "moving an activity up puts it first among those with the same tie" {
  var school = small_school()
  school.activities[4].tie = :after(:ashar, 0)
  school.activities[4].minutes = 30
  tab = open_school(school)
  move_once(tab, "Homework", "up")
  expect times_of(tab, "Homework") == ["15:25–15:55 Homework"]
  expect times_of(tab, "Tahfiz") == ["15:55–16:55 Tahfiz"]
}

fn stored_school(tab: BrowserTab) -> School {
  json.try_decode<School>(tab.stored(:local, "school") else "") else panic("nothing is saved")
}

fn lists_of(school: School) -> List<List<Text>> {
  DayKind.all.map(kind => school.activities.filter(it => it.days.has(kind)).map(it => it.name))
}

// Each date's bells, from 1 January.
fn bells_of(school: School) -> List<List<Text>> {
  plan_year(school).days.map(
    today => today.day.sessions.map(it => "{it.span.label()} {today.activities[it.activity].name}")
  )
}

// What the toasts say, without their Dismiss buttons.
fn notices(tab: BrowserTab) -> List<Text> {
  tab.screen().lines().filter_map(it => it.strip_suffix(" [Dismiss: ×]")).map(it => "{it}")
}

test "moving lunch past Friday's own nap changes only Fridays, and moving it back restores them" {
  set_time_limit(2m)
  tab = open_school(example_school(2027))
  tab.click("Friday")
  tab.click("Edit Qailulah nap")
  tab.click("Vary on Fridays")
  varied = stored_school(tab)
  move_once(tab, "Lunch", "down")
  (before, after) = (bells_of(varied), bells_of(stored_school(tab)))
  expect after[7].has("12:40–13:25 Qailulah nap") and after[7].has("13:25–13:55 Lunch")
  expect after[8].has("12:15–12:45 Lunch")
  for row, occasion in varied.occasions() {
    expect (before[row] != after[row]) == (occasion.kind() == :friday)
  }

  move_once(tab, "Lunch", "up")
  expect lists_of(stored_school(tab)) == lists_of(varied) and bells_of(stored_school(tab)) == before
  expect notices(tab).is_empty()
}

test "a move in Ramadan's list leaves the other months alone, and says that Fridays share it" {
  set_time_limit(2m)
  school = example_school(2027)
  tab = open_school(school)
  tab.click(role(:button, "Ramadan"))
  move_once(tab, "Evening study", "up")
  expect listed(tab).last_items(3) == ["Evening study", "Iftar dinner", "Ready for bed"]
  expect lists_of(stored_school(tab))[..2] == lists_of(school)[..2]
  expect bells_of(stored_school(tab)) == bells_of(school)
  expect notices(tab) == ["The order changed on Ramadan Fridays too."]
}

test "a move that Fridays share says so, and one Undo takes it all back" {
  set_time_limit(2m)
  school = example_school(2027)
  tab = open_school(school)
  tab.click(role(:button, "Ordinary"))
  move_once(tab, "Lunch", "down")
  bells = bells_of(stored_school(tab))
  expect bells[8].has("13:00–13:30 Lunch") and bells[7].has("13:25–13:55 Lunch")
  expect notices(tab) == ["The order changed on Fridays too."]
  tab.click("Undo")
  expect stored_school(tab) == school and tab.is_disabled("Undo")
}

test "an entry's own list has every kind of day in view, so a move there needs no notice" {
  own = [own_activity("Talk", 480, 30), own_activity("Quiz", 480, 30)]
  tab = open_school(with_special(small_school(), "Guests", june(7), june(11), own: own))
  move_once(tab, "Quiz", "up")
  expect listed(tab)[..2] == ["Quiz", "Talk"] and times_of(tab, "Quiz") == ["08:00–08:30 Quiz"]
  expect notices(tab).is_empty()
}

test "a removal can be undone and redone" {
  tab = open_school()
  tab.click("Edit Fiqh")
  tab.click("Remove")
  expect times_of(tab, "Fiqh").is_empty()
  tab.press("ctrl+z")
  expect times_of(tab, "Fiqh") == ["09:30–11:20 Fiqh"] and tab.is_disabled("Undo")
  tab.click("Redo")
  expect listed(tab) == ["Wake", "Nap", "Tahfiz", "Homework"]
}

test "two tabs keep each other's changes, and neither can undo the other's" {
  (first, second) = (open_school(), open_tab("/"))
  first.click("Edit Nap")
  enter(first, "Minutes long", "45")
  second.click("Edit Wake")
  second.click("Remove")
  expect first.is_disabled("Undo") and listed(first) == ["Fiqh", "Nap", "Tahfiz", "Homework"]
  expect times_of(second, "Nap") == ["13:00–13:45 Nap"]
}

test "a nap that's made a meal no longer counts as sleep" {
  tab = open_school()
  tab.click("Edit Nap")
  tab.type("Kind", "Meals")
  expect tab.texts(css(".totals li"))[4..6] == ["Meals 30 min", "Rest 0 min"]
  expect tab.texts(css(".findings li")) == ["Sleep that night: 6 h 15 min (30 min short)"]
}

test "a pause after a prayer delays its activity" {
  tab = open_school()
  tab.click("Edit Tahfiz")
  enter(tab, "Minutes between", "20")
  expect times_of(tab, "Tahfiz") == ["15:45–16:45 Tahfiz"]
  expect tab.texts(css(".summary")).has("Tahfiz 20 min after Ashar · 1 h")
}

test "Ctrl+Z undoes, and with Shift it redoes" {
  tab = open_school()
  tab.click("Edit Nap")
  tab.click("Remove")
  tab.press_in("Edit Fiqh", "ctrl+z")
  expect listed(tab).has("Nap")
  tab.press_in("Edit Fiqh", "ctrl+shift+z")
  expect not listed(tab).has("Nap")
}
