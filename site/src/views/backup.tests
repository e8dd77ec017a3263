import json
import test_tabs { BrowserTab, css, open_tab, role }
import ../helpers { open_school, small_school }

with test_tabs

fn open_backup(tab: BrowserTab, contents: [u8]) {
  tab.add_file("school-day.json", "application/json", contents)
  tab.click("Backup")
  tab.type(css("dialog input[type=file]"), "school-day.json")
}

test "a backup carries the school to another browser" {
  tab = open_school()
  tab.click("Backup")
  tab.click("Download a backup")
  other = open_tab("/", browser: "office")
  open_backup(other, tab.downloads()[0].body)
  expect other.is_visible("Darul Hikmah")
    and other.texts(css(".agenda li")).has("15:25–16:25 Tahfiz")
}

test "a file that isn't a backup changes nothing" {
  tab = open_school()
  open_backup(tab, `{"name": "Darul Ulum"}`)
  expect tab.has_text(role(:alert), "That isn't a backup") and tab.is_disabled("Undo")
}

// The proofs take it that a School is as its types say, so a file mustn't bring in one that isn't.
test "a backup that's been edited to hold an impossible school changes nothing" {
  (right, wrong) = each(
    (`"subuh":240`, `"subuh":700`),
    (`"isya":1130`, `"isya":1400`),
    (`"before":30`, `"before":61`),
    (`"minutes":110`, `"minutes":0`),
    (`"leeway":5`, `"leeway":-1`),
  )
  backup = json.encode(small_school())
  expect backup.contains(right)
  tab = open_school()
  open_backup(tab, backup.replace(right, wrong))
  expect tab.has_text(role(:alert), "That isn't a backup") and tab.is_disabled("Undo")
}

test "activities that share an id in a backup are still edited one at a time" {
  var school = small_school()
  school.activities[2].id = school.activities[1].id
  tab = open_tab("/")
  open_backup(tab, json.encode(school))
  tab.click("Edit Nap")
  tab.click("Remove")
  expect tab.texts(css(".summary .title")) == ["Wake", "Fiqh", "Tahfiz", "Homework"]
}

test "starting over can be undone" {
  tab = open_school()
  tab.click("Backup")
  tab.click("Start over from the example")
  expect tab.is_visible("Paste your own")
  tab.click("Undo")
  expect tab.is_visible("Darul Hikmah")
}
