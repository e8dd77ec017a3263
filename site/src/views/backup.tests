import json
import test_tabs { BrowserTab, css, open_tab, role }
import ../helpers { open_school, small_school }
import ../rules/example { example_school }

with test_tabs

fn open_backup(tab: BrowserTab, contents: [u8]) {
  tab.add_file("school-day.json", "application/json", contents)
  tab.click("Backup")
  tab.type(css("dialog input[type=file]"), "school-day.json")
}

fn is_asking(tab: BrowserTab) -> Bool {
  tab.screen().contains("Your prayer table and your routine will be replaced")
}

test "a backup carries the school to another browser" {
  tab = open_school()
  tab.click("Backup")
  tab.click("Download a backup")
  other = open_tab("/", browser: "office")
  open_backup(other, tab.downloads()[0].body)
  other.click("Open it")
  expect other.is_visible("Darul Hikmah")
    and other.texts(css(".agenda li")).has("15:25–16:25 Tahfiz")
}

test "a file that isn't a backup changes nothing" {
  tab = open_school()
  open_backup(tab, each(`{"name": "Darul Ulum"}`, "hello").bytes)
  expect tab.has_text(role(:alert), "That isn't a backup") and tab.is_disabled("Undo")
  expect not is_asking(tab)
}

// The proofs take it that a School is as its types say, so a file mustn't bring in one that isn't.
test "a backup that's been edited to hold an impossible school changes nothing" {
  (right, wrong) = each(
    (`"subuh":240`, `"subuh":700`),
    (`"isya":1130`, `"isya":1400`),
    (`"before":30`, `"before":61`),
    (`"minutes":110`, `"minutes":0`),
    (`"leeway":5`, `"leeway":-1`),
  )
  backup = json.encode(small_school())
  expect backup.contains(right)
  tab = open_school()
  open_backup(tab, backup.replace(right, wrong))
  expect tab.has_text(role(:alert), "That isn't a backup") and tab.is_disabled("Undo")
}

test "activities that share an id in a backup are still edited one at a time" {
  var school = small_school()
  school.activities[2].id = school.activities[1].id
  tab = open_tab("/")
  open_backup(tab, json.encode(school))
  tab.click("Open it")
  tab.click("Edit Nap")
  tab.click("Remove")
  expect tab.texts(css(".summary .title")) == ["Wake", "Fiqh", "Tahfiz", "Homework"]
}

type Replacement = example | backup

// The Backup dialog has to be open. The file holds the example too.
fn choose(tab: BrowserTab, replacement: Replacement) {
  match replacement {
    :example => tab.click("Start over from the example")
    :backup => {
      tab.add_file("example.json", "application/json", json.encode(example_school(2027)).bytes)
      tab.type(css("dialog input[type=file]"), "example.json")
    }
  }
}

test "declining to replace the school changes nothing, and leaves nothing to undo" {
  set_time_limit(2m)
  tab = open_school()
  stored = tab.stored(:local, "school")
  tab.click("Backup")
  choose(tab, each(:example, :backup))
  expect is_asking(tab) and tab.stored(:local, "school") == stored
  if each(true, false) { tab.click("Cancel") } else { tab.press("escape") }
  expect not is_asking(tab)
  tab.click("Close")
  expect tab.is_visible("Darul Hikmah") and tab.is_disabled("Undo")
  tab.reload()
  expect tab.is_visible("Darul Hikmah") and tab.stored(:local, "school") == stored
}

test "choosing it again and agreeing replaces the school, which can be undone" {
  set_time_limit(2m)
  (replacement, accept) = each((Replacement.example, "Start over"), (Replacement.backup, "Open it"))
  tab = open_school()
  tab.click("Backup")
  choose(tab, replacement)
  tab.click("Cancel")
  choose(tab, replacement)
  tab.click(accept)
  expect tab.is_visible("Paste your own") and not tab.is_visible("Darul Hikmah")
  tab.click("Undo")
  expect tab.is_visible("Darul Hikmah") and tab.is_disabled("Undo")
}

test "a stray Enter doesn't agree" {
  tab = open_school()
  tab.click("Backup")
  choose(tab, each(:example, :backup))
  tab.press("enter")
  expect tab.stored(:local, "school") == json.encode(small_school())
}

test "declining keeps what another tab saved while the question was open" {
  tab = open_school()
  tab.click("Backup")
  choose(tab, each(:example, :backup))
  tab.store(:local, "school", json.encode(School { ..small_school(), name: "Darul Ulum" }))
  tab.click("Cancel")
  tab.reload()
  expect tab.is_visible("Darul Ulum")
}
