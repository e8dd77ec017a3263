import test_tabs { BrowserTab, css, open_tab, role }
import ../helpers { open_school }

with test_tabs

fn open_backup(tab: BrowserTab, contents: [u8]) {
  tab.add_file("school-day.json", "application/json", contents)
  tab.click("Backup")
  tab.type(css("dialog input[type=file]"), "school-day.json")
}

test "a backup carries the school to another browser" {
  tab = open_school()
  tab.click("Backup")
  tab.click("Download a backup")
  other = open_tab("/", browser: "office")
  open_backup(other, tab.downloads()[0].body)
  expect other.is_visible("Darul Hikmah")
    and other.texts(css(".agenda li")).has("15:25–16:25 Tahfiz")
}

test "a file that isn't a backup changes nothing" {
  tab = open_school()
  open_backup(tab, `{"name": "Darul Ulum"}`)
  expect tab.has_text(role(:alert), "That isn't a backup") and tab.is_disabled("Undo")
}

test "starting over can be undone" {
  tab = open_school()
  tab.click("Backup")
  tab.click("Start over from the example")
  expect tab.is_visible("Paste your own")
  tab.click("Undo")
  expect tab.is_visible("Darul Hikmah")
}
