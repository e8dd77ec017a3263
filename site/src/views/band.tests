import test_tabs { BrowserTab, css, open_tab, wait }
import time { Date }
import ../helpers {
  june, open_school, own_activity, school_with_snack, small_school, with_exams, with_holiday,
  with_special,
}
import ../rules/ramadan { Ramadan }
import ../rules/routine { Activity }
import ../rules/school { School }

with test_tabs

fn shown_date(tab: BrowserTab) -> Text { tab.texts(css(".day h2")).join("") }

fn marks(tab: BrowserTab, strip: Str) -> List<Text> {
  List.filled_by(tab.count(css("{strip} .mark")), at => {
    style = tab.attribute(css("{strip} .mark:nth-child({at + 1})"), "style") else ""
    style.replace(" ", "").replace(";", "")
  })
}

test "the band has each date's activities, and the prayer times as they were entered" {
  tab = open_school()
  expect tab.attribute(css(".area[data-tone=recitation]"), "d")
    == "M0 925h4v60h-4zM4 924h1v60h-1zM5 925h1v60h-1zM6 930h4v60h-4z"
  expect tab.attribute(css(".area[data-tone=rest]"), "d") == "M0 780h4v30h-4zM5 780h5v30h-5z"
  line = tab.attribute(css(".adhan-line[data-prayer=subuh]"), "d") else ""
  expect line.starts_with("M0 240L0.5 240L1.5 239L2.5 238") and line.ends_with("L9.5 231h.5")
}

test "sheets, short nights and crowded days are marked at their dates" {
  var school = small_school()
  school.activities[1].shorten_to = none
  tab = open_school(school)
  expect marks(tab, ".sheets") == ["left:0%width:60%", "left:60%width:40%"]
  expect marks(tab, ".short") == ["left:40%width:60%"]
  expect marks(tab, ".crowded") == ["left:40%width:10%"]
}

test "dates with a moved activity are marked as clashes too" {
  var school = school_with_snack()
  school.activities[1].shorten_to = none
  school.activities[3].shorten_to = 20
  expect marks(open_school(school), ".crowded") == ["left:40%width:10%", "left:60%width:40%"]
}

test "dragging along the band chooses the day, until the pointer is let go" {
  tab = open_school()
  width = tab.bounding_box("Day of the year").width
  tab.point_at("Day of the year", width * 0.25, 100.0)
  tab.pointer_down()
  expect shown_date(tab) == "Wednesday 9 June 2027"
  tab.point_at("Day of the year", width + 30.0, 100.0)
  expect shown_date(tab) == "Wednesday 16 June 2027"
  tab.pointer_up()
  tab.point_at("Day of the year", 5.0, 100.0)
  expect shown_date(tab) == "Wednesday 16 June 2027"
}

test "the keys move by a day or a week" {
  tab = open_school()
  tab.press_in("Day of the year", "up")
  tab.press("left")
  expect shown_date(tab) == "Sunday 13 June 2027"
  tab.press("up")
  expect shown_date(tab) == "Wednesday 16 June 2027"
}

test "Play goes round the year a week at a time, until it's paused" {
  tab = open_tab("/")
  tab.press_in("Day of the year", "end")
  tab.click("Play")
  wait(500ms)
  tab.click("Pause")
  wait(1s)
  expect shown_date(tab) == "Friday 8 January 2027"
}

test "the months, Ramadan and the chosen day are marked at their dates" {
  var school = small_school()

  // These ten days run from 28 February, and Ramadan ends on 8 March.
  school.table.first = Date { year: 2027, month: 2, day: 28 }
  school.corrected_ramadans = [Ramadan { year: 1448, days: 29 }]
  tab = open_school(school)
  expect tab.texts(css(".months span")) == ["Feb", "Mar"]
  expect marks(tab, ".months") == ["left:0%width:10%", "left:10%width:90%"]
  expect marks(tab, ".fasts") == ["left:0%width:90%"]
  expect (tab.attribute(css(".cursor"), "style") else "").contains("15%")
}

test "the routine's list holds still during a drag, and catches up if that's interrupted" {
  tab = open_school()
  width = tab.bounding_box("Day of the year").width
  tab.finger_down("Day of the year", width * 0.05, 100.0)
  tab.finger_move("Day of the year", width * 0.45, 100.0)
  expect shown_date(tab) == "Friday 11 June 2027"
  expect tab.texts(css(".segmented [aria-pressed=true]")) == ["Ordinary"]
  tab.cancel_touch()
  expect tab.texts(css(".segmented [aria-pressed=true]")) == ["Friday"]
}

test "a sheet's mark leaves out the dates that it skips" {
  tab = open_school(with_holiday(9, 10))
  expect marks(tab, ".sheets") == ["left:0%width:20%", "left:40%width:20%", "left:60%width:40%"]
  expect tab.texts(css(".sheets span")) == ["1", "1", "2"]
  expect tab.count(css(".sheets .current")) == 2
}

test "entries are marked at those of their dates that are in the table" {
  tab = open_school(with_holiday(1, 6, with_holiday(15, 20, with_exams())))
  expect marks(tab, ".calendar") == ["left:20%width:30%", "left:80%width:20%"]
  expect tab.texts(css(".calendar [data-kind=special]")) == ["Exams"]
  expect tab.texts(css(".calendar [data-kind=holiday]")) == ["Home visit"]
}

test "a special day's activity has its own color, though it has a regular one's place and time" {
  assembly = Activity { ..own_activity("Assembly", 780, 30), kind: :study }
  nap = Activity { ..small_school().activities[2], days: [:ordinary, :friday] }
  usual = School { ..small_school(), activities: [nap] }
  tab = open_school(with_special(usual, "Open day", june(9), june(9), dropped: [3], own: [
    assembly,
  ]))
  expect tab.attribute(css(".area[data-tone=rest]"), "d") == "M0 780h2v30h-2zM3 780h7v30h-7z"
  expect tab.attribute(css(".area[data-tone=study]"), "d") == "M2 780h1v30h-1z"
}
