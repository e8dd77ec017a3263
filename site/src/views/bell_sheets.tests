import test_tabs { BrowserTab, css, open_tab }
import time { Date }
import ../helpers {
  enter, june, open_school, own_activity, small_school, with_exams, with_holiday, with_special,
}
import ../rules/calendar { Details }
import ../rules/dates { days_after }
import ../rules/example { example_school }
import ../rules/school { School }

with test_tabs

fn at_sheets(tab: BrowserTab) -> BrowserTab {
  tab.click("Bell sheets")
  tab
}

fn column(tab: BrowserTab, number: Int) -> List<Text> {
  tab.texts(css(".bells:nth-child({number}) tbody tr"))
}

fn marked(tab: BrowserTab) -> List<Text> {
  tab.texts(css(".bells tbody tr")).filter(line => line.contains("●"))
}

fn notes_on_marks(tab: BrowserTab) -> List<Text> {
  tab.texts(css(".paper footer p")).filter(line => line.contains("●"))
}

test "a sheet has its bells, a column for Friday, and the range of each adhan" {
  tab = at_sheets(open_school())
  expect tab.texts(css(".paper header > *"))
    == ["Darul Hikmah", "7 June – 12 June 2027", "Bell sheet 1 of 2"]
  expect tab.texts(css(".bells h3")) == ["Saturday to Thursday", "Friday"]
  expect column(tab, 1) == [
    "03:25–03:45 Wake",
    "03:55 to 04:00 Subuh",
    "09:30–11:20 Fiqh",
    "11:30 Dzuhur",
    "13:00–13:30 Nap",
    "15:00 to 15:05 Ashar",
    "15:25–16:25 Tahfiz",
    "17:40 Maghrib",
    "18:50 Isya",
    "20:00–21:10 Homework",
    "21:10 Lights out",
  ]
  expect column(tab, 2) == [
    "03:26–03:46 Wake", "03:56 Subuh", "09:30–11:00 Fiqh", "11:30 Jumu’ah", "15:04 Ashar",
    "15:24–16:24 Tahfiz", "17:40 Maghrib", "18:50 Isya", "20:00–21:10 Homework", "21:10 Lights out",
  ]
}

test "the next sheet marks the bells that have changed" {
  tab = at_sheets(open_school())
  tab.click("2 13 June – 16 June 2027")
  expect tab.texts(css(".bells h3")) == ["Saturday to Thursday"]
  expect column(tab, 1).filter(line => line.contains("●"))
    == ["03:20–03:40 ● Wake", "15:30–16:30 ● Tahfiz"]
}

test "each leeway says how many sheets it takes, and then takes that many" {
  tab = at_sheets(open_school())
  expect tab.texts(css(".leeways button"))[..3]
    == ["0 min 9 sheets", "5 min 2 sheets", "10 min 1 sheet"]
  tab.click("2 13 June – 16 June 2027")
  tab.click("10 min 1 sheet")
  expect tab.texts(css(".index li")) == ["1 7 June – 16 June 2027"]
  expect column(tab, 1).has("15:30–16:30 Tahfiz") and column(tab, 1).has("03:20–03:40 Wake")
}

test "a sheet names what it leaves out" {
  var school = small_school()
  school.activities[1].shorten_to = none
  expect at_sheets(open_school(school)).texts(css(".bells:nth-child(2) .omitted"))
    == ["No room for: Fiqh"]
}

test "Ramadan's sheets are named, and an example's say that they're one" {
  tab = at_sheets(open_tab("/"))
  expect tab.texts(css(".index small")).filter(it => it != "")
    == ["Eve of Ramadan", "Ramadan", "Ramadan", "Last day of Ramadan"]
  expect tab.is_visible("These prayer times are only an example.")
}

test "a printout has the sheets that are showing, and nothing else" {
  tab = at_sheets(open_school())
  enter(tab, "School's name", "Nurul Huda")
  tab.click("Show all")
  expect tab.is_visible("Print all the sheets") and tab.is_visible("Undo")
  tab.set_printing(true)
  expect tab.texts(css(".paper .school")).map(it => it.lower_ascii())
    == ["nurul huda", "nurul huda"]
  expect not tab.is_visible("Print all the sheets") and not tab.is_visible("Undo")
}

test "a sheet stays up over a holiday, and names it" {
  tab = at_sheets(open_school(with_holiday(9, 10)))
  expect tab.texts(css(".index li")) == ["1 7 June – 12 June 2027", "2 13 June – 16 June 2027"]
  expect tab.texts(css(".bells h3"))[0] == "Saturday to Thursday"
  expect column(tab, 1)[0] == "03:25–03:45 Wake"
  expect tab.texts(css(".exception")) == ["Except Home visit, 9 June – 10 June 2027"]
}

test "a holiday between two sheets is on neither" {
  tab = at_sheets(open_school(with_holiday(12, 13)))
  tab.click("Show all")
  expect tab.texts(css(".paper h2")) == ["7 June – 11 June 2027", "14 June – 16 June 2027"]
  expect tab.count(css(".exception")) == 0
  expect column(tab, 1).filter(line => line.contains("Subuh"))
    == ["03:57 to 04:00 Subuh", "03:51 to 03:53 Subuh"]
}

test "on a holiday there's no sheet, and Show all prints the rest" {
  tab = open_school(with_holiday(13, 16))
  tab.press_in("Day of the year", "end")
  tab.click("Bell sheets")
  expect tab.is_visible("There's no sheet for 16 June 2027, which is in the holiday Home visit.")
  expect tab.count(css(".paper")) == 0 and tab.is_disabled("Print")
  tab.click("Show all")
  expect tab.texts(css(".papers > *:not(.paper), .paper h2")) == ["7 June – 12 June 2027"]
  expect not tab.is_disabled("Print all the sheets")
}

test "a table that's all holiday has no sheets" {
  tab = at_sheets(open_school(with_holiday(7, 16)))
  expect tab.texts(css(".leeways button"))[0] == "0 min 0 sheets"
  tab.click("Show all")
  expect tab.is_visible("There's no sheet, since every date is a holiday.")
  expect tab.is_disabled("Print all the sheets")
}

test "special days have a sheet with their name, and the regular one stays up around it" {
  tab = at_sheets(open_school(with_exams()))
  expect tab.texts(css(".index li"))
    == ["1 7 June – 12 June 2027", "2 9 June – 11 June 2027 Exams", "3 13 June – 16 June 2027"]
  expect tab.texts(css(".leeways button"))[..3]
    == ["0 min 9 sheets", "5 min 3 sheets", "10 min 2 sheets"]
  expect tab.texts(css(".exception")) == ["Except Exams, 9 June – 11 June 2027"]
  expect tab.texts(css(".bells h3")) == ["Saturday to Thursday"]
  tab.click("2 9 June – 11 June 2027 Exams")
  expect tab.texts(css(".paper header > *"))
    == ["Darul Hikmah", "9 June – 11 June 2027", "Bell sheet 2 of 3 · Exams"]
  expect tab.texts(css(".bells h3")) == ["Saturday to Thursday", "Friday"]
  expect column(tab, 1)[2] == "08:00–10:00 ● Exam" and column(tab, 2)[2] == "11:30 Jumu’ah"
  expect marked(tab) == ["08:00–10:00 ● Exam"] and not tab.screen().contains("Fiqh")
}

test "a special sheet with a mark names its usual sheet, and one without has no note" {
  exams = with_exams(School { ..small_school(), leeway: 10 })
  tab = at_sheets(open_school(with_special(exams, "Guests", june(8), june(8), dropped: [3])))
  tab.click("2 8 June 2027 Guests")
  expect column(tab, 1)[0] == "03:20–03:40 Wake" and not tab.screen().contains("●")
  tab.click("3 9 June – 11 June 2027 Exams")
  expect marked(tab) == ["08:00–10:00 ● Exam"]
  expect notes_on_marks(tab) == ["● marks a bell that isn't as on sheet 1."]
}

test "the footer gives the usual sheet's number, and a regular sheet's has its own words" {
  talk = own_activity("Talk", 480, 30)
  tab = at_sheets(open_school(with_special(small_school(), "Guests", june(15), june(15), own: [
    talk,
  ])))
  tab.click("Show all")
  expect notes_on_marks(tab)
    == ["● marks a bell that has changed.", "● marks a bell that isn't as on sheet 2."]
}

test "the marks on a regular sheet pass over a special one just before it" {
  var school = with_exams()
  school.calendar.put(1, Details { name: "Exams", kind: :special, first: june(9), last: june(12) })
  school.leeway = 3
  tab = at_sheets(open_school(school))
  tab.click(css(".index button", showing: "13 June – 16 June 2027"))
  expect column(tab, 1)
      .filter(line => line.contains("●"))
      .map(line => line.cut_text("● ").1 else "")
    == ["Wake", "Tahfiz"]
}

test "a regular Friday's marks go back to the last sheet that had a Friday" {
  var school = School { ..small_school(), leeway: 0 }
  school.table.rows.extend(List.filled(2, school.table.rows[9]))
  tab = at_sheet(8, school)
  expect not tab.texts(css(".bells h3")).has("Friday")
  tab.click("9 16 June – 18 June 2027")
  expect tab.texts(css(".paper .number")) == ["Bell sheet 9 of 9"]
  expect tab.texts(css(".bells h3")) == ["Saturday to Thursday", "Friday"]
  expect column(tab, 2).filter(line => line.contains("–"))
    == ["03:21–03:41 ● Wake", "09:30–11:00 Fiqh", "15:29–16:29 ● Tahfiz", "20:00–21:10 Homework"]
}

test "a blank name is Unnamed activity everywhere, and a sheet for one date has its weekday" {
  set_time_limit(2m)
  var school = with_special(small_school(), "Guests", june(8), june(8))
  school.activities[2].name = " "
  tab = open_school(school)
  tab.click("Day after")
  expect tab.texts(css(".summary .title"))[2] == "Unnamed activity"
  expect tab.texts(css(".agenda li")).has("13:00–13:30 Unnamed activity")
  tab.click("Bell sheets")
  expect tab.texts(css(".paper .number")) == ["Bell sheet 2 of 3 · Guests"]
  expect tab.texts(css(".bells h3")) == ["Tuesday"]
  expect column(tab, 1).has("13:00–13:30 Unnamed activity")
}

// The example, with a holiday of this name on each of these runs of dates.
fn with_holidays(name: Str, runs: [(Date, Date)]) -> School {
  var school = example_school(2027)
  for (first, last) in runs {
    school.calendar.put(school.calendar.unused_id(), Details { name, kind: :holiday, first, last })
  }

  school
}

fn at_sheet(number: Int, school: School) -> BrowserTab {
  tab = at_sheets(open_school(school))
  tab.click(css(".index li:nth-child({number}) button"))
  tab
}

// How many pixels of its line are to the left of a holiday's name, and to the right.
fn room_around(name: Str) -> (F64, F64) {
  may = (Date { year: 2027, month: 5, day: 16 }, Date { year: 2027, month: 5, day: 19 })
  tab = at_sheet(8, with_holidays(name, [may]))
  expect tab.texts(css(".exception"))[0].ends_with(", 16 May – 19 May 2027")
  (line, shown) = (tab.bounding_box(css(".exception")), tab.bounding_box(css(".exception b")))
  tab.close()
  (shown.x - line.x, line.x + line.width - shown.x - shown.width)
}

// Text that's pasted from elsewhere can bring marks that set its direction, and half of a pair.
test "no marks in a name reach its dates" {
  set_time_limit(2m)
  usual = room_around("Idul Adha")
  for name in ["\u{202e}Adha", "\u{2067}عيد", "\u{2069}عيد", "عيد\u{2029}عيد", "10 عيد 2"] {
    marked_up = room_around(name)
    expect (marked_up.0 - usual.0).abs() < 1.0 and (marked_up.1 - usual.1).abs() < 1.0
  }
}

test "a name in Arabic script has Except on its left, and all of its dates on its right" {
  set_time_limit(2m)
  (usual, arabic) = (room_around("Idul Adha"), room_around("عيد الأضحى"))
  expect (arabic.0 - usual.0).abs() < 1.0 and (arabic.1 - usual.1).abs() < 1.0
}

// A4 is 718 by 1,047 pixels inside the margins.
fn printed_height(tab: BrowserTab) -> F64 {
  tab.resize(718, 1047)
  tab.set_printing(true)
  tab.bounding_boxes(css(".paper")).map(it => it.height).max() else panic("there's no sheet")
}

// The example, with a holiday each week from this day of January.
fn with_weekly_holiday(name: Str, first: Int) -> School {
  dates =
    List.filled_by(52, week => days_after(Date { year: 2027, month: 1, day: first }, week * 7))
  with_holidays(name, dates.map(date => (date, date)))
}

test "with a holiday each Sunday, the longest sheet's 22 exceptions run on, and it fits on A4" {
  set_time_limit(2m)
  tab = at_sheet(7, with_weekly_holiday("Libur Ahad", 3))
  expect tab.texts(css(".paper h2, .paper .number"))
    == ["10 April – 11 September 2027", "Bell sheet 7 of 11"]
  expect printed_height(tab) <= 1047.0
  [exceptions] = tab.texts(css(".exception")) else panic("they should be one paragraph")
  expect exceptions.starts_with("Except Libur Ahad, 11 April 2027; Libur Ahad, 18 April 2027; ")
  expect exceptions.ends_with("; Libur Ahad, 5 September 2027")
  expect exceptions.split(';').list().size == 22
}

test "whichever day of the week is a holiday, each of the example's sheets fits on A4" {
  set_time_limit(3m)
  tab = at_sheets(open_school(with_weekly_holiday("Libur", each(1..=7))))
  tab.click("Show all")
  expect printed_height(tab) <= 1047.0
}
