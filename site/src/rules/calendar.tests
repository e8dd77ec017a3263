import json
import ../helpers { june, small_school }
import ./school { School }

fn days(name: Str, first: Int, last: Int) -> Details {
  Details { name, kind: :special, first: june(first), last: june(last) }
}

fn listed(calendar: Calendar) -> List<Text> {
  calendar.entries.map(it => "{it.name} {it.first.day}-{it.last.day}")
}

fn exams_calendar() -> Calendar {
  var calendar = Calendar()
  calendar.put(1, days("Exams", 9, 11))
  calendar
}

test "entries are kept in date order, and may touch" {
  var calendar = exams_calendar()
  calendar.put(2, days("Visit", 12, 13))
  calendar.put(3, days(" Sports ", 8, 8))
  expect listed(calendar) == ["Sports 8-8", "Exams 9-11", "Visit 12-13"]
  calendar.put(3, days("Sports day", 20, 20))
  calendar.put(1, days("Exams", 8, 10))
  calendar.remove(2)
  expect listed(calendar) == ["Exams 8-10", "Sports day 20-20"]
}

test "a blank name, dates out of order or a shared date is refused with the reason" {
  shared = "That shares a date with Exams, 9 June – 11 June 2027."
  (details, reason) = each(
    (days("", 1, 2), "Give the entry a name."),
    (days(" \u{a0}\t", 1, 2), "Give the entry a name."),
    (days("Visit", 16, 15), "The last date is before the first."),
    (days("Visit", 11, 12), shared),
    (days("Visit", 8, 9), shared),
    (days("Visit", 10, 10), shared),
    (days("Visit", 1, 30), shared),
  )
  var calendar = exams_calendar()
  expect calendar.refusal(2, details)?.message() == reason
  calendar.put(2, details)
  expect calendar == exams_calendar()
}

test "a school from before the calendar has an empty one" {
  text = json.encode(small_school())
  earlier = text.replace(`,"calendar":{"entries":[]}`, "")
  expect earlier != text and json.decode<School>(earlier) == small_school()
}

test "a calendar that breaks its rules can't be read" {
  var calendar = exams_calendar()
  calendar.put(2, days("Visit", 12, 13))
  text = json.encode(calendar)
  expect json.try_decode<Calendar>(text) == calendar
  (right, wrong) = each(("06-12", "06-11"), ("06-13", "06-01"), ("Visit", " "))
  expect json.try_decode<Calendar>(text.replace(right, wrong)) is none
}
