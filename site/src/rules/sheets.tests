import ./demand { Leeway }
import ./layout { lay_out }
import ./prayers { PrayerDay, PrayerTimes, Reserve }
import ./routine { Activity }

const recitation = Activity {
  id: 1,
  name: "recite",
  kind: :recitation,
  tie: :after(:ashar, 0),
  minutes: 30,
  days: [:ordinary, :friday],
}

// Ashar's reserve ends at 15:20, and then that many minutes later.
fn day(
  delay: Int,
  leeway: Leeway,
  is_friday: Bool = false,
  activities: List<Activity> = [recitation],
  standing: Standing = :regular,
) -> Demand {
  times = PrayerTimes { subuh: 240, dzuhur: 690, ashar: 900 + delay, maghrib: 1060, isya: 1130 }
  prayers = PrayerDay(times, [Reserve { before: 10, after: 20 }; 5])
  Demand(lay_out(activities, :ordinary, prayers), standing, is_friday, leeway)
}

fn described(days: [Demand]) -> List<Text> {
  fewest_sheets(days).map(sheet => {
    spans = (sheet.weekday + sheet.friday).map(session => session.span.label())
    "{sheet.first}..{sheet.end} {spans.join(" ")}"
  })
}

test "a sheet lasts until the prayer has drifted by more than the leeway" {
  days = List.filled_by(25, delay => day(delay, 10))
  expect described(days) == ["0..11 15:30–16:00", "11..22 15:41–16:11", "22..25 15:45–16:15"]
}

test "with no leeway, the bells change whenever the prayer does" {
  expect described([day(0, 0), day(0, 0), day(1, 0)]) == ["0..2 15:20–15:50", "2..3 15:21–15:51"]
}

test "Fridays have bells of their own, and can end a sheet" {
  days = [day(0, 5), day(30, 5, is_friday: true), day(0, 5), day(40, 5, is_friday: true), day(3, 5)]
  expect described(days) == ["0..3 15:20–15:50 15:50–16:20", "3..5 15:23–15:53 16:00–16:30"]
}

test "a different routine starts a new sheet" {
  expect described([day(0, 60), day(0, 60, activities: [])]) == ["0..1 15:20–15:50", "1..2 "]
}

test "a fixed lesson keeps its time where what's before it can shorten instead" {
  activities: List<Activity> = [
    Activity { ..recitation, minutes: 60, shorten_to: 20 },
    Activity { ..recitation, tie: :clock(962), minutes: 45, shorten_to: 20 },
  ]
  days = List.filled_by(9, delay => day(delay, 10, activities: activities))
  expect described(days) == ["0..9 15:30–16:00 16:02–16:47"]
}

test "a skipped day has no say in the bells, and a sheet neither begins nor ends on one" {
  away = day(50, 5, standing: :holiday(0))
  days = [away, day(0, 5), away, day(0, 5), away, day(20, 5), away]
  expect described(days) == ["1..4 15:20–15:50", "5..6 15:40–16:10"]
  expect described([away]).is_empty()
}

test "special days have their own sheets, even if another's bells would do" {
  days = [Standing.regular, :special(0), :special(0), :special(1), :regular].map(
    standing => day(0, 5, standing: standing)
  )
  expect described(days) == ["0..5 15:20–15:50", "1..3 15:20–15:50", "3..4 15:20–15:50"]
}
