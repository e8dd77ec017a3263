import time { Date }
import ../helpers { june, own_activity, part_of_example, small_school, with_holiday, with_special }
import ./clock { length_text }
import ./example { example_school }
import ./legend { Tone, tone_of }
import ./prayers { PrayerTimes }
import ./school { SleepGoal }
import ./timetable { Timetable }
import ./year { plan_year }

// From Monday 7 June, Subuh's reserve starts at 03:50, 03:49, 03:48 and 03:47.
fn four_days(sleep_goal: Int, rest_counts_as_sleep: Bool) -> List<(Int, Int)> {
  rows = List.filled_by(4, at => PrayerTimes {
    subuh: 240 - at,
    dzuhur: 690,
    ashar: 900,
    maghrib: 1060,
    isya: 1130,
  })

  school = School {
    ..example_school(2027),
    table: Timetable { first: Date { year: 2027, month: 6, day: 7 }, rows },
    activities: [
      Activity {
        id: 1,
        name: "nap",
        kind: :rest,
        tie: :clock(780),
        minutes: 30,
        days: [:ordinary],
      },
      Activity {
        id: 2,
        name: "study",
        kind: :study,
        tie: :clock(1200),
        minutes: 60,
        days: [:ordinary],
      },
    ],
    sleep_goal,
    rest_counts_as_sleep,
  }

  short_nights(plan_year(school), school).map(night => (Int(night.row), night.minutes()))
}

test "a night runs to the next morning, and one that just meets the goal isn't short" {
  expect four_days(408, false) == [(2, 407), (3, 407)]
  expect four_days(407, false).is_empty()
}

test "rest is added only if it counts" {
  expect four_days(439, true) == [(1, 438), (2, 437), (3, 437)]
}

type SmallHour = Int where 0 <= it <= 270
type EarlyLength = Int where 5 <= it <= 180

// Something that's around Subuh or before it, which few generated activities are.
data Early { start: SmallHour?, minutes: EarlyLength, is_rest: Bool, may_shorten: Bool }

fn Early.activity(self) -> Activity {
  Activity {
    ..own_activity("Early", 0, @minutes),
    kind: if @is_rest { :rest } else { :living },
    tie: if @start is some(start) { :clock(start) } else { :before(:subuh, 0) },
    shorten_to: if @may_shorten { 5 } else { none },
  }
}

// The minutes that the dial shows in this tone, from Subuh on or else before it.
fn minutes_of(tone: Tone, day: Day, activities: [Activity], is_early: Bool) -> List<Int> {
  var minutes = List<Int>()
  for block in day.blocks {
    if tone_of(block, activities) != tone { continue }
    for minute in block.span.start..block.span.end {
      if (minute < day.prayers.times.subuh) == is_early { minutes.push(minute) }
    }
  }

  minutes
}

// This goes by the blocks on the dial, which the claims about nights don't mention. It counts the
// minutes that are slept from one Subuh to the next.
test "the dates that are listed are those whose dials show too little sleep" (
  more: List<Activity>,
  early: [Early?; 3],
  sleep_goal: SleepGoal,
  rest_counts_as_sleep: Bool,
) {
  usual = part_of_example(34, 44)
  activities = early.filter_map(it => it?.activity()) + usual.activities + more
  school = School { ..usual, activities, sleep_goal, rest_counts_as_sleep }
  year = plan_year(school)
  var short = List<(Size, Int)>()
  for row, today in year.days {
    tomorrow = year.days.get(row + 1) else today
    var evening = minutes_of(:sleep, today.day, activities, false)
    var morning = minutes_of(:sleep, tomorrow.day, activities, true)
    if rest_counts_as_sleep {
      ideal = ideal_day(school.occasion_after(), today.day.prayers.times, school)
      evening += minutes_of(:rest, today.day, activities, false)
      morning += minutes_of(:rest, year.days.get(row + 1)?.day else ideal, activities, true)
    }

    sleep = evening.size + Set.of(morning).size
    if sleep < sleep_goal { short.push((row, sleep)) }
  }

  expect short_nights(year, school).map(night => (night.row, night.minutes())) == short
}

fn short_dates(school: School) -> List<Text> {
  short_nights(plan_year(school), school).map(night => "{school.table.date(night.row)}")
}

test "the eve of Ramadan is cut short by sahur, even if the table ends there" {
  expect short_dates(part_of_example(31, each(39, 38))) == ["2027-02-07"]
}

test "that night runs until sahur, with nothing taken off for the leeway" {
  school = part_of_example(31, 38)
  [night] = short_nights(plan_year(school), school) else panic("only the eve is short")
  expect night == Night { row: 6, lights_out: 21 * 60 + 15, wake_up: 3 * 60 + 20, rest: 45 }
  expect night.minutes() == 6 * 60 + 50
}

test "the night after the last fast has no sahur, even if the table ends there" {
  school = School { ..part_of_example(66, each(69, 68)), sleep_goal: 480 }
  expect short_dates(school).has("2027-03-08") and not short_dates(school).has("2027-03-09")
}

// The dates are from 4 February to 13 March, which has Fridays and both ends of Ramadan.
type LastRow = Int where 34 <= it <= 71

// The extra date has the same prayer times, and with no leeway, each date has its own best bells.
test "a night is as long whether or not the table goes on after it" (
  more: List<Activity>,
  last: LastRow,
) {
  part = part_of_example(last, last + 1)
  ending = School { ..part, activities: more + part.activities, leeway: 0 }
  rows = part.table.rows + part.table.rows
  going_on = School { ..ending, table: Timetable { first: part.table.first, rows } }
  expect night_of(0, plan_year(ending), ending) == night_of(0, plan_year(going_on), going_on)
}

test "if a holiday follows the table, its last night ends where Subuh's time begins" {
  school = with_holiday(17, 20)
  expect night_of(9, plan_year(school), school)?.wake_up == 3 * 60 + 41
}

test "a special day's early start cuts the night before it short, even just after the table" {
  day = each(17, 9)
  qiyam = own_activity("Qiyam", 120, 60)
  school = with_special(small_school(), "Night prayer", june(day), june(day), own: [qiyam])
  year = plan_year(school)
  worst = short_nights(year, school).filter(night => night.minutes() < 6 * 60)
  expect worst == [Night { row: day - 8, lights_out: 21 * 60 + 10, wake_up: 2 * 60, rest: 30 }]
  expect worst[0].minutes() == 5 * 60 + 20
  expect day == 9 or year.sheets == plan_year(small_school()).sheets
}

fn watch_and_bed() -> List<Activity> {
  [
    Activity { ..own_activity("Watch", 60, 15), kind: :living },
    Activity { ..own_activity("Back to bed", 75, 105), kind: :rest },
  ]
}

fn with_watch(school: School, date: Date) -> School {
  with_special(school, "Night watch", date, date, own: watch_and_bed())
}

// Each date's sleep, which is blank if its night isn't counted.
fn sleep_in(school: School) -> List<Text> {
  year = plan_year(school)
  List.filled_by(
    year.days.size,
    row => night_of(row, year, school).map(night => length_text(night.minutes())) else "",
  )
}

test "going back to bed on 17 November counts in the night of the 16th, and both stay short" {
  school = with_watch(example_school(2027), Date { year: 2027, month: 11, day: 17 })
  expect sleep_in(school)[319..=320] == ["6 h 15 min", "6 h 40 min"]
  short = short_dates(school)
  expect short.size == 123 and short.has("2027-11-16") and short.has("2027-11-17")
  expect sleep_in(School { ..school, rest_counts_as_sleep: false })[319..=320]
    == ["3 h 45 min", "5 h 55 min"]
}

test "going back to bed just after the table counts in its last night" {
  expect sleep_in(with_watch(small_school(), june(17)))[9] == "6 h 5 min"
}

test "going back to bed every night counts once in each" {
  school = School { ..small_school(), activities: small_school().activities + watch_and_bed() }
  for row, sleep in sleep_in(school) {
    expect sleep == if row == 4 { "5 h 35 min" } else { "6 h 5 min" }
  }
}

test "going back to bed in a night that isn't counted is added to no other" {
  // The regular sheet now runs from 8 to 13 June, so it wakes at 03:24.
  expect sleep_in(with_watch(small_school(), june(7)))[0] == "6 h 44 min"
  expect sleep_in(with_watch(with_holiday(8, 8), june(9)))[1..=2] == ["", "6 h 45 min"]
}

test "if the last night ends after its ideal rest begins, those minutes count only once" {
  rest = Activity { ..own_activity("Lie in", 2 * 60 + 38, 43), kind: :rest, shorten_to: 5 }
  usual = part_of_example(34, 44)
  school = School { ..usual, activities: [rest] + usual.activities }
  night = night_of(9, plan_year(school), school) else panic("it isn't a holiday")

  // The bell is rounded to 02:40. Sleep runs on to 03:21, after 1 h 45 min of rest in the day.
  expect (night.lights_out, night.wake_up) == (21 * 60 + 15, 2 * 60 + 40)
  expect length_text(night.minutes()) == "7 h 51 min"
}

test "a special day after the table ends its last night at the printed bell, unless it wakes later" {
  (dropped, wake_up, sleep, short) = each<(List<Int>, Minute, Text, Int)>(
    ([], 3 * 60 + 20, "6 h 40 min", 6),
    ([1], 3 * 60 + 41, "7 h 1 min", 5),
  )
  school = with_special(small_school(), "Guests", june(17), june(17), dropped: dropped)
  expect night_of(9, plan_year(school), school)?.wake_up == wake_up
  expect sleep_in(school)[9] == sleep and short_dates(school).size == short
}
