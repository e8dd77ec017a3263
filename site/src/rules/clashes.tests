import time { Date }
import ../helpers { activity, school_with_snack, with_exams, with_holiday }
import ./clock { Span }
import ./crowds { Crowd, crowding }
import ./example { example_school }
import ./prayers { PrayerTimes }
import ./school { School }
import ./timetable { Timetable }
import ./year { plan_year }

test "a clash runs over the days when its activity isn't due, and ends when it fits" {
  // The table starts on a Wednesday. The lesson ends at 11:20, so it needs Dzuhur at 11:30 or
  // later.
  rows = [690, 689, 689, 689, 690, 689].map(dzuhur => PrayerTimes {
    subuh: 240,
    dzuhur,
    ashar: 900,
    maghrib: 1060,
    isya: 1130,
  })

  school = School {
    ..example_school(2027),
    table: Timetable { first: Date { year: 2027, month: 6, day: 9 }, rows },
    activities: [
      Activity {
        id: 1,
        name: "lesson",
        kind: :lesson,
        tie: :clock(620),
        minutes: 60,
        days: [:ordinary],
      },
    ],
  }

  expect clashes_in(plan_year(school), :left_out) == [
    Clash { activity: :routine(0), first: 1, last: 3, dates: 2 },
    Clash { activity: :routine(0), first: 5, last: 5, dates: 1 },
  ]
}

test "the example routine fits, wherever in the year Ramadan falls" {
  school = example_school(each(2027, 2030, 2036, 2044))
  year = plan_year(school)
  for trouble in Trouble.all { expect clashes_in(year, trouble).is_empty() }
}

fn listed(school: School, trouble: Trouble) -> List<Text> {
  year = plan_year(school)
  clashes_in(year, trouble).map(clash => {
    (first, last) = (school.table.date(clash.first), school.table.date(clash.last))
    "{year.activity(clash.activity).name} {first} {last} {clash.dates}"
  })
}

test "an activity that goes past a snack is moved, unless it shortens to keep its place" {
  var school = school_with_snack()
  expect listed(school, :moved) == ["Tahfiz 2027-06-07 2027-06-16 10"]
  expect listed(school, :left_out).is_empty()
  school.activities[3].shorten_to = 20
  expect listed(school, :moved) == ["Tahfiz 2027-06-13 2027-06-16 4"]
  expect crowded_rows(plan_year(school)) == [6, 7, 8, 9]
}

test "a run of moves goes over a holiday, which isn't counted" {
  expect listed(with_holiday(9, 10, school_with_snack()), :moved)
    == ["Tahfiz 2027-06-07 2027-06-16 8"]
}

test "a run of moves goes on through special days, and their own activities have runs too" {
  var school = with_exams(school_with_snack())
  expect listed(school, :moved) == ["Tahfiz 2027-06-07 2027-06-16 10"]
  expect listed(school, :left_out).is_empty()
  own = [activity("Exam", :after(:ashar, 0), 60), activity("Oral", :clock(680), 30)]
  school.calendar.set_dropped_and_own(0, [4], own)

  expect listed(school, :moved)
    == ["Tahfiz 2027-06-07 2027-06-16 7", "Exam 2027-06-09 2027-06-10 2"]
  expect listed(school, :left_out) == ["Oral 2027-06-09 2027-06-10 2"]
}

test "one that's left out isn't moved" {
  var school = school_with_snack()
  school.activities[5].minutes = 90
  expect listed(school, :left_out) == ["Tahfiz 2027-06-07 2027-06-16 10"]
  expect listed(school, :moved).is_empty()
}

test "a run of moves goes over the days when its activity isn't due, and ends when it's left out" {
  var school = school_with_snack()
  school.activities[3].days = [:ordinary]
  expect listed(school, :moved) == ["Tahfiz 2027-06-07 2027-06-16 9"]

  // On 9 June, Maghrib's time begins at 16:50.
  school.table.rows[2] = PrayerTimes { ..school.table.rows[2], maghrib: 1020 }
  expect listed(school, :moved)
    == ["Tahfiz 2027-06-07 2027-06-08 2", "Tahfiz 2027-06-10 2027-06-16 6"]
}

test "an Evening study that may not shorten is moved whenever it runs after Ready for bed" {
  var school = example_school(2027)
  study = school.activities.find_where(it => it.name == "Evening study") else panic("it's there")
  school.activities[study].shorten_to = none
  expect listed(school, :moved)
    == ["Evening study 2027-01-01 2027-03-08 67", "Evening study 2027-12-21 2027-12-31 11"]
  year = plan_year(school)
  crowded = crowded_rows(year)
  for row, today in year.days {
    is_late =
      today.day.sessions.any(it => it.activity == study and it.span.label() == "21:15–22:30")
    expect is_late == crowded.has(row)
  }
}

// On 7 June, the afternoon is free from 15:20 to 17:30.
fn moved_on_first_day(activities: [Activity]) -> List<Text> {
  year = plan_year(School { ..school_with_snack(), activities })
  clashes_in(year, :moved)
    .filter(clash => clash.first == 0)
    .map(clash => year.activity(clash.activity).name)
}

test "what follows a moved activity is moved too, and so is one that goes earlier" {
  (study, wash) =
    (activity("study", :after(:ashar, 0), 60), activity("wash", :after(:ashar, 0), 15))
  expect moved_on_first_day([study, wash, activity("snack", :clock(945), 15)]) == ["study", "wash"]
  sport = activity("sport", :before(:maghrib, 0), 75)
  expect moved_on_first_day([sport, activity("tea", :clock(1020), 10)]) == ["sport"]
}

test "of two that are tied to prayers and change places, only the lower in the list is moved" {
  // Reading's turn is at 16:00 and the bath's at 16:30, but it has to be over by then.
  (bath, read) =
    (activity("bath", :before(:maghrib, 60), 40), activity("read", :after(:ashar, 40), 60))
  expect moved_on_first_day([bath, read]) == ["read"]
  expect moved_on_first_day([read, bath]) == ["bath"]
}

test "one that's level with an activity on the clock goes by the list" {
  // Both have their turn at 16:00, and reading runs second either way.
  (tea, read) = (activity("tea", :clock(950), 20), activity("read", :after(:ashar, 40), 60))
  expect moved_on_first_day([tea, read]).is_empty()
  expect moved_on_first_day([read, tea]) == ["read"]
}

// The middle of the longest stretch that the prayers leave of a fixed time. It may run on past
// Maghrib, whose reserved time is followed by 40 free minutes.
fn middle_of(start: Int, end: Int, afternoon: Span) -> Int {
  sides = [afternoon, Span { start: 1080, end: 1120 }].map(
    free => (max(start, free.start), min(end, free.end))
  )
  (from, until) = sides.sorted_by(side => side.0 - side.1)[0]
  (from + until) / 2
}

// README.md's words, for a day whose free time between Ashar and Maghrib is `afternoon`.
fn plainly_moved(activities: [Activity], running_order: [Size], afternoon: Span) -> List<Size> {
  proper_order = running_order.sorted().sorted_by(at => match activities[at].tie {
    :after(_, pause) => afternoon.start + pause
    :before(_, pause) => afternoon.end - pause
    :clock(start) => middle_of(start, start + activities[at].minutes, afternoon)
  })

  var fitted = running_order.filter(at => activities[at].tie is :clock(_)), moved = List<Size>()
  for ours in running_order.filter(at => activities[at].tie is not :clock(_)).sorted() {
    for theirs in fitted {
      if running_order.filter(at => at == ours or at == theirs)
          != proper_order.filter(at => at == ours or at == theirs) {
        moved.push(ours)
        break
      }
    }

    fitted.push(ours)
  }

  moved
}

fn expect_plain_moves(activities: [Activity]) {
  school = School { ..school_with_snack(), activities }
  year = plan_year(school)
  moves = clashes_in(year, :moved)
  for row, today in year.days {
    if today.occasion.is_friday { continue }
    order = today.day.sessions.map(session => session.activity)
    found = moves.filter(it => it.first <= row <= it.last)
    expect found.map(it => today.position_of(it.activity) else panic("it's due")).sorted()
      == plainly_moved(school.activities, order, Span { start: 920 + row, end: 1050 })
  }
}

test "in a crowded afternoon, the moves that are listed are those of a plain model" (crowd: Crowd) {
  expect_plain_moves(crowding(crowd))
}

test "a lesson whose longer side is after Maghrib moves nothing that leads up to Maghrib" {
  activities = [
    activity("lesson", :clock(1020), 95, shorten_to: 35),
    activity("bath", :before(:maghrib, 0), 5),
  ]
  expect moved_on_first_day(activities).is_empty()
  expect_plain_moves(activities)
}
