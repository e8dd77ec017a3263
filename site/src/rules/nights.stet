// How long the students sleep, and the dates on which that isn't enough.
import ./chain { Session }
import ./clock { Minute, day_minutes }
import ./day { Day }
import ./routine { Activity }
import ./school { School }
import ./year { SchoolDay, Year, ideal_day }

// The night that begins on a date. `rest` is that day's rest, if it counts as sleep.
pub data Night { row: Size, lights_out: Minute, wake_up: Minute, rest: Int }

pub fn Night.minutes(self) -> Int {
  claim result == (24 * 60 - @lights_out) + @wake_up + @rest

  day_minutes - @lights_out + @wake_up + @rest
}

spec fn rest_in(session: Session, activities: [Activity]) -> Int {
  is_rest = activities.get(session.activity) is some(activity) and activity.kind == :rest
  if is_rest { session.span.end - session.span.start } else { 0 }
}

// The table's last night ends when the next date's routine would begin, by the last date's prayer
// times. If the last date's own routine would begin then too, it ends at that date's printed bell.
spec fn ends_last_night(wake_up: Minute, last: SchoolDay, school: School) -> Bool {
  tomorrow = ideal_day(school.occasion_after(), last.day.prayers.times, school)
  today = ideal_day(last.occasion, last.day.prayers.times, school)
  wake_up
    == if tomorrow.wake_up() == today.wake_up() { last.day.wake_up() } else { tomorrow.wake_up() }
}

pub fn night_of(row: Size, year: Year, school: School) -> Night {
  require row < year.days.size
  claim result.row == row and result.lights_out == year.days[row].day.lights_out()
  claim if row + 1 < year.days.size { result.wake_up == year.days[row + 1].day.wake_up() }
  claim if row + 1 == year.days.size { ends_last_night(result.wake_up, year.days[row], school) }
  claim school.rest_counts_as_sleep or result.rest == 0
  claim if school.rest_counts_as_sleep {
    result.rest == year.days[row].day.sessions.sum(it => rest_in(it, year.days[row].activities))
  }

  today = year.days[row].day
  wake_up = year.days.get(row + 1)?.day.wake_up() else wake_up_after(year.days[row], school)
  rest = if school.rest_counts_as_sleep { rest_on(today, year.days[row].activities) } else { 0 }
  Night { row, lights_out: today.lights_out(), wake_up, rest }
}

// The date after the table has its own routine, which goes by the last date's prayer times. If that
// begins when the last date's does, the same bell would be rung for it.
fn wake_up_after(last: SchoolDay, school: School) -> Minute {
  times = last.day.prayers.times
  next = ideal_day(school.occasion_after(), times, school).wake_up()
  if next == ideal_day(last.occasion, times, school).wake_up() { last.day.wake_up() } else { next }
}

fn rest_on(day: Day, activities: [Activity]) -> Int {
  claim result == day.sessions.sum(it => rest_in(it, activities))

  var total = 0
  for session in day.sessions {
    if activities[session.activity].kind == :rest { total += session.span.minutes() }
  }

  total
}

pub fn short_nights(year: Year, school: School) -> List<Night> {
  // Every date that falls short is listed, and no other.
  claim every row in 0..year.days.size {
    night = night_of(row, year, school)
    result.has(night) == (night.minutes() < school.sleep_goal)
  }

  claim every night in result {
    night.row < year.days.size and night == night_of(night.row, year, school)
  }

  claim every at in 1..result.size { result[at - 1].row < result[at].row }

  var short = List<Night>()
  for row in 0..year.days.size {
    night = night_of(row, year, school)
    if night.minutes() < school.sleep_goal { short.push(night) }
  }

  short
}
