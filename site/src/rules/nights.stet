// How long the students sleep, and the dates on which that isn't enough.
import ./chain { Session }
import ./clock { Minute, day_minutes }
import ./day { Day }
import ./routine { Activity }
import ./school { School }
import ./year { Year }

// The night that begins on a date. `rest` is that day's rest, if it counts as sleep.
pub data Night { row: Size, lights_out: Minute, wake_up: Minute, rest: Int }

pub fn Night.minutes(self) -> Int {
  claim result == (24 * 60 - @lights_out) + @wake_up + @rest

  day_minutes - @lights_out + @wake_up + @rest
}

spec fn rest_in(session: Session, activities: [Activity]) -> Int {
  is_rest = activities.get(session.activity) is some(activity) and activity.kind == :rest
  if is_rest { session.span.end - session.span.start } else { 0 }
}

// The table doesn't say what follows its last date, so that night ends as the one before it did.
pub fn night_of(row: Size, year: Year, school: School) -> Night {
  require row < year.days.size
  claim result.row == row and result.lights_out == year.days[row].day.lights_out()
  claim if row + 1 < year.days.size { result.wake_up == year.days[row + 1].day.wake_up() }
  claim if row + 1 == year.days.size { result.wake_up == year.days[row].day.wake_up() }
  claim school.rest_counts_as_sleep or result.rest == 0
  claim if school.rest_counts_as_sleep {
    result.rest == year.days[row].day.sessions.sum(it => rest_in(it, school.activities))
  }

  today = year.days[row].day
  tomorrow = year.days[min(row + 1, year.days.size - 1)].day
  rest = if school.rest_counts_as_sleep { rest_on(today, school.activities) } else { 0 }
  Night { row, lights_out: today.lights_out(), wake_up: tomorrow.wake_up(), rest }
}

fn rest_on(day: Day, activities: [Activity]) -> Int {
  claim result == day.sessions.sum(it => rest_in(it, activities))

  var total = 0
  for session in day.sessions {
    if activities[session.activity].kind == :rest { total += session.span.minutes() }
  }

  total
}

pub fn short_nights(year: Year, school: School) -> List<Night> {
  // Every date that falls short is listed, and no other.
  claim every row in 0..year.days.size {
    night = night_of(row, year, school)
    result.has(night) == (night.minutes() < school.sleep_goal)
  }

  claim every night in result {
    night.row < year.days.size and night == night_of(night.row, year, school)
  }

  claim every at in 1..result.size { result[at - 1].row < result[at].row }

  var short = List<Night>()
  for row in 0..year.days.size {
    night = night_of(row, year, school)
    if night.minutes() < school.sleep_goal { short.push(night) }
  }

  short
}
