// How long the students sleep, and the dates on which that isn't enough.
import ./chain { Session }
import ./clock { Minute, day_minutes }
import ./day { Day }
import ./routine { Activity }
import ./school { School }
import ./year { SchoolDay, Year, ideal_day }

// The night that begins on a date. `rest` is the rest from that date's Subuh to the next, if it
// counts as sleep.
pub data Night { row: Size, lights_out: Minute, wake_up: Minute, rest: Int }

pub fn Night.minutes(self) -> Int {
  claim result == (24 * 60 - @lights_out) + @wake_up + @rest

  day_minutes - @lights_out + @wake_up + @rest
}

// How many minutes of rest the session has between these times.
spec fn spec_session_rest(session: Session, activities: [Activity], from: Int, to: Int) -> Int {
  is_rest = activities.get(session.activity) is some(activity) and activity.kind == :rest
  if is_rest {
    max(min(session.span.end, to) - max(session.span.start, from), 0)
  } else {
    0
  }
}

// A night has the rest from its date's Subuh to midnight, and from its own end to the next Subuh.
// So no minute is in two nights, or twice in one. After the table, that goes by the ideal times.
spec fn spec_night_rest(night: Night, year: Year, school: School) -> Int {
  today = year.days[night.row]
  times = today.day.prayers.times
  later =
    today.day.sessions.sum(it => spec_session_rest(it, today.activities, times.subuh, 24 * 60))
  if year.days.get(night.row + 1) is some(tomorrow) {
    subuh = tomorrow.day.prayers.times.subuh
    sessions = tomorrow.day.sessions
    later + sessions.sum(it => spec_session_rest(it, tomorrow.activities, night.wake_up, subuh))
  } else {
    activities = school.activities_for(school.occasion_after().standing)
    sessions = ideal_day(school.occasion_after(), times, school).sessions
    later + sessions.sum(it => spec_session_rest(it, activities, night.wake_up, times.subuh))
  }
}

// The table's last night ends when the next date's routine would begin, by the last date's prayer
// times. If the last date's own routine would begin then too, it ends at that date's printed bell.
spec fn ends_last_night(wake_up: Minute, last: SchoolDay, school: School) -> Bool {
  tomorrow = ideal_day(school.occasion_after(), last.day.prayers.times, school)
  today = ideal_day(last.occasion, last.day.prayers.times, school)
  wake_up
    == if tomorrow.wake_up() == today.wake_up() { last.day.wake_up() } else { tomorrow.wake_up() }
}

spec fn is_night_of(night: Night, row: Int, year: Year, school: School) -> Bool {
  today = year.days[row]
  night.row == row
    and night.lights_out == today.day.lights_out()
    and night.rest
      == (if school.rest_counts_as_sleep { spec_night_rest(night, year, school) } else { 0 })
    and if row + 1 < year.days.size {
      night.wake_up == year.days[row + 1].day.wake_up()
    } else {
      ends_last_night(night.wake_up, today, school)
    }
}

// A night that begins on a holiday isn't counted.
pub fn night_of(row: Size, year: Year, school: School) -> Night? {
  require row < year.days.size
  claim (result is none) == (year.days[row].occasion.standing is :holiday(_))
  claim if result is some(night) { is_night_of(night, row, year, school) }

  // The night before a holiday ends where Subuh's reserved time begins.
  claim if result is some(night) and year.days.get(row + 1) is some(tomorrow) {
    tomorrow.occasion.standing is not :holiday(_)
      or night.wake_up == tomorrow.day.prayers.span(:subuh).start
  }

  today = year.days[row]
  if today.occasion.standing is :holiday(_) { return none }
  morning = if year.days.get(row + 1) is some(tomorrow) {
    morning_of(tomorrow.day, tomorrow.activities, tomorrow.day.wake_up(), school)
  } else {
    morning_after_table(today, school)
  }

  subuh = today.day.prayers.times.subuh
  rest = count_rest(today.day, today.activities, subuh, day_minutes, school) + morning.rest
  Night { row, lights_out: today.day.lights_out(), wake_up: morning.wake_up, rest }
}

// What the next date gives to a night: its end, and the rest from then until Subuh.
data Morning { wake_up: Minute, rest: Int }

fn morning_of(day: Day, activities: [Activity], wake_up: Minute, school: School) -> Morning {
  Morning { wake_up, rest: count_rest(day, activities, wake_up, day.prayers.times.subuh, school) }
}

// The date after the table has its own routine, which goes by the last date's prayer times. If that
// begins when the last date's does, the same bell would be rung for it. An ideal rest may have
// begun before that bell, and those minutes are in the night already.
fn morning_after_table(last: SchoolDay, school: School) -> Morning {
  (occasion, times) = (school.occasion_after(), last.day.prayers.times)
  next = ideal_day(occasion, times, school)
  has_same_bell = next.wake_up() == ideal_day(last.occasion, times, school).wake_up()
  wake_up = if has_same_bell { last.day.wake_up() } else { next.wake_up() }
  morning_of(next, school.activities_for(occasion.standing), wake_up, school)
}

// The minutes of rest between these times that count as sleep.
fn count_rest(day: Day, activities: [Activity], from: Minute, to: Minute, school: School) -> Int {
  claim if school.rest_counts_as_sleep {
    result == day.sessions.sum(it => spec_session_rest(it, activities, from, to))
  } else {
    result == 0
  }

  if not school.rest_counts_as_sleep { return 0 }
  var total = 0
  for session in day.sessions {
    minutes = min(session.span.end, to) - max(session.span.start, from)
    if activities[session.activity].kind == :rest and minutes > 0 { total += minutes }
  }

  total
}

pub fn short_nights(year: Year, school: School) -> List<Night> {
  // Every date that falls short is listed, and no other.
  claim every row in 0..year.days.size {
    if night_of(row, year, school) is some(night) {
      result.has(night) == (night.minutes() < school.sleep_goal)
    }
  }

  claim every night in result {
    night.row < year.days.size and night_of(night.row, year, school) == night
  }

  claim every at in 1..result.size { result[at - 1].row < result[at].row }

  var short = List<Night>()
  for row in 0..year.days.size {
    invariant every at in 1..short.size { short[at - 1].row < short[at].row }
    invariant every night in short {
      night.row < row and night_of(night.row, year, school) == night
    }

    invariant every done in 0..row {
      if night_of(done, year, school) is some(night) {
        short.has(night) == (night.minutes() < school.sleep_goal)
      }
    }

    night = night_of(row, year, school) else continue
    if night.minutes() < school.sleep_goal { short.push(night) }
  }

  short
}
