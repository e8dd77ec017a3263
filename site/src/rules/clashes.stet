// The activities that there's no room for, so that none is dropped without a word.
import ./routine { Activity }
import ./year { SchoolDay, Year }

pub fn is_left_out(position: Size, activity: Activity, today: SchoolDay) -> Bool {
  claim result
    == (activity.days.has(today.occasion.kind())
      and every session in today.day.sessions { session.activity != position })

  activity.days.has(today.occasion.kind())
    and not today.day.sessions.any(session => session.activity == position)
}

// An activity that's left out on the rows from `first` to `last`, whenever it's due on them.
pub data Clash { activity: Size, first: Size, last: Size, dates: Int }

spec fn Clash.covers(self, position: Int, row: Int) -> Bool {
  @activity == position and @first <= row <= @last
}

spec fn Clash.is_true_of(self, days: [SchoolDay], activity: Activity) -> Bool {
  @first <= @last < days.size
    and is_left_out(@activity, activity, days[@first])
    and is_left_out(@activity, activity, days[@last])
    and (every row in @first..=@last {
      is_left_out(@activity, activity, days[row]) == activity.days.has(days[row].occasion.kind())
    })
    and @dates == days[@first..@last + 1].count(today => is_left_out(@activity, activity, today))
}

pub fn clashes_in(year: Year, activities: [Activity]) -> List<Clash> {
  // Whatever is left out is listed, and nothing else is.
  claim every position, activity in activities {
    every row, today in year.days {
      if is_left_out(position, activity, today) {
        any clash in result { clash.covers(position, row) }
      }
    }
  }

  claim every clash in result {
    clash.activity < activities.size and clash.is_true_of(year.days, activities[clash.activity])
  }

  var clashes = List<Clash>()
  for position, activity in activities { clashes.append(clashes_of(position, activity, year.days)) }
  clashes.sorted_by(clash => clash.first)
}

fn clashes_of(position: Size, activity: Activity, days: [SchoolDay]) -> List<Clash> {
  claim every row, today in days {
    if is_left_out(position, activity, today) {
      any clash in result { clash.covers(position, row) }
    }
  }

  claim every clash in result {
    clash.activity == position and clash.is_true_of(days, activity)
  }

  var clashes = List<Clash>(), is_running = false
  for row, today in days {
    invariant every clash in clashes {
      clash.activity == position and clash.last < row and clash.is_true_of(days, activity)
    }

    invariant every done in 0..row {
      if is_left_out(position, activity, days[done]) {
        any clash in clashes { clash.covers(position, done) }
      }
    }

    invariant if is_running {
      clashes.size > 0 and every since in clashes[clashes.size - 1].last + 1..row {
        not activity.days.has(days[since].occasion.kind())
      }
    }

    if not activity.days.has(today.occasion.kind()) { continue }
    is_missing = is_left_out(position, activity, today)
    if is_missing and is_running {
      edit clash = clashes[clashes.size - 1]
      clash.last = row
      clash.dates += 1
    } else if is_missing {
      clashes.push(Clash { activity: position, first: row, last: row, dates: 1 })
    }

    is_running = is_missing
  }

  clashes
}

// The rows of the prayer table on which anything is left out.
pub fn crowded_rows(year: Year, activities: [Activity]) -> List<Int> {
  claim every row in result {
    0 <= row < year.days.size and is_crowded(year.days[row], activities)
  }

  claim every row, today in year.days {
    if is_crowded(today, activities) { result.has(row) }
  }

  var rows = List<Int>()
  for row, today in year.days {
    if is_crowded(today, activities) { rows.push(row) }
  }

  rows
}

fn is_crowded(today: SchoolDay, activities: [Activity]) -> Bool {
  claim result == any position, activity in activities { is_left_out(position, activity, today) }

  for position, activity in activities {
    if is_left_out(position, activity, today) { return true }
  }

  false
}
