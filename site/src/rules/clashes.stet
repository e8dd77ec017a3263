// The activities that there's no room for, so that none is dropped without a word.
import ./routine { Activity }
import ./year { SchoolDay, Year }

pub fn is_left_out(position: Size, activity: Activity, today: SchoolDay) -> Bool {
  activity.days.has(today.occasion.kind())
    and not today.day.sessions.any(session => session.activity == position)
}

// An activity that's left out on the rows from `first` to `last`, whenever it's due on them.
pub data Clash { activity: Size, first: Size, last: Size, dates: Int }

pub fn clashes_in(year: Year, activities: [Activity]) -> List<Clash> {
  var clashes = List<Clash>()
  for position, activity in activities {
    var is_running = false
    for row, today in year.days {
      if not activity.days.has(today.occasion.kind()) { continue }
      is_missing = is_left_out(position, activity, today)
      if is_missing and not is_running {
        clashes.push(Clash { activity: position, first: row, last: row, dates: 0 })
      }

      is_running = is_missing
      if is_missing {
        edit clash = clashes[clashes.size - 1]
        clash.last = row
        clash.dates += 1
      }
    }
  }

  clashes.sorted_by(clash => clash.first)
}

// The rows of the prayer table on which anything is left out.
pub fn crowded_rows(year: Year, activities: [Activity]) -> List<Int> {
  var rows = List<Int>()
  for row, today in year.days {
    due = activities.count(activity => activity.days.has(today.occasion.kind()))
    if today.day.sessions.size < due { rows.push(row) }
  }

  rows
}
