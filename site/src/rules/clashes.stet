// The activities that are moved or left out, so that neither happens without a word.
import ./chain { Session }
import ./layout { turn_of }
import ./prayers { PrayerDay }
import ./routine { Activity }
import ./ties { may_take }
import ./year { SchoolDay, Year }

pub fn is_left_out(position: Size, activity: Activity, today: SchoolDay) -> Bool {
  claim result
    == (activity.days.has(today.occasion.kind())
      and every session in today.day.sessions { session.activity != position })

  activity.days.has(today.occasion.kind())
    and not today.day.sessions.any(session => session.activity == position)
}

// An activity that's tied to a prayer is moved if it runs out of the order of the day with any that
// was fitted in before it: one that's tied to the clock, or one that's higher in the list.
pub fn is_moved(position: Size, activities: [Activity], today: SchoolDay) -> Bool {
  claim if result { not is_left_out(position, activities[position], today) }
  claim if not result and activities[position].days.has(today.occasion.kind()) {
    every ours in today.day.sessions {
      every fixed in today.day.sessions {
        if ours.activity == position { not strays_past(ours, fixed, activities, today.day.prayers) }
      }
    }
  }

  (activity, sessions) = (activities[position], today.day.sessions)
  activity.tie is not :clock(_)
    and activity.days.has(today.occasion.kind())
    and sessions.any(
      ours => ours.activity == position
        and sessions.any(theirs => is_out_of_turn(ours, theirs, activities, today.day.prayers))
    )
}

fn is_out_of_turn(
  ours: Session,
  theirs: Session,
  activities: [Activity],
  prayers: PrayerDay,
) -> Bool {
  claim if strays_past(ours, theirs, activities, prayers) { result }

  is_fitted_first = theirs.activity < ours.activity or activities[theirs.activity].tie is :clock(_)
  is_fitted_first
    and (theirs.span.start < ours.span.start)
      != (turn_of(theirs.activity, activities, prayers)
        < turn_of(ours.activity, activities, prayers))
}

// The activity is on the far side of one on the clock, which is set for its side of its prayer, as
// a study after "Ready for bed" is. This doesn't go by the order of the day.
spec fn strays_past(
  ours: Session,
  fixed: Session,
  activities: [Activity],
  prayers: PrayerDay,
) -> Bool {
  ours.activity < activities.size
    and fixed.activity < activities.size
    and may_take(ours.span, activities[ours.activity], prayers)
    and may_take(fixed.span, activities[fixed.activity], prayers)
    and activities[fixed.activity].tie is :clock(start)
    and match activities[ours.activity].tie {
      :after(prayer, pause) =>
        prayers.span(prayer).end + pause <= start and fixed.span.end <= ours.span.start
      :before(prayer, pause) => start + activities[fixed.activity].minutes
          <= prayers.span(prayer).start - pause
        and ours.span.end <= fixed.span.start
      :clock(_) => false
    }
}

pub type Trouble = left_out | moved

fn Trouble.befalls(self, position: Size, activities: [Activity], today: SchoolDay) -> Bool {
  claim if self == :left_out { result == is_left_out(position, activities[position], today) }
  claim if self == :moved { result == is_moved(position, activities, today) }
  claim if result { activities[position].days.has(today.occasion.kind()) }

  match self {
    :left_out => is_left_out(position, activities[position], today)
    :moved => is_moved(position, activities, today)
  }
}

// An activity that has one trouble on the rows from `first` to `last`, whenever it's due on them.
pub data Clash { activity: Size, first: Size, last: Size, dates: Int }

spec fn Clash.covers(self, position: Int, row: Int) -> Bool {
  @activity == position and @first <= row <= @last
}

spec fn Clash.is_true_of(
  self,
  days: [SchoolDay],
  activities: [Activity],
  trouble: Trouble,
) -> Bool {
  @activity < activities.size
    and @first <= @last < days.size
    and trouble.befalls(@activity, activities, days[@first])
    and trouble.befalls(@activity, activities, days[@last])
    and (every row in @first..=@last {
      trouble.befalls(@activity, activities, days[row])
        == activities[@activity].days.has(days[row].occasion.kind())
    })
    and @dates
      == days[@first..@last + 1].count(today => trouble.befalls(@activity, activities, today))
}

pub fn clashes_in(year: Year, activities: [Activity], trouble: Trouble) -> List<Clash> {
  // Whatever has this trouble is listed, and nothing else is.
  claim every position in 0..activities.size {
    every row, today in year.days {
      if trouble.befalls(position, activities, today) {
        any clash in result { clash.covers(position, row) }
      }
    }
  }

  claim every clash in result { clash.is_true_of(year.days, activities, trouble) }

  var clashes = List<Clash>()
  for position in 0..activities.size {
    clashes.append(clashes_of(position, activities, year.days, trouble))
  }

  clashes.sorted_by(clash => clash.first)
}

fn clashes_of(
  position: Size,
  activities: [Activity],
  days: [SchoolDay],
  trouble: Trouble,
) -> List<Clash> {
  require position < activities.size
  claim every row, today in days {
    if trouble.befalls(position, activities, today) {
      any clash in result { clash.covers(position, row) }
    }
  }

  claim every clash in result {
    clash.activity == position and clash.is_true_of(days, activities, trouble)
  }

  activity = activities[position]
  var clashes = List<Clash>(), is_running = false
  for row, today in days {
    invariant every clash in clashes {
      clash.activity == position
        and clash.last < row
        and clash.is_true_of(days, activities, trouble)
    }

    // Every troubled date so far is in a run.
    invariant every done in 0..row {
      if trouble.befalls(position, activities, days[done]) {
        any clash in clashes { clash.covers(position, done) }
      }
    }

    invariant if is_running {
      clashes.size > 0 and every since in clashes[clashes.size - 1].last + 1..row {
        not activity.days.has(days[since].occasion.kind())
      }
    }

    if not activity.days.has(today.occasion.kind()) { continue }
    is_troubled = trouble.befalls(position, activities, today)
    if is_troubled and is_running {
      // The activity wasn't due on the dates since the run's last, so only this one adds to it.
      spec run = clashes[clashes.size - 1]
      prove days[run.last + 1..row].count(it => trouble.befalls(position, activities, it)) == 0
      prove days[run.first..row + 1].count(it => trouble.befalls(position, activities, it))
        == run.dates + 1
      edit clash = clashes[clashes.size - 1]
      clash.last = row
      clash.dates += 1
    } else if is_troubled {
      clashes.push(Clash { activity: position, first: row, last: row, dates: 1 })
    }

    is_running = is_troubled
  }

  clashes
}

// The rows of the prayer table on which anything is moved or left out.
pub fn crowded_rows(year: Year, activities: [Activity]) -> List<Int> {
  claim every row in result {
    0 <= row < year.days.size and is_crowded(year.days[row], activities)
  }

  claim every row, today in year.days {
    if is_crowded(today, activities) { result.has(row) }
  }

  var rows = List<Int>()
  for row, today in year.days {
    if is_crowded(today, activities) { rows.push(row) }
  }

  rows
}

fn is_crowded(today: SchoolDay, activities: [Activity]) -> Bool {
  claim result == any position, activity in activities {
    is_left_out(position, activity, today) or is_moved(position, activities, today)
  }

  for position, activity in activities {
    if is_left_out(position, activity, today) or is_moved(position, activities, today) {
      return true
    }
  }

  false
}
