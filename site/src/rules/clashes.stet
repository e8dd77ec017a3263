// The activities that are moved or left out, so that neither happens without a word.
import ./chain { Session }
import ./layout { turn_of }
import ./prayers { PrayerDay }
import ./routine { Activity }
import ./ties { may_take }
import ./year { SchoolDay, Year }

pub fn is_left_out(position: Size, today: SchoolDay) -> Bool {
  claim result
    == (today.is_due(position)
      and every session in today.day.sessions { session.activity != position })

  today.is_due(position) and not today.day.sessions.any(session => session.activity == position)
}

// An activity that's tied to a prayer is moved if it runs out of the order of the day with any that
// was fitted in before it: one that's tied to the clock, or one that's higher in the list.
pub fn is_moved(position: Size, today: SchoolDay) -> Bool {
  claim if result { not is_left_out(position, today) }
  claim if not result and today.is_due(position) {
    every ours in today.day.sessions {
      every fixed in today.day.sessions {
        if ours.activity == position {
          not strays_past(ours, fixed, today.activities, today.day.prayers)
        }
      }
    }
  }

  sessions = today.day.sessions
  today.is_due(position)
    and today.activities[position].tie is not :clock(_)
    and sessions.any(
      ours => ours.activity == position
        and sessions.any(
          theirs => is_out_of_turn(ours, theirs, today.activities, today.day.prayers)
        )
    )
}

fn is_out_of_turn(
  ours: Session,
  theirs: Session,
  activities: [Activity],
  prayers: PrayerDay,
) -> Bool {
  claim if strays_past(ours, theirs, activities, prayers) { result }

  is_fitted_first = theirs.activity < ours.activity or activities[theirs.activity].tie is :clock(_)
  is_fitted_first
    and (theirs.span.start < ours.span.start)
      != (turn_of(theirs.activity, activities, prayers)
        < turn_of(ours.activity, activities, prayers))
}

// The activity is on the far side of one on the clock, which is set for its side of its prayer, as
// a study after "Ready for bed" is. This doesn't go by the order of the day.
spec fn strays_past(
  ours: Session,
  fixed: Session,
  activities: [Activity],
  prayers: PrayerDay,
) -> Bool {
  ours.activity < activities.size
    and fixed.activity < activities.size
    and may_take(ours.span, activities[ours.activity], prayers)
    and may_take(fixed.span, activities[fixed.activity], prayers)
    and activities[fixed.activity].tie is :clock(start)
    and match activities[ours.activity].tie {
      :after(prayer, pause) =>
        prayers.span(prayer).end + pause <= start and fixed.span.end <= ours.span.start
      :before(prayer, pause) => start + activities[fixed.activity].minutes
          <= prayers.span(prayer).start - pause
        and ours.span.end <= fixed.span.start
      :clock(_) => false
    }
}

pub type Trouble = left_out | moved

fn Trouble.befalls(self, position: Size, today: SchoolDay) -> Bool {
  claim if self == :left_out { result == is_left_out(position, today) }
  claim if self == :moved { result == is_moved(position, today) }
  claim if result { today.is_due(position) }

  match self {
    :left_out => is_left_out(position, today)
    :moved => is_moved(position, today)
  }
}

// An activity that has one trouble on the rows from `first` to `last`, whenever it's due on them.
pub data Clash { activity: Size, first: Size, last: Size, dates: Int }

spec fn Clash.covers(self, position: Int, row: Int) -> Bool {
  @activity == position and @first <= row <= @last
}

spec fn Clash.is_true_of(
  self,
  days: [SchoolDay],
  activities: [Activity],
  trouble: Trouble,
) -> Bool {
  @activity < activities.size
    and @first <= @last < days.size
    and trouble.befalls(@activity, days[@first])
    and trouble.befalls(@activity, days[@last])
    and (every row in @first..=@last {
      trouble.befalls(@activity, days[row]) == days[row].is_due(@activity)
    })
    and @dates == days[@first..@last + 1].count(today => trouble.befalls(@activity, today))
}

pub fn clashes_in(year: Year, activities: [Activity], trouble: Trouble) -> List<Clash> {
  // Whatever has this trouble is listed, and nothing else is.
  claim every position in 0..activities.size {
    every row, today in year.days {
      if trouble.befalls(position, today) {
        any clash in result { clash.covers(position, row) }
      }
    }
  }

  claim every clash in result { clash.is_true_of(year.days, activities, trouble) }

  var clashes = List<Clash>()
  for position in 0..activities.size {
    clashes.append(clashes_of(position, activities, year.days, trouble))
  }

  clashes.sorted_by(clash => clash.first)
}

fn clashes_of(
  position: Size,
  activities: [Activity],
  days: [SchoolDay],
  trouble: Trouble,
) -> List<Clash> {
  require position < activities.size
  claim every row, today in days {
    if trouble.befalls(position, today) {
      any clash in result { clash.covers(position, row) }
    }
  }

  claim every clash in result {
    clash.activity == position and clash.is_true_of(days, activities, trouble)
  }

  var clashes = List<Clash>(), is_running = false
  for row, today in days {
    invariant every clash in clashes {
      clash.activity == position
        and clash.last < row
        and clash.is_true_of(days, activities, trouble)
    }

    // Every troubled date so far is in a run.
    invariant every done in 0..row {
      if trouble.befalls(position, days[done]) {
        any clash in clashes { clash.covers(position, done) }
      }
    }

    invariant if is_running {
      clashes.size > 0 and every since in clashes[clashes.size - 1].last + 1..row {
        not days[since].is_due(position)
      }
    }

    if not today.is_due(position) { continue }
    is_troubled = trouble.befalls(position, today)
    if is_troubled and is_running {
      // The activity wasn't due on the dates since the run's last, so only this one adds to it.
      spec run = clashes[clashes.size - 1]
      prove days[run.last + 1..row].count(it => trouble.befalls(position, it)) == 0
      prove days[run.first..row + 1].count(it => trouble.befalls(position, it)) == run.dates + 1
      edit clash = clashes[clashes.size - 1]
      clash.last = row
      clash.dates += 1
    } else if is_troubled {
      clashes.push(Clash { activity: position, first: row, last: row, dates: 1 })
    }

    is_running = is_troubled
  }

  clashes
}

// The rows of the prayer table on which anything is moved or left out.
pub fn crowded_rows(year: Year) -> List<Int> {
  claim every row in result { 0 <= row < year.days.size and is_crowded(year.days[row]) }

  claim every row, today in year.days {
    if is_crowded(today) { result.has(row) }
  }

  var rows = List<Int>()
  for row, today in year.days {
    if is_crowded(today) { rows.push(row) }
  }

  rows
}

fn is_crowded(today: SchoolDay) -> Bool {
  claim result == any position in 0..today.activities.size {
    is_left_out(position, today) or is_moved(position, today)
  }

  for position in 0..today.activities.size {
    if is_left_out(position, today) or is_moved(position, today) { return true }
  }

  false
}
