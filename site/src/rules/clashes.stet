// The activities that are moved or left out, so that neither happens without a word.
import ./chain { Session }
import ./layout { turn_of }
import ./prayers { PrayerDay }
import ./routine { Activity }
import ./ties { may_take }
import ./year { Origin, SchoolDay, Year }

pub fn is_left_out(position: Size, today: SchoolDay) -> Bool {
  claim result
    == (today.is_due(position)
      and every session in today.day.sessions { session.activity != position })

  today.is_due(position) and not today.day.sessions.any(session => session.activity == position)
}

// An activity that's tied to a prayer is moved if it runs out of the order of the day with any that
// was fitted in before it: one that's tied to the clock, or one that's higher in the list.
pub fn is_moved(position: Size, today: SchoolDay) -> Bool {
  claim if result { not is_left_out(position, today) }
  claim if not result and today.is_due(position) {
    every ours in today.day.sessions {
      every fixed in today.day.sessions {
        if ours.activity == position {
          not strays_past(ours, fixed, today.activities, today.day.prayers)
        }
      }
    }
  }

  sessions = today.day.sessions
  today.is_due(position)
    and today.activities[position].tie is not :clock(_)
    and sessions.any(
      ours => ours.activity == position
        and sessions.any(
          theirs => is_out_of_turn(ours, theirs, today.activities, today.day.prayers)
        )
    )
}

fn is_out_of_turn(
  ours: Session,
  theirs: Session,
  activities: [Activity],
  prayers: PrayerDay,
) -> Bool {
  claim if strays_past(ours, theirs, activities, prayers) { result }

  is_fitted_first = theirs.activity < ours.activity or activities[theirs.activity].tie is :clock(_)
  is_fitted_first
    and (theirs.span.start < ours.span.start)
      != (turn_of(theirs.activity, activities, prayers)
        < turn_of(ours.activity, activities, prayers))
}

// The activity is on the far side of one on the clock, which is set for its side of its prayer, as
// a study after "Ready for bed" is. This doesn't go by the order of the day.
spec fn strays_past(
  ours: Session,
  fixed: Session,
  activities: [Activity],
  prayers: PrayerDay,
) -> Bool {
  ours.activity < activities.size
    and fixed.activity < activities.size
    and may_take(ours.span, activities[ours.activity], prayers)
    and may_take(fixed.span, activities[fixed.activity], prayers)
    and activities[fixed.activity].tie is :clock(start)
    and match activities[ours.activity].tie {
      :after(prayer, pause) =>
        prayers.span(prayer).end + pause <= start and fixed.span.end <= ours.span.start
      :before(prayer, pause) => start + activities[fixed.activity].minutes
          <= prayers.span(prayer).start - pause
        and ours.span.end <= fixed.span.start
      :clock(_) => false
    }
}

pub type Trouble = left_out | moved

fn Trouble.befalls(self, position: Size, today: SchoolDay) -> Bool {
  claim if self == :left_out { result == is_left_out(position, today) }
  claim if self == :moved { result == is_moved(position, today) }
  claim if result { today.is_due(position) }

  match self {
    :left_out => is_left_out(position, today)
    :moved => is_moved(position, today)
  }
}

fn Trouble.finds(self, origin: Origin, today: SchoolDay) -> Bool {
  today.position_of(origin) is some(position) and @befalls(position, today)
}

// An activity that has one trouble on the rows from `first` to `last`, whenever it's due on them.
pub data Clash { activity: Origin, first: Size, last: Size, dates: Int }

spec fn Clash.covers(self, origin: Origin, row: Int) -> Bool {
  @activity == origin and @first <= row <= @last
}

spec fn Clash.is_true_of(self, days: [SchoolDay], trouble: Trouble) -> Bool {
  @first <= @last < days.size
    and trouble.finds(@activity, days[@first])
    and trouble.finds(@activity, days[@last])
    and (every row in @first..=@last {
      trouble.finds(@activity, days[row]) == (days[row].position_of(@activity) is not none)
    })
    and @dates == days[@first..@last + 1].count(today => trouble.finds(@activity, today))
}

pub fn clashes_in(year: Year, trouble: Trouble) -> List<Clash> {
  // Whatever has this trouble is listed, and nothing else is.
  claim every row, today in year.days {
    every position in 0..today.activities.size {
      if trouble.befalls(position, today) {
        any clash in result {
          today.position_of(clash.activity) == position and clash.first <= row <= clash.last
        }
      }
    }
  }

  claim every clash in result { clash.is_true_of(year.days, trouble) }

  var clashes = List<Clash>()
  origins = year.origins()
  for at, origin in origins {
    invariant every done in origins[..at] {
      every row, today in year.days {
        if trouble.finds(done, today) {
          any clash in clashes { clash.covers(done, row) }
        }
      }
    }

    clashes.append(clashes_of(origin, year.days, trouble))
  }

  clashes.sorted_by(clash => clash.first)
}

fn clashes_of(origin: Origin, days: [SchoolDay], trouble: Trouble) -> List<Clash> {
  claim every row, today in days {
    if trouble.finds(origin, today) {
      any clash in result { clash.covers(origin, row) }
    }
  }

  claim every clash in result { clash.activity == origin and clash.is_true_of(days, trouble) }

  var clashes = List<Clash>(), is_running = false
  for row, today in days {
    invariant every clash in clashes {
      clash.activity == origin and clash.last < row and clash.is_true_of(days, trouble)
    }

    // Every troubled date so far is in a run.
    invariant every done in 0..row {
      if trouble.finds(origin, days[done]) {
        any clash in clashes { clash.covers(origin, done) }
      }
    }

    invariant if is_running {
      clashes.size > 0 and every since in clashes[clashes.size - 1].last + 1..row {
        days[since].position_of(origin) is none
      }
    }

    if today.position_of(origin) is none { continue }
    is_troubled = trouble.finds(origin, today)
    if is_troubled and is_running {
      // The activity wasn't due on the dates since the run's last, so only this one adds to it.
      spec run = clashes[clashes.size - 1]
      prove days[run.last + 1..row].count(it => trouble.finds(origin, it)) == 0
      prove days[run.first..row + 1].count(it => trouble.finds(origin, it)) == run.dates + 1
      edit clash = clashes[clashes.size - 1]
      clash.last = row
      clash.dates += 1
    } else if is_troubled {
      clashes.push(Clash { activity: origin, first: row, last: row, dates: 1 })
    }

    is_running = is_troubled
  }

  clashes
}

// The rows of the prayer table on which anything is moved or left out.
pub fn crowded_rows(year: Year) -> List<Int> {
  claim every row in result { 0 <= row < year.days.size and is_crowded(year.days[row]) }

  claim every row, today in year.days {
    if is_crowded(today) { result.has(row) }
  }

  var rows = List<Int>()
  for row, today in year.days {
    if is_crowded(today) { rows.push(row) }
  }

  rows
}

fn is_crowded(today: SchoolDay) -> Bool {
  claim result == any position in 0..today.activities.size {
    is_left_out(position, today) or is_moved(position, today)
  }

  for position in 0..today.activities.size {
    if is_left_out(position, today) or is_moved(position, today) { return true }
  }

  false
}
