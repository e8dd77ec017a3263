// The changes that the head can make to the routine, and to what special days add and drop. Another
// tab may have removed an activity or an entry, so an id that's unknown changes nothing.
import ./routine { Activity, DayKind, Length }
import ./school { School }

// An entry may still hold the id of an activity that it dropped and that has since been removed.
pub fn unused_id(school: School) -> Int {
  claim every activity in school.activities { activity.id != result }
  claim every entry in school.calendar.entries {
    not entry.dropped.has(result) and every activity in entry.activities { activity.id != result }
  }

  var highest = highest_id(school.activities)
  for at, entry in school.calendar.entries {
    invariant every activity in school.activities { activity.id <= highest }
    invariant every done in school.calendar.entries[..at] {
      (every id in done.dropped { id <= highest })
        and every activity in done.activities { activity.id <= highest }
    }

    highest = max(highest, max(highest_id(entry.activities), entry.dropped.max() else 0))
  }

  highest + 1
}

fn highest_id(activities: [Activity]) -> Int { activities.map(it => it.id).max() else 0 }

// Gives each activity an id of its own, whatever ids they came with.
pub fn renumber(activities: [Activity], after: Int = 0) -> List<Activity> {
  List.filled_by(activities.size, at => Activity { ..activities[at], id: after + at + 1 })
}

// Does so throughout a school, whose entries go on dropping the same activities.
pub fn renumber_school(school: School) -> School {
  var renumbered = School { ..school, activities: renumber(school.activities) }
  var used: Int = school.activities.size
  for at, entry in school.calendar.entries {
    var dropped = List<Int>()
    for position, activity in school.activities {
      if entry.dropped.has(activity.id) { dropped.push(renumbered.activities[position].id) }
    }

    renumbered.calendar.set_dropped_and_own(at, dropped, renumber(entry.activities, after: used))
    used += entry.activities.size
  }

  renumbered.calendar.renumber()
  renumbered
}

// Changes the list that has this activity, which is the routine or an entry's own.
pub fn change_list_of(edit school: School, id: Int, make_change: pure fn(edit List<Activity>)) {
  if school.activities.any(it => it.id == id) {
    make_change(edit school.activities)
    return
  }

  at = school.calendar.entries.find_where(entry => entry.activities.any(it => it.id == id))
    else return
  var entry = copy school.calendar.entries[at]
  make_change(edit entry.activities)
  school.calendar.set_dropped_and_own(at, entry.dropped, entry.activities)
}

pub fn add_own(edit school: School, entry_id: Int, id: Int) {
  at = school.calendar.entries.find_where(it => it.id == entry_id) else return
  entry = copy school.calendar.entries[at]
  added = Activity { ..new_activity(id, :ordinary), days: DayKind.all.list() }
  school.calendar.set_dropped_and_own(at, entry.dropped, entry.activities + [added])
}

pub fn set_dropped(edit school: School, entry_id: Int, id: Int, is_dropped: Bool) {
  at = school.calendar.entries.find_where(it => it.id == entry_id) else return
  entry = copy school.calendar.entries[at]
  var dropped = entry.dropped.filter(it => it != id)
  if is_dropped { dropped.push(id) }
  school.calendar.set_dropped_and_own(at, dropped, entry.activities)
}

pub fn new_activity(id: Int, day: DayKind) -> Activity {
  Activity {
    id,
    name: "New activity",
    kind: :study,
    tie: :after(:ashar, 0),
    minutes: 15,
    days: [day],
  }
}

// Gives one kind of day a copy of the activity, which can then differ from the others'.
fn vary(edit activities: List<Activity>, id: Int, day: DayKind, copy_id: Int) {
  at = activities.find_where(it => it.id == id) else return
  others = activities[at].days.filter(it => it != day)
  if others.is_empty() or not activities[at].days.has(day) { return }
  activities.insert(at + 1, Activity { ..activities[at], id: copy_id, days: [day] })
  activities[at].days = others
}

// The copy is dropped wherever the original is.
pub fn vary_in(edit school: School, id: Int, day: DayKind, copy_id: Int) {
  change_list_of(edit school, id, list => vary(edit list, id, day, copy_id))
  for at, entry in copy school.calendar.entries {
    if entry.dropped.has(id) {
      school.calendar.set_dropped_and_own(at, entry.dropped + [copy_id], entry.activities)
    }
  }
}

// An activity keeps its last kind of day, or no list would show it.
pub fn set_day(edit activity: Activity, day: DayKind, is_on: Bool) {
  days = DayKind.all.filter(it => if it == day { is_on } else { activity.days.has(it) })
  if not days.is_empty() { activity.days = days }
}

// When it's first allowed to shorten, an activity may lose about a third.
pub fn set_shortening(edit activity: Activity, may_shorten: Bool) {
  least: Length = max(activity.minutes * 2 / 15 * 5, 5)
  activity.shorten_to = if may_shorten { least } else { none }
}
