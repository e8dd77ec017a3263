// The changes that the head can make to the routine. Another tab may have removed an activity, so
// an id that's unknown changes nothing.
import ./routine { Activity, DayKind, Length }

pub fn unused_id(activities: [Activity]) -> Int { (activities.map(it => it.id).max() else 0) + 1 }

// Gives each activity an id of its own, whatever ids they came with.
pub fn renumber(activities: [Activity]) -> List<Activity> {
  List.filled_by(activities.size, at => Activity { ..activities[at], id: at + 1 })
}

pub fn new_activity(id: Int, day: DayKind) -> Activity {
  Activity {
    id,
    name: "New activity",
    kind: :study,
    tie: :after(:ashar, 0),
    minutes: 15,
    days: [day],
  }
}

// Gives one kind of day a copy of the activity, which can then differ from the others'.
pub fn vary(edit activities: List<Activity>, id: Int, day: DayKind, copy_id: Int) {
  at = activities.find_where(it => it.id == id) else return
  others = activities[at].days.filter(it => it != day)
  if others.is_empty() or not activities[at].days.has(day) { return }
  activities.insert(at + 1, Activity { ..activities[at], id: copy_id, days: [day] })
  activities[at].days = others
}

// An activity keeps its last kind of day, or no list would show it.
pub fn set_day(edit activity: Activity, day: DayKind, is_on: Bool) {
  days = DayKind.all.filter(it => if it == day { is_on } else { activity.days.has(it) })
  if not days.is_empty() { activity.days = days }
}

// When it's first allowed to shorten, an activity may lose about a third.
pub fn set_shortening(edit activity: Activity, may_shorten: Bool) {
  least: Length = max(activity.minutes * 2 / 15 * 5, 5)
  activity.shorten_to = if may_shorten { least } else { none }
}
