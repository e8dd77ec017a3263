// Every kind of day takes its order from the one routine, of which a list shows only a part.
import ./routine { Activity }

// `shown` has the ids of a list's rows, and the one at `from` is to end up at `to`.
pub fn move_row(edit activities: List<Activity>, shown: [Int], from: Size, to: Size) {
  at = activities.find_where(it => it.id == shown[from]) else return
  moved = activities.remove(at)
  next = shown.get(if from <= to { to + 1 } else { to })
  activities.insert(activities.find_where(it => next == it.id) else activities.size, moved)
}
