// Every kind of day takes its order from the one routine, of which a list shows only a part.
import ./routine { Activity, DayKind }

// `shown` has the ids of a list's rows, and the one at `from` is to end up at `to`.
pub fn move_row(edit activities: List<Activity>, shown: [Int], from: Size, to: Size) {
  claim is_permutation(activities, old activities)

  if to < from {
    activities = moved_up(activities, shown[from], shown[to..from])
  } else {
    activities = moved_down(activities, shown[from], shown[from + 1..=to])
  }
}

// The rule for a move is the same in both directions. So that it's written only once, a move down
// is made as a move up in the list turned upside down.
fn moved_down(activities: [Activity], id: Int, passed: [Int]) -> List<Activity> {
  upside_down = activities.reversed()
  moved_up(upside_down, id, passed).reversed()
}

// The kinds of day on which it passes nothing keep their order, and on the rest only it changes
// place. If no one order allows all of that, each kind is held if it can be with those before it.
fn moved_up(activities: [Activity], id: Int, passed: [Int]) -> List<Activity> {
  claim is_permutation(result, activities)

  at = activities.find_where(it => it.id == id) else return activities
  spared = DayKind.all.filter(
    kind => not activities.any(it => passed.has(it.id) and meet_on(kind, it, activities[at]))
  )

  var held = List<DayKind>()
  for kind in DayKind.all.sorted_by(it => not spared.has(it)) {
    tried = held + [kind]
    changed = reordered_kinds(activities, lifted(activities, at, passed, tried))
    if not changed.any(it => spared.has(it) and tried.has(it)) { held = tried }
  }

  lifted(activities, at, passed, held)
}

fn meet_on(kind: DayKind, ours: Activity, theirs: Activity) -> Bool {
  ours.days.has(kind) and theirs.days.has(kind)
}

// Puts the activity at this place above those that it passes. Whatever follows one of those on a
// held kind of day has to stay below it, and everything else stays above.
fn lifted(activities: [Activity], at: Size, passed: [Int], held: [DayKind]) -> List<Activity> {
  require at < activities.size
  claim is_permutation(result, activities)

  var above = List<Activity>(), below = List<Activity>()
  for done, other in activities[..at] {
    invariant is_permutation(above + below, activities[..done])

    follows = below.any(it => held.any(kind => meet_on(kind, it, other)))
    if passed.has(other.id) or follows { below.push(other) } else { above.push(other) }
  }

  above + [activities[at]] + below + activities[at + 1..]
}

fn reordered_kinds(before: [Activity], after: [Activity]) -> List<DayKind> {
  DayKind.all.filter(
    kind => before.filter(it => it.days.has(kind)) != after.filter(it => it.days.has(kind))
  )
}

// What to tell the head, who has moved a row in the list for one kind of day.
pub fn notice_of_move(before: [Activity], after: [Activity], listed: DayKind) -> Text? {
  claim (result is none) == every kind: DayKind {
    kind == listed
      or before.filter(it => it.days.has(kind)) == after.filter(it => it.days.has(kind))
  }

  var names = reordered_kinds(before, after).filter(it => it != listed).map(it => "{it.plural}")
  last = try names.pop()
  kinds = if names.is_empty() { last } else { "{names.join(", ")} and {last}" }
  "The order changed on {kinds} too."
}
