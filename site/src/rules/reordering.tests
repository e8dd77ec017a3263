import ./editing { new_activity }
import ./routine { DayKind }

// The activities' ids count from 0.
fn routine_of(days: [List<DayKind>]) -> List<Activity> {
  List.filled_by(days.size, id => Activity { ..new_activity(id, :ordinary), days: days[id] })
}

fn ids_on(kind: DayKind, activities: [Activity]) -> List<Int> {
  activities.filter(it => it.days.has(kind)).map(it => it.id)
}

// Whether some one order has each of these lists in its own. It keeps taking an id that no list has
// behind another.
fn can_merge(take lists: List<List<Int>>) -> Bool {
  while lists.any(list => not list.is_empty()) {
    next = lists
        .filter_map(list => list.first())
        .first_where(id => lists.all(list => (list.find(id) else 0) == 0))
      else return false
    for edit list in lists { list.retain(id => id != next) }
  }

  true
}

// The open activity is listed too, whichever kinds of day it has.
test "a move keeps the order of each kind of day where it passed nothing, if any order could" (
  takes_place: [[Bool; 4]; 7],
  listed: DayKind,
  open: u8,
) {
  before = routine_of(takes_place.map(row => DayKind.all.filter(kind => row[Int(kind)])))
  shown = before.filter(it => it.days.has(listed) or it.id == open % 14).map(it => it.id)
  for from, id in shown {
    for to in 0..shown.size {
      var after = copy before, wanted = copy shown
      move_row(edit after, shown, from, to)
      wanted.insert(to, wanted.remove(from))
      expect after.sorted_by(it => it.id) == before
      expect after.map(it => it.id).filter(it => shown.has(it)) == wanted

      passed = shown[min(from, to)..=max(from, to)].filter(it => it != id)
      spared = DayKind.all.filter(
        kind => not (before[id].days.has(kind) and passed.any(it => before[it].days.has(kind)))
      )

      // None that has changed could have been kept along with those that were.
      kept = spared.filter(kind => ids_on(kind, after) == ids_on(kind, before))
      for kind in spared {
        lists = (kept + [kind]).map(it => ids_on(it, before))
        expect kept.has(kind) or not can_merge(lists + [copy wanted])
      }

      if can_merge(spared.map(kind => ids_on(kind, before)) + [wanted]) { expect kept == spared }
    }
  }
}

// The ids in order, and the notice, once a row has been moved in the ordinary days' list.
fn after_move(days: [List<DayKind>], from: Size, to: Size) -> (List<Int>, Text) {
  before = routine_of(days)
  var after = copy before
  move_row(edit after, ids_on(:ordinary, before), from, to)
  (after.map(it => it.id), notice_of_move(before, after, :ordinary) else "")
}

test "what has to follow an activity on another kind of day goes along with it" {
  expect after_move([[:ordinary, :friday], [:friday], [:ramadan], [:ordinary]], 0, 1)
    == ([3, 0, 1, 2], "")
}

test "if Fridays and Ramadan can't both keep their order, Fridays do, and Ramadan is named" {
  expect after_move([[:ordinary, :friday], [:friday, :ramadan], [:ordinary, :ramadan]], 0, 1)
    == ([2, 0, 1], "The order changed on Ramadan days too.")
}

test "on a kind of day where it passes something, it goes no further than it has to" {
  both: List<DayKind> = [:ordinary, :friday]
  expect after_move([both, [:friday], both, [:friday], [:ordinary]], 0, 2)
    == ([1, 2, 4, 0, 3], "The order changed on Fridays too.")
}

test "the notice names each other kind of day whose order changed" {
  (days, listed, names) = each<(List<DayKind>, DayKind, Text)>(
    ([:ordinary, :friday], :friday, "ordinary days"),
    ([:ordinary, :friday, :ramadan_friday], :ordinary, "Fridays and Ramadan Fridays"),
    (DayKind.all.list(), :friday, "ordinary days, Ramadan days and Ramadan Fridays"),
  )
  before = routine_of([days, days])
  expect notice_of_move(before, before.reversed(), listed) == "The order changed on {names} too."
}
