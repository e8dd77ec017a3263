import ../helpers { june, small_school, with_exams, with_special }

test "varying an activity leaves each kind of day with the routine that it had" (
  before: List<Activity>,
  at: u8,
  day: DayKind,
) {
  id = (before.get(at) else return).id
  var after = copy before
  vary(edit after, id, day, -1)
  for kind in DayKind.all {
    expect after.filter(it => it.days.has(kind)).map(it => (it.name, it.tie, it.minutes))
      == before.filter(it => it.days.has(kind)).map(it => (it.name, it.tie, it.minutes))
  }
}

test "an activity can't be taken off its last kind of day" {
  var activity = new_activity(1, :friday)
  set_day(edit activity, :friday, false)
  set_day(edit activity, :ordinary, true)
  expect activity.days == [:ordinary, :friday]
}

// The names of what's due on an entry's special days of this kind.
fn due(school: School, entry: Size, kind: DayKind) -> List<Text> {
  school.activities_for(:special(entry)).filter(it => it.days.has(kind)).map(it => it.name)
}

test "varying any activity leaves special days with what they had" {
  var school = with_exams()
  added = unused_id(school)
  add_own(edit school, 1, added)
  before = copy school
  vary_in(edit school, each(1, 2, added), :friday, unused_id(school))
  expect school.activities_for(:special(0)).size == before.activities_for(:special(0)).size + 1
  for kind in DayKind.all { expect due(school, 0, kind) == due(before, 0, kind) }
}

test "a new activity isn't dropped in place of one that was removed" {
  var school = with_special(small_school(), "Exams", june(9), june(11), dropped: [5])
  change_list_of(edit school, 5, list => list.retain(it => it.id != 5))
  school.activities.push(new_activity(unused_id(school), :ordinary))
  expect due(school, 0, :ordinary) == ["Wake", "Fiqh", "Nap", "Tahfiz", "New activity"]
}

test "renumbering makes every id unique, and changes nothing that's due" (
  activities: List<Activity>,
  own: List<Activity>,
  dropped: List<Int>,
) {
  ids = dropped + activities.first_items(2).map(it => it.id)
  usual = with_exams(School { ..small_school(), activities })
  var before = with_special(usual, "Retreat", june(1), june(2))

  // These keep the ids that they were generated with, which may repeat.
  before.calendar.set_dropped_and_own(0, ids, own)
  after = renumber_school(before)
  all = after.activities + after.calendar.entries.flat_map(it => it.activities)
  expect Set.of(all.map(it => it.id)).size == all.size
  expect after.calendar.entries.map(it => it.id) == [1, 2]
  for entry in 0..2 {
    for kind in DayKind.all { expect due(after, entry, kind) == due(before, entry, kind) }
  }
}
