test "varying an activity leaves each kind of day with the routine that it had" (
  before: List<Activity>,
  at: u8,
  day: DayKind,
) {
  id = (before.get(at) else return).id
  var after = copy before
  vary(edit after, id, day, -1)
  for kind in DayKind.all {
    expect after.filter(it => it.days.has(kind)).map(it => (it.name, it.tie, it.minutes))
      == before.filter(it => it.days.has(kind)).map(it => (it.name, it.tie, it.minutes))
  }
}

test "an activity can't be taken off its last kind of day" {
  var activity = new_activity(1, :friday)
  set_day(edit activity, :friday, false)
  set_day(edit activity, :ordinary, true)
  expect activity.days == [:ordinary, :friday]
}
