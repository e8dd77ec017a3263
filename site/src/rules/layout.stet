// Lays out one day by its own sun, before any thought of keeping the bells steady.
import ./chain { Chain, Range, Session, Slot, fits, leave_no_room, no_room_means_overlap }
import ./clock { Span, day_minutes }
import ./prayers { PrayerDay }
import ./routine { Activity, DayKind }
import ./ties { may_take, slot_for }

// The activities that fit in a day, in order, and the times that would suit that day best.
pub type Layout { pub readonly slots: List<Slot>, pub readonly ideal: List<Session> }
  claim fits(@ideal, @slots)

// Only what's due takes place, and only once. What's due and doesn't would have had to overlap
// another activity, wherever it went and however short it was.
pub spec fn is_complete(
  sessions: [Session],
  activities: [Activity],
  kind: DayKind,
  prayers: PrayerDay,
) -> Bool {
  opaque
  (every session in sessions {
    session.activity < activities.size and activities[session.activity].days.has(kind)
  })
    and (every at, session in sessions {
      every other in 0..at { sessions[other].activity != session.activity }
    })
    and every position, activity in activities {
      not activity.days.has(kind)
        or (any session in sessions { session.activity == position })
        or every span: Span {
          if may_take(span, activity, prayers) {
            any session in sessions { not span.is_clear_of(session.span) }
          }
        }
    }
}

// These are the same activities as the ideal's, in its order, and each is where it may be.
pub spec fn are_retiming_of(
  sessions: [Session],
  ideal: [Session],
  activities: [Activity],
  prayers: PrayerDay,
) -> Bool {
  sessions.size == ideal.size
    and (every at, session in sessions {
      session.activity == ideal[at].activity
        and session.activity < activities.size
        and may_take(session.span, activities[session.activity], prayers)
    })
    and every at in 1..sessions.size { sessions[at - 1].span.end <= sessions[at].span.start }
}

// Each slot is that of an activity that's due, and no activity has two.
pub spec fn are_due(
  slots: [Slot],
  activities: [Activity],
  kind: DayKind,
  prayers: PrayerDay,
) -> Bool {
  (every slot in slots {
    slot.activity < activities.size
      and activities[slot.activity].days.has(kind)
      and slot == slot_for(slot.activity, activities[slot.activity], prayers)
  })
    and every at, slot in slots {
      every other in 0..at { slots[other].activity != slot.activity }
    }
}

// The activity has a slot, or there's no room for one.
spec fn is_settled(
  position: Size,
  slots: [Slot],
  activities: [Activity],
  prayers: PrayerDay,
) -> Bool {
  position < activities.size
    and ((any slot in slots { slot.activity == position })
      or leave_no_room(slots, slot_for(position, activities[position], prayers)))
}

pub fn lay_out(activities: [Activity], kind: DayKind, prayers: PrayerDay) -> Layout {
  claim are_due(result.slots, activities, kind, prayers)
  claim every sessions: List<Session> {
    if fits(sessions, result.slots) { is_complete(sessions, activities, kind, prayers) }
  }

  claim every sessions: List<Session> {
    fits(sessions, result.slots) == are_retiming_of(sessions, result.ideal, activities, prayers)
  }

  ranked = by_priority(activities, kind)
  chain = admit(ranked, activities, kind, prayers)
  prove every sessions: List<Session> {
    if fits(sessions, chain.slots) { is_complete(sessions, activities, kind, prayers) }
  } by {
    settled_is_complete(sessions, chain.slots, activities, kind, prayers)
  }

  grown = grow(chain, ranked)
  wishes = List.filled_by(chain.slots.size, at => wish_for(grown.slots[at], activities))
  ideal = grown.settle(wishes).map(session => session.span)
  Layout { slots: chain.slots, ideal: chain.settle(ideal) }
}

spec fn are_each_due_once(ranked: [Size], activities: [Activity], kind: DayKind) -> Bool {
  every at, position in ranked {
    position < activities.size
      and activities[position].days.has(kind)
      and every other in 0..at { ranked[other] != position }
  }
}

// The places in the date's list of the activities that are due. When time is short, those that are
// fixed to the clock come first, and then those that are higher in the list.
fn by_priority(activities: [Activity], kind: DayKind) -> List<Size> {
  claim are_each_due_once(result, activities, kind)
  claim every position, activity in activities {
    if activity.days.has(kind) { result.has(position) }
  }

  var ranked = List<Size>()
  for position, activity in activities {
    if activity.days.has(kind) { ranked.push(position) }
  }

  ranked.sort_by(position => activities[position].tie is not :clock(_))
  ranked
}

// Takes in each activity that can fit, if need be with everything at its shortest.
fn admit(ranked: [Size], activities: [Activity], kind: DayKind, prayers: PrayerDay) -> Chain {
  proved require are_each_due_once(ranked, activities, kind)
  claim are_due(result.slots, activities, kind, prayers)
  claim every position in ranked { is_settled(position, result.slots, activities, prayers) }

  var chain = Chain.empty()
  for done, position in ranked {
    invariant every slot in chain.slots { ranked[..done].has(slot.activity) }

    // Whatever found no room earlier still has none.
    invariant every earlier in ranked[..done] {
      is_settled(earlier, chain.slots, activities, prayers)
    }

    slot = slot_for(position, activities[position], prayers)
    ahead = chain.slots.find_last_where(it => anchor(it, activities) <= anchor(slot, activities))
    _ = chain.add(slot, if ahead is some(at) { at + 1 } else { 0 })
  }

  chain
}

// Activities run in the order of these times, where they fit that way. A fixed one goes by its
// middle, so that a prayer that drifts over its start or its end doesn't swap it with what's tied
// to that prayer.
fn anchor(slot: Slot, activities: [Activity]) -> Int {
  match activities[slot.activity].tie {
    :clock(_) => (slot.start.low + slot.end.high) / 2
    :after(_, _) => slot.start.low
    :before(_, _) => slot.end.high
  }
}

// The order of the day is that of these pairs, so activities that are level go by the list.
pub fn turn_of(position: Size, activities: [Activity], prayers: PrayerDay) -> (Int, Size) {
  claim result.1 == position
  claim every span: Span {
    if may_take(span, activities[position], prayers) {
      match activities[position].tie {
        :after(prayer, pause) => result.0 == prayers.span(prayer).end + pause
        :before(prayer, pause) => result.0 == prayers.span(prayer).start - pause
        :clock(start) => start < result.0 < start + activities[position].minutes
      }
    }
  }

  (anchor(slot_for(position, activities[position], prayers), activities), position)
}

// Gives each activity in turn as much of its length as the others can spare.
fn grow(chain: Chain, ranked: [Size]) -> Chain {
  var grown = copy chain
  for position in ranked {
    at = grown.slots.find_where(slot => slot.activity == position) else continue
    slot = grown.slots[at]
    if slot.length.low == slot.length.high { continue }
    room = grown.latest[at].span.end - grown.earliest()[at].span.start
    minutes = min(slot.length.high, room)
    grown.try_slot(at, Slot { ..slot, length: Range { low: minutes, high: minutes } })
  }

  grown
}

// An activity that leads up to a prayer is as late as it can be, and any other as early.
fn wish_for(slot: Slot, activities: [Activity]) -> Span {
  minute = if activities[slot.activity].tie is :before(_, _) { day_minutes } else { 0 }
  Span { start: minute, end: minute }
}

proof fn settled_is_complete(
  sessions: [Session],
  slots: [Slot],
  activities: [Activity],
  kind: DayKind,
  prayers: PrayerDay,
) {
  require fits(sessions, slots) and are_due(slots, activities, kind, prayers)
  require every position, activity in activities {
    if activity.days.has(kind) { is_settled(position, slots, activities, prayers) }
  }

  claim is_complete(sessions, activities, kind, prayers)

  prove every position in 0..activities.size, span: Span {
    if activities[position].days.has(kind) and may_take(span, activities[position], prayers) {
      (any slot in slots { slot.activity == position })
        or any session in sessions { not span.is_clear_of(session.span) }
    }
  } by {
    spec extra = slot_for(position, activities[position], prayers)
    prove extra.allows(Session { activity: position, span })
    no_room_means_overlap(slots, extra, sessions, Session { activity: position, span })
  }
}
