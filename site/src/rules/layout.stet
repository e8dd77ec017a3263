// Lays out one day by its own sun, before any thought of keeping the bells steady.
import ./chain { Chain, Range, Session, Slot, fits }
import ./clock { Span, day_minutes }
import ./prayers { PrayerDay }
import ./routine { Activity, DayKind }
import ./ties { obeys, slot_for }

// The activities that fit in a day, in order, and the times that would suit that day best.
pub type Layout { pub readonly slots: List<Slot>, pub readonly ideal: List<Session> }
  claim fits(@ideal, @slots)

// Whatever fills these slots keeps the rules.
pub spec fn are_safe(slots: [Slot], activities: [Activity], prayers: PrayerDay) -> Bool {
  every slot in slots {
    slot.activity < activities.size and every session: Session {
      if slot.allows(session) { obeys(session.span, activities[slot.activity], prayers) }
    }
  }
}

pub fn lay_out(activities: [Activity], kind: DayKind, prayers: PrayerDay) -> Layout {
  claim are_safe(result.slots, activities, prayers)

  ranked = by_priority(activities, kind)
  chain = admit(ranked, activities, prayers)
  grown = grow(chain, ranked)
  wishes = List.filled_by(chain.slots.size, at => wish_for(grown.slots[at], activities))
  ideal = grown.settle(wishes).map(session => session.span)
  Layout { slots: chain.slots, ideal: chain.settle(ideal) }
}

// The places in the routine of this day's activities. When time is short, those that are fixed to
// the clock come first, and then those that are higher in the list.
fn by_priority(activities: [Activity], kind: DayKind) -> List<Size> {
  var ranked = List<Size>()
  for position, activity in activities {
    if activity.days.has(kind) { ranked.push(position) }
  }

  ranked.sort_by(position => activities[position].tie is not :clock(_))
  ranked
}

// Takes in each activity that can fit, if need be with everything at its shortest.
fn admit(ranked: [Size], activities: [Activity], prayers: PrayerDay) -> Chain {
  claim are_safe(result.slots, activities, prayers)

  var chain = Chain.empty()
  for position in ranked {
    slot = slot_for(position, activities[position], prayers)
    ahead = chain.slots.find_last_where(it => anchor(it, activities) <= anchor(slot, activities))
    _ = chain.add(slot, if ahead is some(at) { at + 1 } else { 0 })
  }

  chain
}

// Activities run in the order of these times, where they fit that way. A fixed one goes by its
// middle, so that a prayer that drifts over its start or its end doesn't swap it with what's tied
// to that prayer.
fn anchor(slot: Slot, activities: [Activity]) -> Int {
  match activities[slot.activity].tie {
    :clock(_) => (slot.start.low + slot.end.high) / 2
    :after(_, _) => slot.start.low
    :before(_, _) => slot.end.high
  }
}

// Gives each activity in turn as much of its length as the others can spare.
fn grow(chain: Chain, ranked: [Size]) -> Chain {
  var grown = copy chain
  for position in ranked {
    at = grown.slots.find_where(slot => slot.activity == position) else continue
    slot = grown.slots[at]
    if slot.length.low == slot.length.high { continue }
    room = grown.latest[at].span.end - grown.earliest()[at].span.start
    minutes = min(slot.length.high, room)
    grown.try_slot(at, Slot { ..slot, length: Range { low: minutes, high: minutes } })
  }

  grown
}

// An activity that leads up to a prayer is as late as it can be, and any other as early.
fn wish_for(slot: Slot, activities: [Activity]) -> Span {
  minute = if activities[slot.activity].tie is :before(_, _) { day_minutes } else { 0 }
  Span { start: minute, end: minute }
}
