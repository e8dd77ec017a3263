// Fits a row of activities, one after another, into the limits that each of them has. Laying out
// one day and finding bells that suit many days both come down to this.
import ./clock { Minute, Span, day_minutes }

// Both ends are included. It's empty if `low` is above `high`.
pub data Range { low: Minute, high: Minute }

pub fn Range.has(self, minute: Int) -> Bool { @low <= minute <= @high }

pub fn Range.within(self, other: Range) -> Range {
  Range { low: max(@low, other.low), high: min(@high, other.high) }
}

// When an activity may start and end, and how long it may be. `activity` is its place in the
// date's list, which on special days has more than the routine.
pub data Slot { activity: Size, start: Range, end: Range, length: Range }

// When an activity does take place.
pub data Session { activity: Size, span: Span }

// It's none if the activity isn't among these.
pub fn time_of(activity: Int, sessions: [Session]) -> Span? {
  claim if result is some(span) {
    any session in sessions { session.activity == activity and session.span == span }
  } else {
    every session in sessions { session.activity != activity }
  }

  sessions.first_where(it => it.activity == activity)?.span
}

pub fn Slot.allows(self, session: Session) -> Bool {
  session.activity == @activity
    and @start.has(session.span.start)
    and @end.has(session.span.end)
    and @length.has(session.span.minutes())
}

// The slot that allows just this span, if this one does.
pub fn Slot.pinned_to(self, span: Span) -> Slot {
  start = @start.within(Range { low: span.start, high: span.start })
  end = @end.within(Range { low: span.end, high: span.end })
  Slot { ..self, start, end }
}

// Each session is within its slot, and is over before the next one starts.
pub spec fn fits(sessions: [Session], slots: [Slot]) -> Bool {
  sessions.size == slots.size
    and (every at in 0..slots.size { slots[at].allows(sessions[at]) })
    and (every at in 1..slots.size { sessions[at - 1].span.end <= sessions[at].span.start })
}

// Unlike a List, this has no greatest size, so a proof can always put one more session in it.
spec data Filling { sessions: [Session] }

pub spec fn is_stuck(slots: [Slot]) -> Bool {
  every filling: Filling { not fits(filling.sessions, slots) }
}

// Slots that can all be filled. `latest` fills them with everything as late as it can be.
pub type Chain { pub readonly slots: List<Slot>, pub readonly latest: List<Session> }
  claim fits(@latest, @slots)

pub fn Chain.empty() -> Chain {
  claim result.slots.is_empty()

  Chain { slots: [], latest: [] }
}

// Returns none only if there's no way at all to fill the slots.
pub fn Chain.of(take slots: List<Slot>) -> Chain? {
  claim if result is some(chain) { chain.slots == slots }
  claim if result is none { is_stuck(slots) }
  claim if result is none {
    every sessions: List<Session> { not fits(sessions, slots) }
  }

  var latest =
    slots.map(slot => Session { activity: slot.activity, span: Span { start: 0, end: 0 } })
  var limit: Minute = day_minutes
  for at in reverse 0..slots.size {
    invariant every done in at..slots.size { slots[done].allows(latest[done]) }
    invariant every done in at + 1..slots.size {
      latest[done - 1].span.end <= latest[done].span.start
    }

    invariant at == slots.size or limit == latest[at].span.start

    // No way of filling the slots runs later than this one, so if this one is stuck, they all are.
    invariant every filling: Filling {
      if at > 0 and fits(filling.sessions, slots) { filling.sessions[at - 1].span.end <= limit }
    }

    span = try slots[at].latest_by(limit)
    latest[at] = Session { activity: slots[at].activity, span }
    limit = span.start
  }

  Chain { slots, latest }
}

// The latest span that the slot allows and that's over by `limit`.
fn Slot.latest_by(self, limit: Minute) -> Span? {
  end = min(min(@end.high, limit), @start.high + @length.high)
  start = min(@start.high, end - @length.low)
  if end < @end.low or start < @start.low or @length.low > @length.high { return none }
  Span { start, end }
}

// Fills the slots from first to last, each as near to its wish as leaves room for the rest.
pub fn Chain.settle(self, wishes: [Span]) -> List<Session> {
  require wishes.size == @slots.size
  claim fits(result, @slots)

  var sessions = List<Session>(), free_from: Minute = 0
  for at, slot in @slots {
    span = slot.nearest(wishes[at], free_from, @latest[at].span)
    sessions.push(Session { activity: slot.activity, span })
    free_from = span.end
  }

  sessions
}

fn Slot.nearest(self, wish: Span, free_from: Minute, latest: Span) -> Span {
  earliest_start = max(max(free_from, @start.low), @end.low - @length.high)
  start = wish.start.clamp(earliest_start, latest.start)
  end = wish.end.clamp(max(@end.low, start + @length.low), min(latest.end, start + @length.high))
  Span { start, end }
}

// Fills the slots with everything as early as it can be.
pub fn Chain.earliest(self) -> List<Session> {
  @settle(List.filled(@slots.size, Span { start: 0, end: 0 }))
}

// Puts another slot in place of the one at `at`, unless the chain could then no longer be filled.
pub fn Chain.try_slot(edit self, at: Size, slot: Slot) {
  var slots = copy @slots
  slots[at] = slot
  if Chain.of(slots) is some(changed) { self = changed }
}

// Any wanted time that the rival has, ours has too, unless the rival gave up an earlier one for it.
pub spec fn keep_as_much(ours: [Session], rival: [Session], wanted: [Span?]) -> Bool {
  wanted.size <= ours.size == rival.size and every at in 0..wanted.size {
    wanted[at] != rival[at].span or wanted[at] == ours[at].span or any earlier in 0..at {
      wanted[earlier] == ours[earlier].span and wanted[earlier] != rival[earlier].span
    }
  }
}

// Holds each slot to the time that's wanted at its place, from first to last, unless the chain
// could then no longer be filled.
pub fn Chain.hold(edit self, wanted: [Span?]) {
  require wanted.size <= @slots.size
  claim every ours: List<Session> {
    if fits(ours, @slots) { fits(ours, old @slots) }
  }

  claim every ours: List<Session>, rival: List<Session> {
    if fits(ours, @slots) and fits(rival, old @slots) { keep_as_much(ours, rival, wanted) }
  }

  for at, time in wanted {
    invariant @slots.size == old @slots.size and every place, slot in old @slots {
      @slots[place] == slot
        or (place < at and wanted[place] is some(span) and @slots[place] == slot.pinned_to(span))
    }

    invariant every ours: List<Session>, rival: List<Session> {
      if fits(ours, @slots) and fits(rival, old @slots) { keep_as_much(ours, rival, wanted[..at]) }
    }

    if time is some(span) { @try_slot(at, @slots[at].pinned_to(span)) }
  }
}

// However the slots are filled, no free time is left that `extra` could use.
pub spec fn leave_no_room(slots: [Slot], extra: Slot) -> Bool {
  every filling: Filling {
    every session: Session {
      if fits(filling.sessions, slots) and extra.allows(session) {
        any other in filling.sessions { not session.span.is_clear_of(other.span) }
      }
    }
  }
}

pub spec fn inserted(slots: [Slot], place: Int, slot: Slot) -> [Slot] {
  if 0 <= place <= slots.size { slots[..place] + [slot] + slots[place..] } else { slots }
}

// Adds a slot at the `usual` place if it fits there, or else at the first later place where it
// does, or else at the nearest earlier one. Returns its place, or none if it fits nowhere.
pub fn Chain.add(edit self, slot: Slot, usual: Size) -> Size? {
  require usual <= @slots.size
  claim if result is some(place) {
    place <= old @slots.size and @slots == inserted(old @slots, place, slot)
  } else {
    identical(self, old self) and leave_no_room(@slots, slot)
  }

  claim every extra: Slot {
    if leave_no_room(old @slots, extra) { leave_no_room(@slots, extra) }
  }

  for place in usual..@slots.size + 1 {
    if @with_slot(slot, place) is some(longer) {
      proof adding_makes_no_room(@slots, place, slot)
      self = longer
      return place
    }
  }

  for place in reverse 0..usual {
    // Every later place has been tried, so when this loop ends they all have.
    invariant every tried in place..=@slots.size { is_stuck(inserted(@slots, tried, slot)) }

    if @with_slot(slot, place) is some(longer) {
      proof adding_makes_no_room(@slots, place, slot)
      self = longer
      return place
    }
  }

  proof no_place_means_no_room(@slots, slot)
  none
}

fn Chain.with_slot(self, slot: Slot, place: Size) -> Chain? {
  require place <= @slots.size
  claim if result is some(longer) {
    longer.slots == inserted(@slots, place, slot)
  } else {
    is_stuck(inserted(@slots, place, slot))
  }

  // Most places are in another part of the day, which is quick to see.
  if place > 0 and @slots[place - 1].end.low > slot.start.high { return none }
  if place < @slots.size and slot.end.low > @slots[place].start.high { return none }
  var slots = copy @slots
  slots.insert(place, slot)
  Chain.of(slots)
}

// A session in free time has a place in the order, just ahead of the first one after it.
proof fn free_time_has_a_place(slots: [Slot], extra: Slot, sessions: [Session], session: Session) {
  require fits(sessions, slots) and extra.allows(session)
  require every place in 0..=slots.size { is_stuck(inserted(slots, place, extra)) }
  claim any other in sessions { not session.span.is_clear_of(other.span) }

  place = sessions.find_where(other => session.span.end <= other.span.start) else sessions.size
  longer = Filling { sessions: sessions[..place] + [session] + sessions[place..] }
  prove is_stuck(inserted(slots, place, extra))
  prove not fits(longer.sessions, inserted(slots, place, extra))
}

proof fn no_place_means_no_room(slots: [Slot], extra: Slot) {
  require every place in 0..=slots.size { is_stuck(inserted(slots, place, extra)) }
  claim leave_no_room(slots, extra)

  prove every filling: Filling, session: Session {
    if fits(filling.sessions, slots) and extra.allows(session) {
      any other in filling.sessions { not session.span.is_clear_of(other.span) }
    }
  } by {
    free_time_has_a_place(slots, extra, filling.sessions, session)
  }
}

pub proof fn no_room_means_overlap(
  slots: [Slot],
  extra: Slot,
  sessions: [Session],
  session: Session,
) {
  claim if leave_no_room(slots, extra) and fits(sessions, slots) and extra.allows(session) {
    any other in sessions { not session.span.is_clear_of(other.span) }
  }
}

// Adding a slot never makes room for another.
proof fn adding_makes_no_room(slots: [Slot], place: Size, slot: Slot) {
  require place <= slots.size
  claim every extra: Slot {
    if leave_no_room(slots, extra) { leave_no_room(inserted(slots, place, slot), extra) }
  }

  prove every filling: Filling {
    if fits(filling.sessions, inserted(slots, place, slot)) {
      fits(Filling { sessions: filling.sessions.without(place) }.sessions, slots)
    }
  }
}
