// Fits a row of activities, one after another, into the limits that each of them has. Laying out
// one day and finding bells that suit many days both come down to this.
import ./clock { Minute, Span, day_minutes }

// Both ends are included. It's empty if `low` is above `high`.
pub data Range { low: Minute, high: Minute }

pub fn Range.has(self, minute: Int) -> Bool { @low <= minute <= @high }

pub fn Range.within(self, other: Range) -> Range {
  Range { low: max(@low, other.low), high: min(@high, other.high) }
}

// When an activity may start and end, and how long it may be. `activity` is its place in the
// routine.
pub data Slot { activity: Size, start: Range, end: Range, length: Range }

// When an activity does take place.
pub data Session { activity: Size, span: Span }

pub fn Slot.allows(self, session: Session) -> Bool {
  session.activity == @activity
    and @start.has(session.span.start)
    and @end.has(session.span.end)
    and @length.has(session.span.minutes())
}

// Each session is within its slot, and is over before the next one starts.
pub spec fn fits(sessions: [Session], slots: [Slot]) -> Bool {
  sessions.size == slots.size
    and (every at in 0..slots.size { slots[at].allows(sessions[at]) })
    and (every at in 1..slots.size { sessions[at - 1].span.end <= sessions[at].span.start })
}

// Slots that can all be filled. `latest` fills them with everything as late as it can be.
pub type Chain { pub readonly slots: List<Slot>, pub readonly latest: List<Session> }
  claim fits(@latest, @slots)

pub fn Chain.empty() -> Chain {
  claim result.slots.is_empty()

  Chain { slots: [], latest: [] }
}

// Returns none only if there's no way at all to fill the slots.
pub fn Chain.of(take slots: List<Slot>) -> Chain? {
  claim if result is some(chain) { chain.slots == slots }
  claim if result is none {
    every sessions: List<Session> { not fits(sessions, slots) }
  }

  var latest =
    slots.map(slot => Session { activity: slot.activity, span: Span { start: 0, end: 0 } })
  var limit: Minute = day_minutes
  for at in reverse 0..slots.size {
    invariant every done in at..slots.size { slots[done].allows(latest[done]) }
    invariant every done in at + 1..slots.size {
      latest[done - 1].span.end <= latest[done].span.start
    }

    invariant at == slots.size or limit == latest[at].span.start

    // No way of filling the slots runs later than this one, so if this one is stuck, they all are.
    invariant every sessions: List<Session> {
      if at > 0 and fits(sessions, slots) { sessions[at - 1].span.end <= limit }
    }

    span = try slots[at].latest_by(limit)
    latest[at] = Session { activity: slots[at].activity, span }
    limit = span.start
  }

  Chain { slots, latest }
}

// The latest span that the slot allows and that's over by `limit`.
fn Slot.latest_by(self, limit: Minute) -> Span? {
  end = min(min(@end.high, limit), @start.high + @length.high)
  start = min(@start.high, end - @length.low)
  if end < @end.low or start < @start.low or @length.low > @length.high { return none }
  Span { start, end }
}

// Fills the slots from first to last, each as near to its wish as leaves room for the rest.
pub fn Chain.settle(self, wishes: [Span]) -> List<Session> {
  require wishes.size == @slots.size
  claim fits(result, @slots)

  var sessions = List<Session>(), free_from: Minute = 0
  for at, slot in @slots {
    span = slot.nearest(wishes[at], free_from, @latest[at].span)
    sessions.push(Session { activity: slot.activity, span })
    free_from = span.end
  }

  sessions
}

fn Slot.nearest(self, wish: Span, free_from: Minute, latest: Span) -> Span {
  earliest_start = max(max(free_from, @start.low), @end.low - @length.high)
  start = wish.start.clamp(earliest_start, latest.start)
  end = wish.end.clamp(max(@end.low, start + @length.low), min(latest.end, start + @length.high))
  Span { start, end }
}

// Fills the slots with everything as early as it can be.
pub fn Chain.earliest(self) -> List<Session> {
  @settle(List.filled(@slots.size, Span { start: 0, end: 0 }))
}

// Puts another slot in place of the one at `at`, unless the chain could then no longer be filled.
pub fn Chain.try_slot(edit self, at: Size, slot: Slot) {
  var slots = copy @slots
  slots[at] = slot
  if Chain.of(slots) is some(changed) { self = changed }
}

// Adds a slot at the `usual` place if it fits there, or else at the first later place where it
// does, or else at the nearest earlier one. Returns its place, or none if it fits nowhere.
pub fn Chain.add(edit self, slot: Slot, usual: Size) -> Size? {
  require usual <= @slots.size

  for place in usual..=@slots.size {
    if @with_slot(slot, place) is some(longer) {
      self = longer
      return place
    }
  }

  for place in reverse 0..usual {
    if @with_slot(slot, place) is some(longer) {
      self = longer
      return place
    }
  }

  none
}

fn Chain.with_slot(self, slot: Slot, place: Size) -> Chain? {
  require place <= @slots.size

  // Most places are in another part of the day, which is quick to see.
  if place > 0 and @slots[place - 1].end.low > slot.start.high { return none }
  if place < @slots.size and slot.end.low > @slots[place].start.high { return none }
  var slots = copy @slots
  slots.insert(place, slot)
  Chain.of(slots)
}
