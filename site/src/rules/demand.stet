// What a day asks of a bell sheet, and what several days ask together.
import ./calendar { Standing }
import ./chain { Range, Session, Slot, fits }
import ./clock { Minute, day_minutes }
import ./layout { Layout }

// How far a bell may be from a day's ideal time for it.
pub type Leeway = Int where 0 <= it <= 60

// Only days of one standing share a sheet, on which Fridays have a column of their own.
pub type Demand {
  pub readonly standing: Standing,
  pub readonly is_friday: Bool,
  pub readonly slots: List<Slot>,
  pub readonly ideal: List<Session>,
}
  claim fits(@ideal, @slots)

pub spec fn are_near(bells: [Session], ideal: [Session], leeway: Int) -> Bool {
  every at in 0..ideal.size {
    -leeway <= bells[at].span.start - ideal[at].span.start <= leeway
      and -leeway <= bells[at].span.end - ideal[at].span.end <= leeway
  }
}

pub fn Demand.new(layout: Layout, standing: Standing, is_friday: Bool, leeway: Leeway) -> Demand {
  claim result.standing == standing and result.is_friday == is_friday
  claim result.ideal == layout.ideal
  claim every bells: List<Session> {
    fits(bells, result.slots)
      == (fits(bells, layout.slots) and are_near(bells, layout.ideal, leeway))
  }

  slots = List.filled_by(layout.slots.size, at => near(layout.slots[at], layout.ideal[at], leeway))
  Demand { standing, is_friday, slots, ideal: layout.ideal }
}

fn near(slot: Slot, ideal: Session, leeway: Leeway) -> Slot {
  start = slot.start.within(around(ideal.span.start, leeway))
  end = slot.end.within(around(ideal.span.end, leeway))
  Slot { ..slot, start, end }
}

fn around(minute: Minute, leeway: Leeway) -> Range {
  Range { low: max(minute - leeway, 0), high: min(minute + leeway, day_minutes) }
}

// The slots that allow just what both of these do. It's none if their activities differ.
pub fn in_common(ours: [Slot], theirs: [Slot]) -> List<Slot>? {
  claim every bells: List<Session> {
    (fits(bells, ours) and fits(bells, theirs)) == (result is some(both) and fits(bells, both))
  }

  if ours.size != theirs.size { return none }
  for at in 0..ours.size {
    if ours[at].activity != theirs[at].activity { return none }
  }

  List.filled_by(ours.size, at => Slot {
    activity: ours[at].activity,
    start: ours[at].start.within(theirs[at].start),
    end: ours[at].end.within(theirs[at].end),
    length: ours[at].length.within(theirs[at].length),
  })
}
