// What an activity's tie and length allow it on one day.
import ./chain { Range, Session, Slot }
import ./clock { Span, day_minutes }
import ./prayers { Gap, PrayerDay }
import ./routine { Activity }

// The rules that every session keeps, on the dial and on the printed sheets alike.
pub spec fn obeys(span: Span, activity: Activity, prayers: PrayerDay) -> Bool {
  keeps_tie = match activity.tie {
    :clock(start) => start <= span.start and span.end <= start + activity.minutes
    :after(prayer, pause) => prayers.span(prayer).end + pause <= span.start
      and span.end <= prayers.gap(Int(prayer) + 1).end
    :before(prayer, pause) => span.end <= prayers.span(prayer).start - pause
      and prayers.gap(Int(prayer)).start <= span.start
  }

  keeps_tie
    and activity.shortest() <= span.minutes() <= activity.minutes
    and (every reserved in prayers.reserved { span.is_clear_of(reserved) })
}

// How many of the minutes from `start` to `end` are in this gap, if that's above 0.
spec fn shared(gap: Span, start: Int, end: Int) -> Int { min(end, gap.end) - max(start, gap.start) }

spec fn is_widest(gap: Gap, start: Int, end: Int, prayers: PrayerDay) -> Bool {
  every other in 0..=5 {
    (ours, theirs) = (shared(prayers.gap(gap), start, end), shared(prayers.gap(other), start, end))
    theirs < ours or (theirs == ours and gap <= other)
  }
}

// All that an activity may do: it obeys, and if a prayer cuts its fixed time, takes the longer
// side.
pub spec fn may_take(span: Span, activity: Activity, prayers: PrayerDay) -> Bool {
  obeys(span, activity, prayers)
    and if activity.tie is :clock(start) {
      any gap in 0..=5 {
        is_widest(gap, start, start + activity.minutes, prayers)
          and prayers.gap(gap).start <= span.start
          and span.end <= prayers.gap(gap).end
      }
    }
}

// `position` is the activity's place in the date's list.
pub fn slot_for(position: Size, activity: Activity, prayers: PrayerDay) -> Slot {
  claim result.activity == position
  claim every session: Session {
    result.allows(session)
      == (session.activity == position and may_take(session.span, activity, prayers))
  }

  room = room_for(activity, prayers)
  length = Range { low: activity.shortest(), high: activity.minutes }
  Slot { activity: position, start: room, end: room, length }
}

// The part of one gap between prayers that the activity has to stay in.
pub fn room_for(activity: Activity, prayers: PrayerDay) -> Range {
  gap = prayers.gap(gap_for(activity, prayers))
  match activity.tie {
    :clock(start) => Range {
      low: max(gap.start, start),
      high: min(gap.end, start + activity.minutes),
    }
    :after(_, pause) => Range { low: min(gap.start + pause, day_minutes), high: gap.end }
    :before(_, pause) => Range { low: gap.start, high: max(gap.end - pause, 0) }
  }
}

// If a prayer falls in the middle of a fixed activity, that goes on the side with more of its time.
fn gap_for(activity: Activity, prayers: PrayerDay) -> Gap {
  match activity.tie {
    :clock(start) => widest_overlap(start, start + activity.minutes, prayers)
    :after(prayer, _) => Int(prayer) + 1
    :before(prayer, _) => Int(prayer)
  }
}

fn widest_overlap(start: Int, end: Int, prayers: PrayerDay) -> Gap {
  claim is_widest(result, start, end, prayers)
    or every gap in 0..=5 { shared(prayers.gap(gap), start, end) <= 0 }

  var widest: Gap = 0, most = 0
  for gap in 0..=5 {
    span = prayers.gap(gap)
    overlap = min(end, span.end) - max(start, span.start)
    if overlap > most { (widest, most) = (gap, overlap) }
  }

  widest
}
