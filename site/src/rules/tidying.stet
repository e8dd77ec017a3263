// Chooses, of all the bells that would suit some days, ones that are easy to live by. Nothing here
// can break a rule, since these are only wishes for `Chain.settle`.
import ./chain { Chain }
import ./clock { Span }
import ./demand { Demand }

const round_to = 5

// An activity that has the same time on all the days keeps it if it can. The others go near their
// average, on round minutes where there's room.
pub fn tidy_wishes(chain: Chain, days: [Demand]) -> List<Span> {
  var pinned = copy chain
  for at in 0..chain.slots.size {
    if steady_span(days, at) is some(span) { pinned.try_slot(at, chain.slots[at].pinned_to(span)) }
  }

  for at in 0..chain.slots.size {
    span = round_span(pinned, at, days)
    pinned.try_slot(at, pinned.slots[at].pinned_to(span))
  }

  pinned.latest.map(session => session.span)
}

fn steady_span(days: [Demand], at: Size) -> Span? {
  span = (try days.first()).ideal[at].span
  if days.all(day => day.ideal[at].span == span) { span } else { none }
}

fn round_span(chain: Chain, at: Size, days: [Demand]) -> Span {
  (earliest, latest) = (chain.earliest()[at].span, chain.latest[at].span)
  usual_start = days.sum(day => day.ideal[at].span.start) / days.size
  usual_length = days.sum(day => day.ideal[at].span.minutes()) / days.size
  length = chain.slots[at].length

  // The start should leave time for the usual length, but may cost a few minutes to be round.
  last_start = min(max(latest.end - usual_length, earliest.start + round_to - 1), latest.start)
  start = round_within(usual_start, earliest.start, last_start)
  end = round_within(
    start + usual_length,
    max(earliest.end, start + length.low),
    min(latest.end, start + length.high),
  )
  Span { start, end }
}

// The round minute from `low` to `high` that's nearest to `wish`, or else the nearest minute.
fn round_within(wish: Int, low: Int, high: Int) -> Int {
  (first, last) = (low.ceil_div(round_to) * round_to, high / round_to * round_to)
  if first > last { return wish.clamp(low, high) }
  ((wish + round_to / 2) / round_to * round_to).clamp(first, last)
}

expect round_within(62, 0, 100) == 60 and round_within(63, 0, 100) == 65
expect round_within(50, 61, 70) == 65 and round_within(50, 61, 64) == 61
