// A world of a few minutes, which is small enough to try every way of filling it.
const horizon = 5

type Tick = Int where 0 <= it <= horizon
type Ticks = (Tick, Tick)

fn range(ticks: Ticks) -> Range {
  Range { low: min(ticks.0, ticks.1), high: max(ticks.0, ticks.1) }
}

fn slots_from(limits: [(Ticks, Ticks, Ticks)]) -> List<Slot> {
  limits.map(((start, end, length)) => Slot {
    activity: 0,
    start: range(start),
    end: range(end),
    length: range(length),
  })
}

fn can_fill(slots: [Slot], from: Int) -> Bool {
  slot = slots.first() else return true
  for start in from..=horizon {
    for end in start..=horizon {
      is_allowed = slot.allows(Session { activity: 0, span: Span { start, end } })
      if is_allowed and can_fill(slots[1..], end) { return true }
    }
  }

  false
}

test "a chain is found just when trying everything finds one" (limits: [(Ticks, Ticks, Ticks); 2]) {
  slots = slots_from(limits)
  expect (Chain.of(slots) is not none) == can_fill(slots, 0)
}

test "a wish is granted as far as the next activity leaves room" {
  hour = Range { low: 0, high: 60 }
  slots = [
    Slot { activity: 0, start: hour, end: hour, length: Range { low: 10, high: 45 } },
    Slot { activity: 1, start: hour, end: hour, length: Range { low: 20, high: 20 } },
  ]
  chain = Chain.of(slots) else panic("they fit in the hour")
  sessions = chain.settle([Span { start: 5, end: 50 }, Span { start: 0, end: 20 }])
  expect sessions.map(it => it.span.label()) == ["00:05–00:40", "00:40–01:00"]
  expect chain.earliest().map(it => it.span.label()) == ["00:00–00:10", "00:10–00:30"]
}
