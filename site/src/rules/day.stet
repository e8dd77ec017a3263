// A whole day from midnight to midnight, as it's lived by the bells.
import ./chain { Session }
import ./clock { Minute, Span, day_minutes }
import ./prayers { Prayer, PrayerDay }

// `activity` holds a place in the date's list of activities.
pub type Use = prayer(Prayer) | activity(Size) | free | sleep

pub data Block { span: Span, use: Use }

// Each block starts where the one before it ends, from midnight up to `end`.
pub spec fn tile(blocks: [Block], end: Int) -> Bool {
  (every block in blocks { block.span.start < block.span.end })
    and (every at in 1..blocks.size { blocks[at - 1].span.end == blocks[at].span.start })
    and blocks.sum(block => block.span.minutes()) == end
    and if blocks.is_empty() {
      end == 0
    } else {
      blocks[0].span.start == 0 and blocks[blocks.size - 1].span.end == end
    }
}

// A prayer's block is just its reserved time, an activity's is one of the sessions, and nothing
// but a prayer touches any reserved time.
pub spec fn is_true_to(block: Block, prayers: PrayerDay, sessions: [Session]) -> Bool {
  is_clear = every reserved in prayers.reserved { block.span.is_clear_of(reserved) }
  match block.use {
    :prayer(prayer) => block.span == prayers.span(prayer)
    :activity(activity) => is_clear and sessions.has(Session { activity, span: block.span })
    :free | :sleep => is_clear
  }
}

// The sessions are in order, and none of them is empty or touches a prayer.
pub spec fn are_orderly(sessions: [Session], prayers: PrayerDay) -> Bool {
  (every at in 1..sessions.size { sessions[at - 1].span.end <= sessions[at].span.start })
    and every session in sessions {
      session.span.start < session.span.end
        and every reserved in prayers.reserved { session.span.is_clear_of(reserved) }
    }
}

pub type Day {
  pub readonly prayers: PrayerDay,
  pub readonly sessions: List<Session>,
  pub readonly blocks: List<Block>,
}
  claim are_orderly(@sessions, @prayers)
  // Every minute of the twenty-four hours is accounted for, and only once.
  claim tile(@blocks, day_minutes)
  claim every block in @blocks { is_true_to(block, @prayers, @sessions) }
  claim every session in @sessions { @blocks.has(block_for(session)) }
  claim every prayer: Prayer { @blocks.has(prayer_block(prayer, @prayers)) }

fn block_for(session: Session) -> Block {
  Block { span: session.span, use: :activity(session.activity) }
}

fn prayer_block(prayer: Prayer, prayers: PrayerDay) -> Block {
  Block { span: prayers.span(prayer), use: :prayer(prayer) }
}

pub fn Day.new(prayers: PrayerDay, sessions: [Session]) -> Day {
  proved require are_orderly(sessions, prayers)
  claim result.prayers == prayers and result.sessions == sessions

  var draft = Draft { prayers, sessions }
  for session in sessions {
    draft.fill_to(session.span.start)
    draft.add(block_for(session))
  }

  draft.fill_to(day_minutes)
  Day { prayers, sessions, blocks: draft.blocks }
}

// A day whose blocks have been laid as far as `reached`.
type Draft {
  prayers: PrayerDay,
  sessions: List<Session>,
  blocks: List<Block> = [],
  reached: Minute = 0,
}
  claim tile(@blocks, @reached)
  claim every block in @blocks { is_true_to(block, @prayers, @sessions) }
  claim every prayer: Prayer {
    @prayers.span(prayer).start >= @reached or @blocks.has(prayer_block(prayer, @prayers))
  }

fn Draft.add(edit self, block: Block) {
  proved require @reached == block.span.start < block.span.end
  proved require is_true_to(block, @prayers, @sessions)
  claim identical(self, Draft { ..old self, blocks: @blocks, reached: block.span.end })
  claim @blocks == old @blocks + [block]

  @blocks.push(block)
  @reached = block.span.end
}

// Adds the prayers that come before `end`, and the idle time around them.
fn Draft.fill_to(edit self, end: Minute) {
  proved require @reached <= end
  proved require every span in @prayers.reserved {
    not (span.start < @reached < span.end) and not (span.start < end < span.end)
  }

  claim identical(self, Draft { ..old self, blocks: @blocks, reached: end })
  claim every block in old @blocks { @blocks.has(block) }

  for at, prayer in Prayer.all {
    invariant every other, span in @prayers.reserved {
      span.end <= @reached or span.start >= if other < at { end } else { @reached }
    }

    span = copy @prayers.span(prayer)
    if span.start < @reached or span.end > end { continue }
    @idle_to(span.start)
    @add(prayer_block(prayer, @prayers))
  }

  @idle_to(end)
}

// The students sleep until the day's first activity or prayer, and after its last.
fn Draft.idle_to(edit self, end: Minute) {
  proved require @reached <= end
  proved require every span in @prayers.reserved { span.end <= @reached or end <= span.start }
  claim identical(self, Draft { ..old self, blocks: @blocks, reached: end })
  claim every block in old @blocks { @blocks.has(block) }

  if @reached == end { return }
  is_night = @reached == 0 or end == day_minutes
  @add(Block { span: Span { start: @reached, end }, use: if is_night { :sleep } else { :free } })
}

// When the day's first activity or prayer begins.
pub fn Day.wake_up(self) -> Minute {
  claim every span in @prayers.reserved { result <= span.start }
  claim every session in @sessions { result <= session.span.start }
  claim result == @prayers.reserved[0].start or @sessions.any(it => it.span.start == result)

  prayer = @prayers.span(:subuh).start
  if @sessions.first() is some(first) { min(first.span.start, prayer) } else { prayer }
}

// When the day's last activity or prayer is over.
pub fn Day.lights_out(self) -> Minute {
  claim every span in @prayers.reserved { span.end <= result }
  claim every session in @sessions { session.span.end <= result }
  claim result == @prayers.reserved[4].end or @sessions.any(it => it.span.end == result)

  prayer = @prayers.span(:isya).end
  if @sessions.last() is some(last) { max(last.span.end, prayer) } else { prayer }
}
