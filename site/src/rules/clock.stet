// Times of day, counted in whole minutes from midnight.

pub const day_minutes = 1440

pub type Minute = Int where 0 <= it <= day_minutes

// A stretch of one day. It includes its start and not its end.
pub data Span { start: Minute, end: Minute }

// The claims elsewhere are written with these, so this says what they mean, minute by minute.
pub proof fn spans_are_their_minutes(ours: Span, theirs: Span, minute: Int) {
  claim day_minutes == 24 * 60
  claim ours.start + ours.minutes() == ours.end
  claim ours.has(minute) == (ours.start <= minute and minute < ours.end)
  claim if ours.is_clear_of(theirs) { not (ours.has(minute) and theirs.has(minute)) }
  claim if ours.minutes() > 0 and theirs.minutes() > 0 and not ours.is_clear_of(theirs) {
    shared = max(ours.start, theirs.start)
    ours.has(shared) and theirs.has(shared)
  }
}

pub fn Span.minutes(self) -> Int { @end - @start }

pub fn Span.has(self, minute: Int) -> Bool { @start <= minute < @end }

pub fn Span.is_clear_of(self, other: Span) -> Bool { @end <= other.start or other.end <= @start }

pub fn Span.label(self) -> Text { "{clock_text(@start)}–{clock_text(@end)}" }

pub fn clock_text(minute: Int) -> Text { "{(minute / 60).zero_pad(2)}:{(minute % 60).zero_pad(2)}" }

pub fn length_text(minutes: Int) -> Text {
  (hours, rest) = (minutes / 60, minutes % 60)
  if hours == 0 { return "{rest} min" }
  if rest == 0 { "{hours} h" } else { "{hours} h {rest} min" }
}

// Reads 04:21, or 4.21 as it's written in Indonesia. A spreadsheet may add :00 for the seconds.
// Any other seconds are refused, since rounding them would move a prayer.
pub fn read_clock(text: Str) -> Minute? {
  parts = text.replace(".", ":").split(':').list()
  if not (parts.size == 2 or (parts.size == 3 and parts[2] == "00")) { return none }
  if parts[0].size > 2 or parts[1].size != 2 { return none }
  (hour, minute) = (try parts[0].parse_digits(10), try parts[1].parse_digits(10))
  if hour > 23 or minute > 59 { return none }
  Minute.of(hour * 60 + minute)
}
