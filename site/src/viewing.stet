// What the head is looking at. None of it is saved.
import time { Date }
import ./rules/calendar { Entry }
import ./rules/day { Block }
import ./rules/nights { night_of }
import ./rules/routine { DayKind }
import ./rules/year { Year }
import ./saved

pub table Screen | label: Str {
  planner        | "Day and year"
  prayers        | "Prayer times"
  calendar       | "Calendar"
  checks         | "Sleep and clashes"
  sheets         | "Bell sheets"
}

pub var screen = Screen.planner

pub fn go_to(wanted: Screen) {
  (@screen, @motion, @pointed_at, @held_listing) = (wanted, :still, none, none)
}

// This is a date and not a row, so that it still means the same day after another table is pasted.
var date: Date = saved.opened_on

pub live row = saved.school.table.row_of(@date) else 0
pub live today = saved.year.days[@row]
pub live todays_entry = @today.occasion.standing.entry().map(at => saved.year.calendar.entries[at])
pub live night = night_of(@row, saved.year, saved.school)

// The minute of the day that the pointer is on, in the dial or the list beside it.
pub var pointed_at: Int? = none

pub fn point_at(minute: Int?) { @pointed_at = minute }

pub fn show_row(wanted: Int) {
  table = saved.school.table
  @date = table.date(wanted.clamp(0, table.rows.size - 1))
  if not @is_scrubbing { @held_listing = none }
}

pub fn show_date(wanted: Date) {
  if saved.school.table.row_of(wanted) is some(found) { show_row(found) }
}

pub fn look_at(wanted: Date) {
  go_to(:planner)
  show_date(wanted)
}

pub live pointed_block =
  @today.day.blocks.first_where(block => @pointed_at is some(minute) and block.span.has(minute))

type Motion = still | scrubbing | playing

var motion = Motion.still

pub live is_scrubbing = @motion == :scrubbing
pub live is_playing = @motion == :playing

pub fn begin_scrubbing() { (@motion, @held_listing) = (:scrubbing, @listing) }

pub fn end_scrubbing() {
  if @is_scrubbing { (@motion, @held_listing) = (:still, none) }
}

pub fn play_or_pause() {
  @motion = if @is_playing { :still } else { :playing }
}

// It moves a week at a time, so that the dial doesn't flash between Fridays and other days.
task play {
  run while @is_playing

  loop {
    await sleep(200ms)
    show_row(if @row + 7 < saved.year.days.size { @row + 7 } else { @row % 7 })
  }
}

// What the routine's card lists: one kind of day's activities, under any that special days add.
data Listing { kind: DayKind, special_days: Entry? }

// The card follows the day that's shown, unless it's held. It's held still during a drag along the
// year, and can be held on a kind of day that the table has no date for.
var held_listing: Listing? = none

live listing = @held_listing else Listing {
  kind: @today.occasion.kind(),
  special_days: if @today.occasion.standing is :special(_) { @todays_entry } else { none },
}

pub live listed_kind = @listing.kind
pub live listed_special_days = @listing.special_days

// The entry that's open on the Calendar screen, whichever day is shown.
var open_entry_id: Int? = none

pub live entry_open_in_calendar =
  saved.school.calendar.entries.first_where(it => @open_entry_id == it.id)

pub fn open_in_calendar(id: Int) { @open_entry_id = id }

// The id of the activity whose fields are showing.
pub var open_activity: Int? = none

pub fn open(id: Int?) { @open_activity = id }

// Opens an activity from outside the list, and brings it into view.
pub fn reveal_activity(id: Int) {
  @open_activity = id
  Window.focus("activity-{id}")
}

pub fn reveal_block(block: Block) {
  if block.use is :activity(position) { reveal_activity(@today.activities[position].id) }
}

pub fn show_kind(kind: DayKind) {
  @open_activity = none
  if nearest_row(saved.year, kind, @row) is some(found) {
    show_row(found)
  } else {
    @held_listing = Listing { kind, special_days: none }
  }
}

// The row nearest to `from` that's of this kind. A holiday shows no routine, so it comes last.
fn nearest_row(year: Year, kind: DayKind, from: Int) -> Int? {
  var rows = List<Int>()
  for row, today in year.days {
    if today.occasion.kind() == kind { rows.push(row) }
  }

  rows.min_by(row => (year.days[row].occasion.standing is :holiday(_), (row - from).abs()))
}
