// What the head is looking at. None of it is saved.
import time { Date }
import ./rules/calendar { Entry }
import ./rules/day { Block }
import ./rules/nights { night_of }
import ./rules/routine { DayKind }
import ./rules/year { nearest_row }
import ./saved

pub table Screen | label: Str {
  planner        | "Day and year"
  prayers        | "Prayer times"
  calendar       | "Calendar"
  checks         | "Sleep and clashes"
  sheets         | "Bell sheets"
}

pub var screen = Screen.planner

pub fn go_to(wanted: Screen) {
  (@screen, @motion, @pointed_at, @held_kind) = (wanted, :still, none, none)
}

// This is a date and not a row, so that it still means the same day after another table is pasted.
var date: Date = saved.opened_on

pub live row = saved.school.table.row_of(@date) else 0
pub live today = saved.year.days[@row]
pub live entry = @today.occasion.standing.entry().map(at => saved.year.calendar.entries[at])
pub live night = night_of(@row, saved.year, saved.school)

// The minute of the day that the pointer is on, in the dial or the list beside it.
pub var pointed_at: Int? = none

pub fn point_at(minute: Int?) { @pointed_at = minute }

pub fn show_row(wanted: Int) {
  table = saved.school.table
  @date = table.date(wanted.clamp(0, table.rows.size - 1))
  if not @is_scrubbing { @held_kind = none }
}

pub fn show_date(wanted: Date) {
  if saved.school.table.row_of(wanted) is some(found) { show_row(found) }
}

pub fn look_at(wanted: Date) {
  go_to(:planner)
  show_date(wanted)
}

pub live pointed_block =
  @today.day.blocks.first_where(block => @pointed_at is some(minute) and block.span.has(minute))

type Motion = still | scrubbing | playing

var motion = Motion.still

pub live is_scrubbing = @motion == :scrubbing
pub live is_playing = @motion == :playing

pub fn begin_scrubbing() {
  @held_entry = @listed_entry
  (@motion, @held_kind) = (:scrubbing, @listed_kind)
}

pub fn end_scrubbing() {
  if @is_scrubbing { (@motion, @held_kind) = (:still, none) }
}

pub fn play_or_pause() {
  @motion = if @is_playing { :still } else { :playing }
}

// It moves a week at a time, so that the dial doesn't flash between Fridays and other days.
task play {
  run while @is_playing

  loop {
    await sleep(200ms)
    show_row(if @row + 7 < saved.year.days.size { @row + 7 } else { @row % 7 })
  }
}

// The routine that's listed is the chosen day's. It's held still during a drag along the year, and
// can be held on a kind of day that the table has no date for.
var held_kind: DayKind? = none
var held_entry: Entry? = none

pub live listed_kind = @held_kind else @today.occasion.kind()

// The special days whose own activities are listed above the routine.
pub live listed_entry: Entry? = if @held_kind is not none {
  @held_entry
} else if @today.occasion.standing is :special(_) {
  @entry
} else {
  none
}

// The calendar's entry that's open on its own screen.
var chosen_id: Int? = none

pub live chosen_entry = saved.school.calendar.entries.first_where(it => @chosen_id == it.id)

pub fn choose_entry(id: Int) { @chosen_id = id }

// The id of the activity whose fields are showing.
pub var open_activity: Int? = none

pub fn open(id: Int?) { @open_activity = id }

// Opens an activity from outside the list, and brings it into view.
pub fn reveal_activity(id: Int) {
  @open_activity = id
  Window.focus("activity-{id}")
}

pub fn reveal_block(block: Block) {
  if block.use is :activity(position) { reveal_activity(@today.activities[position].id) }
}

pub fn show_kind(kind: DayKind) {
  @open_activity = none
  if nearest_row(saved.year, kind, @row) is some(found) {
    show_row(found)
  } else {
    (@held_kind, @held_entry) = (kind, none)
  }
}
