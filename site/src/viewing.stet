// What the head is looking at. None of it is saved.
import time { Date }
import ./rules/nights { night_of }
import ./saved

// This is a date and not a row, so that it still means the same day after another table is pasted.
var date: Date = saved.opened_on

pub live row = saved.school.table.row_of(@date) else 0
pub live today = saved.year.days[@row]
pub live night = night_of(@row, saved.year, saved.school)

// The minute of the day that the pointer is on, in the dial or the list beside it.
pub var pointed_at: Int? = none

pub fn point_at(minute: Int?) { @pointed_at = minute }

pub fn show_row(wanted: Int) {
  table = saved.school.table
  @date = table.date(wanted.clamp(0, table.rows.size - 1))
}

pub fn show_date(wanted: Date) {
  if saved.school.table.row_of(wanted) is not none { @date = wanted }
}

pub live pointed_block =
  @today.day.blocks.first_where(block => @pointed_at is some(minute) and block.span.has(minute))

type Motion = still | scrubbing | playing

var motion = Motion.still

pub live is_scrubbing = @motion == :scrubbing
pub live is_playing = @motion == :playing

pub fn begin_scrubbing() { @motion = :scrubbing }

pub fn come_to_rest() { @motion = :still }

pub fn play_or_pause() {
  @motion = if @is_playing { :still } else { :playing }
}

// It moves a week at a time, so that the dial doesn't flash between Fridays and other days.
task play {
  run while @is_playing

  loop {
    await sleep(200ms)
    show_row(if @row + 7 < saved.year.days.size { @row + 7 } else { @row % 7 })
  }
}
