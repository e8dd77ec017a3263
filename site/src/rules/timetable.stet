// The school's own prayer table, which nothing on the page changes once it has been read.
import json { Json }
import time { Date }
import ./clock { clock_text }
import ./dates { days_after }
import ./prayers { Prayer, PrayerTimes }

// Two years, so that a table can run over the end of a school year.
pub const max_days = 731

// There's a row for each date from `first` on, with none missing.
pub data Timetable { first: Date, rows: List<PrayerTimes> }
  where 1 <= rows.size <= max_days and 1900 <= first.year <= 2199

pub Timetable is Json

pub fn Timetable.date(self, row: Int) -> Date { days_after(@first, row) }

pub fn Timetable.last(self) -> Date { @date(@rows.size - 1) }

pub fn Timetable.row_of(self, date: Date) -> Int? {
  row = time.days_between(@first, date)
  if 0 <= row < @rows.size { row } else { none }
}

// The table with tabs between its cells, as a spreadsheet would copy it.
pub fn Timetable.as_text(self) -> Text {
  var text = "Date\t{Prayer.all.map(prayer => "{prayer.label}").join("\t")}\n"
  for row, times in @rows {
    text.add("{@date(row)}\t{Prayer.all.map(prayer => clock_text(times.at(prayer))).join("\t")}\n")
  }

  text
}

// The sun moves a prayer by about a minute a day at most, and rounding adds another.
const max_daily_move = 3

pub data Jump { date: Date, prayer: Prayer, minutes: Int }

// The times that are suspiciously far from the day before's. They may be typing mistakes, but
// that's for the school to say.
pub fn Timetable.jumps(self) -> List<Jump> {
  var found = List<Jump>()
  for row in 1..@rows.size {
    for prayer in Prayer.all {
      minutes = (@rows[row].at(prayer) - @rows[row - 1].at(prayer)).abs()
      if minutes > max_daily_move { found.push(Jump { date: @date(row), prayer, minutes }) }
    }
  }

  found
}
