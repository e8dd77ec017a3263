// The band's geometry. A unit across is a row of the prayer table, and a unit down is a minute.
import time
import ../rules/calendar { Entry }
import ../rules/day { Block }
import ../rules/legend { Tone, tone_of }
import ../rules/prayers { Prayer }
import ../rules/timetable { Timetable }
import ../rules/year { SchoolDay }

// The rows from `first` up to, but not including, `end`.
pub data Stretch { first: Int, end: Int }

// The outline of each tone, in the order of `Tone.all`. A block that stays put from one day to the
// next is drawn as one rectangle.
pub fn areas(days: [SchoolDay]) -> List<Text> {
  var paths = List.filled(Tone.all.size, Text())
  for row, today in days {
    for block in today.day.blocks {
      tone = tone_of(block, today.activities)
      if block.use == :free or (row > 0 and has(days[row - 1], block, tone)) { continue }
      var end = row + 1
      while end < days.size and has(days[end], block, tone) { end += 1 }
      (top, height, width) = (block.span.start, block.span.minutes(), end - row)
      paths[Int(tone)].add("M{row} {top}h{width}v{height}h-{width}z")
    }
  }

  paths
}

// The same place in two days' lists may hold different activities.
fn has(today: SchoolDay, block: Block, tone: Tone) -> Bool {
  today.day.blocks.first_where(it => it.span.start >= block.span.start) == block
    and tone_of(block, today.activities) == tone
}

// A line through one prayer's times as they were entered.
pub fn adhan_line(table: Timetable, prayer: Prayer) -> Text {
  var line = "M0 {table.rows[0].at(prayer)}"
  for row, times in table.rows { line.add("L{row}.5 {times.at(prayer)}") }
  line + "h.5"
}

// Joins rows that follow one another. They have to be in order.
pub fn stretches(rows: [Int]) -> List<Stretch> {
  var found = List<Stretch>()
  for row in rows {
    if found.last()?.end == row {
      found[found.size - 1].end += 1
    } else {
      found.push(Stretch { first: row, end: row + 1 })
    }
  }

  found
}

// Each stretch of rows that one sheet serves. A sheet that skips some dates has several.
pub fn sheet_stretches(days: [SchoolDay]) -> List<(Size, Stretch)> {
  var found = List<(Size, Stretch)>()
  for row, today in days {
    sheet = today.sheet else continue
    if row == 0 or days[row - 1].sheet != sheet {
      found.push((sheet, Stretch { first: row, end: row }))
    }

    found[found.size - 1].1.end += 1
  }

  found
}

// It's none if the entry is wholly outside the table.
pub fn stretch_of(entry: Entry, table: Timetable) -> Stretch? {
  first = max(time.days_between(table.first, entry.first), 0)
  end = min(time.days_between(table.first, entry.last) + 1, table.rows.size)
  if first < end { Stretch { first, end } } else { none }
}

pub fn months(table: Timetable) -> List<Stretch> {
  var found = List<Stretch>()
  for row in 0..table.rows.size {
    if row == 0 or table.date(row).day == 1 { found.push(Stretch { first: row, end: row }) }
    found[found.size - 1].end += 1
  }

  found
}

expect stretches([2, 3, 5]) == [Stretch { first: 2, end: 4 }, Stretch { first: 5, end: 6 }]
