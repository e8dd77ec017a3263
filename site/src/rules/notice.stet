// The words on a bell sheet.
import ./calendar { Entry, entries_never_overlap }
import ./chain { Session }
import ./clashes { is_left_out }
import ./clock { Span, clock_text }
import ./dates { date_range, weekday_name }
import ./day { Block, Use }
import ./legend { Tone, name_of, tone_of }
import ./names { isolated }
import ./places { place_in_list, place_in_routine, spec_place_in_routine }
import ./prayers { Prayer }
import ./routine { service_for }
import ./usual { is_usual_for, usual_sheet }
import ./year { SchoolDay, Year }

// A bell is rung at the same time every day. An adhan or lights out may move between two times.
pub type When = rung(Span) | between(earliest: Int, latest: Int)

pub fn When.label(self) -> Text {
  match self {
    :rung(span) => span.label()
    :between(earliest, latest) if earliest == latest => clock_text(earliest)
    :between(earliest, latest) => "{clock_text(earliest)} to {clock_text(latest)}"
  }
}

// `has_changed` is true of a bell that's not as it was on the regular sheet before.
pub data Line { use: Use, when: When, name: Text, tone: Tone, has_changed: Bool = false }

pub data PrintedColumn { is_friday: Bool, title: Text, lines: List<Line>, left_out: List<Text> }

// `exceptions` are the calendar's entries that the sheet skips. `usual` is the place of the sheet
// that a special one's marks compare with.
pub data Notice {
  dates: Text,
  title: Text,
  exceptions: List<Entry>,
  usual: Size?,
  columns: List<PrintedColumn>,
}

spec fn When.includes(self, minute: Int) -> Bool {
  self is :between(earliest, latest) and earliest <= minute <= latest
}

// Someone who went by this line on this day wouldn't be misled.
spec fn Line.is_true_of(self, today: SchoolDay) -> Bool {
  match @use {
    :activity(activity) => @when is :rung(span)
      and today.day.sessions.has(Session { activity, span })
      and activity < today.activities.size
      and @name == today.activities[activity].title()
    :prayer(prayer) => @when.includes(today.day.prayers.times.at(prayer))
    :sleep => @when.includes(today.day.lights_out())
    :free => false
  }
}

// Every line is true of the day, and the column has all of its bells and prayers, and its clashes.
spec fn PrintedColumn.tells(self, today: SchoolDay) -> Bool {
  (every line in @lines { line.is_true_of(today) })
    and (every session in today.day.sessions {
      any line in @lines {
        line.use == :activity(session.activity) and line.when == :rung(session.span)
      }
    })
    and (every prayer: Prayer {
      any line in @lines { line.use == :prayer(prayer) }
    })
    and (any line in @lines { line.use == :sleep })
    and every position, activity in today.activities {
      if is_left_out(position, today) { @left_out.has(activity.title()) }
    }
}

// The regular day has this bell, for the same activity of the routine, with the same start and end.
spec fn Line.is_rung_on(self, regular: SchoolDay, own: Size) -> Bool {
  any session in regular.day.sessions {
    @use is :activity(position)
      and spec_place_in_routine(position, own) == session.activity
      and @when == :rung(session.span)
  }
}

// Just the bells that the regular day doesn't have are marked.
spec fn are_marked_against(lines: [Line], regular: SchoolDay, own: Size) -> Bool {
  every line in lines {
    line.has_changed == (line.use is :activity(_) and not line.is_rung_on(regular, own))
  }
}

spec fn is_in_usual_column(day: SchoolDay, sheet: Size, is_friday: Bool, year: Year) -> Bool {
  day.sheet is some(usual)
    and is_usual_for(usual, sheet, year.sheets)
    and day.occasion.is_friday == is_friday
}

// A special sheet's marks are true of every date in its usual column. With no such date, it has
// none.
spec fn PrintedColumn.is_marked_truly(self, sheet: Size, year: Year) -> Bool {
  own = year.calendar.own_count(year.sheets[sheet].standing)
  (every day in year.days {
    if is_in_usual_column(day, sheet, @is_friday, year) { are_marked_against(@lines, day, own) }
  })
    and ((any day in year.days { is_in_usual_column(day, sheet, @is_friday, year) })
      or every line in @lines { not line.has_changed })
}

pub fn notice_for(sheet: Size, year: Year) -> Notice {
  require sheet < year.sheets.size
  spec first = year.sheets[sheet].first
  spec end = year.sheets[sheet].end
  claim result.dates == date_range(year.days[first].occasion.date, year.days[end - 1].occasion.date)
  claim every today in year.days {
    today.sheet != sheet
      or (any column in result.columns { column.is_friday == today.occasion.is_friday })
        and every column in result.columns {
          if column.is_friday == today.occasion.is_friday { column.tells(today) }
        }
  }

  // Any other date that it spans is in an entry that it names, and it serves no date that it names.
  claim every row in first..end {
    (year.days[row].sheet != sheet)
      == any entry in result.exceptions { entry.has(year.days[row].occasion.date.day_number()) }
  }

  claim every entry in result.exceptions { year.calendar.entries.has(entry) }

  claim every usual: Size {
    (result.usual == usual) == is_usual_for(usual, sheet, year.sheets)
  }

  claim if year.sheets[sheet].standing is :special(_) {
    every column in result.columns { column.is_marked_truly(sheet, year) }
  }

  var columns = List<PrintedColumn>()
  if column_for(sheet, false, year) is some(weekdays) { columns.push(weekdays) }
  if column_for(sheet, true, year) is some(fridays) { columns.push(fridays) }
  Notice {
    dates: dates_of(sheet, year),
    title: title_of(sheet, year),
    exceptions: exceptions_to(sheet, year),
    usual: usual_sheet(year.sheets, sheet),
    columns,
  }
}

// Whoever sees no mark on a special sheet's bell isn't misled: on the usual dates, one of that name
// is rung at those times.
pub proof fn no_mark_is_no_surprise(
  year: Year,
  sheet: Size,
  today: SchoolDay,
  usual: SchoolDay,
  column: PrintedColumn,
  line: Line,
) {
  require year.days.has(today) and today.sheet == sheet and column.tells(today)
  require year.days.has(usual) and is_in_usual_column(usual, sheet, column.is_friday, year)
  require column.is_marked_truly(sheet, year) and column.lines.has(line)
  claim line.has_changed or line.use is not :activity(_) or any session in usual.day.sessions {
    line.when == :rung(session.span)
      and usual.activities.get(session.activity)?.title() == line.name
  }

  prove usual.activities == year.routine and line.is_true_of(today)
  prove line.has_changed or line.use is not :activity(_) or line.is_rung_on(usual, today.own)
  prove every at, activity in year.routine {
    today.activities[place_in_list(at, today.own)].title() == activity.title()
  }
}

// From the sheet's first date to its last, with any that it skips.
fn span_of(sheet: Size, year: Year) -> [SchoolDay] {
  year.days[year.sheets[sheet].first..year.sheets[sheet].end]
}

pub fn dates_of(sheet: Size, year: Year) -> Text {
  days = span_of(sheet, year)
  date_range(days[0].occasion.date, days[days.size - 1].occasion.date)
}

fn exceptions_to(sheet: Size, year: Year) -> List<Entry> {
  require sheet < year.sheets.size
  claim every row in year.sheets[sheet].first..year.sheets[sheet].end {
    (year.days[row].sheet != sheet)
      == any entry in result { entry.has(year.days[row].occasion.date.day_number()) }
  }

  claim every entry in result { year.calendar.entries.has(entry) }

  proof entries_never_overlap(year.calendar)
  days = span_of(sheet, year)
  (first, last) = (days[0].occasion.date, days[days.size - 1].occasion.date)
  year.calendar.entries.filter(
    it => first.day_number() < it.first.day_number() and it.last.day_number() < last.day_number()
  )
}

// A special sheet's entry, and then any part of Ramadan that the sheet is for.
pub fn title_of(sheet: Size, year: Year) -> Text {
  season = season_of(sheet, year)
  :special(entry) = year.sheets[sheet].standing else return season
  name = isolated(year.calendar.entries[entry].name)
  if season.is_empty() { name } else { "{name} · {season}" }
}

fn season_of(sheet: Size, year: Year) -> Text {
  occasions =
    span_of(sheet, year).filter_map(it => if it.sheet == sheet { it.occasion } else { none })
  if occasions.all(it => it.fast is not none) {
    return if occasions.any(it => it.is_eve_of_fast) { "Ramadan" } else { "Last day of Ramadan" }
  }

  if occasions.size == 1 { occasions[0].label() } else { "" }
}

// It's none if the sheet has no such days.
fn column_for(sheet: Size, is_friday: Bool, year: Year) -> PrintedColumn? {
  require sheet < year.sheets.size
  claim if result is some(column) { column.is_friday == is_friday }
  claim every today in year.days {
    if today.sheet == sheet and today.occasion.is_friday == is_friday {
      result is some(column) and column.tells(today)
    }
  }

  claim if result is some(column) and year.sheets[sheet].standing is :special(_) {
    column.is_marked_truly(sheet, year)
  }

  days = span_of(sheet, year).filter(it => it.sheet == sheet and it.occasion.is_friday == is_friday)
  first = try days.first()
  lines = lines_for(days, day_to_compare(sheet, is_friday, year))
  title = if is_friday or days.size == 1 {
    weekday_name(first.occasion.date)
  } else {
    "Saturday to Thursday"
  }

  PrintedColumn { is_friday, title, lines, left_out: left_out_of(days) }
}

// A date whose bells a column's marks compare with. A regular sheet looks back as far as it must
// for such a column, but a special one looks only at its usual sheet.
fn day_to_compare(sheet: Size, is_friday: Bool, year: Year) -> read SchoolDay? {
  require sheet < year.sheets.size
  claim if year.sheets[sheet].standing is :special(_) {
    if result is some(found) {
      year.days.has(found) and is_in_usual_column(found, sheet, is_friday, year)
    } else {
      every day in year.days { not is_in_usual_column(day, sheet, is_friday, year) }
    }
  }

  if year.sheets[sheet].standing == :regular {
    return year.days[..year.sheets[sheet].first].last_where(
      it => it.occasion.standing == :regular and it.occasion.is_friday == is_friday
    )
  }

  usual = try usual_sheet(year.sheets, sheet)
  span_of(usual, year).first_where(it => it.sheet == usual and it.occasion.is_friday == is_friday)
}

fn lines_for(days: [SchoolDay], before: read SchoolDay?) -> List<Line> {
  proved require days.size > 0 and every today in days {
    today.day.sessions == days[0].day.sessions and today.activities == days[0].activities
  }

  claim every line in result {
    every today in days { line.is_true_of(today) }
  }

  claim every session in days[0].day.sessions {
    any line in result {
      line.use == :activity(session.activity) and line.when == :rung(session.span)
    }
  }

  claim every prayer: Prayer {
    any line in result { line.use == :prayer(prayer) }
  }

  claim any line in result { line.use == :sleep }
  claim if before is some(regular) {
    are_marked_against(result, regular, days[0].own)
  } else {
    every line in result { not line.has_changed }
  }

  first = days[0]
  var lines = List<Line>()
  for at, block in first.day.blocks {
    invariant every line in lines {
      every today in days { line.is_true_of(today) }
    }

    invariant if before is some(regular) {
      are_marked_against(lines, regular, first.own)
    } else {
      every line in lines { not line.has_changed }
    }

    invariant every done in first.day.blocks[..at] {
      done.use is :free | :sleep or any line in lines {
        line.use == done.use and (done.use is :prayer(_) or line.when == :rung(done.span))
      }
    }

    match block.use {
      :prayer(prayer) => lines.push(prayer_line(prayer, days))
      :activity(position) => lines.push(bell_line(block, position, first, before))
      :free | :sleep => {}
    }
  }

  lights_out = spread(days.map(it => Int(it.day.lights_out())))
  lines.push(Line { use: :sleep, when: lights_out, name: "Lights out", tone: :sleep })
  lines
}

fn bell_line(block: Block, position: Size, today: SchoolDay, before: read SchoolDay?) -> Line {
  place = place_in_routine(position, today.own)
  Line {
    use: block.use,
    when: :rung(block.span),
    name: name_of(block, today.occasion, today.activities),
    tone: tone_of(block, today.activities),
    has_changed: before is some(earlier)
      and not earlier.day.sessions.any(it => place == it.activity and it.span == block.span),
  }
}

// A prayer isn't rung by the sheet, so its line only says between what times it's called.
fn prayer_line(prayer: Prayer, days: [SchoolDay]) -> Line {
  claim result.use == :prayer(prayer) and not result.has_changed
  claim every today in days { result.when.includes(today.day.prayers.times.at(prayer)) }

  var names = List<Text>()
  for today in days {
    name = service_for(prayer, today.occasion.is_friday, today.occasion.is_eve_of_fast).label
    if not names.has(name) { names.push(name) }
  }

  adhans = days.map(it => Int(it.day.prayers.times.at(prayer)))
  Line { use: :prayer(prayer), when: spread(adhans), name: names.join(", or "), tone: :prayer }
}

fn spread(minutes: [Int]) -> When {
  claim every minute in minutes { result.includes(minute) }
  claim result is :between(earliest, latest) and minutes.has(earliest) and minutes.has(latest)

  sorted = minutes.sorted()
  :between(sorted[0], sorted[sorted.size - 1])
}

fn left_out_of(days: [SchoolDay]) -> List<Text> {
  proved require days.size > 0 and every today in days { today.activities == days[0].activities }
  claim every today in days {
    every position, activity in today.activities {
      if is_left_out(position, today) { result.has(activity.title()) }
    }
  }

  var names = List<Text>()
  for position, activity in days[0].activities {
    if days.any(today => is_left_out(position, today)) { names.push(activity.title()) }
  }

  names
}
