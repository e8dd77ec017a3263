// Schools with generated calendars, against a plain model of README.md's rules for holidays,
// special days and their sheets.
import ../helpers { part_of_example }
import ./calendar { Details, EntryKind }
import ./clashes { Trouble, clashes_in }
import ./clock { Span }
import ./day { Block }
import ./demand { Leeway }
import ./nights { short_nights }
import ./notice { PrintedColumn, notice_for }
import ./routine { Activity }
import ./school { School }
import ./ties { room_for }
import ./year { SchoolDay, Year, count_sheets, plan_year }

// The table has twelve dates from 2 February 2027, with Fridays and the start of Ramadan. An entry
// may begin before it or end after it.
const table_size = 12
type Row = Int where -2 <= it <= table_size
type MoreDays = Int where 0 <= it <= 4
type RoutineId = Int where 1 <= it <= 22
type Own = List<Activity> where it.size <= 3
data Event { kind: EntryKind, first: Row, more: MoreDays, dropped: List<RoutineId>, own: Own }
type Events = List<Event> where it.size <= 5

fn plain_school(leeway: Leeway) -> School {
  School { ..part_of_example(32, 32 + table_size), leeway }
}

// The event on a row. One that shares a date with an earlier one that was accepted is refused.
fn event_on(row: Int, events: [Event]) -> Int? {
  var accepted = List<Int>()
  for at, event in events {
    is_shared = accepted.any(
      it => events[it].first <= event.first + event.more
        and event.first <= events[it].first + events[it].more
    )
    if not is_shared { accepted.push(at) }
  }

  accepted.first_where(it => events[it].first <= row <= events[it].first + events[it].more)
}

fn school_with(events: [Event], leeway: Leeway) -> School {
  var school = plain_school(leeway)
  for id, event in events {
    (first, last) = (school.table.date(event.first), school.table.date(event.first + event.more))
    school.calendar.put(id, Details { name: "Event {id}", kind: event.kind, first, last })
    at = school.calendar.entries.find_where(it => it.id == id) else continue
    school.calendar.set_dropped_and_own(at, event.dropped.map(it => Int(it)), event.own)
  }

  school
}

// The year of a school with no calendar, whose routine is the one that this row should have.
fn plain_year(row: Int, events: [Event]) -> Year {
  usual = plain_school(0)
  event = events[event_on(row, events) else return plan_year(usual)]
  if event.kind == :holiday { return plan_year(School { ..usual, activities: [] }) }
  kept = usual.activities.filter(it => not event.dropped.any(id => id == it.id))
  plan_year(School { ..usual, activities: event.own + kept })
}

fn bells(today: SchoolDay) -> List<Text> {
  today.day.sessions.map(it => "{it.span.label()} {today.activities[it.activity].title()}")
}

fn troubles(year: Year, row: Int, trouble: Trouble) -> List<Text> {
  clashes_in(year, trouble)
    .filter(
      it => it.first <= row <= it.last and year.days[row].position_of(it.activity) is not none
    )
    .map(it => year.activity(it.activity).title())
    .sorted()
}

// The dates in one column of a sheet.
fn column_rows(sheet: Size, is_friday: Bool, year: Year) -> List<Int> {
  List
    .filled_by(table_size, row => Int(row))
    .filter(row => year.days[row].sheet == sheet and year.days[row].occasion.is_friday == is_friday)
}

// A date in the same column of the last regular sheet that begins before this date's.
fn usual_day(row: Int, year: Year) -> SchoolDay? {
  today = year.days[row]
  begins = year.sheets[try today.sheet].first
  usual = try year.sheets.find_last_where(it => it.standing == :regular and it.first < begins)
  year.days[try column_rows(usual, today.occasion.is_friday, year).first()]
}

// When the routine's activity with this id runs. The entry's own may have any id, so they're
// passed over.
fn time_on(today: SchoolDay, id: Int) -> Span? {
  today.day.sessions.first_where(
    it => it.activity >= today.own and today.activities[it.activity].id == id
  )?.span
}

fn unusual_bells(row: Int, year: Year) -> List<Text> {
  today = year.days[row]
  usual = usual_day(row, year) else return []
  today.day.sessions
    .filter(
      it => it.activity < today.own or time_on(usual, today.activities[it.activity].id) != it.span
    )
    .map(it => "{it.span.label()} {today.activities[it.activity].title()}")
}

test "each date has the bells and clashes that a school with just its routine would" (
  events: Events,
) {
  year = plan_year(school_with(events, 0))
  for row, today in year.days {
    plain = plain_year(row, events)
    expect bells(today) == bells(plain.days[row])
      and today.day.prayers == plain.days[row].day.prayers
    for trouble in Trouble.all {
      expect troubles(year, row, trouble) == troubles(plain, row, trouble)
    }
  }
}

// Going by the year with no leeway and the year with no calendar, where each bell is at its ideal.
fn is_left_alone(id: Int, rows: [Int], ideal: Year, plain: Year) -> Bool {
  rows.all(row => time_on(ideal.days[row], id) == time_on(plain.days[row], id))
}

// Whether one bell could be moved to this time on a date, with the others where they are.
fn could_move(position: Size, to: Span, today: SchoolDay, ideal: SchoolDay, leeway: Int) -> Bool {
  (activity, prayers) = (today.activities[position], today.day.prayers)
  at = ideal.day.sessions.find_where(it => it.activity == position) else return false
  best = ideal.day.sessions[at].span
  room = room_for(activity, prayers)
  (to.start - best.start).abs() <= leeway
    and (to.end - best.end).abs() <= leeway
    and room.low <= to.start
    and to.end <= room.high
    and today.day.sessions[..at].all(it => it.span.end <= to.start)
    and today.day.sessions[at + 1..].all(it => to.end <= it.span.start)
}

test "what an entry leaves alone has its usual time, unless it couldn't be moved there" (
  events: Events,
  leeway: Leeway,
) {
  year = plan_year(school_with(events, leeway))
  (ideal, plain) = (plan_year(school_with(events, 0)), plan_year(plain_school(0)))
  for row, today in year.days {
    if today.occasion.standing is not :special(_) { continue }
    usual = usual_day(row, year) else continue
    rows = column_rows(today.sheet else continue, today.occasion.is_friday, year)
    for bell in today.day.sessions.filter(it => it.activity >= today.own) {
      id = today.activities[bell.activity].id
      time = time_on(usual, id) else continue
      if not is_left_alone(id, rows, ideal, plain) { continue }
      expect (bell.span == time)
        == rows.all(it => could_move(bell.activity, time, year.days[it], ideal.days[it], leeway))
    }
  }
}

test "the regular sheets are as they'd be if every entry were a holiday" (
  events: Events,
  leeway: Leeway,
) {
  holidays = events.map(it => Event { ..it, kind: :holiday })
  expect regular_sheets(plan_year(school_with(events, leeway)))
    == regular_sheets(plan_year(school_with(holidays, leeway)))
}

fn regular_sheets(year: Year) -> List<(Text, List<PrintedColumn>)> {
  List
    .filled_by(year.sheets.size, sheet => sheet)
    .filter(sheet => year.sheets[sheet].standing == :regular)
    .map(sheet => (notice_for(sheet, year).dates, notice_for(sheet, year).columns))
}

fn rests_on(today: SchoolDay) -> List<Block> {
  today.day.blocks.filter(it => it.use is :activity(at) and today.activities[at].kind == :rest)
}

test "every short night is listed, unless it begins on a holiday" (events: Events, leeway: Leeway) {
  school = school_with(events, leeway)
  year = plan_year(school)
  short = short_nights(year, school)
  for row in 0..table_size - 1 {
    (today, tomorrow) = (year.days[row], year.days[row + 1])
    asleep = today.day.blocks.filter(it => it.use == :sleep and it.span.start > 0)
      + tomorrow.day.blocks.filter(it => it.use == :sleep and it.span.start == 0)
      + rests_on(today).filter(it => it.span.start > today.day.prayers.times.subuh)
      + rests_on(tomorrow).filter(it => it.span.start < tomorrow.day.prayers.times.subuh)
    is_holiday = event_on(row, events) is some(at) and events[at].kind == :holiday
    expect short.any(night => night.row == row)
      == (not is_holiday and asleep.sum(it => it.span.minutes()) < school.sleep_goal)
  }
}

test "going by what's printed, a holiday has no sheet and any other date has one" (
  events: Events,
  leeway: Leeway,
) {
  school = school_with(events, leeway)
  year = plan_year(school)
  expect count_sheets(school, [leeway]) == [Int(year.sheets.size)]
  expect year.sheets.is_sorted_by(sheet => sheet.first)
  notices = List.filled_by(year.sheets.size, sheet => notice_for(sheet, year))
  for row, today in year.days {
    date = today.occasion.date
    var serving = List<Size>()
    for at, sheet in year.sheets {
      is_excepted = notices[at].exceptions.any(it => it.first <= date <= it.last)
      if sheet.first <= row < sheet.end and not is_excepted { serving.push(at) }
    }

    event = event_on(row, events)
    if event is some(at) and events[at].kind == :holiday {
      expect serving.is_empty() and today.sheet is none
      continue
    }

    expect serving.size == 1 and today.sheet == serving[0]
    notice = notices[serving[0]]
    lines =
      notice.columns.filter(it => it.is_friday == today.occasion.is_friday).flat_map(it => it.lines)
    expect lines.filter(it => it.use is :activity(_)).map(it => "{it.when.label()} {it.name}")
      == bells(today)
    if event is some(at) {
      expect notice.title.starts_with("Event {at}")
      expect lines.filter(it => it.has_changed).map(it => "{it.when.label()} {it.name}")
        == unusual_bells(row, year)
    } else {
      expect not notice.title.contains("Event")
    }
  }
}
