// Keeps the usual bells on special days, for the activities that their entry leaves alone.
import ./calendar { Calendar }
import ./chain { Session, time_of }
import ./clock { Span }
import ./demand { Demand }
import ./places { place_in_routine, spec_place_in_routine }
import ./sheets { Column, Sheet, are_in_order, retimed, serve_best, serves, suits }

// The sheet is special, and `usual` is the last regular one that begins before it.
pub spec fn is_usual_for(usual: Int, sheet: Int, sheets: [Sheet]) -> Bool {
  0 <= usual < sheets.size
    and sheets[sheet].standing is :special(_)
    and sheets[usual].standing == :regular
    and sheets[usual].first < sheets[sheet].first
    and every other in sheets {
      other.standing != :regular or not (sheets[usual].first < other.first < sheets[sheet].first)
    }
}

pub fn usual_sheet(sheets: [Sheet], sheet: Size) -> Size? {
  proved require sheet < sheets.size and are_in_order(sheets)
  claim every usual: Size { (result == usual) == is_usual_for(usual, sheet, sheets) }

  if sheets[sheet].standing is not :special(_) { return none }
  sheets[..sheet].find_last_where(it => it.standing == :regular)
}

// A column of a special sheet. `own` is how many activities its entry adds. For each special row,
// `plain` has the ideal times that it would have without its entry.
pub data SpecialColumn { column: Column, own: Size, days: [Demand], plain: [List<Session>] }

pub fn SpecialColumn.of(
  column: Column,
  days: [Demand],
  plain: [List<Session>],
  calendar: Calendar,
) -> SpecialColumn {
  SpecialColumn { column, own: calendar.own_count(column.standing), days, plain }
}

// What's at this place in the order of the day has its plain ideal times on all the column's dates.
pub spec fn SpecialColumn.keeps_ideal_at(self, at: Int) -> Bool {
  every row in @column.first..@column.end {
    @column.skips(@days[row])
      or time_of(spec_place_in_routine(@days[row].ideal[at].activity, @own), @plain[row])
        == @days[row].ideal[at].span
  }
}

// Each bell that's left alone is wanted at its time among the usual bells, if it's there.
pub spec fn SpecialColumn.wants(self, wanted: [Span?], usual: Sheet) -> Bool {
  every row in @column.first..@column.end {
    if not @column.skips(@days[row]) {
      wanted.size == @days[row].ideal.size and every at, ideal in @days[row].ideal {
        wanted[at]
          == if @keeps_ideal_at(at) {
            time_of(spec_place_in_routine(ideal.activity, @own), usual.bells(@column.is_friday))
          } else {
            none
          }
      }
    }
  }
}

// These bells have as many of the wanted times as any that would serve the column.
pub spec fn SpecialColumn.follows(self, usual: Sheet, bells: [Session]) -> Bool {
  opaque
  any wanted: List<Span?> {
    @wants(wanted, usual) and serve_best(bells, wanted, @column, @days)
  }
}

// Both columns of this sheet, which replaces the one at `at`, follow those of its usual sheet.
pub spec fn follows_its_usual(
  sheet: Sheet,
  at: Int,
  sheets: [Sheet],
  days: [Demand],
  plain: [List<Session>],
  calendar: Calendar,
) -> Bool {
  opaque
  every place, usual in sheets {
    if is_usual_for(place, at, sheets) {
      SpecialColumn.of(sheets[at].column(false), days, plain, calendar)
          .follows(usual, sheet.weekday)
        and SpecialColumn.of(sheets[at].column(true), days, plain, calendar)
          .follows(usual, sheet.friday)
    }
  }
}

// Retimes each special sheet that has a usual one. `plain` is as in a SpecialColumn.
pub fn keep_usual_bells(
  sheets: [Sheet],
  days: [Demand],
  plain: [List<Session>],
  calendar: Calendar,
) -> List<Sheet> {
  proved require are_in_order(sheets) and every sheet in sheets { suits(sheet, days) }
  proved require plain.size == days.size
  claim result.size == sheets.size
  claim every at, sheet in result {
    (sheet.standing, sheet.first, sheet.end)
        == (sheets[at].standing, sheets[at].first, sheets[at].end)
      and suits(sheet, days)
  }

  // Only a special sheet that has a usual one is changed.
  claim every at, sheet in result {
    sheet == sheets[at] or any usual in 0..at { is_usual_for(usual, at, sheets) }
  }

  claim every at, sheet in result { follows_its_usual(sheet, at, sheets, days, plain, calendar) }

  List.filled_by(sheets.size, at => {
    sheet = sheets[at]
    usual = sheets[usual_sheet(sheets, at) else return sheet]
    weekdays = SpecialColumn.of(sheet.column(false), days, plain, calendar)
    fridays = SpecialColumn.of(sheet.column(true), days, plain, calendar)
    Sheet {
      ..sheet,
      weekday: weekdays.bells_following(usual, sheet.weekday),
      friday: fridays.bells_following(usual, sheet.friday),
    }
  })
}

// The column can be served, and these bells do serve it.
spec fn SpecialColumn.is_served_by(self, bells: [Session]) -> Bool {
  @column.first < @column.end <= @days.size == @plain.size and serves(bells, @column, @days)
}

// Bells to replace the column's own, which stay as they are if no usual time is wanted.
fn SpecialColumn.bells_following(self, usual: Sheet, bells: [Session]) -> List<Session> {
  proved require @is_served_by(bells)
  claim @is_served_by(result) and @follows(usual, result)

  wanted: List<Span?> = List.filled_by(bells.size, at => {
    if not @is_left_alone(at) { return none }
    @regular_time(bells[at], usual.bells(@column.is_friday))
  })

  if wanted.all(it => it is none) { bells } else { retimed(@column, wanted, @days) }
}

// `at` is a place in the order of the day, which is the same on all of a column's dates.
fn SpecialColumn.is_left_alone(self, at: Size) -> Bool {
  proved require any bells: List<Session> { @is_served_by(bells) and at < bells.size }
  claim result == @keeps_ideal_at(at)

  for row in @column.first..@column.end {
    if @column.skips(@days[row]) { continue }
    ideal = @days[row].ideal[at]
    if @regular_time(ideal, @plain[row]) != ideal.span { return false }
  }

  true
}

// When this session's activity takes place among those of a date that has only the routine.
fn SpecialColumn.regular_time(self, session: Session, regular: [Session]) -> Span? {
  time_of(try place_in_routine(session.activity, @own), regular)
}
