// Keeps the usual bells on special days, for the activities that their entry leaves alone.
import ./calendar { Calendar }
import ./chain { Session, time_of }
import ./clock { Span }
import ./demand { Demand }
import ./sheets { Sheet, retimed }

// The place of the last regular sheet that begins before this one, if this one is special.
pub fn usual_sheet(sheets: [Sheet], at: Size) -> Size? {
  if sheets[at].standing is not :special(_) { return none }
  sheets[..at].find_last_where(it => it.standing == :regular)
}

// For each special row, `plain` has the ideal times that it would have without its entry.
pub fn keep_usual_bells(
  sheets: [Sheet],
  days: [Demand],
  plain: [List<Session>],
  calendar: Calendar,
) -> List<Sheet> {
  List.filled_by(sheets.size, at => {
    sheet = sheets[at]
    usual = sheets[usual_sheet(sheets, at) else return sheet]
    own = calendar.own_count(sheet.standing)
    Sheet {
      ..sheet,
      weekday: column_like(usual, sheet, false, own, days, plain),
      friday: column_like(usual, sheet, true, own, days, plain),
    }
  })
}

// A special date's list has its entry's `own` activities ahead of the routine's.
fn column_like(
  usual: Sheet,
  sheet: Sheet,
  is_friday: Bool,
  own: Size,
  days: [Demand],
  plain: [List<Session>],
) -> List<Session> {
  bells = sheet.bells(is_friday)
  wanted: List<Span?> = List.filled_by(bells.size, at => {
    if not is_left_alone(at, sheet, is_friday, own, days, plain) { return none }
    time_of(bells[at].activity - own, usual.bells(is_friday))
  })

  if wanted.all(it => it is none) { bells } else { retimed(sheet, is_friday, wanted, days) }
}

// `at` is a place in the order of the day, which is the same on all of a column's dates.
fn is_left_alone(
  at: Size,
  sheet: Sheet,
  is_friday: Bool,
  own: Size,
  days: [Demand],
  plain: [List<Session>],
) -> Bool {
  for row in sheet.first..sheet.end {
    if not days[row].is_in_column(sheet.standing, is_friday) { continue }
    ideal = days[row].ideal[at]
    if time_of(ideal.activity - own, plain[row]) != ideal.span { return false }
  }

  true
}
