// Keeps the usual bells on special days, for the activities that their entry leaves alone.
import ./calendar { Calendar }
import ./chain { Session }
import ./demand { Demand }
import ./sheets { Sheet, retimed }

// The place of the last regular sheet that begins before this one, if this one is special.
pub fn usual_sheet(sheets: [Sheet], at: Size) -> Size? {
  if sheets[at].standing is not :special(_) { return none }
  sheets[..at].find_last_where(it => it.standing == :regular)
}

// For each row, `alone` has the places in the routine of what its entry leaves alone on that date.
pub fn keep_usual_bells(
  sheets: [Sheet],
  days: [Demand],
  alone: [List<Size>],
  calendar: Calendar,
) -> List<Sheet> {
  List.filled_by(sheets.size, at => {
    sheet = sheets[at]
    usual = sheets[usual_sheet(sheets, at) else return sheet]
    own = calendar.own_count(sheet.standing)
    Sheet {
      ..sheet,
      weekday: column_like(usual, sheet, false, own, days, alone),
      friday: column_like(usual, sheet, true, own, days, alone),
    }
  })
}

// A special date's list has its entry's `own` activities ahead of the routine's.
fn column_like(
  usual: Sheet,
  sheet: Sheet,
  is_friday: Bool,
  own: Size,
  days: [Demand],
  alone: [List<Size>],
) -> List<Session> {
  wanted = usual.bells(is_friday)
    .filter(it => is_left_alone(it.activity, sheet, is_friday, days, alone))
    .map(it => Session { activity: own + it.activity, span: it.span })
  if wanted.is_empty() { sheet.bells(is_friday) } else { retimed(sheet, is_friday, wanted, days) }
}

fn is_left_alone(
  activity: Size,
  sheet: Sheet,
  is_friday: Bool,
  days: [Demand],
  alone: [List<Size>],
) -> Bool {
  for row in sheet.first..sheet.end {
    if days[row].is_in_column(sheet.standing, is_friday) and not alone[row].has(activity) {
      return false
    }
  }

  true
}
