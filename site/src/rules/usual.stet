// Keeps the usual bells on special days, for the activities that their entry leaves alone.
import ./calendar { Calendar }
import ./chain { Session, time_of }
import ./clock { Span }
import ./demand { Demand }
import ./sheets { Sheet, are_in_order, retimed, serve_best, serves, suits }

// The sheet is special, and `usual` is the last regular one that begins before it.
pub spec fn is_usual_for(usual: Int, sheet: Int, sheets: [Sheet]) -> Bool {
  0 <= usual < sheets.size
    and sheets[sheet].standing is :special(_)
    and sheets[usual].standing == :regular
    and sheets[usual].first < sheets[sheet].first
    and every other in sheets {
      other.standing != :regular or not (sheets[usual].first < other.first < sheets[sheet].first)
    }
}

pub fn usual_sheet(sheets: [Sheet], sheet: Size) -> Size? {
  proved require sheet < sheets.size and are_in_order(sheets)
  claim every usual: Size { (result == usual) == is_usual_for(usual, sheet, sheets) }

  if sheets[sheet].standing is not :special(_) { return none }
  sheets[..sheet].find_last_where(it => it.standing == :regular)
}

// What's at this place in the order of the day has its plain ideal times on all the column's dates.
pub spec fn keeps_its_ideal(
  at: Int,
  sheet: Sheet,
  is_friday: Bool,
  own: Size,
  days: [Demand],
  plain: [List<Session>],
) -> Bool {
  every row in sheet.first..sheet.end {
    not days[row].is_in_column(sheet.standing, is_friday)
      or time_of(days[row].ideal[at].activity - own, plain[row]) == days[row].ideal[at].span
  }
}

// Each bell that's left alone is wanted at its time in the usual column, if it's there.
pub spec fn are_wanted(
  wanted: [Span?],
  usual: Sheet,
  sheet: Sheet,
  is_friday: Bool,
  own: Size,
  days: [Demand],
  plain: [List<Session>],
) -> Bool {
  every row in sheet.first..sheet.end {
    if days[row].is_in_column(sheet.standing, is_friday) {
      wanted.size == days[row].ideal.size and every at, ideal in days[row].ideal {
        wanted[at]
          == if keeps_its_ideal(at, sheet, is_friday, own, days, plain) {
            time_of(ideal.activity - own, usual.bells(is_friday))
          } else {
            none
          }
      }
    }
  }
}

pub spec fn is_like(
  bells: [Session],
  usual: Sheet,
  sheet: Sheet,
  is_friday: Bool,
  own: Size,
  days: [Demand],
  plain: [List<Session>],
) -> Bool {
  opaque
  any wanted: List<Span?> {
    are_wanted(wanted, usual, sheet, is_friday, own, days, plain)
      and serve_best(bells, wanted, days, sheet.first, sheet.end, sheet.standing, is_friday)
  }
}

// Both columns of this sheet, which replaces the one at `at`, are like those of its usual sheet.
pub spec fn follows_its_usual(
  sheet: Sheet,
  at: Int,
  sheets: [Sheet],
  days: [Demand],
  plain: [List<Session>],
  calendar: Calendar,
) -> Bool {
  opaque
  every place, usual in sheets {
    if is_usual_for(place, at, sheets) {
      own = calendar.own_count(sheets[at].standing)
      is_like(sheet.weekday, usual, sheets[at], false, own, days, plain)
        and is_like(sheet.friday, usual, sheets[at], true, own, days, plain)
    }
  }
}

// For each special row, `plain` has the ideal times that it would have without its entry.
pub fn keep_usual_bells(
  sheets: [Sheet],
  days: [Demand],
  plain: [List<Session>],
  calendar: Calendar,
) -> List<Sheet> {
  proved require are_in_order(sheets) and every sheet in sheets { suits(sheet, days) }
  proved require plain.size == days.size
  claim result.size == sheets.size
  claim every at, sheet in result {
    (sheet.standing, sheet.first, sheet.end)
        == (sheets[at].standing, sheets[at].first, sheets[at].end)
      and suits(sheet, days)
  }

  // Only a special sheet that has a usual one is changed.
  claim every at, sheet in result {
    sheet == sheets[at] or any usual in 0..at { is_usual_for(usual, at, sheets) }
  }

  claim every at, sheet in result { follows_its_usual(sheet, at, sheets, days, plain, calendar) }

  List.filled_by(sheets.size, at => {
    sheet = sheets[at]
    usual = sheets[usual_sheet(sheets, at) else return sheet]
    own = calendar.own_count(sheet.standing)
    Sheet {
      ..sheet,
      weekday: column_like(usual, sheet, false, own, days, plain),
      friday: column_like(usual, sheet, true, own, days, plain),
    }
  })
}

// A special date's list has its entry's `own` activities ahead of the routine's.
fn column_like(
  usual: Sheet,
  sheet: Sheet,
  is_friday: Bool,
  own: Size,
  days: [Demand],
  plain: [List<Session>],
) -> List<Session> {
  proved require suits(sheet, days) and plain.size == days.size
  claim serves(result, days, sheet.first, sheet.end, sheet.standing, is_friday)
  claim is_like(result, usual, sheet, is_friday, own, days, plain)

  bells = sheet.bells(is_friday)
  wanted: List<Span?> = List.filled_by(bells.size, at => {
    if not is_left_alone(at, sheet, is_friday, own, days, plain) { return none }
    time_of(bells[at].activity - own, usual.bells(is_friday))
  })

  if wanted.all(it => it is none) { bells } else { retimed(sheet, is_friday, wanted, days) }
}

// `at` is a place in the order of the day, which is the same on all of a column's dates.
fn is_left_alone(
  at: Size,
  sheet: Sheet,
  is_friday: Bool,
  own: Size,
  days: [Demand],
  plain: [List<Session>],
) -> Bool {
  proved require suits(sheet, days) and plain.size == days.size and at < sheet.bells(is_friday).size
  claim result == keeps_its_ideal(at, sheet, is_friday, own, days, plain)

  for row in sheet.first..sheet.end {
    if not days[row].is_in_column(sheet.standing, is_friday) { continue }
    ideal = days[row].ideal[at]
    if time_of(ideal.activity - own, plain[row]) != ideal.span { return false }
  }

  true
}
