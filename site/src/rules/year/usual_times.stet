// What `plan_year` promises of the usual bells on special days, and the proof of it.
part of year

spec fn is_in_column(row: Int, column: Column, days: [SchoolDay]) -> Bool {
  column.first <= row < column.end
    and days[row].occasion.standing == column.standing
    and days[row].occasion.is_friday == column.is_friday
}

// A sheet's column has just the Fridays, or just the other days, on which that sheet is on the
// wall.
pub proof fn columns_have_their_sheets_days(year: Year, is_friday: Bool) {
  claim every at, sheet in year.sheets {
    every row, today in year.days {
      is_in_column(row, sheet.column(is_friday), year.days)
        == (today.sheet == at and today.occasion.is_friday == is_friday)
    }
  }
}

// What's at this place in the order of the day has the ideal times that it would without the entry.
spec fn SchoolDay.leaves_alone(self, at: Int, school: School) -> Bool {
  plain = lay_out(school.activities, @occasion.kind(), @day.prayers).ideal
  time_of(spec_place_in_routine(@ideal[at].activity, @own), plain) == @ideal[at].span
}

// The time that the day's bell at this place should have. It's the one in the usual column, if the
// activity is there and the entry leaves it alone on every date of this day's column.
spec fn usual_time(
  at: Int,
  today: SchoolDay,
  column: Column,
  usual: Sheet,
  days: [SchoolDay],
  school: School,
) -> Span? {
  is_alone = every row, other in days {
    not is_in_column(row, column, days) or other.leaves_alone(at, school)
  }

  if not is_alone { return none }
  place = spec_place_in_routine(today.ideal[at].activity, today.own)
  time_of(place, usual.bells(today.occasion.is_friday))
}

spec fn would_do_for_column(
  bells: [Session],
  column: Column,
  days: [SchoolDay],
  leeway: Int,
) -> Bool {
  every row, today in days {
    not is_in_column(row, column, days)
      or would_do(bells, today.ideal, today.activities, today.day.prayers, leeway)
  }
}

// The day has each usual time that any bells for its column could, without losing an earlier one.
spec fn keeps_usual_times(
  today: SchoolDay,
  sheet: Sheet,
  usual: Sheet,
  days: [SchoolDay],
  school: School,
) -> Bool {
  opaque
  (ours, column) = (today.day.sessions, sheet.column(today.occasion.is_friday))
  every rival: List<Session> {
    if would_do_for_column(rival, column, days, school.leeway) {
      rival.size == ours.size == today.ideal.size and every at in 0..ours.size {
        time = usual_time(at, today, column, usual, days, school)
        time != rival[at].span or time == ours[at].span or any earlier in 0..at {
          kept = usual_time(earlier, today, column, usual, days, school)
          kept == ours[earlier].span and kept != rival[earlier].span
        }
      }
    }
  }
}

// The rest restates what `keep_usual_bells` claims of the demands, as that claim about the days.

// If the day is special, these are the ideal times that it would have without its entry.
spec fn is_plain_ideal_of(plain: [Session], today: SchoolDay, school: School) -> Bool {
  today.occasion.standing is not :special(_)
    or plain == lay_out(school.activities, today.occasion.kind(), today.day.prayers).ideal
}

proof fn following_keeps_usual_times(
  row: Size,
  at: Size,
  usual: Size,
  year: Year,
  fewest: [Sheet],
  demands: [Demand],
  plain: [List<Session>],
  school: School,
) {
  require row < year.days.size and demands.size == year.days.size and plain.size == year.days.size
  require at < fewest.size and year.days[row].sheet == at and year.calendar == school.calendar
  require every other, day in year.days {
    is_demand_of(demands[other], day, school.leeway)
      and is_plain_ideal_of(plain[other], day, school)
  }

  spec (ours, sheet) = (year.sheets[at], fewest[at])

  require (ours.standing, ours.first, ours.end) == (sheet.standing, sheet.first, sheet.end)
  require suits(sheet, demands) and is_usual_for(usual, at, fewest)
  require follows_its_usual(ours, at, fewest, demands, plain, school.calendar)

  claim keeps_usual_times(year.days[row], ours, fewest[usual], year.days, school)

  spec today = year.days[row]
  spec special =
    SpecialColumn.of(sheet.column(today.occasion.is_friday), demands, plain, school.calendar)
  prove special.follows(fewest[usual], today.day.sessions)
  column_keeps_usual_times(row, ours, fewest[usual], special, year.days, school)
}

proof fn column_keeps_usual_times(
  row: Size,
  sheet: Sheet,
  usual: Sheet,
  special: SpecialColumn,
  days: [SchoolDay],
  school: School,
) {
  require row < days.size and special.days.size == days.size and special.plain.size == days.size

  spec (today, column) = (days[row], special.column)

  require column == sheet.column(today.occasion.is_friday) and column.standing is :special(_)
  require column.end <= days.size and is_in_column(row, column, days)
  require any bells: List<Session> { serves(bells, column, special.days) }
  require every at, day in days {
    is_demand_of(special.days[at], day, school.leeway)
      and is_plain_ideal_of(special.plain[at], day, school)
      and (not is_in_column(at, column, days) or day.own == special.own)
  }

  require special.follows(usual, today.day.sessions)

  claim keeps_usual_times(today, sheet, usual, days, school)

  prove every at, other in days {
    if is_in_column(at, column, days) { other.ideal.size == today.ideal.size }
  }

  // The demands and the days agree on what's left alone.
  prove every at in 0..today.ideal.size {
    special.keeps_ideal_at(at) == every place, other in days {
      not is_in_column(place, column, days) or other.leaves_alone(at, school)
    }
  }

  // They also agree on which bells would do.
  prove every rival: List<Session> {
    would_do_for_column(rival, column, days, school.leeway) == serves(rival, column, special.days)
  }

  prove every wanted: List<Span?> {
    if special.wants(wanted, usual)
        and serve_best(today.day.sessions, wanted, column, special.days) {
      keeps_usual_times(today, sheet, usual, days, school)
    }
  } by {
    prove wanted.size == today.ideal.size and every at in 0..wanted.size {
      wanted[at] == usual_time(at, today, column, usual, days, school)
    }

    prove every rival: List<Session> {
      if would_do_for_column(rival, column, days, school.leeway) {
        rival.size == wanted.size and keep_as_much(today.day.sessions, rival, wanted)
      }
    }
  }
}
