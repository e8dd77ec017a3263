// What `plan_year` promises of the usual bells on special days, and the proof of it.
part of year

spec fn SchoolDay.shares_column(self, other: SchoolDay) -> Bool {
  @sheet == other.sheet and @occasion.is_friday == other.occasion.is_friday
}

// What's at this place in the order of the day has the ideal times that it would without the entry.
spec fn SchoolDay.leaves_alone(self, at: Int, school: School) -> Bool {
  plain = lay_out(school.activities, @occasion.kind(), @day.prayers).ideal
  time_of(@ideal[at].activity - @own, plain) == @ideal[at].span
}

// The time that the day's bell at this place should have. It's the one in the usual column, if the
// activity is there and the entry leaves it alone on every date of this day's column.
spec fn usual_time(
  at: Int,
  today: SchoolDay,
  usual: Sheet,
  days: [SchoolDay],
  school: School,
) -> Span? {
  is_alone = every other in days {
    not other.shares_column(today) or other.leaves_alone(at, school)
  }

  if not is_alone { return none }
  time_of(today.ideal[at].activity - today.own, usual.bells(today.occasion.is_friday))
}

spec fn would_do_for_column(
  bells: [Session],
  today: SchoolDay,
  days: [SchoolDay],
  leeway: Int,
) -> Bool {
  every other in days {
    not other.shares_column(today)
      or would_do(bells, other.ideal, other.activities, other.day.prayers, leeway)
  }
}

// The day has each usual time that any bells for its column could, without losing an earlier one.
spec fn keeps_usual_times(
  today: SchoolDay,
  usual: Sheet,
  days: [SchoolDay],
  school: School,
) -> Bool {
  opaque
  ours = today.day.sessions
  every rival: List<Session> {
    if would_do_for_column(rival, today, days, school.leeway) {
      rival.size == ours.size == today.ideal.size and every at in 0..ours.size {
        time = usual_time(at, today, usual, days, school)
        time != rival[at].span or time == ours[at].span or any earlier in 0..at {
          kept = usual_time(earlier, today, usual, days, school)
          kept == ours[earlier].span and kept != rival[earlier].span
        }
      }
    }
  }
}

// The rest restates what `keep_usual_bells` claims of the demands, as that claim about the days.

// If the day is special, these are the ideal times that it would have without its entry.
spec fn is_plain_ideal_of(plain: [Session], today: SchoolDay, school: School) -> Bool {
  today.occasion.standing is not :special(_)
    or plain == lay_out(school.activities, today.occasion.kind(), today.day.prayers).ideal
}

proof fn following_keeps_usual_times(
  row: Size,
  at: Size,
  usual: Size,
  year: Year,
  fewest: [Sheet],
  demands: [Demand],
  plain: [List<Session>],
  school: School,
) {
  require row < year.days.size and demands.size == year.days.size and plain.size == year.days.size
  require at < fewest.size and year.days[row].sheet == at and year.calendar == school.calendar
  require every other, day in year.days {
    is_demand_of(demands[other], day, school.leeway)
      and is_plain_ideal_of(plain[other], day, school)
  }

  spec (ours, sheet) = (year.sheets[at], fewest[at])

  require (ours.standing, ours.first, ours.end) == (sheet.standing, sheet.first, sheet.end)
  require suits(sheet, demands) and is_usual_for(usual, at, fewest)
  require follows_its_usual(ours, at, fewest, demands, plain, school.calendar)

  claim keeps_usual_times(year.days[row], fewest[usual], year.days, school)

  own = year.days[row].own
  prove own == school.calendar.own_count(sheet.standing)
  prove is_like(ours.weekday, fewest[usual], sheet, false, own, demands, plain)
  prove is_like(ours.friday, fewest[usual], sheet, true, own, demands, plain)
  like_keeps_usual_times(row, fewest[usual], sheet, year.days, demands, plain, school)
}

proof fn like_keeps_usual_times(
  row: Size,
  usual: Sheet,
  sheet: Sheet,
  days: [SchoolDay],
  demands: [Demand],
  plain: [List<Session>],
  school: School,
) {
  require row < days.size and demands.size == days.size and plain.size == days.size

  spec today = days[row]
  spec is_friday = today.occasion.is_friday

  require sheet.standing is :special(_) and suits(sheet, demands)
  require every at, day in days {
    is_demand_of(demands[at], day, school.leeway) and is_plain_ideal_of(plain[at], day, school)
  }

  require every at, other in days {
    (other.sheet == today.sheet) == sheet.is_for(at, other.occasion.standing)
      and (other.sheet != today.sheet or other.own == today.own)
  }

  require is_like(today.day.sessions, usual, sheet, is_friday, today.own, demands, plain)

  claim keeps_usual_times(today, usual, days, school)

  prove every at, other in days {
    other.shares_column(today)
      == (sheet.first <= at < sheet.end and demands[at].is_in_column(sheet.standing, is_friday))
  }

  prove every other in days {
    if other.shares_column(today) { other.ideal.size == today.ideal.size }
  }

  prove every at in 0..today.ideal.size {
    keeps_its_ideal(at, sheet, is_friday, today.own, demands, plain) == every other in days {
      not other.shares_column(today) or other.leaves_alone(at, school)
    }
  }

  prove every rival: List<Session> {
    would_do_for_column(rival, today, days, school.leeway)
      == serves(rival, demands, sheet.first, sheet.end, sheet.standing, is_friday)
  }

  prove every wanted: List<Span?> {
    if are_wanted(wanted, usual, sheet, is_friday, today.own, demands, plain)
        and serve_best(
          today.day.sessions, wanted, demands, sheet.first, sheet.end, sheet.standing, is_friday,
        ) {
      keeps_usual_times(today, usual, days, school)
    }
  } by {
    prove wanted.size == today.ideal.size
      and every at in 0..wanted.size { wanted[at] == usual_time(at, today, usual, days, school) }
    prove every rival: List<Session> {
      if would_do_for_column(rival, today, days, school.leeway) {
        rival.size == wanted.size and keep_as_much(today.day.sessions, rival, wanted)
      }
    }
  }
}
