// Restates what `keep_usual_bells` claims of the days' demands, as a claim about the days.
part of year

// The demand and the plain ideal times are this day's.
spec fn is_asked_by(today: SchoolDay, demand: Demand, plain: [Session], school: School) -> Bool {
  demand.is_in_column(today.occasion.standing, today.occasion.is_friday)
    and demand.ideal == today.ideal
    and (today.occasion.standing is not :special(_)
      or plain == lay_out(school.activities, today.occasion.kind(), today.day.prayers).ideal)
    and every bells: List<Session> {
      fits(bells, demand.slots)
        == would_do(bells, today.ideal, today.activities, today.day.prayers, school.leeway)
    }
}

proof fn following_keeps_usual_times(
  row: Size,
  at: Size,
  usual: Size,
  year: Year,
  fewest: [Sheet],
  demands: [Demand],
  plain: [List<Session>],
  school: School,
) {
  require row < year.days.size and demands.size == year.days.size and plain.size == year.days.size
  require at < fewest.size and year.days[row].sheet == at and year.calendar == school.calendar
  require every other, day in year.days { is_asked_by(day, demands[other], plain[other], school) }

  spec (ours, sheet) = (year.sheets[at], fewest[at])

  require (ours.standing, ours.first, ours.end) == (sheet.standing, sheet.first, sheet.end)
  require suits(sheet, demands) and is_usual_for(usual, at, fewest)
  require follows_its_usual(ours, at, fewest, demands, plain, school.calendar)

  claim keeps_usual_times(year.days[row], fewest[usual], year.days, school)

  own = year.days[row].own
  prove own == school.calendar.own_count(sheet.standing)
  prove is_like(ours.weekday, fewest[usual], sheet, false, own, demands, plain)
  prove is_like(ours.friday, fewest[usual], sheet, true, own, demands, plain)
  like_keeps_usual_times(row, fewest[usual], sheet, year.days, demands, plain, school)
}

proof fn like_keeps_usual_times(
  row: Size,
  usual: Sheet,
  sheet: Sheet,
  days: [SchoolDay],
  demands: [Demand],
  plain: [List<Session>],
  school: School,
) {
  require row < days.size and demands.size == days.size and plain.size == days.size

  spec today = days[row]
  spec is_friday = today.occasion.is_friday

  require sheet.standing is :special(_) and suits(sheet, demands)
  require every at, day in days { is_asked_by(day, demands[at], plain[at], school) }
  require every at, other in days {
    (other.sheet == today.sheet) == sheet.is_for(at, other.occasion.standing)
      and (other.sheet != today.sheet or other.own == today.own)
  }

  require is_like(today.day.sessions, usual, sheet, is_friday, today.own, demands, plain)

  claim keeps_usual_times(today, usual, days, school)

  prove every at, other in days {
    other.shares_column(today)
      == (sheet.first <= at < sheet.end and demands[at].is_in_column(sheet.standing, is_friday))
  }

  prove every other in days {
    if other.shares_column(today) { other.ideal.size == today.ideal.size }
  }

  prove every at in 0..today.ideal.size {
    keeps_its_ideal(at, sheet, is_friday, today.own, demands, plain) == every other in days {
      not other.shares_column(today) or other.leaves_alone(at, school)
    }
  }

  prove every rival: List<Session> {
    would_do_for_column(rival, today, days, school.leeway)
      == serves(rival, demands, sheet.first, sheet.end, sheet.standing, is_friday)
  }

  prove every wanted: List<Span?> {
    if are_wanted(wanted, usual, sheet, is_friday, today.own, demands, plain)
        and serve_best(
          today.day.sessions, wanted, demands, sheet.first, sheet.end, sheet.standing, is_friday,
        ) {
      keeps_usual_times(today, usual, days, school)
    }
  } by {
    prove wanted.size == today.ideal.size
      and every at in 0..wanted.size { wanted[at] == usual_time(at, today, usual, days, school) }
    prove every rival: List<Session> {
      if would_do_for_column(rival, today, days, school.leeway) {
        rival.size == wanted.size and keep_as_much(today.day.sessions, rival, wanted)
      }
    }
  }
}
