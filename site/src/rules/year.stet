// Works out every date in the prayer table: its bells, and the day that they make.
//
// The brief's promises are claimed on `plan_year`, apart from two. The twenty-four hours are on
// `Day` in day.stet, and the list of short dates is on `short_nights` in nights.stet.
import ./calendar { Calendar, lists_agree }
import ./chain { Session, fits, keep_as_much, time_of }
import ./clock { Span }
import ./day { Day, are_orderly }
import ./demand { Demand, Leeway, are_near }
import ./layout { Layout, are_retiming_of, is_complete, lay_out }
import ./places { place_in_list, spec_place_in_routine }
import ./prayers { PrayerDay, PrayerTimes }
import ./routine { Activity }
import ./school { Occasion, School, is_occasion_of }
import ./sheets { Column, Sheet, are_in_order, cover, fewest_sheets, serve_best, serves, suits }
import ./ties { obeys }
import ./usual { SpecialColumn, follows_its_usual, is_usual_for, keep_usual_bells }

part year/days, year/needs, year/origins, year/promises, year/usual_times

pub fn plan_year(school: School) -> Year {
  claim result.days.size == school.table.rows.size
  claim result.routine == school.activities and result.calendar == school.calendar

  // Entered prayer times are never moved, and no activity overlaps the time reserved for them.
  claim every row, today in result.days {
    is_as_entered(today.day.prayers, today.occasion, school, row)
      and all_obey(today.day.sessions, today.activities, today.day.prayers)
  }

  // Each date has its own activities, and leaves out only those that it has no room for.
  claim every row, today in result.days { today.follows_from(school, row) }
  claim every today in result.days {
    is_complete(today.day.sessions, today.activities, today.occasion.kind(), today.day.prayers)
  }

  // The bells change as seldom as they can: these sheets would do, and no fewer would.
  claim would_all_do(result.sheets, result.days, school)
  claim every rival: List<Sheet> {
    if would_all_do(rival, result.days, school) { result.sheets.size <= rival.size }
  }

  // Each sheet runs for as long as it can.
  claim every sheet in result.sheets {
    every rival: Sheet {
      if is_fit(rival, result.days, school.leeway) and rival.is_for(sheet.first, sheet.standing) {
        rival.end <= sheet.end
      }
    }
  }

  // What a special entry leaves alone keeps its usual bell where it can.
  claim every today in result.days {
    every at, usual in result.sheets {
      if today.sheet is some(sheet) and is_usual_for(at, sheet, result.sheets) {
        keeps_usual_times(today, result.sheets[sheet], usual, result.days, school)
      }
    }
  }

  // 1. Lay out each date by itself, to find what it demands of the bells.
  needs = needs_of(school)
  demands = needs.map(need => need.demand)

  // 2. Divide the dates among as few sheets as can meet those demands.
  fewest = fewest_sheets(demands)

  // 3. Bring the special sheets as near to the usual ones as they can be.
  plain = needs.map(need => plain_ideal(need, school))
  sheets = keep_usual_bells(fewest, demands, plain, school.calendar)

  // 4. Give each date the bells of its sheet.
  year = live_by(sheets, needs, demands, school)

  // The steps' claims are about demands. The rest carries them over to the days.
  prove every row, today in year.days { fits(today.day.sessions, needs[row].demand.slots) }
  prove every row, today in year.days { is_demand_of(demands[row], today, school.leeway) }
  prove every sheet: Sheet {
    is_fit(sheet, year.days, school.leeway) == suits(sheet, demands)
  } by {
    fit_is_suited(sheet, year.days, demands, school.leeway)
  }

  prove every rival: List<Sheet> {
    would_all_do(rival, year.days, school) == cover(rival, demands, demands.size)
  }

  prove every row, today in year.days { is_plain_ideal_of(plain[row], today, school) }
  prove every row in 0..year.days.size, usual in 0..fewest.size, at in 0..fewest.size {
    if year.days[row].sheet == at and is_usual_for(usual, at, year.sheets) {
      keeps_usual_times(year.days[row], year.sheets[at], year.sheets[usual], year.days, school)
    }
  } by {
    prove is_usual_for(usual, at, fewest) and year.sheets[usual] == fewest[usual]
    following_keeps_usual_times(row, at, usual, year, fewest, demands, plain, school)
  }

  year
}

// Gives each date the bells of the sheet that it's on.
fn live_by(take sheets: List<Sheet>, needs: [Need], demands: [Demand], school: School) -> Year {
  proved require cover(sheets, demands, demands.size) and are_in_order(sheets)
  proved require demands.size == needs.size
  proved require every row, need in needs {
    demands[row] == need.demand and need.allows_only_orderly_bells()
  }

  proved require every row, need in needs {
    is_occasion_of(need.occasion, school, row) and need.has_its_activities(school)
  }

  claim result.sheets == sheets and result.days.size == needs.size
  claim result.routine == school.activities and result.calendar == school.calendar
  claim every row, today in result.days { today.is_made_from(needs[row]) }

  var days = List<SchoolDay>()
  for row, need in needs {
    invariant days.size == row
    invariant every done, today in days {
      today.is_made_from(needs[done])
        and is_printed(today, done, sheets)
        and today.own == school.calendar.own_count(today.occasion.standing)
    }

    sheet = sheets.find_last_where(it => it.is_for(row, need.occasion.standing))
    bells: List<Session> = if sheet is some(at) {
      sheets[at].bells(need.occasion.is_friday)
    } else {
      []
    }

    days.push(SchoolDay {
      occasion: need.occasion,
      activities: need.activities,
      own: school.calendar.own_count(need.occasion.standing),
      sheet,
      day: Day(need.prayers, bells),
      ideal: proof_only(need.layout.ideal),
    })
  }

  Year { days, sheets, routine: school.activities, calendar: school.calendar }
}

// How many sheets the year would need with each of these leeways.
pub fn count_sheets(school: School, leeways: [Leeway]) -> List<Int> {
  needs = needs_of(school)
  leeways.map(leeway => {
    demands =
      needs.map(it => Demand(it.layout, it.occasion.standing, it.occasion.is_friday, leeway))
    Int(fewest_sheets(demands).size)
  })
}

// The day that a date would have with these prayer times, if it had a sheet to itself.
pub fn ideal_day(occasion: Occasion, times: PrayerTimes, school: School) -> Day {
  claim result.prayers.times == times and result.prayers.honors(occasion.reserves(school.reserves))
  claim result.sessions
    == lay_out(school.activities_for(occasion.standing), occasion.kind(), result.prayers).ideal
  claim is_complete(
    result.sessions,
    school.activities_for(occasion.standing),
    occasion.kind(),
    result.prayers,
  )

  prayers = PrayerDay(times, occasion.reserves(school.reserves))
  Day(prayers, lay_out(school.activities_for(occasion.standing), occasion.kind(), prayers).ideal)
}
