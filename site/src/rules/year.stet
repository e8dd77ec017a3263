// Works out every date in the prayer table: its bells, and the day that they make.
import ./calendar { Calendar, lists_agree }
import ./chain { Session, fits, keep_as_much, time_of }
import ./clock { Span }
import ./day { Day, are_orderly }
import ./demand { Demand, Leeway, are_near }
import ./layout { Layout, are_like, is_complete, lay_out }
import ./prayers { PrayerDay, PrayerTimes }
import ./routine { Activity, DayKind }
import ./school { Occasion, School, is_occasion_of }
import ./sheets { Sheet, are_in_order, cover, fewest_sheets, serve_best, serves, suits }
import ./ties { obeys }
import ./usual {
  are_wanted, follows_its_usual, is_like, is_usual_for, keep_usual_bells, keeps_its_ideal,
}

part proofs/usual_times

// A session's `activity` is a place in its own day's `activities`, of which the first `own` are a
// special entry's. `sheet` is the place in the year's sheets of the one that's on the wall that
// day, and is none on a holiday. `ideal` is what that day would have if it had a sheet to itself.
pub data SchoolDay {
  occasion: Occasion,
  activities: List<Activity>,
  own: Size,
  sheet: Size?,
  day: Day,
  ideal: ProofOnly<List<Session>>,
}

pub fn SchoolDay.is_due(self, position: Size) -> Bool {
  claim result == (position < @activities.size and @activities[position].days.has(@occasion.kind()))

  @activities.get(position) is some(activity) and activity.days.has(@occasion.kind())
}

// Where an activity is written. Unlike its place in a day's list, this is the same on every date.
pub type Origin = routine(position: Size) | entry(entry: Size, position: Size)

// Its place in this day's list, if it's due.
pub fn SchoolDay.position_of(self, origin: Origin) -> Size? {
  position: Size = match origin {
    :routine(at) => @own + at
    :entry(entry, at) if @occasion.standing == :special(entry) and at < @own => at
    :entry(_, _) => return none
  }

  if @is_due(position) { position } else { none }
}

// There's a day for each row of the prayer table.
pub type Year {
  pub readonly days: List<SchoolDay>,
  pub readonly sheets: List<Sheet>,
  pub readonly routine: List<Activity>,
  pub readonly calendar: Calendar,
}
  claim every row, today in @days {
    today.occasion.date.day_number() == @days[0].occasion.date.day_number() + row
      and @calendar.gives(today.occasion.standing, today.occasion.date.day_number())
  }
  claim every today in @days {
    @calendar.lists(today.activities, today.occasion.standing, @routine)
      and today.own == @calendar.own_count(today.occasion.standing)
  }
  claim are_in_order(@sheets) and every sheet in @sheets { ends_on_its_own(sheet, @days) }
  claim every row, today in @days { is_printed(today, row, @sheets) }
  // A sheet skips every date that isn't its own, and no date has a second sheet.
  claim every at, sheet in @sheets {
    every row in sheet.first..sheet.end {
      (@days[row].sheet == at) == (@days[row].occasion.standing == sheet.standing)
    }
  }
  claim every today in @days {
    if today.sheet is some(at) { today.activities == @days[@sheets[at].first].activities }
  }

pub fn Year.activity(self, origin: Origin) -> read Activity {
  claim every today in @days {
    if today.position_of(origin) is some(position) { today.activities[position] == result }
  }

  match origin {
    :routine(at) => @routine[at]
    :entry(entry, at) => @calendar.entries[entry].activities[at]
  }
}

// Every activity that any date may have, in the order of a date's list.
pub fn Year.origins(self) -> List<Origin> {
  claim every today in @days {
    every position in 0..today.activities.size {
      not today.is_due(position) or any origin in result { today.position_of(origin) == position }
    }
  }

  var origins = List<Origin>()
  for at, entry in @calendar.entries {
    invariant every done in 0..at {
      every position in 0..@calendar.entries[done].activities.size {
        origins.has(:entry(done, position))
      }
    }

    origins.append(List.filled_by(entry.activities.size, position => Origin.entry(at, position)))
  }

  origins.append(List.filled_by(@routine.size, position => Origin.routine(position)))

  // A day's list has its entry's own activities and then the routine's, and so has this one.
  prove every at, entry in @calendar.entries {
    every position in 0..entry.activities.size { origins.has(:entry(at, position)) }
  }

  prove every today in @days {
    every position in 0..today.own {
      today.occasion.standing is :special(entry)
        and origins.has(:entry(entry, position))
        and (not today.is_due(position) or today.position_of(:entry(entry, position)) == position)
    }
  }

  prove every today in @days {
    every position in today.own..today.activities.size {
      position - today.own < @routine.size
        and origins[origins.size - @routine.size + position - today.own]
          == :routine(position - today.own)
    }
  }

  prove every today in @days {
    every position in today.own..today.activities.size {
      origins.has(:routine(position - today.own))
        and (not today.is_due(position)
          or today.position_of(:routine(position - today.own)) == position)
    }
  }

  origins
}

// The prayers are at the times that were entered, and each has the reserve that was chosen.
spec fn is_as_entered(prayers: PrayerDay, occasion: Occasion, school: School, row: Int) -> Bool {
  prayers.times == school.table.rows[row] and prayers.honors(occasion.reserves(school.reserves))
}

// Each session keeps its tie and its length, and stays out of the prayers' reserved time.
spec fn all_obey(sessions: [Session], activities: [Activity], prayers: PrayerDay) -> Bool {
  every session in sessions {
    session.activity < activities.size
      and obeys(session.span, activities[session.activity], prayers)
  }
}

// The sheet begins and ends on dates that it serves.
spec fn ends_on_its_own(sheet: Sheet, days: [SchoolDay]) -> Bool {
  sheet.first < sheet.end <= days.size
    and sheet.standing is not :holiday(_)
    and days[sheet.first].occasion.standing == sheet.standing
    and days[sheet.end - 1].occasion.standing == sheet.standing
}

// A holiday has no sheet and no activities. Any other day goes by the bells that are printed for
// it.
spec fn is_printed(today: SchoolDay, row: Int, sheets: [Sheet]) -> Bool {
  if today.occasion.standing is :holiday(_) {
    today.sheet is none and today.activities.is_empty() and today.day.sessions.is_empty()
  } else {
    today.sheet is some(at)
      and at < sheets.size
      and sheets[at].is_for(row, today.occasion.standing)
      and today.day.sessions == sheets[at].bells(today.occasion.is_friday)
  }
}

// These bells have the day's activities, and keep its rules, within the leeway of its ideal times.
spec fn would_do(
  bells: [Session],
  ideal: [Session],
  activities: [Activity],
  prayers: PrayerDay,
  leeway: Int,
) -> Bool {
  opaque
  are_like(bells, ideal, activities, prayers) and are_near(bells, ideal, leeway)
}

// The school could live by this sheet on each day that it serves.
spec fn is_fit(sheet: Sheet, days: [SchoolDay], leeway: Int) -> Bool {
  ends_on_its_own(sheet, days) and every row in sheet.first..sheet.end {
    today = days[row]
    bells = sheet.bells(today.occasion.is_friday)
    today.occasion.standing != sheet.standing
      or would_do(bells, today.ideal, today.activities, today.day.prayers, leeway)
  }
}

// It could live by these sheets on all of these days, apart from the holidays.
spec fn would_all_do(sheets: [Sheet], days: [SchoolDay], school: School) -> Bool {
  (every sheet in sheets { is_fit(sheet, days, school.leeway) }) and every row, today in days {
    today.occasion.standing is :holiday(_)
      or any sheet in sheets { sheet.is_for(row, today.occasion.standing) }
  }
}

// The day has its date's activities and reserved times, and its ideal times follow from those.
spec fn is_planned(today: SchoolDay, school: School, row: Int) -> Bool {
  is_occasion_of(today.occasion, school, row)
    and school.calendar.lists(today.activities, today.occasion.standing, school.activities)
    and today.day.prayers
      == PrayerDay(school.table.rows[row], today.occasion.reserves(school.reserves))
    and today.ideal == lay_out(today.activities, today.occasion.kind(), today.day.prayers).ideal
}

spec fn SchoolDay.shares_column(self, other: SchoolDay) -> Bool {
  @sheet == other.sheet and @occasion.is_friday == other.occasion.is_friday
}

// What's at this place in the order of the day has the ideal times that it would without the entry.
spec fn SchoolDay.leaves_alone(self, at: Int, school: School) -> Bool {
  plain = lay_out(school.activities, @occasion.kind(), @day.prayers).ideal
  time_of(@ideal[at].activity - @own, plain) == @ideal[at].span
}

// The time that the day's bell at this place should have. It's the one in the usual column, if the
// activity is there and the entry leaves it alone on every date of this day's column.
spec fn usual_time(
  at: Int,
  today: SchoolDay,
  usual: Sheet,
  days: [SchoolDay],
  school: School,
) -> Span? {
  is_alone = every other in days {
    not other.shares_column(today) or other.leaves_alone(at, school)
  }

  if not is_alone { return none }
  time_of(today.ideal[at].activity - today.own, usual.bells(today.occasion.is_friday))
}

spec fn would_do_for_column(
  bells: [Session],
  today: SchoolDay,
  days: [SchoolDay],
  leeway: Int,
) -> Bool {
  every other in days {
    not other.shares_column(today)
      or would_do(bells, other.ideal, other.activities, other.day.prayers, leeway)
  }
}

// The day has each usual time that any bells for its column could, without losing an earlier one.
spec fn keeps_usual_times(
  today: SchoolDay,
  usual: Sheet,
  days: [SchoolDay],
  school: School,
) -> Bool {
  opaque
  ours = today.day.sessions
  every rival: List<Session> {
    if would_do_for_column(rival, today, days, school.leeway) {
      rival.size == ours.size == today.ideal.size and every at in 0..ours.size {
        time = usual_time(at, today, usual, days, school)
        time != rival[at].span or time == ours[at].span or any earlier in 0..at {
          kept = usual_time(earlier, today, usual, days, school)
          kept == ours[earlier].span and kept != rival[earlier].span
        }
      }
    }
  }
}

pub fn plan_year(school: School) -> Year {
  claim result.days.size == school.table.rows.size
  claim result.routine == school.activities and result.calendar == school.calendar
  claim every row, today in result.days {
    is_as_entered(today.day.prayers, today.occasion, school, row)
      and all_obey(today.day.sessions, today.activities, today.day.prayers)
      and is_complete(
        today.day.sessions,
        today.activities,
        today.occasion.kind(),
        today.day.prayers,
      )
  }

  claim every row, today in result.days { is_planned(today, school, row) }

  claim would_all_do(result.sheets, result.days, school)
  claim every rival: List<Sheet> {
    if would_all_do(rival, result.days, school) { result.sheets.size <= rival.size }
  }

  // Each sheet runs for as long as it can.
  claim every sheet in result.sheets {
    every rival: Sheet {
      if is_fit(rival, result.days, school.leeway) and rival.is_for(sheet.first, sheet.standing) {
        rival.end <= sheet.end
      }
    }
  }

  claim every today in result.days {
    every at, usual in result.sheets {
      if today.sheet is some(sheet) and is_usual_for(at, sheet, result.sheets) {
        keeps_usual_times(today, usual, result.days, school)
      }
    }
  }

  needs = needs_of(school)
  demands = needs.map(need => need.demand)
  plain = needs.map(need => plain_ideal(need, school))
  fewest = fewest_sheets(demands)
  sheets = keep_usual_bells(fewest, demands, plain, school.calendar)
  year = live_by(sheets, needs, demands, school)
  prove every row, today in year.days { fits(today.day.sessions, needs[row].demand.slots) }
  prove every sheet: Sheet {
    is_fit(sheet, year.days, school.leeway) == suits(sheet, demands)
  } by {
    fit_is_suited(sheet, year.days, demands, school.leeway)
  }

  prove every rival: List<Sheet> {
    would_all_do(rival, year.days, school) == cover(rival, demands, demands.size)
  }

  prove every row, today in year.days { is_asked_by(today, demands[row], plain[row], school) }
  prove every row in 0..year.days.size, usual in 0..fewest.size, at in 0..fewest.size {
    if year.days[row].sheet == at and is_usual_for(usual, at, year.sheets) {
      keeps_usual_times(year.days[row], year.sheets[usual], year.days, school)
    }
  } by {
    prove is_usual_for(usual, at, fewest) and year.sheets[usual] == fewest[usual]
    following_keeps_usual_times(row, at, usual, year, fewest, demands, plain, school)
  }

  year
}

// An entry never changes the activities or ideal times of a date outside it. So if two calendars
// differ only in entries that don't have this date, it's the same under both.
pub proof fn entries_change_no_other_date(
  school: School,
  calendar: Calendar,
  row: Size,
  ours: SchoolDay,
  theirs: SchoolDay,
) {
  require row < school.table.rows.size
  require school.calendar.agrees_with(calendar, school.table.first.day_number() + row)
  require is_planned(ours, school, row) and is_planned(theirs, School { ..school, calendar }, row)
  claim ours.activities == theirs.activities and ours.ideal == theirs.ideal

  lists_agree(
    school.calendar,
    calendar,
    ours.occasion.standing,
    theirs.occasion.standing,
    ours.activities,
    theirs.activities,
    school.activities,
    school.table.first.day_number() + row,
  )
}

proof fn fit_is_suited(sheet: Sheet, days: [SchoolDay], demands: [Demand], leeway: Int) {
  require demands.size == days.size
  require every row, today in days {
    demands[row].is_in_column(today.occasion.standing, today.occasion.is_friday)
      and every bells: List<Session> {
        fits(bells, demands[row].slots)
          == would_do(bells, today.ideal, today.activities, today.day.prayers, leeway)
      }
  }

  claim is_fit(sheet, days, leeway) == suits(sheet, demands)
}

// The ideal times that a special date would have without its entry. No other date needs them.
fn plain_ideal(need: Need, school: School) -> List<Session> {
  if need.occasion.standing is not :special(_) { return [] }
  lay_out(school.activities, need.occasion.kind(), need.prayers).ideal
}

// Gives each date the bells of the sheet that it's on.
fn live_by(take sheets: List<Sheet>, needs: [Need], demands: [Demand], school: School) -> Year {
  proved require cover(sheets, demands, demands.size) and are_in_order(sheets)
  proved require demands.size == needs.size
  proved require every row, need in needs { demands[row] == need.demand and is_livable(need) }
  proved require every row, need in needs {
    is_occasion_of(need.occasion, school, row) and is_listed(need, school)
  }

  claim result.sheets == sheets and result.days.size == needs.size
  claim result.routine == school.activities and result.calendar == school.calendar
  claim every row, today in result.days { is_met_by(needs[row], today) }

  var days = List<SchoolDay>()
  for row, need in needs {
    invariant days.size == row
    invariant every done, today in days {
      is_met_by(needs[done], today)
        and is_printed(today, done, sheets)
        and today.own == school.calendar.own_count(today.occasion.standing)
    }

    sheet = sheets.find_last_where(it => it.is_for(row, need.occasion.standing))
    bells: List<Session> = if sheet is some(at) {
      sheets[at].bells(need.occasion.is_friday)
    } else {
      []
    }

    days.push(SchoolDay {
      occasion: need.occasion,
      activities: need.activities,
      own: school.calendar.own_count(need.occasion.standing),
      sheet,
      day: Day(need.prayers, bells),
      ideal: proof_only(need.layout.ideal),
    })
  }

  Year { days, sheets, routine: school.activities, calendar: school.calendar }
}

// How many sheets the year would need with each of these leeways.
pub fn count_sheets(school: School, leeways: [Leeway]) -> List<Int> {
  needs = needs_of(school)
  leeways.map(leeway => {
    demands =
      needs.map(it => Demand(it.layout, it.occasion.standing, it.occasion.is_friday, leeway))
    Int(fewest_sheets(demands).size)
  })
}

// The day that a date would have with these prayer times, if it had a sheet to itself.
pub fn ideal_day(occasion: Occasion, times: PrayerTimes, school: School) -> Day {
  claim result.prayers.times == times and result.prayers.honors(occasion.reserves(school.reserves))
  claim result.sessions
    == lay_out(school.activities_for(occasion.standing), occasion.kind(), result.prayers).ideal
  claim is_complete(
    result.sessions,
    school.activities_for(occasion.standing),
    occasion.kind(),
    result.prayers,
  )

  prayers = PrayerDay(times, occasion.reserves(school.reserves))
  Day(prayers, lay_out(school.activities_for(occasion.standing), occasion.kind(), prayers).ideal)
}

// The row nearest to `from` that's of this kind. A holiday shows no routine, so it comes last.
pub fn nearest_row(year: Year, kind: DayKind, from: Int) -> Int? {
  var rows = List<Int>()
  for row, today in year.days {
    if today.occasion.kind() == kind { rows.push(row) }
  }

  rows.min_by(row => (year.days[row].occasion.standing is :holiday(_), (row - from).abs()))
}

data Need {
  occasion: Occasion,
  activities: List<Activity>,
  prayers: PrayerDay,
  layout: Layout,
  demand: Demand,
}

// Any bells that meet the demand make a day.
spec fn is_livable(need: Need) -> Bool {
  need.demand.is_in_column(need.occasion.standing, need.occasion.is_friday)
    and every bells: List<Session> {
      if fits(bells, need.demand.slots) { are_orderly(bells, need.prayers) }
    }
}

// It has the activities of its standing, so a holiday asks for no bells.
spec fn is_listed(need: Need, school: School) -> Bool {
  need.activities == school.activities_for(need.occasion.standing)
    and school.calendar.lists(need.activities, need.occasion.standing, school.activities)
    and (need.occasion.standing is not :holiday(_) or need.demand.slots.is_empty())
}

spec fn is_met_by(need: Need, today: SchoolDay) -> Bool {
  today.occasion == need.occasion
    and today.activities == need.activities
    and today.day.prayers == need.prayers
    and today.ideal == need.layout.ideal
    and fits(today.day.sessions, need.demand.slots)
}

spec fn is_sound(need: Need, school: School, row: Int) -> Bool {
  is_as_entered(need.prayers, need.occasion, school, row)
    and need.layout.ideal == lay_out(need.activities, need.occasion.kind(), need.prayers).ideal
    and need.demand.ideal == need.layout.ideal
    and is_livable(need)
    and (every bells: List<Session> {
      fits(bells, need.demand.slots)
        == would_do(bells, need.layout.ideal, need.activities, need.prayers, school.leeway)
    })
    and every bells: List<Session> {
      if fits(bells, need.demand.slots) {
        all_obey(bells, need.activities, need.prayers)
          and is_complete(bells, need.activities, need.occasion.kind(), need.prayers)
      }
    }
}

fn needs_of(school: School) -> List<Need> {
  claim result.size == school.table.rows.size
  claim every row, need in result { is_occasion_of(need.occasion, school, row) }
  claim every row, need in result { is_sound(need, school, row) and is_listed(need, school) }
  claim every row, need in result {
    need.prayers == PrayerDay(school.table.rows[row], need.occasion.reserves(school.reserves))
  }

  occasions = school.occasions()
  List.filled_by(occasions.size, row => need_on(occasions[row], school, row))
}

fn need_on(occasion: Occasion, school: School, row: Size) -> Need {
  require row < school.table.rows.size
  claim result.occasion == occasion and is_sound(result, school, row)
  claim is_listed(result, school)
  claim result.prayers == PrayerDay(school.table.rows[row], occasion.reserves(school.reserves))

  prayers = PrayerDay(school.table.rows[row], occasion.reserves(school.reserves))
  activities = school.activities_for(occasion.standing)
  layout = lay_out(activities, occasion.kind(), prayers)
  Need {
    occasion,
    activities,
    prayers,
    layout,
    demand: Demand(layout, occasion.standing, occasion.is_friday, school.leeway),
  }
}
