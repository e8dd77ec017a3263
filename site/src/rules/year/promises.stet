// The words in which `plan_year` makes its claims. None of this is run.
part of year

// The prayers are at the times that were entered, and each has the reserve that was chosen.
spec fn is_as_entered(prayers: PrayerDay, occasion: Occasion, school: School, row: Int) -> Bool {
  prayers.times == school.table.rows[row] and prayers.honors(occasion.reserves(school.reserves))
}

// Each session keeps its tie and its length, and stays out of the prayers' reserved time.
spec fn all_obey(sessions: [Session], activities: [Activity], prayers: PrayerDay) -> Bool {
  every session in sessions {
    session.activity < activities.size
      and obeys(session.span, activities[session.activity], prayers)
  }
}

// These bells have the day's activities, and keep its rules, within the leeway of its ideal times.
spec fn would_do(
  bells: [Session],
  ideal: [Session],
  activities: [Activity],
  prayers: PrayerDay,
  leeway: Int,
) -> Bool {
  opaque
  are_retiming_of(bells, ideal, activities, prayers) and are_near(bells, ideal, leeway)
}

// The school could live by this sheet on each day that it serves.
spec fn is_fit(sheet: Sheet, days: [SchoolDay], leeway: Int) -> Bool {
  ends_on_its_own(sheet, days) and every row in sheet.first..sheet.end {
    today = days[row]
    bells = sheet.bells(today.occasion.is_friday)
    today.occasion.standing != sheet.standing
      or would_do(bells, today.ideal, today.activities, today.day.prayers, leeway)
  }
}

// It could live by these sheets on all of these days, apart from the holidays.
spec fn would_all_do(sheets: [Sheet], days: [SchoolDay], school: School) -> Bool {
  (every sheet in sheets { is_fit(sheet, days, school.leeway) }) and every row, today in days {
    today.occasion.standing is :holiday(_)
      or any sheet in sheets { sheet.is_for(row, today.occasion.standing) }
  }
}

// The day has its date's activities and reserved times, and its ideal times follow from those.
spec fn SchoolDay.follows_from(self, school: School, row: Int) -> Bool {
  is_occasion_of(@occasion, school, row)
    and school.calendar.lists(@activities, @occasion.standing, school.activities)
    and @day.prayers == PrayerDay(school.table.rows[row], @occasion.reserves(school.reserves))
    and @ideal == lay_out(@activities, @occasion.kind(), @day.prayers).ideal
}

// An entry never changes the activities or ideal times of a date outside it. So if two calendars
// differ only in entries that don't have this date, it's the same under both.
pub proof fn entries_change_no_other_date(
  school: School,
  calendar: Calendar,
  row: Size,
  ours: SchoolDay,
  theirs: SchoolDay,
) {
  require row < school.table.rows.size
  require school.calendar.agrees_with(calendar, school.table.first.day_number() + row)
  require ours.follows_from(school, row) and theirs.follows_from(School { ..school, calendar }, row)
  claim ours.activities == theirs.activities and ours.ideal == theirs.ideal

  lists_agree(
    school.calendar,
    calendar,
    ours.occasion.standing,
    theirs.occasion.standing,
    ours.activities,
    theirs.activities,
    school.activities,
    school.table.first.day_number() + row,
  )
}
