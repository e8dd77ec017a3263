// A year and its days, and what's true of every one that's made.
part of year

// A session's `activity` is a place in its own day's `activities`, of which the first `own` are a
// special entry's. `sheet` is the place in the year's sheets of the one that's on the wall that
// day, and is none on a holiday. `ideal` is what that day would have if it had a sheet to itself.
pub data SchoolDay {
  occasion: Occasion,
  activities: List<Activity>,
  own: Size,
  sheet: Size?,
  day: Day,
  ideal: ProofOnly<List<Session>>,
}

pub fn SchoolDay.is_due(self, position: Size) -> Bool {
  claim result == (position < @activities.size and @activities[position].days.has(@occasion.kind()))

  @activities.get(position) is some(activity) and activity.days.has(@occasion.kind())
}

// There's a day for each row of the prayer table.
pub type Year {
  pub readonly days: List<SchoolDay>,
  pub readonly sheets: List<Sheet>,
  pub readonly routine: List<Activity>,
  pub readonly calendar: Calendar,
}
  claim every row, today in @days {
    today.occasion.date.day_number() == @days[0].occasion.date.day_number() + row
      and @calendar.gives(today.occasion.standing, today.occasion.date.day_number())
  }
  claim every today in @days {
    @calendar.lists(today.activities, today.occasion.standing, @routine)
      and today.own == @calendar.own_count(today.occasion.standing)
  }
  claim are_in_order(@sheets) and every sheet in @sheets { ends_on_its_own(sheet, @days) }
  claim every row, today in @days { is_printed(today, row, @sheets) }
  // A sheet skips every date that isn't its own, and no date has a second sheet.
  claim every at, sheet in @sheets {
    every row in sheet.first..sheet.end {
      (@days[row].sheet == at) == (@days[row].occasion.standing == sheet.standing)
    }
  }
  claim every today in @days {
    if today.sheet is some(at) { today.activities == @days[@sheets[at].first].activities }
  }

// The sheet begins and ends on dates that it serves.
spec fn ends_on_its_own(sheet: Sheet, days: [SchoolDay]) -> Bool {
  sheet.first < sheet.end <= days.size
    and sheet.standing is not :holiday(_)
    and days[sheet.first].occasion.standing == sheet.standing
    and days[sheet.end - 1].occasion.standing == sheet.standing
}

// A holiday has no sheet and no activities. Any other day goes by the bells that are printed for
// it.
spec fn is_printed(today: SchoolDay, row: Int, sheets: [Sheet]) -> Bool {
  if today.occasion.standing is :holiday(_) {
    today.sheet is none and today.activities.is_empty() and today.day.sessions.is_empty()
  } else {
    today.sheet is some(at)
      and at < sheets.size
      and sheets[at].is_for(row, today.occasion.standing)
      and today.day.sessions == sheets[at].bells(today.occasion.is_friday)
  }
}
