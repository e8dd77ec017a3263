// The first step in making a year: each date is laid out by itself.
part of year

// One date's ideal layout, and what it demands of any bells that are to be rung on it.
data Need {
  occasion: Occasion,
  activities: List<Activity>,
  prayers: PrayerDay,
  layout: Layout,
  demand: Demand,
}

fn needs_of(school: School) -> List<Need> {
  claim result.size == school.table.rows.size
  claim every row, need in result { is_occasion_of(need.occasion, school, row) }
  claim every row, need in result {
    need.demands_just_the_rules(school, row) and need.has_its_activities(school)
  }

  claim every row, need in result {
    need.prayers == PrayerDay(school.table.rows[row], need.occasion.reserves(school.reserves))
  }

  occasions = school.occasions()
  List.filled_by(occasions.size, row => need_on(occasions[row], school, row))
}

fn need_on(occasion: Occasion, school: School, row: Size) -> Need {
  require row < school.table.rows.size
  claim result.occasion == occasion and result.demands_just_the_rules(school, row)
  claim result.has_its_activities(school)
  claim result.prayers == PrayerDay(school.table.rows[row], occasion.reserves(school.reserves))

  prayers = PrayerDay(school.table.rows[row], occasion.reserves(school.reserves))
  activities = school.activities_for(occasion.standing)
  layout = lay_out(activities, occasion.kind(), prayers)
  Need {
    occasion,
    activities,
    prayers,
    layout,
    demand: Demand(layout, occasion.standing, occasion.is_friday, school.leeway),
  }
}

// The ideal times that a special date would have without its entry. No other date needs them.
fn plain_ideal(need: Need, school: School) -> List<Session> {
  if need.occasion.standing is not :special(_) { return [] }
  lay_out(school.activities, need.occasion.kind(), need.prayers).ideal
}

// Any bells that meet the demand make a day.
spec fn Need.allows_only_orderly_bells(self) -> Bool {
  (@demand.standing, @demand.is_friday) == (@occasion.standing, @occasion.is_friday)
    and every bells: List<Session> {
      if fits(bells, @demand.slots) { are_orderly(bells, @prayers) }
    }
}

// It has the activities of its standing, so a holiday asks for no bells.
spec fn Need.has_its_activities(self, school: School) -> Bool {
  @activities == school.activities_for(@occasion.standing)
    and school.calendar.lists(@activities, @occasion.standing, school.activities)
    and (@occasion.standing is not :holiday(_) or @demand.slots.is_empty())
}

// The day has the need's date, activities and ideal times, and bells that meet its demand.
spec fn SchoolDay.is_made_from(self, need: Need) -> Bool {
  @occasion == need.occasion
    and @activities == need.activities
    and @day.prayers == need.prayers
    and @ideal == need.layout.ideal
    and fits(@day.sessions, need.demand.slots)
}

// The demand is met by just the bells that would do, and any of those keep every rule of the day.
spec fn Need.demands_just_the_rules(self, school: School, row: Int) -> Bool {
  is_as_entered(@prayers, @occasion, school, row)
    and @layout.ideal == lay_out(@activities, @occasion.kind(), @prayers).ideal
    and @demand.ideal == @layout.ideal
    and @allows_only_orderly_bells()
    and (every bells: List<Session> {
      fits(bells, @demand.slots)
        == would_do(bells, @layout.ideal, @activities, @prayers, school.leeway)
    })
    and every bells: List<Session> {
      if fits(bells, @demand.slots) {
        all_obey(bells, @activities, @prayers)
          and is_complete(bells, @activities, @occasion.kind(), @prayers)
      }
    }
}

// The demand allows just the bells that would do for this day.
spec fn is_demand_of(demand: Demand, today: SchoolDay, leeway: Int) -> Bool {
  (demand.standing, demand.is_friday) == (today.occasion.standing, today.occasion.is_friday)
    and demand.ideal == today.ideal
    and every bells: List<Session> {
      fits(bells, demand.slots)
        == would_do(bells, today.ideal, today.activities, today.day.prayers, leeway)
    }
}

// So the sheets that suit the demands are just those that the school could live by.
proof fn fit_is_suited(sheet: Sheet, days: [SchoolDay], demands: [Demand], leeway: Int) {
  require demands.size == days.size
  require every row, today in days { is_demand_of(demands[row], today, leeway) }

  claim is_fit(sheet, days, leeway) == suits(sheet, demands)
}
