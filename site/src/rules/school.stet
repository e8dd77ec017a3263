// Everything that the head has entered. The rest of the page is worked out from this.
import json { Json }
import time { Date }
import ./calendar { Calendar, Standing }
import ./dates { days_after, is_friday }
import ./demand { Leeway }
import ./prayers { Reserve }
import ./ramadan { Ramadan, day_of_fast, ramadans_near, is_fast_on }
import ./routine { Activity, DayKind, Reserves, Service, day_kind, reserves_on }
import ./timetable { Timetable }

pub type SleepGoal = Int where 240 <= it <= 600

pub data School {
  name: Text,
  table: Timetable,
  is_example_table: Bool = false,
  reserves: Reserves,
  corrected_ramadans: List<Ramadan> = [],
  activities: List<Activity>,
  leeway: Leeway,
  sleep_goal: SleepGoal,
  rest_counts_as_sleep: Bool,
  calendar: Calendar = Calendar(),
}

pub School is Json

pub fn School.ramadans(self) -> List<Ramadan> {
  ramadans_near(@table.first, @table.last(), @corrected_ramadans)
}

// The list that a date's activities are fitted from.
pub fn School.activities_for(self, standing: Standing) -> List<Activity> {
  claim @calendar.lists(result, standing, @activities)

  match standing {
    :regular => @activities
    :holiday(_) => []
    :special(at) => {
      entry = @calendar.entries[at]
      entry.activities + @activities.map(it => if entry.dropped.has(it.id) {
        Activity { ..it, days: [] }
      } else {
        it
      })
    }
  }
}

// What sets a date apart from the others.
pub data Occasion {
  date: Date,
  is_friday: Bool,
  fast: Int?,
  is_eve_of_fast: Bool,
  standing: Standing,
}

// The occasion is that of the date in this row of the school's table.
pub spec fn is_occasion_of(occasion: Occasion, school: School, row: Int) -> Bool {
  day = school.table.first.day_number() + row
  occasion.date.day_number() == day
    and occasion.is_friday == (occasion.date.weekday() == 5)
    and (occasion.fast is not none) == is_fast_on(day, school.corrected_ramadans)
    and occasion.is_eve_of_fast == is_fast_on(day + 1, school.corrected_ramadans)
    and school.calendar.gives(occasion.standing, day)
}

// There's one for each row of the table.
pub fn School.occasions(self) -> List<Occasion> {
  claim result.size == @table.rows.size
  claim every row, occasion in result { is_occasion_of(occasion, self, row) }

  ramadans = @ramadans()
  List.filled_by(@table.rows.size, row => Occasion.on(@table.date(row), ramadans, @calendar))
}

// The date just after the table, on which its last night ends.
pub fn School.occasion_after(self) -> Occasion {
  claim is_occasion_of(result, self, @table.rows.size)

  date = @table.date(@table.rows.size)
  Occasion.on(date, ramadans_near(date, date, @corrected_ramadans), @calendar)
}

fn Occasion.on(date: Date, ramadans: [Ramadan], calendar: Calendar) -> Occasion {
  Occasion {
    date,
    is_friday: is_friday(date),
    fast: day_of_fast(date, ramadans),
    is_eve_of_fast: day_of_fast(days_after(date, 1), ramadans) is not none,
    standing: calendar.standing_on(date),
  }
}

pub fn Occasion.kind(self) -> DayKind {
  claim (result is :friday | :ramadan_friday) == @is_friday
  claim (result is :ramadan | :ramadan_friday) == (@fast is not none)

  day_kind(@is_friday, @fast is not none)
}

pub fn Occasion.reserves(self, reserves: Reserves) -> [Reserve; 5] {
  claim result[0] == reserves[Int(Service.subuh)]
  claim result[1] == reserves[Int(if @is_friday { Service.jumuah } else { Service.dzuhur })]
  claim result[2] == reserves[Int(Service.ashar)]
  claim result[3] == reserves[Int(Service.maghrib)]
  claim result[4] == reserves[Int(if @is_eve_of_fast { Service.tarawih } else { Service.isya })]

  reserves_on(reserves, @is_friday, @is_eve_of_fast)
}

pub fn Occasion.label(self) -> Text {
  if @fast is some(day) { return "{day} Ramadan" }
  if @is_eve_of_fast { "Eve of Ramadan" } else { "" }
}
