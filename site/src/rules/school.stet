// Everything that the head has entered. The rest of the page is worked out from this.
import json { Json }
import time { Date }
import ./dates { days_after, is_friday }
import ./demand { Leeway }
import ./prayers { Reserve }
import ./ramadan { Ramadan, day_of_fast, ramadans_near }
import ./routine { Activity, DayKind, Reserves, day_kind, reserves_on }
import ./timetable { Timetable }

pub type SleepGoal = Int where 240 <= it <= 600

pub data School {
  name: Text,
  table: Timetable,
  is_example_table: Bool = false,
  reserves: Reserves,
  corrected_ramadans: List<Ramadan> = [],
  activities: List<Activity>,
  leeway: Leeway,
  sleep_goal: SleepGoal,
  rest_counts_as_sleep: Bool,
}

pub School is Json

pub fn School.ramadans(self) -> List<Ramadan> {
  ramadans_near(@table.first, @table.last(), @corrected_ramadans)
}

// What sets a date apart from the others.
pub data Occasion { date: Date, is_friday: Bool, fast: Int?, is_eve_of_fast: Bool }

pub fn Occasion.on(date: Date, ramadans: [Ramadan]) -> Occasion {
  Occasion {
    date,
    is_friday: is_friday(date),
    fast: day_of_fast(date, ramadans),
    is_eve_of_fast: day_of_fast(days_after(date, 1), ramadans) is not none,
  }
}

pub fn Occasion.kind(self) -> DayKind { day_kind(@is_friday, @fast is not none) }

pub fn Occasion.reserves(self, reserves: Reserves) -> [Reserve; 5] {
  reserves_on(reserves, @is_friday, @is_eve_of_fast)
}

pub fn Occasion.label(self) -> Text {
  if @fast is some(day) { return "{day} Ramadan" }
  if @is_eve_of_fast { "Eve of Ramadan" } else { "" }
}
