// The school that a first visit shows.
import ./editing { renumber }
import ./prayers { Reserve }
import ./routine { Activity, DayKind, Kind, Length, Tie }
import ./school { School }
import ./sun { example_table }

const all_days: List<DayKind> = [:ordinary, :friday, :ramadan, :ramadan_friday]
const not_fasting: List<DayKind> = [:ordinary, :friday]
const fasting: List<DayKind> = [:ramadan, :ramadan_friday]
const fridays: List<DayKind> = [:friday, :ramadan_friday]
const not_fridays: List<DayKind> = [:ordinary, :ramadan]

pub fn example_school(year: Int) -> School {
  School {
    name: "Pondok Pesantren",
    table: example_table(year),
    is_example_table: true,
    reserves: [
      Reserve { before: 10, after: 25 },
      Reserve { before: 10, after: 25 },
      Reserve { before: 10, after: 20 },
      Reserve { before: 10, after: 20 },
      Reserve { before: 5, after: 20 },
      Reserve { before: 30, after: 50 },
      Reserve { before: 5, after: 70 },
    ],
    activities: renumber(example_routine()),
    leeway: 15,
    sleep_goal: 420,
    rest_counts_as_sleep: true,
  }
}

fn example_routine() -> List<Activity> {
  [
    activity("Wake and tahajud", :living, :before(:subuh, 0), 20, none, not_fasting),
    activity("Sahur", :meal, :before(:subuh, 0), 45, none, fasting),
    activity("Qur’an recitation", :recitation, :after(:subuh, 0), 60, 40, all_days),
    activity("Bath and chores", :living, :after(:subuh, 0), 40, 25, all_days),
    activity("Breakfast", :meal, :clock(375), 30, none, not_fasting),
    activity("Morning rest", :rest, :clock(390), 60, none, fasting),
    activity("Morning lessons", :lesson, :clock(420), 140, none, [:ordinary]),
    activity("Ramadan lessons", :lesson, :clock(480), 150, none, [:ramadan]),
    activity("Friday clean-up", :living, :clock(480), 75, none, fridays),
    activity("Late-morning lessons", :lesson, :clock(580), 105, 80, [:ordinary]),
    activity("Surah Al-Kahf", :recitation, :before(:dzuhur, 0), 45, none, fridays),
    activity("Lunch", :meal, :after(:dzuhur, 0), 30, none, not_fasting),
    activity("Qailulah nap", :rest, :after(:dzuhur, 0), 45, 20, all_days),
    activity("Afternoon lessons", :lesson, :clock(810), 70, 40, [:ordinary]),
    activity("Kitab kuning", :study, :after(:ashar, 0), 60, 45, not_fridays),
    activity("Sport and bath", :living, :before(:maghrib, 0), 60, 30, not_fasting),
    activity("Tadarus", :recitation, :before(:maghrib, 0), 45, 30, fasting),
    activity("Iftar dinner", :meal, :after(:maghrib, 0), 40, 25, fasting),
    activity("Tahfiz", :recitation, :after(:maghrib, 0), 45, 25, not_fasting),
    activity("Dinner", :meal, :after(:isya, 0), 25, 20, not_fasting),
    activity("Evening study", :study, :after(:isya, 0), 75, 15, all_days),
    activity("Ready for bed", :living, :clock(1260), 15, none, all_days),
  ]
}

fn activity(
  name: Str,
  kind: Kind,
  tie: Tie,
  minutes: Length,
  shorten_to: Length?,
  days: [DayKind],
) -> Activity {
  Activity { id: 0, name, kind, tie, minutes, shorten_to, days }
}
