import ../helpers { part_of_example }
import ./clock { day_minutes }
import ./demand { Leeway }
import ./example { example_school }
import ./prayers { Prayer }
import ./routine { Reserves }

const example_year = 2027

fn reserved_on(year: Year, date: Str, prayer: Prayer) -> Int {
  today = year.days.first_where(it => "{it.occasion.date}" == date) else panic("it's in the year")
  today.day.prayers.span(prayer).minutes()
}

test "Jumu’ah is on Fridays, and Tarawih is on the night before each fast" {
  year = plan_year(example_school(example_year))
  expect ["2027-01-07", "2027-01-08"].map(date => reserved_on(year, date, :dzuhur)) == [35, 80]
  nights = ["2027-02-06", "2027-02-07", "2027-03-08", "2027-03-09"]
  expect nights.map(date => reserved_on(year, date, :isya)) == [25, 75, 75, 25]
  kinds = [37, 38, 42, 67, 68, 70].map(row => year.days[row].occasion.kind())
  expect kinds == [:ordinary, :ramadan, :ramadan_friday, :ramadan, :ordinary, :friday]
}

test "more leeway never takes more sheets" {
  counts = count_sheets(example_school(example_year), [0, 5, 15, 60])
  expect counts == counts.sorted().reversed() and counts[0] > 10 * counts[2]
}

// This counts minute by minute, and shares nothing with the claims.
test "in any routine, every minute is used once and no activity is in a prayer" (
  activities: List<Activity>,
  reserves: Reserves,
  leeway: Leeway,
) {
  school = School { ..part_of_example(34, 44), activities, reserves, leeway }
  for row, today in plan_year(school).days {
    var uses = List.filled(day_minutes, 0)
    for block in today.day.blocks {
      for minute in block.span.start..block.span.end { uses[minute] += 1 }
    }

    expect uses.all(count => count == 1)
    for session in today.day.sessions {
      expect today.day.blocks.any(
        block => block.span == session.span and block.use == :activity(session.activity)
      )
      expect activities[session.activity].days.has(today.occasion.kind())
      for prayer in Prayer.all {
        expect not session.span.has(school.table.rows[row].at(prayer))
      }
    }
  }
}

test "the count beside each leeway is the number of sheets that it then gives" (
  activities: List<Activity>,
  leeway: Leeway,
) {
  usual = part_of_example(30, 50)
  school = School { ..usual, activities: activities + usual.activities[..3] }
  expect count_sheets(school, [leeway, 0])
    == [leeway, 0].map(chosen => Int(plan_year(School { ..school, leeway: chosen }).sheets.size))
}
