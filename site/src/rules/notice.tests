import time { Date }
import ../helpers { own_activity, part_of_example, with_special }
import ./calendar { Details }
import ./demand { Leeway }
import ./example { example_school }
import ./legend { name_of }
import ./routine { Activity }
import ./school { School }
import ./year { plan_year }

// Three weeks from Monday 1 February 2027. Ramadan begins a week in.
fn three_weeks(more: [Activity], leeway: Leeway) -> School {
  usual = part_of_example(31, 52)
  School { ..usual, activities: usual.activities + more, leeway }
}

// The claims don't cover the lines' order, repeats, the prayers' names or the columns' titles.
test "each date's column reads just as that day runs" (more: List<Activity>, leeway: Leeway) {
  school = three_weeks(more, leeway)
  year = plan_year(school)
  for today in year.days {
    notice = notice_for(today.sheet else panic("it has no holidays"), year)
    weekday = weekday_name(today.occasion.date)
    column = notice.columns.first_where(it => it.title == weekday)
      else notice.columns.first_where(it => it.title == "Saturday to Thursday")
      else panic("no column is for {weekday}")
    expect column.is_friday == (weekday == "Friday")

    blocks = today.day.blocks.filter(it => it.use is :prayer(_) | :activity(_))
    expect column.lines.map(line => line.use) == blocks.map(it => it.use) + [Use.sleep]
    for at, block in blocks {
      name = name_of(block, today.occasion, school.activities)
      if block.use is :activity(_) {
        expect (column.lines[at].when.label(), column.lines[at].name) == (block.span.label(), name)
      } else {
        expect column.lines[at].name.split_text(", or ").list().has(name)
      }
    }
  }
}

test "a sheet that runs over the eve of Ramadan names both Isya and Tarawih" {
  school = School { ..three_weeks([], 0), activities: [] }
  notice = notice_for(0, plan_year(school))
  expect notice.dates == "1 February – 21 February 2027"
  expect notice.columns.map(column => column.lines.map(line => line.name).join("; ")) == [
    "Subuh; Dzuhur; Ashar; Maghrib; Isya, or Isya and Tarawih; Lights out",
    "Subuh; Jumu’ah; Ashar; Maghrib; Isya, or Isya and Tarawih; Lights out",
  ]
}

test "a column names only what's left out on its own days" {
  noon = Activity {
    id: 1,
    name: "noon",
    kind: :study,
    tie: :clock(740),
    minutes: 20,
    days: [:ordinary, :friday],
  }

  school = School { ..three_weeks([], 0), activities: [noon] }
  expect notice_for(0, plan_year(school)).columns.map(it => it.left_out.join(", ")) == ["", "noon"]
}

fn in_2027(month: Int, day: Int) -> Date { Date.of(2027, month, day) else panic("it's a date") }

fn summaries(year: Year) -> List<Text> {
  List.filled_by(year.sheets.size, sheet => {
    notice = notice_for(sheet, year)
    "{notice.dates} ({notice.title})" + notice.exceptions.map(it => " except {it.name}").join("")
  })
}

test "the example with Idul Fitri, Independence Day, and special days as Ramadan begins" {
  var school = example_school(2027)
  school.calendar.put(1, Details {
    name: "Idul Fitri",
    kind: :holiday,
    first: in_2027(3, 1),
    last: in_2027(3, 20),
  })

  lessons: List<Text> = ["Morning lessons", "Late-morning lessons", "Afternoon lessons"]
  school = with_special(
    school,
    "Independence Day",
    in_2027(8, 17),
    in_2027(8, 17),
    dropped: school.activities.filter(it => lessons.has(it.name)).map(it => it.id),
    own: [own_activity("Flag ceremony", 420, 60)],
  )
  sheets = summaries(plan_year(school))
  expect sheets.size == 11
    and sheets[3..7] == [
      "8 February – 28 February 2027 (Ramadan)",
      "21 March – 20 April 2027 ()",
      "21 April – 11 September 2027 () except Independence Day",
      "17 August 2027 (Independence Day)",
    ]

  year = plan_year(with_special(school, "Retreat", in_2027(2, 6), in_2027(2, 9)))
  expect year.sheets.size == 13
    and summaries(year)[2..5] == [
      "6 February 2027 (Retreat)",
      "7 February 2027 (Retreat · Eve of Ramadan)",
      "8 February – 9 February 2027 (Retreat · Ramadan)",
    ]
  names = [2, 3, 4].map(sheet => notice_for(sheet, year).columns[0].lines.map(line => line.name))
  expect names.map(it => (it.has("Isya and Tarawih"), it.has("Sahur")))
    == [(false, false), (true, false), (true, true)]
}
