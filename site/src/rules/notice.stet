// The words on a bell sheet.
import ./clashes { is_left_out }
import ./clock { clock_text }
import ./dates { date_range, weekday_name }
import ./day { Block }
import ./legend { Tone, name_of, tone_of }
import ./prayers { Prayer }
import ./routine { Activity, service_for }
import ./year { SchoolDay, Year }

// `has_changed` is true of a bell that's not as it was on the sheet before.
pub data Line { time: Text, name: Text, tone: Tone, has_changed: Bool = false }

pub data Column { title: Text, lines: List<Line>, left_out: List<Text> }

pub data Notice { dates: Text, season: Text, columns: List<Column> }

pub fn notice_for(sheet: Size, year: Year, activities: [Activity]) -> Notice {
  Notice {
    dates: dates_of(sheet, year),
    season: season_of(sheet, year),
    columns: [false, true].filter_map(is_friday => column_for(sheet, is_friday, year, activities)),
  }
}

fn days_of(sheet: Size, year: Year) -> [SchoolDay] {
  year.days[year.sheets[sheet].first..year.sheets[sheet].end]
}

pub fn dates_of(sheet: Size, year: Year) -> Text {
  days = days_of(sheet, year)
  date_range(days[0].occasion.date, days[days.size - 1].occasion.date)
}

pub fn season_of(sheet: Size, year: Year) -> Text {
  days = days_of(sheet, year)
  if days.all(it => it.occasion.fast is not none) {
    return if days[0].occasion.is_eve_of_fast { "Ramadan" } else { "Last day of Ramadan" }
  }

  if days.size == 1 { days[0].occasion.label() } else { "" }
}

// It's none if the sheet has no such days.
fn column_for(sheet: Size, is_friday: Bool, year: Year, activities: [Activity]) -> Column? {
  days = days_of(sheet, year).filter(it => it.occasion.is_friday == is_friday)
  first = try days.first()
  before: read SchoolDay? =
    year.days[..year.sheets[sheet].first].last_where(it => it.occasion.is_friday == is_friday)

  var lines = List<Line>()
  for block in first.day.blocks {
    match block.use {
      :prayer(prayer) => lines.push(prayer_line(prayer, days))
      :activity(_) => lines.push(bell_line(block, first, before, activities))
      :free | :sleep => {}
    }
  }

  lights_out = spread(days.map(it => Int(it.day.lights_out())))
  lines.push(Line { time: lights_out, name: "Lights out", tone: :sleep })
  title = if is_friday or days.size == 1 {
    weekday_name(first.occasion.date)
  } else {
    "Saturday to Thursday"
  }

  Column { title, lines, left_out: left_out_of(days, activities) }
}

fn bell_line(
  block: Block,
  today: SchoolDay,
  before: read SchoolDay?,
  activities: [Activity],
) -> Line {
  Line {
    time: block.span.label(),
    name: name_of(block, today.occasion, activities),
    tone: tone_of(block, activities),
    has_changed: before is some(earlier) and not earlier.day.blocks.has(block),
  }
}

// A prayer isn't rung by the sheet, so its line only says between what times it's called.
fn prayer_line(prayer: Prayer, days: [SchoolDay]) -> Line {
  var names = List<Text>()
  for today in days {
    name = service_for(prayer, today.occasion.is_friday, today.occasion.is_eve_of_fast).label
    if not names.has(name) { names.push(name) }
  }

  adhans = days.map(it => Int(it.day.prayers.times.at(prayer)))
  Line { time: spread(adhans), name: names.join(", or "), tone: :prayer }
}

fn spread(minutes: [Int]) -> Text {
  sorted = minutes.sorted()
  (earliest, latest) = (clock_text(sorted[0]), clock_text(sorted[sorted.size - 1]))
  if earliest == latest { earliest } else { "{earliest} to {latest}" }
}

fn left_out_of(days: [SchoolDay], activities: [Activity]) -> List<Text> {
  var names = List<Text>()
  for position, activity in activities {
    if days.any(today => is_left_out(position, activity, today)) { names.push(activity.title()) }
  }

  names
}
