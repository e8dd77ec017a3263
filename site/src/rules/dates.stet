// Counts days, and writes dates as the page shows them.
import time { Date }

const weekday_names: [Str; 7] = [
  "Monday", "Tuesday", "Wednesday", "Thursday", "Friday", "Saturday", "Sunday",
]

pub fn is_friday(date: Date) -> Bool { date.weekday() == 5 }

pub fn days_after(date: Date, days: Int) -> Date {
  claim result.day_number() == date.day_number() + days

  date.plus_days(days) else panic("a table's dates are far from the calendar's ends")
}

pub fn weekday_name(date: Date) -> Str { weekday_names[date.weekday() - 1] }

pub fn short_month(date: Date) -> Text { time.month_names[date.month - 1].first_bytes(3) }

pub fn short_date(date: Date) -> Text { "{date.day} {short_month(date)}" }

pub fn long_date(date: Date) -> Text { "{date.day} {time.month_names[date.month - 1]} {date.year}" }

pub fn listed_date(date: Date) -> Text {
  "{weekday_name(date).first_bytes(3)} {short_date(date)} {date.year}"
}

pub fn date_range(first: Date, last: Date) -> Text {
  if first == last { return long_date(last) }
  if first.year != last.year { return "{long_date(first)} – {long_date(last)}" }
  "{first.day} {time.month_names[first.month - 1]} – {long_date(last)}"
}
