// Dates as the page writes them, and as prayer tables do.
import time { Date }
import ./clock { read_clock }

const weekday_names: [Str; 7] = [
  "Monday", "Tuesday", "Wednesday", "Thursday", "Friday", "Saturday", "Sunday",
]

const indonesian_months: [Str; 12] = [
  "januari", "februari", "maret", "april", "mei", "juni",
  "juli", "agustus", "september", "oktober", "november", "desember",
]

pub fn is_friday(date: Date) -> Bool { date.weekday() == 5 }

pub fn days_after(date: Date, days: Int) -> Date {
  claim result.day_number() == date.day_number() + days

  date.plus_days(days) else panic("a table's dates are far from the calendar's ends")
}

pub fn weekday_name(date: Date) -> Str { weekday_names[date.weekday() - 1] }

pub fn short_month(date: Date) -> Text { time.month_names[date.month - 1].first_bytes(3) }

pub fn short_date(date: Date) -> Text { "{date.day} {short_month(date)}" }

pub fn long_date(date: Date) -> Text { "{date.day} {time.month_names[date.month - 1]} {date.year}" }

pub fn listed_date(date: Date) -> Text {
  "{weekday_name(date).first_bytes(3)} {short_date(date)} {date.year}"
}

pub fn date_range(first: Date, last: Date) -> Text {
  if first == last { return long_date(last) }
  if first.year != last.year { return "{long_date(first)} – {long_date(last)}" }
  "{first.day} {time.month_names[first.month - 1]} – {long_date(last)}"
}

// Reads a month's English or Indonesian name, or the first three or more of its letters.
fn read_month(word: Str) -> Int? {
  name = word.lower_ascii()
  if name.size < 3 { return none }
  if name == "agt" or name == "ags" { return 8 }
  if "pebruari".starts_with(name) { return 2 }
  if "nopember".starts_with(name) { return 11 }
  for at in 0..12 {
    english = time.month_names[at].lower_ascii()
    if english.starts_with(name) or indonesian_months[at].starts_with(name) { return at + 1 }
  }

  none
}

fn read_year(word: Str) -> Int? {
  number = try word.parse_digits(10)
  if word.size == 2 { return 2000 + number }
  if 1900 <= number <= 2199 { number } else { none }
}

fn day_month_year(day: Str, month: Str, year: Str) -> Date? {
  month_number = month.parse_digits(10) else try read_month(month)
  Date.of(try read_year(year), month_number, try day.parse_digits(10))
}

// Reads 2027-03-09, 9/3/2027, 09.03.27 or 9-Mar-27. The day comes first, as it does in Indonesia.
fn read_joined_date(word: Str) -> Date? {
  // 04.10.00 is ten past four.
  if read_clock(word) is not none { return none }
  joined = word.replace("/", "-").replace(".", "-")
  [first, month, last] = joined.split('-').list() else return none
  if first.size == 4 {
    day_month_year(last, month, first)
  } else {
    day_month_year(first, month, last)
  }
}

// Finds the dates among a line's words, where they may also be spelled out, as in 9 Maret 2027.
pub fn find_dates(words: [Str]) -> List<Date> {
  var dates = List<Date>()
  for at, word in words {
    if read_joined_date(word) is some(date) { dates.push(date) }
    if at + 2 < words.size and read_month(words[at + 1]) is not none {
      if day_month_year(word, words[at + 1], words[at + 2]) is some(date) { dates.push(date) }
    }
  }

  dates
}

// Finds a heading such as "Maret 2027", and gives the first day of that month. With a day just
// before it, that's a whole date, which may only say when the table was printed.
pub fn find_month(words: [Str]) -> Date? {
  for at in 1..words.size {
    if read_month(words[at - 1]) is not none and words[at].size == 4 {
      if ends_with_day(words[..at - 1]) { continue }
      if day_month_year("1", words[at - 1], words[at]) is some(date) { return date }
    }
  }

  none
}

// Punctuation doesn't hide a day, so "1-30", "tgl.25" and "25th -" all end with one.
fn ends_with_day(words: [Str]) -> Bool {
  last = plain_words(words.join(" ")).last() else return false
  ["", "st", "nd", "rd", "th"].any(
    ending => last.strip_suffix(ending)?.parse_digits(10) is some(1..=31)
  )
}

// Whether a line names any month but this date's. That may be the same month of another year, or
// one in the Hijri calendar.
pub fn names_another_month(line: Str, date: Date) -> Bool {
  words = plain_words(line)
  for at, word in words {
    month = read_month(word) else continue
    year = if words.get(at + 1) is some(next) and next.size == 4 { read_year(next) } else { none }
    if month != date.month or (year else date.year) != date.year { return true }
  }

  words.any(is_hijri_year) or hijri_marks.any(mark => words.join(" ").contains(mark))
}

// Parts of the Hijri months' names in their many spellings, and of a fasting table's title.
const hijri_marks: List<Text> = [
  "hijri", "muhar", "safar", "shafar", "rabiul", "rabi ul", "jumadi", "rajab", "syaban", "sya ban",
  "ramad", "romad", "syawa", "dzul", "zulka", "zulqa", "zulhij", "imsakiy", "puasa",
]

fn is_hijri_year(word: Str) -> Bool {
  (word.strip_suffix("h") else word).parse_digits(10) is some(year) and 1400 <= year < 1600
}

// A line's runs of letters and digits, in lower case.
fn plain_words(line: Str) -> List<Text> {
  var spaced = ""
  for letter in line.lower_ascii().chars {
    spaced.push_char(if letter is 'a'..='z' | '0'..='9' { letter } else { ' ' })
  }

  spaced.words().list().map(word => "{word}")
}
