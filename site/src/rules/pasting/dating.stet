// Says which date each row of a paste is for. A row may give its whole date, or only its day. Then
// its month is that of the last title above it, such as "Januari 2027".
import time { Date }
import ../clock { read_clock }
import ../dates { days_after, long_date }
import ../timetable { max_days }
import ./lines { Line, Unreadable, lost_times }
import ./written_dates { day_month_year, find_dates, has_digit, read_month, read_year }

// What the lines so far have said of the dates.
pub type Dating {
  // The first day of the month in the last title.
  month: Date? = none,
  // The lines from the top down to the first row.
  opening: List<Text> = [],
  first: Date? = none,
  // The notes that have a date, by their lines' numbers.
  dated_notes: List<(Int, Date)> = [],
}

pub fn Dating.new() -> Dating { Dating {} }

const undated_row =
  "no date can be read. Write it as 31/01/2027, or put its month on a line above, as Januari 2027."

pub fn Dating.read_note(edit self, note: Line) {
  if @first is none { @opening.push(note.text) }
  if @date_on(note) is some(date) { @dated_notes.push((note.number, date)) }
  if month_of_title(note.words) is some(month) { @month = month }
}

// Refuses a row unless its date follows on from those of the rows above it.
pub fn Dating.read_row(edit self, row: Line, rows_above: Size) {
  date = @date_on(row) else fail row.problem(undated_row)
  first = @first else return @begin_on(date, row)
  next = days_after(first, rows_above)
  if date != next {
    fail row.problem("{long_date(next)} should come next, but this is {long_date(date)}.")
  }

  if rows_above == max_days { fail row.problem("a table can cover two years at most.") }
}

// The table's first date, once all of its rows have been read. It's none if there were none.
pub fn Dating.finish(self, rows: Size) -> Date? {
  first = try @first

  // A title may name the table's own dates, but a date just outside them has lost its times.
  for (line, date) in @dated_notes {
    row = time.days_between(first, date)
    if row == -1 or row == rows { fail Unreadable { line, reason: lost_times } }
  }

  first
}

fn Dating.date_on(self, line: Line) -> Date? {
  if find_dates(line.words).first() is some(date) { return date }
  month = try @month
  [day] = line.words.filter_map(word => word.parse_digits(10)) else return none
  Date.of(month.year, month.month, day)
}

// Every later row has to follow on from the first, so the first one's date places the whole table.
fn Dating.begin_on(edit self, date: Date, row: Line) {
  @opening.push(row.text)
  @expect_no_other_date(date, row)
  @first = date
}

fn Dating.expect_no_other_date(self, date: Date, row: Line) {
  written = find_dates(row.words)
  if written.any(other => other != date) {
    fail row.problem("there are two dates. Keep only the Gregorian one.")
  }

  if not written.is_empty() { return }

  // A number by itself may count the rows, or the days of some other month.
  if row.words.count(word => has_digit(word) and read_clock(word) is none) > 1 {
    fail row.problem("it isn't clear which number is the date. Write each date as 31/01/2027.")
  }

  if @opening.find_where(line => names_another_month(line, date)) is some(at) {
    fail Unreadable {
      line: at + 1,
      reason: "it isn't clear that the first row is {long_date(date)}. If it is, delete the other month or the Hijri words here. If not, write each date as 31/01/2027.",
    }
  }
}

// Finds a title such as "Maret 2027", and gives the first day of that month. With a day just
// before it, that's a whole date, which may only say when the table was printed.
fn month_of_title(words: [Str]) -> Date? {
  for at in 1..words.size {
    if read_month(words[at - 1]) is not none and words[at].size == 4 {
      if ends_with_day(words[..at - 1]) { continue }
      if day_month_year("1", words[at - 1], words[at]) is some(date) { return date }
    }
  }

  none
}

// Punctuation doesn't hide a day, so "1-30", "tgl.25" and "25th -" all end with one.
fn ends_with_day(words: [Str]) -> Bool {
  last = plain_words(words.join(" ")).last() else return false
  ["", "st", "nd", "rd", "th"].any(
    ending => last.strip_suffix(ending)?.parse_digits(10) is some(1..=31)
  )
}

// Whether a line names any month but this date's. That may be the same month of another year, or
// one in the Hijri calendar.
fn names_another_month(line: Str, date: Date) -> Bool {
  words = plain_words(line)
  for at, word in words {
    month = read_month(word) else continue
    year = if words.get(at + 1) is some(next) and next.size == 4 { read_year(next) } else { none }
    if month != date.month or (year else date.year) != date.year { return true }
  }

  words.any(is_hijri_year) or hijri_marks.any(mark => words.join(" ").contains(mark))
}

// Parts of the Hijri months' names in their many spellings, and of a fasting table's title.
const hijri_marks: List<Text> = [
  "hijri", "muhar", "safar", "shafar", "rabiul", "rabi ul", "jumadi", "rajab", "syaban", "sya ban",
  "ramad", "romad", "syawa", "dzul", "zulka", "zulqa", "zulhij", "imsakiy", "puasa",
]

fn is_hijri_year(word: Str) -> Bool {
  (word.strip_suffix("h") else word).parse_digits(10) is some(year) and 1400 <= year < 1600
}

// A line's runs of letters and digits, in lower case.
fn plain_words(line: Str) -> List<Text> {
  var spaced = ""
  for letter in line.lower_ascii().chars {
    spaced.push_char(if letter is 'a'..='z' | '0'..='9' { letter } else { ' ' })
  }

  spaced.words().list().map(word => "{word}")
}
