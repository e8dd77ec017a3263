// Reads a prayer table that was pasted from a spreadsheet, a web page or a PDF. A doubtful row is
// refused rather than guessed at, since a wrong guess would move a prayer.
import ./clock { Minute, read_clock }
import ./pasting/dating { Dating }
import ./pasting/headings { Headings, TimeColumn }
import ./pasting/lines { Line, Unreadable, lost_times }
import ./pasting/row_times { is_among, ministry_columns, read_by_guess, read_by_headings }
import ./prayers { PrayerTimes }
import ./timetable { Timetable }

// There's a row for each line that has a time, in order, and it has only that line's times.
spec fn are_read_from(rows: [PrayerTimes], lines: [List<Minute>]) -> Bool {
  timed = lines.filter(times => not times.is_empty())
  rows.size == timed.size and every at, prayers in rows { is_among(prayers, timed[at]) }
}

pub fn read_table(text: Str) -> Timetable {
  claim if succeeds {
    are_read_from(result.rows, text.lines().map(with_spaces).map(times_in))
  }

  lines = text.lines().map(with_spaces)
  times = lines.map(times_in)
  var reader = Reader {}
  for at, written in lines {
    invariant are_read_from(reader.rows, times[..at])

    words = written.words().list()
    line = Line { number: at + 1, text: written, words, times: times[at] }
    if line.times.is_empty() { reader.read_note(line) } else { reader.read_row(line) }
  }

  first = reader.dating.finish(reader.rows.size) else fail Unreadable {
    line: none,
    reason: "No prayer times were found. Each line needs a date and five times, such as 04:21.",
  }

  Timetable { first, rows: reader.rows }
}

// Turns whatever separates the cells into spaces, and drops the apostrophe of Isya' or 'Ashar.
fn with_spaces(line: Str) -> Text {
  var spaced: Text = line
  for mark in [",", ";", "|", "\"", "'", "’", "‘", "`", "(", ")", "\u{a0}", "\u{feff}"] {
    spaced = spaced.replace(mark, " ")
  }

  spaced
}

fn times_in(line: Str) -> List<Minute> { line.words().list().filter_map(read_clock) }

// What the lines so far have said.
type Reader { columns: Columns = :unknown, dating: Dating = Dating(), rows: List<PrayerTimes> = [] }

// How the times in a row are told apart. Headings hold from their line down to the next headings.
type Columns = unknown | headed(Headings) | guessed(List<TimeColumn>)

fn Reader.read_note(edit self, note: Line) {
  claim if succeeds { @rows == old @rows }

  if has_a_row_of_numbers(note.words) { fail note.problem(lost_times) }
  @dating.read_note(note)
  if Headings.on(note) is some(headings) { @columns = :headed(headings) }
}

// A row gets one message, for the first thing that's wrong: its headings, its date or its times.
fn Reader.read_row(edit self, row: Line) {
  claim if succeeds {
    @rows.last() is some(added) and @rows == old @rows + [added] and is_among(added, row.times)
  }

  if @columns is :headed(headings) { headings.expect_no_flaw(row) }
  @dating.read_row(row, @rows.size)
  prayers = @columns.read_times(row)
  @rows.push(prayers)
}

fn Columns.read_times(edit self, row: Line) -> PrayerTimes {
  match self {
    :headed(headings) => read_by_headings(row, headings)
    :guessed(guess) => read_by_guess(row, guess)
    :unknown => {
      guess = ministry_columns(row.times)
      self = :guessed(guess)
      read_by_guess(row, guess)
    }
  }
}

// Five times in some other spelling: each a word such as 0421 or 04:21:30, or two such as 04 21.
fn has_a_row_of_numbers(words: [Str]) -> Bool {
  digits = words.map(word => word.bytes.count(byte => byte.is_digit()))
  digits.count(count => count >= 3) >= 5 or digits.count(count => count >= 1) >= 10
}
