// Reads a prayer table that was pasted from a spreadsheet, a web page or a PDF. A doubtful row is
// refused rather than guessed at, since a wrong guess would move a prayer.
import ./clock { Minute, clock_text, read_clock }
import ./pasting/dating { Dating }
import ./pasting/lines { Line, Unreadable, lost_times }
import ./pasting/written_dates { has_digit }
import ./prayers { Adhan, Prayer, PrayerTimes }
import ./timetable { Timetable }

// A column of times is either a prayer's or one that the page has no use for, such as sunrise.
type Column = prayer(Prayer) | other

table column_named(word: Str) -> Column? {
  "subuh" or "shubuh" or "fajr" or "fajar" => Column.prayer(:subuh)
  "dzuhur" or "zuhur" or "dhuhur" or "duhur" or "zhuhur" => Column.prayer(:dzuhur)
  "dluhur" or "dhuhr" or "zuhr" or "lohor" or "zohor" => Column.prayer(:dzuhur)
  "ashar" or "asar" or "ashr" or "asr"     => Column.prayer(:ashar)
  "maghrib" or "magrib"                    => Column.prayer(:maghrib)
  "isya" or "isyak" or "isha"              => Column.prayer(:isya)
  "imsak" or "imsyak" or "dhuha" or "duha" or "dluha" => Column.other
  "terbit" or "syuruq" or "syuruk" or "thulu" or "sunrise" => Column.other
  "sunset" or "terbenam" or "midnight"     => Column.other
  else                                     => none
}

// A line of headings, and those of its words that name a column, as they were written.
data Headings { line: Int, understood: List<Text> }

// What the lines so far have said.
type Reader {
  line: Int = 0,
  columns: List<Column> = [],
  headings: Headings? = none,
  // What's wrong with the latest headings. It only matters if a row comes under them.
  doubt: Unreadable? = none,
  dating: Dating = Dating(),
  rows: List<PrayerTimes> = [],
}

const mismatched_row =
  "the times don't match their headings. Check them, or keep only the five prayers' columns."

// Each prayer is at one of these times, just as it was written.
spec fn is_among(prayers: PrayerTimes, times: [Minute]) -> Bool {
  every prayer: Prayer { times.has(prayers.at(prayer)) }
}

// There's a row for each line that has a time, in order, and it has only that line's times.
spec fn are_read_from(rows: [PrayerTimes], lines: [List<Minute>]) -> Bool {
  timed = lines.filter(times => not times.is_empty())
  rows.size == timed.size and every at, prayers in rows { is_among(prayers, timed[at]) }
}

pub fn read_table(text: Str) -> Timetable {
  claim if succeeds {
    are_read_from(result.rows, text.lines().map(with_spaces).map(times_in))
  }

  lines = text.lines().map(with_spaces)
  times = lines.map(times_in)
  var reader = Reader {}
  for at, line in lines {
    invariant are_read_from(reader.rows, times[..at])

    reader.read_line(line, times[at])
  }

  first = reader.dating.finish(reader.rows.size) else fail Unreadable {
    line: none,
    reason: "No prayer times were found. Each line needs a date and five times, such as 04:21.",
  }

  Timetable { first, rows: reader.rows }
}

fn Reader.problem(self, reason: Str) -> Unreadable { Unreadable { line: @line, reason } }

// If a row has more times than there are known headings, it's likely the headings that need
// mending.
fn Reader.with_advice(self, reason: Str, times: [Minute]) -> Text {
  headings = @headings else return reason
  if times.size <= @columns.size { return reason }
  last = headings.understood.size - 1
  names = "{headings.understood[..last].join(", ")} and {headings.understood[last]}"
  "{reason} Of the headings on line {headings.line}, only {names} were understood. Rename or delete the other columns."
}

fn times_in(line: Str) -> List<Minute> { line.words().list().filter_map(read_clock) }

fn Reader.read_line(edit self, line: Str, times: [Minute]) {
  claim if succeeds and times.is_empty() { @rows == old @rows }
  claim if succeeds and not times.is_empty() {
    @rows.last() is some(added) and @rows == old @rows + [added] and is_among(added, times)
  }

  @line += 1
  words = line.words().list()
  whole = Line { number: @line, text: line, words, times }
  if times.is_empty() {
    if has_a_row_of_numbers(words) { fail @problem(lost_times) }
    @dating.read_note(whole)
    return @read_heading(words)
  }

  if @doubt is some(problem) {
    fail Unreadable { ..problem, reason: @with_advice(problem.reason, times) }
  }

  @dating.read_row(whole, @rows.size)
  if @columns.is_empty() { @columns = usual_columns(times) }
  if times.size != @columns.size {
    miscount = "there should be {@columns.size} times, but there are {times.size}."
    fail @problem(@with_advice(miscount, times))
  }

  prayers = @prayer_times(times)
  is_ministry_order = @columns == usual_columns(times) and is_in_order(words)
  if @headings is none and not (is_ministry_order and is_usual(prayers, times)) {
    fail @problem("it isn't clear which time is which. Check them, or add a line of headings.")
  }

  // A blank column and an unknown heading cancel out in the count, but shift the times.
  if times.size > Prayer.all.size and not is_usual(prayers, times) { fail @problem(mismatched_row) }

  @rows.push(prayers)
}

// Turns whatever separates the cells into spaces, and drops the apostrophe of Isya' or 'Ashar.
fn with_spaces(line: Str) -> Text {
  var spaced: Text = line
  for mark in [",", ";", "|", "\"", "'", "’", "‘", "`", "(", ")", "\u{a0}", "\u{feff}"] {
    spaced = spaced.replace(mark, " ")
  }

  spaced
}

// Five times in some other spelling: each a word such as 0421 or 04:21:30, or two such as 04 21.
fn has_a_row_of_numbers(words: [Str]) -> Bool {
  digits = words.map(word => word.bytes.count(byte => byte.is_digit()))
  digits.count(count => count >= 3) >= 5 or digits.count(count => count >= 1) >= 10
}

fn Reader.read_heading(edit self, words: [Str]) {
  columns = words.filter_map(word => column_named(word.lower_ascii()))

  // One name is likely to be in a title, such as "Jadwal Imsak".
  if columns.size < 2 { return }
  understood = words.filter(word => column_named(word.lower_ascii()) is not none)
  @headings = Headings { line: @line, understood: understood.map(word => "{word}") }
  @columns = copy columns
  @doubt = flaw_in(columns).map(flaw => @problem(flaw))
}

fn flaw_in(columns: [Column]) -> Text? {
  for prayer in Prayer.all {
    count = columns.count(column => column == :prayer(prayer))
    if count > 1 {
      return "more than one heading means {prayer.label}. Keep only one such column."
    }

    if count == 0 {
      return "no heading says {prayer.label}. Spell it that way, or delete this line if it's a note."
    }
  }

  none
}

// Without headings, a table is taken to be in the Ministry's order: perhaps Imsak, which is just
// before Subuh, then Subuh, perhaps sunrise and Dhuha, and the other four prayers.
fn usual_columns(times: [Minute]) -> List<Column> {
  var columns = Prayer.all.map(prayer => Column.prayer(prayer))
  if times.size > 5 and times[1] - times[0] <= 20 { columns.insert(0, :other) }
  while columns.size < times.size { columns.insert(columns.size - 4, :other) }
  columns
}

// Each time is later than the last, with no other number between them.
fn is_in_order(words: [Str]) -> Bool {
  var latest: Minute? = none, has_stray_number = false
  for word in words {
    if read_clock(word) is some(minute) {
      if latest is some(previous) and (has_stray_number or minute <= previous) { return false }
      (latest, has_stray_number) = (minute, false)
    } else if has_digit(word) {
      has_stray_number = true
    }
  }

  true
}

// Whether the right times were picked from a row. All over Indonesia, Subuh is seven or eight hours
// before Dzuhur, and the sun rises more than an hour after it. Ashar is about three hours after
// Dzuhur, Maghrib about six, and Isya more than an hour after that.
fn is_usual(prayers: PrayerTimes, times: [Minute]) -> Bool {
  400 <= prayers.dzuhur - prayers.subuh <= 500
    and not times.any(minute => prayers.subuh < minute < prayers.subuh + 45)
    and prayers.ashar - prayers.dzuhur >= 120
    and prayers.maghrib - prayers.dzuhur <= 410
    and prayers.isya - prayers.maghrib >= 45
}

fn Reader.prayer_times(self, times: [Minute]) -> PrayerTimes {
  claim if succeeds { is_among(result, times) }

  var found = List<Adhan>()
  for prayer in Prayer.all {
    minute = times[@columns.find(:prayer(prayer)) else panic("every prayer has a column")]
    named = "{prayer.label} at {clock_text(minute)}"
    if found.last() is some(previous) and minute <= previous {
      fail @problem("{named} isn't after the prayer before it. Use the 24-hour clock.")
    }

    if prayer == :dzuhur and not (600 <= minute <= 840) {
      fail @problem("{named} isn't near noon. Add a line of headings to name the columns.")
    }

    found.push(Adhan.of(minute) else fail @problem("{named} isn't between 01:00 and 21:00."))
  }

  PrayerTimes {
    subuh: found[0],
    dzuhur: found[1],
    ashar: found[2],
    maghrib: found[3],
    isya: found[4],
  }
}
