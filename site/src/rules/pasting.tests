// Whole pastes. The tests of their headings, dates and times are in pasting/.
import time { Date }
import ./clock { clock_text }
import ./dates { days_after }
import ./pasting/samples { five_headings, no_date, outcome, two_days }

test "the Ministry's table is read, with or without its headings" {
  rows = """
    1\tMinggu, 31/01/2027\t04:00\t04:10\t05:26\t05:55\t11:48\t15:04\t18:00\t19:12
    2\tSenin, 01/02/2027\t04:01\t04:11\t05:27\t05:55\t11:49\t15:03\t18:01\t19:11
    """
  headings = each("", "No\tTanggal\tImsak\tSubuh\tTerbit\tDuha\tZuhur\tAsar\tMagrib\tIsya'\n")
  expect read_table(headings + rows).as_text() == two_days
}

test "a doubtful row is refused, with its line and the reason" {
  (row, reason) = each(
    (
      "3/2/2027 4:11 11:49 15:03 18:01 19:11",
      "2 February 2027 should come next, but this is 3 February 2027.",
    ),
    (
      "1/2/2027 4:11 11:49 15:03 18:01 19:11",
      "2 February 2027 should come next, but this is 1 February 2027.",
    ),
    ("Selasa 4:11 11:49 15:03 18:01 19:11", no_date),
    ("2/2/2027 4:11 11:49 15:O3 18:01 19:11", "there should be 5 times, but there are 4."),
    (
      "2/2/2027 4:11 11:49 3:03 6:01 7:11",
      "Ashar at 03:03 isn't after the prayer before it. Use the 24-hour clock.",
    ),
    (
      "2/2/2027 4:11 5:27 11:49 15:03 18:01",
      "Dzuhur at 05:27 isn't near noon. Add a line of headings to name the columns.",
    ),
    ("2/2/2027 4:11 11:49 15:03 18:01 21:11", "Isya at 21:11 isn't between 01:00 and 21:00."),
  )
  expect outcome(two_days + row) == "Line 4: {reason}"
}

test "of two things that are wrong with a row, headings come first, then its date, then its times" {
  first_row = "01/11/2027 03:44 11:18 14:34 17:30 18:41"
  expect outcome("{five_headings}\n{first_row}\n03/11/2027 03:44 11:18 14:34 17:30")
    == "Line 3: 2 November 2027 should come next, but this is 3 November 2027."
  undated = "{five_headings}\nSenin 03:44 11:18 14:34 17:30"
  expect outcome(undated) == "Line 2: {no_date}"
  expect outcome(undated.replace(" Isya", ""))
    == "Line 1: no heading says Isya. Spell it that way, or delete this line if it's a note."
}

test "a first or last line whose times can't be read is refused, and not dropped" {
  times = each(
    "0355 1138 1504 1755 1910",
    "03:55:12 11:38:20 15:04:11 17:55:03 19:10:44",
    "03,55 11,38 15,04 17,55 19,10",
    "- - - - -",
    "",
  )
  row = "31/1/2027 4:10 11:48 15:04 18:00 19:12"
  expect outcome("30/01/2027 {times}\n{row}") == "Line 1: {lost_times}"
  expect outcome("{row}\n01/02/2027 {times}") == "Line 2: {lost_times}"
}

expect outcome(each("", "Assalamu'alaikum")).starts_with("No prayer times were found.")

test "a time that jumps is pointed out, and kept" {
  table = read_table(two_days + "2/2/2027 4:11 11:49 15:03 18:11 19:11")
  expect table.jumps().map(jump => "{jump.date} {jump.prayer.label} {jump.minutes}")
    == ["2027-02-02 Maghrib 10"]
  expect table.rows[2].maghrib == 18 * 60 + 11
}

test "any table reads back with every time as it was" (
  offsets: List<(u8, u8, u8, u8, u8)>,
  day: u16,
) {
  if offsets.is_empty() { return }
  rows = offsets.map(((a, b, c, d, e)) => PrayerTimes {
    subuh: 100 + Int(a),
    dzuhur: 600 + Int(b) / 2,
    ashar: 800 + Int(c) / 2,
    maghrib: 950 + Int(d) / 2,
    isya: 1100 + Int(e) / 2,
  })

  table = Timetable { first: days_after(Date { year: 2000, month: 1, day: 1 }, day), rows }
  expect read_table(table.as_text()) == table
}

// A page as the Ministry lays it out, with a choice of its extra columns.
data Page { has_headings: Bool, has_imsak: Bool, has_sunrise: Bool, has_dhuha: Bool }

type Slip = seconds | no_colon | letter | comma | blank

fn slipped(minute: Int, slip: Slip) -> Text {
  text = clock_text(minute)
  match slip {
    :seconds => "{text}:12"
    :no_colon => text.replace(":", "")
    :letter => "{text[..4]}O"
    :comma => text.replace(":", ",")
    :blank => ""
  }
}

// Three days, in which `is_spoiled` picks the cells that have the slip, by their day and heading.
fn written(page: Page, slip: Slip, is_spoiled: fn(Int, Str) -> Bool) -> Text {
  var cells: List<(Text, Int)> = [("Subuh", 235)]
  if page.has_imsak { cells.insert(0, ("Imsak", 225)) }
  if page.has_sunrise { cells.push(("Terbit", 312)) }
  if page.has_dhuha { cells.push(("Dhuha", 340)) }
  cells.extend([("Dzuhur", 698), ("Ashar", 904), ("Maghrib", 1075), ("Isya", 1150)])

  var text = if page.has_headings { "Tanggal\t{cells.map(it => it.0).join("\t")}" } else { Text() }
  for day in 1..=3 {
    text.add("\n{day}/1/2027")
    for (heading, minute) in cells {
      is_slip = is_spoiled(day, heading)
      text.add("\t{if is_slip { slipped(minute + day, slip) } else { clock_text(minute + day) }}")
    }
  }

  text
}

const three_days = """
  Date\tSubuh\tDzuhur\tAshar\tMaghrib\tIsya
  2027-01-01\t03:56\t11:39\t15:05\t17:56\t19:11
  2027-01-02\t03:57\t11:40\t15:06\t17:57\t19:12
  2027-01-03\t03:58\t11:41\t15:07\t17:58\t19:13

  """

fn is_right_or_refused(text: Str) -> Bool {
  table = read_table(text) catch _ { return true }
  table.as_text() == three_days
}

test "a slip in a cell, a row or a column never moves a prayer or drops a date" {
  page = Page {
    has_headings: each(false, true),
    has_imsak: each(false, true),
    has_sunrise: each(false, true),
    has_dhuha: each(false, true),
  }

  expect read_table(written(page, :blank, (_, _) => false)).as_text() == three_days
  for slip in Slip.all {
    for day in 1..=3 {
      expect is_right_or_refused(written(page, slip, (row, _) => row == day))
    }

    for heading in ["Imsak", "Subuh", "Terbit", "Dhuha", "Dzuhur", "Ashar", "Maghrib", "Isya"] {
      for day in 1..=3 {
        expect is_right_or_refused(written(page, slip, (row, it) => row == day and it == heading))
      }

      // With no headings and no Subuh at all, a table just has Imsak where Subuh would be.
      if slip == :blank and heading == "Subuh" and page.has_imsak and not page.has_headings {
        continue
      }

      expect is_right_or_refused(written(page, slip, (_, it) => it == heading))
    }
  }
}

test "no text makes the reader panic" (text: Text) { _ = outcome(two_days + text) }
