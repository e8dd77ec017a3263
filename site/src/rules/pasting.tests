import time { Date }
import ./almanac { Place, almanac, eight_headings }
import ./clock { clock_text }
import ./prayers { Prayer }
import ./dates { days_after, long_date }
import ./timetable { max_days }

const two_days = """
  Date\tSubuh\tDzuhur\tAshar\tMaghrib\tIsya
  2027-01-31\t04:10\t11:48\t15:04\t18:00\t19:12
  2027-02-01\t04:11\t11:49\t15:03\t18:01\t19:11

  """

fn refusal(text: Str) -> Text {
  _ = read_table(text) catch problem { return problem.message() }
  "accepted"
}

test "the Ministry's table is read, with or without its headings" {
  rows = """
    1\tMinggu, 31/01/2027\t04:00\t04:10\t05:26\t05:55\t11:48\t15:04\t18:00\t19:12
    2\tSenin, 01/02/2027\t04:01\t04:11\t05:27\t05:55\t11:49\t15:03\t18:01\t19:11
    """
  headings = each("", "No\tTanggal\tImsak\tSubuh\tTerbit\tDuha\tZuhur\tAsar\tMagrib\tIsya'\n")
  expect read_table(headings + rows).as_text() == two_days
}

test "without headings, an extra column is Imsak or sunrise by how near it is to Subuh" {
  morning = each("04:00 04:10", "04:10 05:26", "04:10 05:26 05:55", "04:00 04:10 05:26")
  expect read_table("31/1/2027 {morning} 11:48 15:04 18:00 19:12").rows[0].subuh == 250
}

const mismatched_row =
  "the times don't match their headings. Check them, or keep only the five prayers' columns."

const unclear = "it isn't clear which time is which. Check them, or add a line of headings."

test "without headings, a row is refused if another time could be taken for Subuh" {
  morning = each(
    "03:55 03:45",     // Imsak comes second.
    "03:45 03:55:12",  // Subuh can't be read, and Imsak can.
    "03:5S 05:10",     // Subuh can't be read, and sunrise can.
    "02:30 03:55",     // Tahajud comes first.
    "03:25 03:55",     // This is too early for Imsak, and too late for Subuh.
  )
  expect refusal("01/01/2027 {morning} 11:38 15:04 17:55 19:10") == "Line 1: {unclear}"
}

test "without headings, the columns can't change partway" {
  text = """
    01/01/2027 03:55 05:10 11:38 15:04 17:55 19:10
    02/01/2027 03:45 03:55 11:38 15:04 17:55 19:10
    """
  expect refusal(text) == "Line 2: {unclear}"
}

test "the shortest and longest mornings in Indonesia need no headings" {
  // These are about Rote's in June and December.
  row = each("04:40 11:50 15:09 17:36 18:50", "03:57 11:47 15:14 18:10 19:27")
  expect refusal("21/06/2027 {row}") == "accepted"
}

test "headings can put the columns in any order" {
  text = """
    \u{feff}"Isha","Fajr","Sunrise","Dhuhr","Asr","Sunset","Maghrib","Date"\r
    "19:12","04:10","05:26","11:48","15:04","17:57","18:00","31 Jan 2027"\r
    "19:11","04:11","05:27","11:49","15:03","17:58","18:01","01 Feb 2027"\r
    """
  expect read_table(text).as_text() == two_days
}

test "each spelling of a heading is read as its own prayer" {
  spellings = [
    "Shubuh Fajr Fajar",
    "Zuhur Dhuhur Duhur Zhuhur Dluhur Dhuhr Zuhr Lohor Zohor",
    "Asar Ashr Asr",
    "Magrib",
    "Isyak Isha",
  ]
  for at, prayer in Prayer.all {
    for word in spellings[at].words() {
      expect read_table(two_days.replace(prayer.label, word)).as_text() == two_days
    }
  }
}

test "monthly pages that give only the day can be pasted one after another" {
  text = """
    JADWAL SHALAT JANUARI 2027
    31 Ahad 4.10 11.48 15.04 18.00 19.12

    Februari 2027
    Tgl Hari Shubuh Dhuhur Ashar Maghrib Isya
    1 Senin 4.11 11.49 15.03 18.01 19.11
    """
  expect read_table(text).as_text() == two_days
}

test "a doubtful row is refused, with its line and the reason" {
  (row, reason) = each(
    (
      "3/2/2027 4:11 11:49 15:03 18:01 19:11",
      "2 February 2027 should come next, but this is 3 February 2027.",
    ),
    (
      "1/2/2027 4:11 11:49 15:03 18:01 19:11",
      "2 February 2027 should come next, but this is 1 February 2027.",
    ),
    ("Selasa 4:11 11:49 15:03 18:01 19:11", no_date),
    ("2/2/2027 4:11 11:49 15:O3 18:01 19:11", "there should be 5 times, but there are 4."),
    (
      "2/2/2027 4:11 11:49 3:03 6:01 7:11",
      "Ashar at 03:03 isn't after the prayer before it. Use the 24-hour clock.",
    ),
    (
      "2/2/2027 4:11 5:27 11:49 15:03 18:01",
      "Dzuhur at 05:27 isn't near noon. Add a line of headings to name the columns.",
    ),
    ("2/2/2027 4:11 11:49 15:03 18:01 21:11", "Isya at 21:11 isn't between 01:00 and 21:00."),
  )
  expect refusal(two_days + row) == "Line 4: {reason}"
}

test "headings with an unknown spelling are refused, at the top or further down" {
  headed =
    "Tanggal Subuh Imsak Luhur Ashar Maghrib Isya\n02/02/2027 03:55 03:45 11:38 15:04 17:55 19:10"
  reason = "no heading says Dzuhur. Spell it that way, or delete this line if it's a note."
  advice = "only Subuh, Imsak, Ashar, Maghrib and Isya were understood. Rename or delete the other columns."
  expect refusal(headed) == "Line 1: {reason} Of the headings on line 1, {advice}"
  expect refusal(two_days + headed) == "Line 4: {reason} Of the headings on line 4, {advice}"
  expect read_table(two_days + headed.replace("Luhur", "Dzuhur")).rows[2].subuh == 3 * 60 + 55
}

test "headings that name a prayer twice are refused" {
  text = each(
    "Tgl Fajar Subuh Dzuhur Ashar Maghrib Isya\n1/1/2027 3:45 3:55 11:38 15:04 17:55 19:10",
    """
      Tgl Subuh Dzuhur Ashar Maghrib Isya Tgl Subuh Dzuhur Ashar Maghrib Isya
      1/1/2027 3:55 11:38 15:04 17:55 19:10 2/1/2027 3:55 11:38 15:04 17:55 19:10
      """,
  )
  expect refusal(text) == "Line 1: more than one heading means Subuh. Keep only one such column."
}

test "a title above the headings, or a note below the rows, may name prayers" {
  text = "Jadwal Imsak, Subuh dan Maghrib\n{two_days}Subuh dan Isya ditambah 2 menit"
  expect read_table(text).as_text() == two_days
}

test "a first or last line whose times can't be read is refused, and not dropped" {
  times = each(
    "0355 1138 1504 1755 1910",
    "03:55:12 11:38:20 15:04:11 17:55:03 19:10:44",
    "03,55 11,38 15,04 17,55 19,10",
    "- - - - -",
    "",
  )
  row = "31/1/2027 4:10 11:48 15:04 18:00 19:12"
  expect refusal("30/01/2027 {times}\n{row}") == "Line 1: {lost_times}"
  expect refusal("{row}\n01/02/2027 {times}") == "Line 2: {lost_times}"
}

test "so is one that gives only its day" {
  line =
    each("2 Selasa 355 1138 1504 1755 1910", "2 Selasa 3 55 11 38 15 04 17 55 19 10", "2 Selasa")
  expect refusal("Februari 2027\n1 Senin 4.11 11.49 15.03 18.01 19.11\n{line}")
    == "Line 3: {lost_times}"
}

test "titles and notes may have dates and numbers in them" {
  note = each(
    "Berlaku 31 Januari 2027 - 1 Februari 2027 / 1448 H",
    "Sampai 01/02/2027",
    "Dicetak 08/01/2027",
    "Jl. Merdeka 12, Jombang 61419, Telp. (0321) 861234",
    "1 2 3 4 5 6 7 8 9",
  )
  expect read_table("{note}\n{two_days}{note}").as_text() == two_days
}

expect refusal(each("", "Assalamu'alaikum")).starts_with("No prayer times were found.")

test "two years are read, and a day more is refused" {
  rows = List.filled(max_days, read_table(two_days).rows[0])
  text = Timetable { first: Date { year: 2027, month: 1, day: 1 }, rows }.as_text()
  expect refusal(text) == "accepted"
  more = "1/1/2029 4:11 11:49 15:03 18:01 19:11"
  expect refusal(text + more) == "Line 733: a table can cover two years at most."
}

test "a time that jumps is pointed out, and kept" {
  table = read_table(two_days + "2/2/2027 4:11 11:49 15:03 18:11 19:11")
  expect table.jumps().map(jump => "{jump.date} {jump.prayer.label} {jump.minutes}")
    == ["2027-02-02 Maghrib 10"]
  expect table.rows[2].maghrib == 18 * 60 + 11
}

test "any table reads back with every time as it was" (
  offsets: List<(u8, u8, u8, u8, u8)>,
  day: u16,
) {
  if offsets.is_empty() { return }
  rows = offsets.map(((a, b, c, d, e)) => PrayerTimes {
    subuh: 100 + Int(a),
    dzuhur: 600 + Int(b) / 2,
    ashar: 800 + Int(c) / 2,
    maghrib: 950 + Int(d) / 2,
    isya: 1100 + Int(e) / 2,
  })

  table = Timetable { first: days_after(Date { year: 2000, month: 1, day: 1 }, day), rows }
  expect read_table(table.as_text()) == table
}

// A page as the Ministry lays it out, with a choice of its extra columns.
data Page { has_headings: Bool, has_imsak: Bool, has_sunrise: Bool, has_dhuha: Bool }

type Slip = seconds | no_colon | letter | comma | blank

fn slipped(minute: Int, slip: Slip) -> Text {
  text = clock_text(minute)
  match slip {
    :seconds => "{text}:12"
    :no_colon => text.replace(":", "")
    :letter => "{text[..4]}O"
    :comma => text.replace(":", ",")
    :blank => ""
  }
}

// Three days, in which `is_spoiled` picks the cells that have the slip, by their day and heading.
fn written(page: Page, slip: Slip, is_spoiled: fn(Int, Str) -> Bool) -> Text {
  var cells: List<(Text, Int)> = [("Subuh", 235)]
  if page.has_imsak { cells.insert(0, ("Imsak", 225)) }
  if page.has_sunrise { cells.push(("Terbit", 312)) }
  if page.has_dhuha { cells.push(("Dhuha", 340)) }
  cells.extend([("Dzuhur", 698), ("Ashar", 904), ("Maghrib", 1075), ("Isya", 1150)])

  var text = if page.has_headings { "Tanggal\t{cells.map(it => it.0).join("\t")}" } else { Text() }
  for day in 1..=3 {
    text.add("\n{day}/1/2027")
    for (heading, minute) in cells {
      is_slip = is_spoiled(day, heading)
      text.add("\t{if is_slip { slipped(minute + day, slip) } else { clock_text(minute + day) }}")
    }
  }

  text
}

const three_days = """
  Date\tSubuh\tDzuhur\tAshar\tMaghrib\tIsya
  2027-01-01\t03:56\t11:39\t15:05\t17:56\t19:11
  2027-01-02\t03:57\t11:40\t15:06\t17:57\t19:12
  2027-01-03\t03:58\t11:41\t15:07\t17:58\t19:13

  """

fn is_right_or_refused(text: Str) -> Bool {
  table = read_table(text) catch _ { return true }
  table.as_text() == three_days
}

test "a slip in a cell, a row or a column never moves a prayer or drops a date" {
  page = Page {
    has_headings: each(false, true),
    has_imsak: each(false, true),
    has_sunrise: each(false, true),
    has_dhuha: each(false, true),
  }

  expect read_table(written(page, :blank, (_, _) => false)).as_text() == three_days
  for slip in Slip.all {
    for day in 1..=3 {
      expect is_right_or_refused(written(page, slip, (row, _) => row == day))
    }

    for heading in ["Imsak", "Subuh", "Terbit", "Dhuha", "Dzuhur", "Ashar", "Maghrib", "Isya"] {
      for day in 1..=3 {
        expect is_right_or_refused(written(page, slip, (row, it) => row == day and it == heading))
      }

      // With no headings and no Subuh at all, a table just has Imsak where Subuh would be.
      if slip == :blank and heading == "Subuh" and page.has_imsak and not page.has_headings {
        continue
      }

      expect is_right_or_refused(written(page, slip, (_, it) => it == heading))
    }
  }
}

test "no text makes the reader panic" (text: Text) { _ = refusal(two_days + text) }

test "a time that an Indonesian spreadsheet writes as 04.10.00 isn't taken for a date" {
  text = """
    Januari 2027
    31 04.10.00 11.48.00 15.04.00 18.00.00 19.12.00
    Februari 2027
    1 04.11.00 11.49.00 15.03.00 18.01.00 19.11.00
    """
  expect refusal(text) == "accepted"
  expect read_table(text).as_text() == two_days
}

type Drift = Int where 0 <= it <= 30

// Three days that could be in Indonesia.
fn table_from(first: Date, drift: Drift) -> Timetable {
  rows = List.filled_by(3, day => PrayerTimes {
    subuh: 230 + drift + day,
    dzuhur: 690 + drift,
    ashar: 890 + drift,
    maghrib: 1060 + drift - day,
    isya: 1130 + drift - day,
  })

  Timetable { first, rows }
}

fn times_of(prayers: PrayerTimes) -> List<Text> {
  Prayer.all.map(prayer => clock_text(prayers.at(prayer)))
}

// In a form, D, M and Y stand for a date's numbers, N for its month's name, and T for the times.
fn filled(form: Str, date: Date, times: [Text] = []) -> Text {
  var text = ""
  for letter in form.chars {
    text.add(match letter {
      'D' => "{date.day}"
      'M' => "{date.month}"
      'Y' => "{date.year}"
      'N' => "{time.month_names[date.month - 1]}"
      'T' => times.join(" ")
      else => "{letter}"
    })
  }

  text
}

test "a table is read the same however its times and dates are spelled" (day: u16, drift: Drift) {
  table = table_from(days_after(Date { year: 2000, month: 1, day: 1 }, day / 2), drift)
  for (mark, seconds) in [(":", ""), (".", ""), (":", ":00"), (".", ".00")] {
    for form in ["Y-M-D T", "D/M/Y T", "D.M.Y T", "D N Y T", "T D/M/Y", "N Y\nD T"] {
      lines = List.filled_by(3, row => {
        times = times_of(table.rows[row]).map(it => it.replace(":", mark) + seconds)
        filled(form, table.date(row), times)
      })

      expect read_table(lines.join("\n")) == table
    }
  }
}

test "Ramadan's days aren't taken for the days of a month that's named above them" {
  text = """
    JADWAL IMSAKIYAH RAMADAN 1448 H
    Februari - Maret 2027
    Ramadan Hari Imsak Subuh Dzuhur Ashar Maghrib Isya
    1 Senin 04:04 04:14 11:49 15:00 17:59 19:10
    2 Selasa 04:04 04:14 11:49 15:00 17:59 19:10
    """
  expect refusal(text).starts_with("Line 1: it isn't clear that the first row is 1 March 2027.")
}

test "a row's day isn't put in the month when the table was printed" {
  text = "Jadwal Maret 2027\nDicetak 8 Januari 2027\n1 04:14 11:49 15:00 17:59 19:10"
  expect refusal(text).starts_with("Line 2: it isn't clear that the first row is 1 March 2027.")
}

// The table's first date, or why it's refused, with a row for this day under these titles.
fn read_under(titles: Str, day: Str = "1") -> Text {
  text = "{titles}\nTanggal Subuh Dzuhur Ashar Maghrib Isya\n{day} 03:44 11:18 14:34 17:30 18:41"
  table = read_table(text) catch problem { return problem.message() }
  long_date(table.first)
}

const no_date =
  "no date can be read. Write it as 31/01/2027, or put its month on a line above, as Januari 2027."

test "Nopember and Pebruari are months" {
  expect read_under("Jadwal Sholat Nopember 2027") == "1 November 2027"
  expect read_under("Peb 2027") == "1 February 2027"
}

test "November's rows aren't put in October, when they were printed" {
  expect read_under("Jadwal Sholat Nopember 2027\nDicetak 25 Oktober 2027")
    .starts_with("Line 2: it isn't clear that the first row is 1 November 2027.")
  expect read_under("Jadwal Sholat November 2027\nDicetak 25/10/2027") == "1 November 2027"
}

test "under titles with no month of their own, a row needs its whole date" {
  (titles, line) = each(
    ("Jadwal Sholat 11/2027\nDicetak 25 Oktober 2027", 4),
    ("Periode 01/11/2027 s.d. 30/11/2027\nDicetak 25 Oktober 2027", 4),
    ("Periode 1 - 30 November 2027", 3),
  )
  expect read_under(titles) == "Line {line}: {no_date}"
  expect read_under(titles, day: "1 Nopember 2027") == "1 November 2027"
}

test "a number that isn't a day, or isn't just before the month, leaves a title as it is" {
  title = each("Jombang 61419", "Kelas 7A", "Angkatan 45", "MTsN 3 Bulan", "Dicetak 1 Nop 2027,")
  expect read_under("{title} November 2027") == "1 November 2027"
}

const whole_date_forms: List<Text> = [
  "D N Y", "dicetak D N Y", "dicetak:D N Y", "Jombang, D. N Y", "tgl.D N Y", "(Dth N Y)",
  "D - N Y", "1 - D N Y", "1-D N Y", "1–D N Y", "1 s.d.D N Y", "N D, Y", "D-N-Y", "D/M/Y", "Y-M-D",
]

test "a whole date on another line never gives a row its month" (day: u16, other: u16) {
  table = table_from(days_after(Date { year: 2000, month: 1, day: 1 }, day / 2), 0)
  elsewhere = days_after(table.first, Int(other % 800) - 400)
  rows = List.filled_by(3, row => filled("D T", table.date(row), times_of(table.rows[row])))
  titles = List.filled_by(3, row => filled("N Y", table.date(row)))
  for form in whole_date_forms {
    note = filled(form, elsewhere)

    // However little the title says, the note doesn't stand in for it.
    for title in ["", "Jadwal", filled("Jadwal M/Y", table.first), filled("N", table.first)] {
      expect refusal("{title}\n{note}\n{rows[0]}") == "Line 3: {no_date}"
      expect refusal("{note}\n{title}\n{rows[0]}") == "Line 3: {no_date}"
    }

    // Nor does it take a later row from its title. The dates on each side of the table are left
    // out, since a line with one of those is taken for a row that has lost its times.
    if time.days_between(table.first, elsewhere) is -1 | 3 { continue }
    later = "{titles[1]}\n{note}\n{rows[1]}\n{titles[2]}\n{note}\n{rows[2]}"
    expect read_table("{titles[0]}\n{rows[0]}\n{later}") == table
  }
}

test "Nopember and Pebruari, however short, are read wherever November and Februari are" {
  (old_spelling, usual) = each(("Nopember", "November"), ("PEBRUARI", "FEBRUARI"))
  (titles, day) = each(
    ("# 2027", "1"),
    ("", "1 # 2027"),
    ("", "1-#-27"),
    ("#\nMaret 2027", "1"),
    ("Maret 2027\nDicetak 9 # 2026", "1"),
  )
  for letters in 3..=8 {
    (ours, theirs) = (old_spelling[..letters], usual[..letters])
    expect read_under(titles.replace("#", ours), day: day.replace("#", ours))
      == read_under(titles.replace("#", theirs), day: day.replace("#", theirs))
  }
}

test "a row that gives its date twice isn't put on whichever comes first" {
  expect refusal("1/9/48 8/2/27 04:14 11:49 15:00 17:59 19:10")
    == "Line 1: there are two dates. Keep only the Gregorian one."
}

// Each title and row here is true of its table. K counts the rows, as the days of a Hijri month do.
test "whatever its titles say, a table is put on its own dates or refused" (day: u16, other: u16) {
  table = table_from(days_after(Date { year: 2000, month: 1, day: 1 }, day / 2), 0)
  elsewhere = days_after(table.first, Int(other % 800) - 400)
  (ours, theirs) = (filled("N Y", table.first), filled("N Y", elsewhere))
  var pages = List<(Text, Text)>()
  for title in [
    "{ours} - {theirs}",
    "{theirs} - {ours}",
    "{filled("N", table.first)} - {theirs}",
    "{ours}\nDicetak 8 {theirs}",
    "Mulai {theirs}\n{filled("N", table.first)}",
  ] {
    // A month with no year of its own would be taken to be in the other's.
    if title.contains(ours) or table.first.month != elsewhere.month { pages.push((title, "D T")) }
  }

  for hijri in [
    "Jadwal Imsakiyah", "Ramadhan", "Romadlon", "Rajab", "Sya'ban", "dzulhijjah", "1448H",
  ] {
    pages.extend([
      ("{hijri}\n{ours}", "K T"),
      ("{ours} ({hijri})", "K T"),
      (copy ours, "K {hijri} T"),
    ])
  }

  for form in ["K D-N T", "K D/M T", "K/9/48 D/M/Y T", "D N Y K/9/48 T"] {
    pages.push((copy ours, form))
  }

  for (title, form) in pages {
    rows = List.filled_by(3, row => {
      filled(form, table.date(row), times_of(table.rows[row])).replace("K", "{row + 1}")
    })

    read = read_table("{title}\n{rows.join("\n")}") catch _ { continue }
    expect read == table
  }
}

test "a title may name its month twice, and a later page may have anything above it" {
  text = """
    Jadwal Imsak dan Shalat, Januari 2027
    Berlaku 1 - 31 Jan 2027, Telp. (0321) 861234
    31 Jan 4.10 11.48 15.04 18.00 19.12
    Dicetak 8 Desember 2026
    Februari 2027 / Sya'ban 1448 H
    1 Senin 4.11 11.49 15.03 18.01 19.11
    """
  expect read_table(text).as_text() == two_days
}

test "a blank Imsak column and a heading that isn't known don't make sunrise Subuh" {
  text = """
    Tanggal\tImsak\tSubuh\tSyuruq\tIsyraq\tDzuhur\tAshar\tMaghrib\tIsya
    1/1/2027\t\t03:55\t05:12\t05:40\t11:38\t15:04\t17:55\t19:10
    """
  expect refusal(text)
    == "Line 2: the times don't match their headings. Check them, or keep only the five prayers' columns."
}

test "no mix of blank columns and unknown headings moves a prayer" (drift: Drift) {
  table = table_from(Date { year: 2027, month: 1, day: 1 }, drift)
  day = table.rows[0]
  columns: List<(Text, Int)> = [
    ("Tahajud", day.subuh - 75),
    ("Imsak", day.subuh - 10),
    ("Subuh", day.subuh),
    ("Terbit", day.subuh + 77),
    ("Dhuha", day.subuh + 105),
    ("Istiwa", day.dzuhur - 4),
    ("Dzuhur", day.dzuhur),
    ("Ashar", day.ashar),
    ("Sunset", day.maghrib - 3),
    ("Maghrib", day.maghrib),
    ("Isya", day.isya),
    ("Tarawih", day.isya + 30),
    ("Midnight", day.dzuhur + 720),
  ]
  is_prayer = columns.map(((heading, _)) => Prayer.all.any(prayer => prayer.label == heading))
  for blank in 0..columns.size {
    for unknown in 0..columns.size {
      if is_prayer[blank] or is_prayer[unknown] or blank == unknown { continue }
      for has_sunrise in [false, true] {
        var headings = "Tanggal", row = "1/1/2027"
        for at, (heading, minute) in columns {
          if is_prayer[at]
              or at == blank
              or at == unknown
              or (has_sunrise and heading == "Terbit") {
            headings.add("\t{if at == unknown { "Lainnya" } else { heading[..] }}")
            row.add(if at == blank { "\t" } else { "\t{clock_text(minute)}" })
          }
        }

        read = read_table("{headings}\n{row}") catch _ { continue }
        expect read.rows == [day]
      }
    }
  }
}

test "with just the five prayers under their headings, the times needn't be like Indonesia's" {
  text = "Date Fajr Dhuhr Asr Maghrib Isha\n21/12/2027 06:21 12:03 13:38 15:56 17:37"
  expect refusal(text) == "accepted"
}

const eight_times = "01/01/2027 04:06 04:16 05:31 05:58 11:49 15:04 18:00 19:11"

test "a table that's headed as boarding schools spell it is read" {
  headings = each(
    "Tanggal Imsak Shubuh Thulu' Dluha Dhuhur 'Ashar Maghrib Isya'",
    "Tanggal Imsyak Subuh Terbit Dhuha Dluhur Ashar Maghrib Isya",
  )
  expect refusal("{headings}\n{eight_times}") == "accepted"
  expect read_table("{headings}\n{eight_times}").as_text().lines()[1..]
    == ["2027-01-01\t04:16\t11:49\t15:04\t18:00\t19:11"]
}

test "a heading that isn't known is refused, with the line to mend and what was understood" {
  expect refusal("Tanggal Sahur Subuh Terbit Dhuha Dzuhur Ashar Maghrib Isya\n{eight_times}")
    == "Line 2: there should be 7 times, but there are 8. Of the headings on line 1, only Subuh, Terbit, Dhuha, Dzuhur, Ashar, Maghrib and Isya were understood. Rename or delete the other columns."
}

// No list has every spelling, so this doesn't depend on which ones are in it.
test "whichever headings aren't known, the refusal leads to them" (are_known: [Bool; 8]) {
  names: List<Text> = ["IMSAK", "Shubuh", "Terbit", "duha", "Zuhur", "Asar", "Magrib", "Isya"]
  var headings = "Tanggal", understood = List<Text>()
  for at, name in names {
    headings.add(if are_known[at] { "\t{name}" } else { "\tLainnya" })
    if are_known[at] { understood.push(name) }
  }

  // With fewer than two names, the line is a title. With all of them, there's nothing to mend.
  if not (2 <= understood.size < names.size) { return }
  earlier_page = "Tgl Subuh Dzuhur Ashar Maghrib Isya\n31/12/2026 04:15 11:48 15:03 17:59 19:10\n"
  for (above, line) in [("", 1), ("Jadwal Imsak\n\n", 3), (earlier_page[..], 3)] {
    for between in ["", "Waktu Indonesia Barat\n"] {
      message = refusal("{above}{headings}\n{between}{eight_times}")
      (_, some(advice)) = message.cut_text("headings on line {line},") else panic("{message}")
      words = advice.replace(",", " ").words().list().map(word => "{word}")
      expect words.filter(word => names.has(word) or word == "Lainnya") == understood
      expect advice.ends_with("Rename or delete the other columns.")
      mended = "{above}Tanggal {names.join(" ")}\n{between}{eight_times}"
      expect refusal(mended) == "accepted"
    }
  }
}

test "Rote's longest day is read under the Ministry's headings" {
  table = read_table("{eight_headings}\n21/12/2027 03:48 03:58 05:18 05:47 11:49 15:16 18:13 19:31")
  expect times_of(table.rows[0]) == ["03:58", "11:49", "15:16", "18:13", "19:31"]
}

const whole_year =
  Date { year: 2027, month: 1, day: 1 }.through(Date { year: 2027, month: 12, day: 31 })

test "a right table is read from Sabang to Rote, in every season, with or without headings" {
  place = Place.all[each(0..Place.all.size)]
  (headings, subuh_depth) = (each(eight_headings, ""), each(20.0, 18.0))
  days = whole_year.map(date => almanac(place, date, subuh_depth))
  var text = "{headings}"
  for at, date in whole_year { text.add("\n{date} {days[at].map(clock_text).join(" ")}") }
  expect read_table(text).rows.map(times_of)
    == days.map(times => [1, 4, 5, 6, 7].map(column => clock_text(times[column])))
}

test "a blank Terbenam column and a Tarawih one don't make Isya Maghrib" {
  text = """
    Tanggal Imsak Subuh Dzuhur Ashar Terbenam Maghrib Isya Tarawih
    08/02/2027 04:06 04:16 11:49 15:04 18:00 19:11 20:00
    """
  expect refusal(text) == "Line 2: {mismatched_row}"
}

test "nor does any later column, in any place or season" {
  place = Place.all[each(0..Place.all.size)]
  headings = each("Tanggal Imsak Subuh Terbit Dhuha Dzuhur Ashar Terbenam Maghrib Isya Tarawih", "")
  for row in 0..whole_year.size by 7 {
    times = almanac(place, whole_year[row])
    for wait in [10, 30, 45, 60, 90] {
      cells = (times + [times[7] + wait]).map(clock_text)
      expect refusal("{headings}\n{whole_year[row]} {cells.join(" ")}").starts_with("Line 2: ")
    }
  }
}

test "a word processor's headings are read" {
  headings = "Tanggal Subuh Dzuhur {each("‘Ashar", "`Ashar")} Maghrib ‘Isya’"
  text = "{headings}\n01/11/2027 03:44 11:18 14:34 17:30 18:41"
  expect refusal(text) == "accepted"
  expect read_table(text).as_text().lines()[1..]
    == ["2027-11-01\t03:44\t11:18\t14:34\t17:30\t18:41"]
}

// What's read, or why it's refused.
fn outcome(text: Str) -> Text {
  table = read_table(text) catch problem { return problem.message() }
  table.as_text()
}

test "wherever an apostrophe is, it doesn't matter which kind it is" {
  text =
    "Maret 2027\nTgl Subuh Thulu Dzuhur Ashar Maghrib Isya\n1 4:20 5:35 11:48 14:50 17:55 19:05"
  at = each(0..=text.size)
  for mark in ["’", "‘", "`"] {
    expect outcome("{text[..at]}{mark}{text[at..]}") == outcome("{text[..at]}'{text[at..]}")
  }
}

const five_headings = "Tanggal Subuh Dzuhur Ashar Maghrib Isya"
const first_row = "01/11/2027 03:44 11:18 14:34 17:30 18:41"

test "of two things that are wrong with a row, headings come first, then its date, then its times" {
  expect refusal("{five_headings}\n{first_row}\n03/11/2027 03:44 11:18 14:34 17:30")
    == "Line 3: 2 November 2027 should come next, but this is 3 November 2027."
  undated = "{five_headings}\nSenin 03:44 11:18 14:34 17:30"
  expect refusal(undated) == "Line 2: {no_date}"
  expect refusal(undated.replace(" Isya", ""))
    == "Line 1: no heading says Isya. Spell it that way, or delete this line if it's a note."
}

test "Dzuhur may be as late as 14:00, and Subuh as early as 01:00" {
  text = "{five_headings}\n{first_row}"
  expect read_table(text.replace("11:18", "14:00")).rows[0].dzuhur == 14 * 60
  expect read_table(text.replace("03:44", "01:00")).rows[0].subuh == 60
  expect refusal(text.replace("11:18", "14:01"))
    == "Line 2: Dzuhur at 14:01 isn't near noon. Add a line of headings to name the columns."
  expect refusal(text.replace("03:44", "00:59"))
    == "Line 2: Subuh at 00:59 isn't between 01:00 and 21:00."
}
