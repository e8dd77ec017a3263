import ../pasting { read_table }
import ../timetable { Timetable }
import ./samples { Drift, five_headings, no_date, outcome, table_from, times_of, two_days }

test "two years are read, and a day more is refused" {
  rows = List.filled(max_days, read_table(two_days).rows[0])
  text = Timetable { first: Date { year: 2027, month: 1, day: 1 }, rows }.as_text()
  expect read_table(text).rows.size == max_days
  more = "1/1/2029 4:11 11:49 15:03 18:01 19:11"
  expect outcome(text + more) == "Line 733: a table can cover two years at most."
}

test "a row that gives its date twice isn't put on whichever comes first" {
  expect outcome("1/9/48 8/2/27 04:14 11:49 15:00 17:59 19:10")
    == "Line 1: there are two dates. Keep only the Gregorian one."
}

test "a time that an Indonesian spreadsheet writes as 04.10.00 isn't taken for a date" {
  text = """
    Januari 2027
    31 04.10.00 11.48.00 15.04.00 18.00.00 19.12.00
    Februari 2027
    1 04.11.00 11.49.00 15.03.00 18.01.00 19.11.00
    """
  expect read_table(text).as_text() == two_days
}

// In a form, D, M and Y stand for a date's numbers, N for its month's name, and T for the times.
fn filled(form: Str, date: Date, times: [Text] = []) -> Text {
  var text = ""
  for letter in form.chars {
    text.add(match letter {
      'D' => "{date.day}"
      'M' => "{date.month}"
      'Y' => "{date.year}"
      'N' => "{time.month_names[date.month - 1]}"
      'T' => times.join(" ")
      else => "{letter}"
    })
  }

  text
}

test "a table is read the same however its times and dates are spelled" (day: u16, drift: Drift) {
  table = table_from(days_after(Date { year: 2000, month: 1, day: 1 }, day / 2), drift)
  for (mark, seconds) in [(":", ""), (".", ""), (":", ":00"), (".", ".00")] {
    for form in ["Y-M-D T", "D/M/Y T", "D.M.Y T", "D N Y T", "T D/M/Y", "N Y\nD T"] {
      lines = List.filled_by(3, row => {
        times = times_of(table.rows[row]).map(it => it.replace(":", mark) + seconds)
        filled(form, table.date(row), times)
      })

      expect read_table(lines.join("\n")) == table
    }
  }
}

test "monthly pages that give only the day can be pasted one after another" {
  text = """
    JADWAL SHALAT JANUARI 2027
    31 Ahad 4.10 11.48 15.04 18.00 19.12

    Februari 2027
    Tgl Hari Shubuh Dhuhur Ashar Maghrib Isya
    1 Senin 4.11 11.49 15.03 18.01 19.11
    """
  expect read_table(text).as_text() == two_days
}

test "a title may name its month twice, and a later page may have anything above it" {
  text = """
    Jadwal Imsak dan Shalat, Januari 2027
    Berlaku 1 - 31 Jan 2027, Telp. (0321) 861234
    31 Jan 4.10 11.48 15.04 18.00 19.12
    Dicetak 8 Desember 2026
    Februari 2027 / Sya'ban 1448 H
    1 Senin 4.11 11.49 15.03 18.01 19.11
    """
  expect read_table(text).as_text() == two_days
}

test "titles and notes may have dates and numbers in them" {
  note = each(
    "Berlaku 31 Januari 2027 - 1 Februari 2027 / 1448 H",
    "Sampai 01/02/2027",
    "Dicetak 08/01/2027",
    "Jl. Merdeka 12, Jombang 61419, Telp. (0321) 861234",
    "1 2 3 4 5 6 7 8 9",
  )
  expect read_table("{note}\n{two_days}{note}").as_text() == two_days
}

test "a last line that gives only its day, and has lost its times, is refused" {
  line =
    each("2 Selasa 355 1138 1504 1755 1910", "2 Selasa 3 55 11 38 15 04 17 55 19 10", "2 Selasa")
  expect outcome("Februari 2027\n1 Senin 4.11 11.49 15.03 18.01 19.11\n{line}")
    == "Line 3: {lost_times}"
}

test "Ramadan's days aren't taken for the days of a month that's named above them" {
  text = """
    JADWAL IMSAKIYAH RAMADAN 1448 H
    Februari - Maret 2027
    Ramadan Hari Imsak Subuh Dzuhur Ashar Maghrib Isya
    1 Senin 04:04 04:14 11:49 15:00 17:59 19:10
    2 Selasa 04:04 04:14 11:49 15:00 17:59 19:10
    """
  expect outcome(text).starts_with("Line 1: it isn't clear that the first row is 1 March 2027.")
}

test "a row's day isn't put in the month when the table was printed" {
  text = "Jadwal Maret 2027\nDicetak 8 Januari 2027\n1 04:14 11:49 15:00 17:59 19:10"
  expect outcome(text).starts_with("Line 2: it isn't clear that the first row is 1 March 2027.")
}

// A table of one row, for this day, under these titles.
fn under(titles: Str, day: Str = "1") -> Text {
  "{titles}\n{five_headings}\n{day} 03:44 11:18 14:34 17:30 18:41"
}

const first_of_november = Date { year: 2027, month: 11, day: 1 }

test "Nopember and Pebruari are months" {
  expect read_table(under("Jadwal Sholat Nopember 2027")).first == first_of_november
  expect read_table(under("Peb 2027")).first == Date { year: 2027, month: 2, day: 1 }
}

test "November's rows aren't put in October, when they were printed" {
  expect outcome(under("Jadwal Sholat Nopember 2027\nDicetak 25 Oktober 2027"))
    .starts_with("Line 2: it isn't clear that the first row is 1 November 2027.")
  expect read_table(under("Jadwal Sholat November 2027\nDicetak 25/10/2027")).first
    == first_of_november
}

test "under titles with no month of their own, a row needs its whole date" {
  (titles, line) = each(
    ("Jadwal Sholat 11/2027\nDicetak 25 Oktober 2027", 4),
    ("Periode 01/11/2027 s.d. 30/11/2027\nDicetak 25 Oktober 2027", 4),
    ("Periode 1 - 30 November 2027", 3),
  )
  expect outcome(under(titles)) == "Line {line}: {no_date}"
  expect read_table(under(titles, day: "1 Nopember 2027")).first == first_of_november
}

test "a number that isn't a day, or isn't just before the month, leaves a title as it is" {
  title = each("Jombang 61419", "Kelas 7A", "Angkatan 45", "MTsN 3 Bulan", "Dicetak 1 Nop 2027,")
  expect read_table(under("{title} November 2027")).first == first_of_november
}

test "Nopember and Pebruari, however short, are read wherever November and Februari are" {
  (old_spelling, usual) = each(("Nopember", "November"), ("PEBRUARI", "FEBRUARI"))
  (titles, day) = each(
    ("# 2027", "1"),
    ("", "1 # 2027"),
    ("", "1-#-27"),
    ("#\nMaret 2027", "1"),
    ("Maret 2027\nDicetak 9 # 2026", "1"),
  )
  for letters in 3..=8 {
    (ours, theirs) = (old_spelling[..letters], usual[..letters])
    expect outcome(under(titles.replace("#", ours), day: day.replace("#", ours)))
      == outcome(under(titles.replace("#", theirs), day: day.replace("#", theirs)))
  }
}

const whole_date_forms: List<Text> = [
  "D N Y", "dicetak D N Y", "dicetak:D N Y", "Jombang, D. N Y", "tgl.D N Y", "(Dth N Y)",
  "D - N Y", "1 - D N Y", "1-D N Y", "1–D N Y", "1 s.d.D N Y", "N D, Y", "D-N-Y", "D/M/Y", "Y-M-D",
]

test "a whole date on another line never gives a row its month" (day: u16, other: u16) {
  table = table_from(days_after(Date { year: 2000, month: 1, day: 1 }, day / 2), 0)
  elsewhere = days_after(table.first, Int(other % 800) - 400)
  rows = List.filled_by(3, row => filled("D T", table.date(row), times_of(table.rows[row])))
  titles = List.filled_by(3, row => filled("N Y", table.date(row)))
  for form in whole_date_forms {
    note = filled(form, elsewhere)

    // However little the title says, the note doesn't stand in for it.
    for title in ["", "Jadwal", filled("Jadwal M/Y", table.first), filled("N", table.first)] {
      expect outcome("{title}\n{note}\n{rows[0]}") == "Line 3: {no_date}"
      expect outcome("{note}\n{title}\n{rows[0]}") == "Line 3: {no_date}"
    }

    // Nor does it take a later row from its title. The dates on each side of the table are left
    // out, since a line with one of those is taken for a row that has lost its times.
    if time.days_between(table.first, elsewhere) is -1 | 3 { continue }
    later = "{titles[1]}\n{note}\n{rows[1]}\n{titles[2]}\n{note}\n{rows[2]}"
    expect read_table("{titles[0]}\n{rows[0]}\n{later}") == table
  }
}

// Each title and row here is true of its table. K counts the rows, as the days of a Hijri month do.
test "whatever its titles say, a table is put on its own dates or refused" (day: u16, other: u16) {
  table = table_from(days_after(Date { year: 2000, month: 1, day: 1 }, day / 2), 0)
  elsewhere = days_after(table.first, Int(other % 800) - 400)
  (ours, theirs) = (filled("N Y", table.first), filled("N Y", elsewhere))
  var pages = List<(Text, Text)>()
  for title in [
    "{ours} - {theirs}",
    "{theirs} - {ours}",
    "{filled("N", table.first)} - {theirs}",
    "{ours}\nDicetak 8 {theirs}",
    "Mulai {theirs}\n{filled("N", table.first)}",
  ] {
    // A month with no year of its own would be taken to be in the other's.
    if title.contains(ours) or table.first.month != elsewhere.month { pages.push((title, "D T")) }
  }

  for hijri in [
    "Jadwal Imsakiyah", "Ramadhan", "Romadlon", "Rajab", "Sya'ban", "dzulhijjah", "1448H",
  ] {
    pages.extend([
      ("{hijri}\n{ours}", "K T"),
      ("{ours} ({hijri})", "K T"),
      (copy ours, "K {hijri} T"),
    ])
  }

  for form in ["K D-N T", "K D/M T", "K/9/48 D/M/Y T", "D N Y K/9/48 T"] {
    pages.push((copy ours, form))
  }

  for (title, form) in pages {
    rows = List.filled_by(3, row => {
      filled(form, table.date(row), times_of(table.rows[row])).replace("K", "{row + 1}")
    })

    read = read_table("{title}\n{rows.join("\n")}") catch _ { continue }
    expect read == table
  }
}
