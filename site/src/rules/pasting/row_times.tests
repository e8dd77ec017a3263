import time { Date }
import ../pasting { read_table }
import ./almanac { Place, almanac, eight_headings }
import ./samples { Drift, five_headings, outcome, table_from, times_of }

test "without headings, an extra column is Imsak or sunrise by how near it is to Subuh" {
  morning = each("04:00 04:10", "04:10 05:26", "04:10 05:26 05:55", "04:00 04:10 05:26")
  expect read_table("31/1/2027 {morning} 11:48 15:04 18:00 19:12").rows[0].subuh == 250
}

const unclear = "it isn't clear which time is which. Check them, or add a line of headings."

test "without headings, a row is refused if another time could be taken for Subuh" {
  morning = each(
    "03:55 03:45",     // Imsak comes second.
    "03:45 03:55:12",  // Subuh can't be read, and Imsak can.
    "03:5S 05:10",     // Subuh can't be read, and sunrise can.
    "02:30 03:55",     // Tahajud comes first.
    "03:25 03:55",     // This is too early for Imsak, and too late for Subuh.
  )
  expect outcome("01/01/2027 {morning} 11:38 15:04 17:55 19:10") == "Line 1: {unclear}"
}

test "without headings, the columns can't change partway" {
  text = """
    01/01/2027 03:55 05:10 11:38 15:04 17:55 19:10
    02/01/2027 03:45 03:55 11:38 15:04 17:55 19:10
    """
  expect outcome(text) == "Line 2: {unclear}"
}

test "the shortest and longest mornings in Indonesia need no headings" {
  // These are about Rote's in June and December.
  row = each("04:40 11:50 15:09 17:36 18:50", "03:57 11:47 15:14 18:10 19:27")
  expect times_of(read_table("21/06/2027 {row}").rows[0]).join(" ") == row
}

test "Dzuhur may be as late as 14:00, and Subuh as early as 01:00" {
  text = "{five_headings}\n01/11/2027 03:44 11:18 14:34 17:30 18:41"
  expect read_table(text.replace("11:18", "14:00")).rows[0].dzuhur == 14 * 60
  expect read_table(text.replace("03:44", "01:00")).rows[0].subuh == 60
  expect outcome(text.replace("11:18", "14:01"))
    == "Line 2: Dzuhur at 14:01 isn't near noon. Add a line of headings to name the columns."
  expect outcome(text.replace("03:44", "00:59"))
    == "Line 2: Subuh at 00:59 isn't between 01:00 and 21:00."
}

test "with just the five prayers under their headings, the times needn't be like Indonesia's" {
  text = "Date Fajr Dhuhr Asr Maghrib Isha\n21/12/2027 06:21 12:03 13:38 15:56 17:37"
  expect times_of(read_table(text).rows[0]) == ["06:21", "12:03", "13:38", "15:56", "17:37"]
}

test "a blank Imsak column and a heading that isn't known don't make sunrise Subuh" {
  text = """
    Tanggal\tImsak\tSubuh\tSyuruq\tIsyraq\tDzuhur\tAshar\tMaghrib\tIsya
    1/1/2027\t\t03:55\t05:12\t05:40\t11:38\t15:04\t17:55\t19:10
    """
  expect outcome(text)
    == "Line 2: the times don't match their headings. Check them, or keep only the five prayers' columns."
}

test "no mix of blank columns and unknown headings moves a prayer" (drift: Drift) {
  table = table_from(Date { year: 2027, month: 1, day: 1 }, drift)
  day = table.rows[0]
  columns: List<(Text, Int)> = [
    ("Tahajud", day.subuh - 75),
    ("Imsak", day.subuh - 10),
    ("Subuh", day.subuh),
    ("Terbit", day.subuh + 77),
    ("Dhuha", day.subuh + 105),
    ("Istiwa", day.dzuhur - 4),
    ("Dzuhur", day.dzuhur),
    ("Ashar", day.ashar),
    ("Sunset", day.maghrib - 3),
    ("Maghrib", day.maghrib),
    ("Isya", day.isya),
    ("Tarawih", day.isya + 30),
    ("Midnight", day.dzuhur + 720),
  ]
  is_prayer = columns.map(((heading, _)) => Prayer.all.any(prayer => prayer.label == heading))
  for blank in 0..columns.size {
    for unknown in 0..columns.size {
      if is_prayer[blank] or is_prayer[unknown] or blank == unknown { continue }
      for has_sunrise in [false, true] {
        var headings = "Tanggal", row = "1/1/2027"
        for at, (heading, minute) in columns {
          if is_prayer[at]
              or at == blank
              or at == unknown
              or (has_sunrise and heading == "Terbit") {
            headings.add("\t{if at == unknown { "Lainnya" } else { heading[..] }}")
            row.add(if at == blank { "\t" } else { "\t{clock_text(minute)}" })
          }
        }

        read = read_table("{headings}\n{row}") catch _ { continue }
        expect read.rows == [day]
      }
    }
  }
}

test "Rote's longest day is read under the Ministry's headings" {
  table = read_table("{eight_headings}\n21/12/2027 03:48 03:58 05:18 05:47 11:49 15:16 18:13 19:31")
  expect times_of(table.rows[0]) == ["03:58", "11:49", "15:16", "18:13", "19:31"]
}

const whole_year =
  Date { year: 2027, month: 1, day: 1 }.through(Date { year: 2027, month: 12, day: 31 })

test "a right table is read from Sabang to Rote, in every season, with or without headings" {
  place = Place.all[each(0..Place.all.size)]
  (headings, subuh_depth) = (each(eight_headings, ""), each(20.0, 18.0))
  days = whole_year.map(date => almanac(place, date, subuh_depth))
  var text = "{headings}"
  for at, date in whole_year { text.add("\n{date} {days[at].map(clock_text).join(" ")}") }
  expect read_table(text).rows.map(times_of)
    == days.map(times => [1, 4, 5, 6, 7].map(column => clock_text(times[column])))
}

test "a blank Terbenam column and a Tarawih one don't make Isya Maghrib" {
  text = """
    Tanggal Imsak Subuh Dzuhur Ashar Terbenam Maghrib Isya Tarawih
    08/02/2027 04:06 04:16 11:49 15:04 18:00 19:11 20:00
    """
  expect outcome(text) == "Line 2: {mismatched_row}"
}

test "nor does any later column, in any place or season" {
  place = Place.all[each(0..Place.all.size)]
  headings = each("Tanggal Imsak Subuh Terbit Dhuha Dzuhur Ashar Terbenam Maghrib Isya Tarawih", "")
  for row in 0..whole_year.size by 7 {
    times = almanac(place, whole_year[row])
    for wait in [10, 30, 45, 60, 90] {
      cells = (times + [times[7] + wait]).map(clock_text)
      expect outcome("{headings}\n{whole_year[row]} {cells.join(" ")}").starts_with("Line 2: ")
    }
  }
}
