import ../pasting { read_table }
import ./samples { outcome, two_days }

test "headings can put the columns in any order" {
  text = """
    \u{feff}"Isha","Fajr","Sunrise","Dhuhr","Asr","Sunset","Maghrib","Date"\r
    "19:12","04:10","05:26","11:48","15:04","17:57","18:00","31 Jan 2027"\r
    "19:11","04:11","05:27","11:49","15:03","17:58","18:01","01 Feb 2027"\r
    """
  expect read_table(text).as_text() == two_days
}

test "each spelling of a heading is read as its own prayer" {
  spellings = [
    "Shubuh Fajr Fajar",
    "Zuhur Dhuhur Duhur Zhuhur Dluhur Dhuhr Zuhr Lohor Zohor",
    "Asar Ashr Asr",
    "Magrib",
    "Isyak Isha",
  ]
  for at, prayer in Prayer.all {
    for word in spellings[at].words() {
      expect read_table(two_days.replace(prayer.label, word)).as_text() == two_days
    }
  }
}

const eight_times = "01/01/2027 04:06 04:16 05:31 05:58 11:49 15:04 18:00 19:11"

test "a table that's headed as boarding schools spell it is read" {
  headings = each(
    "Tanggal Imsak Shubuh Thulu' Dluha Dhuhur 'Ashar Maghrib Isya'",
    "Tanggal Imsyak Subuh Terbit Dhuha Dluhur Ashar Maghrib Isya",
  )
  expect read_table("{headings}\n{eight_times}").as_text().lines()[1..]
    == ["2027-01-01\t04:16\t11:49\t15:04\t18:00\t19:11"]
}

test "a word processor's headings are read" {
  headings = "Tanggal Subuh Dzuhur {each("‘Ashar", "`Ashar")} Maghrib ‘Isya’"
  text = "{headings}\n01/11/2027 03:44 11:18 14:34 17:30 18:41"
  expect read_table(text).as_text().lines()[1..]
    == ["2027-11-01\t03:44\t11:18\t14:34\t17:30\t18:41"]
}

test "wherever an apostrophe is, it doesn't matter which kind it is" {
  text =
    "Maret 2027\nTgl Subuh Thulu Dzuhur Ashar Maghrib Isya\n1 4:20 5:35 11:48 14:50 17:55 19:05"
  at = each(0..=text.size)
  for mark in ["’", "‘", "`"] {
    expect outcome("{text[..at]}{mark}{text[at..]}") == outcome("{text[..at]}'{text[at..]}")
  }
}

test "a title above the headings, or a note below the rows, may name prayers" {
  text = "Jadwal Imsak, Subuh dan Maghrib\n{two_days}Subuh dan Isya ditambah 2 menit"
  expect read_table(text).as_text() == two_days
}

test "headings that name a prayer twice are refused" {
  text = each(
    "Tgl Fajar Subuh Dzuhur Ashar Maghrib Isya\n1/1/2027 3:45 3:55 11:38 15:04 17:55 19:10",
    """
      Tgl Subuh Dzuhur Ashar Maghrib Isya Tgl Subuh Dzuhur Ashar Maghrib Isya
      1/1/2027 3:55 11:38 15:04 17:55 19:10 2/1/2027 3:55 11:38 15:04 17:55 19:10
      """,
  )
  expect outcome(text) == "Line 1: more than one heading means Subuh. Keep only one such column."
}

test "headings with an unknown spelling are refused, at the top or further down" {
  headed =
    "Tanggal Subuh Imsak Luhur Ashar Maghrib Isya\n02/02/2027 03:55 03:45 11:38 15:04 17:55 19:10"
  reason = "no heading says Dzuhur. Spell it that way, or delete this line if it's a note."
  advice = "only Subuh, Imsak, Ashar, Maghrib and Isya were understood. Rename or delete the other columns."
  expect outcome(headed) == "Line 1: {reason} Of the headings on line 1, {advice}"
  expect outcome(two_days + headed) == "Line 4: {reason} Of the headings on line 4, {advice}"
  expect read_table(two_days + headed.replace("Luhur", "Dzuhur")).rows[2].subuh == 3 * 60 + 55
}

test "a heading that isn't known is refused, with the line to mend and what was understood" {
  expect outcome("Tanggal Sahur Subuh Terbit Dhuha Dzuhur Ashar Maghrib Isya\n{eight_times}")
    == "Line 2: there should be 7 times, but there are 8. Of the headings on line 1, only Subuh, Terbit, Dhuha, Dzuhur, Ashar, Maghrib and Isya were understood. Rename or delete the other columns."
}

// No list has every spelling, so this doesn't depend on which ones are in it.
test "whichever headings aren't known, the refusal leads to them" (are_known: [Bool; 8]) {
  names: List<Text> = ["IMSAK", "Shubuh", "Terbit", "duha", "Zuhur", "Asar", "Magrib", "Isya"]
  var headings = "Tanggal", understood = List<Text>()
  for at, name in names {
    headings.add(if are_known[at] { "\t{name}" } else { "\tLainnya" })
    if are_known[at] { understood.push(name) }
  }

  // With fewer than two names, the line is a title. With all of them, there's nothing to mend.
  if not (2 <= understood.size < names.size) { return }
  earlier_page = "Tgl Subuh Dzuhur Ashar Maghrib Isya\n31/12/2026 04:15 11:48 15:03 17:59 19:10\n"
  for (above, line) in [("", 1), ("Jadwal Imsak\n\n", 3), (earlier_page[..], 3)] {
    for between in ["", "Waktu Indonesia Barat\n"] {
      message = outcome("{above}{headings}\n{between}{eight_times}")
      (_, some(advice)) = message.cut_text("headings on line {line},") else panic("{message}")
      words = advice.replace(",", " ").words().list().map(word => "{word}")
      expect words.filter(word => names.has(word) or word == "Lainnya") == understood
      expect advice.ends_with("Rename or delete the other columns.")
      mended = "{above}Tanggal {names.join(" ")}\n{between}{eight_times}"
      expect read_table(mended).rows.last()?.subuh == 4 * 60 + 16
    }
  }
}
