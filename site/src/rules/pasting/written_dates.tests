fn found(line: Str) -> Text {
  find_dates(line.words().list()).first().map(date => "{date}") else "none"
}

test "a date is found in each of the usual spellings" {
  line = each(
    "2027-03-09",
    "Selasa 09/03/2027",
    "9.3.27",
    "9-Mar-27",
    "68 Selasa 9 Maret 2027",
    "9 March 2027",
  )
  expect found(line) == "2027-03-09"
}

expect found("17 Agt 2027") == "2027-08-17" and found("1 Mei 2027") == "2027-05-01"

test "a date that doesn't exist, or is in the Hijri calendar, isn't found" {
  expect found(each("29/02/2027", "03/13/2027", "1/9/1448", "1 Ramadan 1448", "9 Ma 2027"))
    == "none"
}

test "each month is read by its English and its Indonesian name, however short" {
  indonesian = """
    Januari Februari Maret April Mei Juni Juli Agustus September Oktober November Desember
    """
  for at, word in indonesian.words().list() {
    for name in [word, time.month_names[at]] {
      for letters in 3..=name.size { expect read_month(name[..letters]) == at + 1 }
    }
  }
}
