// Reads dates in the many ways that prayer tables write them.
import time { Date }
import ../clock { read_clock }

// English, Indonesian, and then any older spellings and abbreviations.
const month_spellings: List<List<Text>> = [
  ["january", "januari"],
  ["february", "februari", "pebruari"],
  ["march", "maret"],
  ["april"],
  ["may", "mei"],
  ["june", "juni"],
  ["july", "juli"],
  ["august", "agustus", "agt", "ags"],
  ["september"],
  ["october", "oktober"],
  ["november", "nopember"],
  ["december", "desember"],
]

// Reads any spelling of a month, or the first three or more of its letters.
pub fn read_month(word: Str) -> Int? {
  if word.size < 3 { return none }
  name = word.lower_ascii()
  at = try month_spellings.find_where(spellings => spellings.any(it => it.starts_with(name)))
  at + 1
}

pub fn read_year(word: Str) -> Int? {
  number = try word.parse_digits(10)
  if word.size == 2 { return 2000 + number }
  if 1900 <= number <= 2199 { number } else { none }
}

pub fn day_month_year(day: Str, month: Str, year: Str) -> Date? {
  month_number = month.parse_digits(10) else try read_month(month)
  Date.of(try read_year(year), month_number, try day.parse_digits(10))
}

// Reads 2027-03-09, 9/3/2027, 09.03.27 or 9-Mar-27. The day comes first, as it does in Indonesia.
fn read_joined_date(word: Str) -> Date? {
  // 04.10.00 is ten past four.
  if read_clock(word) is not none { return none }
  joined = word.replace("/", "-").replace(".", "-")
  [first, month, last] = joined.split('-').list() else return none
  if first.size == 4 {
    day_month_year(last, month, first)
  } else {
    day_month_year(first, month, last)
  }
}

// Finds the dates among a line's words, where they may also be spelled out, as in 9 Maret 2027.
pub fn find_dates(words: [Str]) -> List<Date> {
  var dates = List<Date>()
  for at, word in words {
    if read_joined_date(word) is some(date) { dates.push(date) }
    if at + 2 < words.size and read_month(words[at + 1]) is not none {
      if day_month_year(word, words[at + 1], words[at + 2]) is some(date) { dates.push(date) }
    }
  }

  dates
}

pub fn has_digit(word: Str) -> Bool { word.bytes.any(byte => byte.is_digit()) }
