// Reads a line of headings, such as "Tanggal Imsak Subuh Dzuhur Ashar Maghrib Isya".
import ../prayers { Prayer }
import ./lines { Line, Unreadable }

// A column of times is either a prayer's or one that the page has no use for, such as sunrise.
pub type TimeColumn = prayer(Prayer) | other

table column_named(word: Str) -> TimeColumn? {
  "subuh" or "shubuh" or "fajr" or "fajar" => TimeColumn.prayer(:subuh)
  "dzuhur" or "zuhur" or "dhuhur" or "duhur" or "zhuhur" => TimeColumn.prayer(:dzuhur)
  "dluhur" or "dhuhr" or "zuhr" or "lohor" or "zohor" => TimeColumn.prayer(:dzuhur)
  "ashar" or "asar" or "ashr" or "asr"     => TimeColumn.prayer(:ashar)
  "maghrib" or "magrib"                    => TimeColumn.prayer(:maghrib)
  "isya" or "isyak" or "isha"              => TimeColumn.prayer(:isya)
  "imsak" or "imsyak" or "dhuha" or "duha" or "dluha" => TimeColumn.other
  "terbit" or "syuruq" or "syuruk" or "thulu" or "sunrise" => TimeColumn.other
  "sunset" or "terbenam" or "midnight"     => TimeColumn.other
  else                                     => none
}

// `understood` has the words that name the columns, as they were written. `flaw` is what's wrong
// with them, which only matters if a row comes under them.
pub type Headings {
  line: Int,
  pub readonly columns: List<TimeColumn>,
  understood: List<Text>,
  flaw: Text?,
}

// It's none if the note isn't a line of headings.
pub fn Headings.on(note: Line) -> Headings? {
  columns = note.words.filter_map(word => column_named(word.lower_ascii()))

  // One name is likely to be in a title, such as "Jadwal Imsak".
  if columns.size < 2 { return none }
  understood = note.words.filter(word => column_named(word.lower_ascii()) is not none)
  flaw = flaw_in(columns)
  Headings { line: note.number, columns, understood: understood.map(word => "{word}"), flaw }
}

fn flaw_in(columns: [TimeColumn]) -> Text? {
  for prayer in Prayer.all {
    count = columns.count(column => column == :prayer(prayer))
    if count > 1 {
      return "more than one heading means {prayer.label}. Keep only one such column."
    }

    if count == 0 {
      return "no heading says {prayer.label}. Spell it that way, or delete this line if it's a note."
    }
  }

  none
}

// Refuses the headings that this row comes under, unless they name each prayer once.
pub fn Headings.expect_no_flaw(self, row: Line) {
  if @flaw is some(flaw) {
    fail Unreadable { line: @line, reason: @with_advice(flaw, row) }
  }
}

// If a row has more times than there are known headings, it's likely the headings that need
// mending.
pub fn Headings.with_advice(self, reason: Str, row: Line) -> Text {
  if row.times.size <= @columns.size { return reason }
  last = @understood.size - 1
  names = "{@understood[..last].join(", ")} and {@understood[last]}"
  "{reason} Of the headings on line {@line}, only {names} were understood. Rename or delete the other columns."
}
