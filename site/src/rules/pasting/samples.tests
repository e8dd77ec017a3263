// What the tests of pasting share.
import time { Date }
import ../clock { clock_text }
import ../pasting { read_table }
import ../prayers { Prayer, PrayerTimes }
import ../timetable { Timetable }

// The table that's read, as text, or else why it's refused.
pub fn outcome(text: Str) -> Text {
  table = read_table(text) catch problem { return problem.message() }
  table.as_text()
}

pub const two_days = """
  Date\tSubuh\tDzuhur\tAshar\tMaghrib\tIsya
  2027-01-31\t04:10\t11:48\t15:04\t18:00\t19:12
  2027-02-01\t04:11\t11:49\t15:03\t18:01\t19:11

  """

pub const five_headings = "Tanggal Subuh Dzuhur Ashar Maghrib Isya"

pub const no_date =
  "no date can be read. Write it as 31/01/2027, or put its month on a line above, as Januari 2027."

pub type Drift = Int where 0 <= it <= 30

// Three days that could be in Indonesia.
pub fn table_from(first: Date, drift: Drift) -> Timetable {
  rows = List.filled_by(3, day => PrayerTimes {
    subuh: 230 + drift + day,
    dzuhur: 690 + drift,
    ashar: 890 + drift,
    maghrib: 1060 + drift - day,
    isya: 1130 + drift - day,
  })

  Timetable { first, rows }
}

pub fn times_of(prayers: PrayerTimes) -> List<Text> {
  Prayer.all.map(prayer => clock_text(prayers.at(prayer)))
}
