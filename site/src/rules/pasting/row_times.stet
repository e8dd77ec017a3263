// Says which of a row's times is which prayer's, by the headings above it or else by a guess.
import ../clock { Minute, clock_text, read_clock }
import ../prayers { Adhan, Prayer, PrayerTimes }
import ./headings { Headings, TimeColumn }
import ./lines { Line }
import ./written_dates { has_digit }

const mismatched_row =
  "the times don't match their headings. Check them, or keep only the five prayers' columns."

const unclear_row = "it isn't clear which time is which. Check them, or add a line of headings."

// Each prayer is at one of these times, just as it was written.
pub spec fn is_among(prayers: PrayerTimes, times: [Minute]) -> Bool {
  every prayer: Prayer { times.has(prayers.at(prayer)) }
}

pub fn read_by_headings(row: Line, headings: Headings) -> PrayerTimes {
  claim if succeeds { is_among(result, row.times) }

  if miscount(row, headings.columns) is some(reason) {
    fail row.problem(headings.with_advice(reason, row))
  }

  prayers = pick_prayers(row, headings.columns)

  // A blank column and an unknown heading cancel out in the count, but shift the times.
  if row.times.size > Prayer.all.size and not are_spaced_as_in_indonesia(prayers, row.times) {
    fail row.problem(mismatched_row)
  }

  prayers
}

// The guess was made from the table's first row, and every row has to bear it out.
pub fn read_by_guess(row: Line, guess: [TimeColumn]) -> PrayerTimes {
  claim if succeeds { is_among(result, row.times) }

  if miscount(row, guess) is some(reason) { fail row.problem(reason) }
  prayers = pick_prayers(row, guess)
  is_borne_out = guess == ministry_columns(row.times)
    and is_in_order(row.words)
    and are_spaced_as_in_indonesia(prayers, row.times)
  if not is_borne_out { fail row.problem(unclear_row) }
  prayers
}

fn miscount(row: Line, columns: [TimeColumn]) -> Text? {
  if row.times.size == columns.size { return none }
  "there should be {columns.size} times, but there are {row.times.size}."
}

fn pick_prayers(row: Line, columns: [TimeColumn]) -> PrayerTimes {
  claim if succeeds { is_among(result, row.times) }

  var found = List<Adhan>()
  for prayer in Prayer.all {
    minute = row.times[columns.find(:prayer(prayer)) else panic("every prayer has a column")]
    named = "{prayer.label} at {clock_text(minute)}"
    if found.last() is some(previous) and minute <= previous {
      fail row.problem("{named} isn't after the prayer before it. Use the 24-hour clock.")
    }

    if prayer == :dzuhur and not (600 <= minute <= 840) {
      fail row.problem("{named} isn't near noon. Add a line of headings to name the columns.")
    }

    found.push(Adhan.of(minute) else fail row.problem("{named} isn't between 01:00 and 21:00."))
  }

  PrayerTimes {
    subuh: found[0],
    dzuhur: found[1],
    ashar: found[2],
    maghrib: found[3],
    isya: found[4],
  }
}

// Without headings, a table is taken to be in the Ministry's order: perhaps Imsak, which is just
// before Subuh, then Subuh, perhaps sunrise and Dhuha, and the other four prayers.
pub fn ministry_columns(times: [Minute]) -> List<TimeColumn> {
  var columns = Prayer.all.map(prayer => TimeColumn.prayer(prayer))
  if times.size > 5 and times[1] - times[0] <= 20 { columns.insert(0, :other) }
  while columns.size < times.size { columns.insert(columns.size - 4, :other) }
  columns
}

// Each time is later than the last, with no other number between them.
fn is_in_order(words: [Str]) -> Bool {
  var latest: Minute? = none, has_stray_number = false
  for word in words {
    if read_clock(word) is some(minute) {
      if latest is some(previous) and (has_stray_number or minute <= previous) { return false }
      (latest, has_stray_number) = (minute, false)
    } else if has_digit(word) {
      has_stray_number = true
    }
  }

  true
}

// Whether the right times were picked from a row. All over Indonesia, Subuh is seven or eight hours
// before Dzuhur, and the sun rises more than an hour after it. Ashar is about three hours after
// Dzuhur, Maghrib about six, and Isya more than an hour after that.
fn are_spaced_as_in_indonesia(prayers: PrayerTimes, times: [Minute]) -> Bool {
  400 <= prayers.dzuhur - prayers.subuh <= 500
    and not times.any(minute => prayers.subuh < minute < prayers.subuh + 45)
    and prayers.ashar - prayers.dzuhur >= 120
    and prayers.maghrib - prayers.dzuhur <= 410
    and prayers.isya - prayers.maghrib >= 45
}
