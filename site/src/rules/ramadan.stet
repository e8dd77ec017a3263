// When Ramadan falls. It's estimated by the arithmetical Hijri calendar, and the school corrects
// that once the moon has been sighted.
import json { Json }
import time { Date }
import ./dates { days_after }

pub const max_shift = 2

pub type HijriYear = Int where 1300 <= it <= 1700
pub type Shift = Int where -max_shift <= it <= max_shift
pub type MonthLength = Int where 29 <= it <= 30

// The fast begins `shift` days after the estimate, and lasts for `days`.
pub data Ramadan { year: HijriYear, shift: Shift = 0, days: MonthLength = 30 }
pub Ramadan is Json

// 1 Ramadan in the year 1, in days from 1970. The calendar has 11 leap days in each 30 years.
const first_ramadan = -491_912

pub fn Ramadan.first(self) -> Date {
  leap_days = (3 + 11 * @year) / 30
  Date.from_day_number(first_ramadan + 354 * (@year - 1) + leap_days + @shift)
}

pub fn Ramadan.last(self) -> Date { days_after(@first(), @days - 1) }

// The school's own dates for a year's Ramadan, or else the estimate.
spec fn observed(year: HijriYear, corrected: [Ramadan]) -> Ramadan {
  corrected.first_where(ramadan => ramadan.year == year) else Ramadan { year }
}

spec fn Ramadan.has(self, day: Int) -> Bool { 0 <= day - @first().day_number() < @days }

// `day` is a date's number, counted from 1970.
pub spec fn is_fast_on(day: Int, corrected: [Ramadan]) -> Bool {
  any year in 1300..=1700 { observed(year, corrected).has(day) }
}

// It has no fast from `first` to the day after `last`.
spec fn Ramadan.misses(self, first: Date, last: Date) -> Bool {
  begins = @first().day_number()
  begins > last.day_number() + 1 or begins + @days <= first.day_number()
}

// Every Ramadan that touches these dates, or could once it's corrected.
pub fn ramadans_near(first: Date, last: Date, corrected: [Ramadan]) -> List<Ramadan> {
  claim every ramadan in result { ramadan == observed(ramadan.year, corrected) }
  claim every year in 1300..=1700 {
    result.has(observed(year, corrected)) or observed(year, corrected).misses(first, last)
  }

  var found = List<Ramadan>()
  for year in 1300..=1700 {
    eve = days_after(Ramadan { year, shift: -max_shift }.first(), -1)
    if eve > last or Ramadan { year, shift: max_shift }.last() < first { continue }
    found.push(corrected.first_where(ramadan => ramadan.year == year) else Ramadan { year })
  }

  found
}

// Which day of the fast this is, counting from 1.
pub fn day_of_fast(date: Date, ramadans: [Ramadan]) -> Int? {
  claim (result is not none) == any ramadan in ramadans { ramadan.has(date.day_number()) }

  ramadan = try ramadans.first_where(it => it.first() <= date <= it.last())
  time.days_between(ramadan.first(), date) + 1
}
