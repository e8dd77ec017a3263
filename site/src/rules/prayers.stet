// The five prayers, and the time that's reserved around each of them.
import json { Json }
import ./clock { Minute, Span, day_minutes }

pub table Prayer | label: Str {
  subuh          | "Subuh"
  dzuhur         | "Dzuhur"
  ashar          | "Ashar"
  maghrib        | "Maghrib"
  isya           | "Isya"
}

pub Prayer is Json

pub const max_before = 60
pub const max_after = 180

// Every adhan in Indonesia is well inside these limits, which keep its reserve inside its own day.
pub type Adhan = Int where max_before <= it <= day_minutes - max_after

pub data PrayerTimes { subuh: Adhan, dzuhur: Adhan, ashar: Adhan, maghrib: Adhan, isya: Adhan }
  where subuh < dzuhur < ashar < maghrib < isya

pub PrayerTimes is Json

pub fn PrayerTimes.at(self, prayer: Prayer) -> Adhan {
  claim result == [@subuh, @dzuhur, @ashar, @maghrib, @isya][Int(prayer)]

  match prayer {
    :subuh => @subuh
    :dzuhur => @dzuhur
    :ashar => @ashar
    :maghrib => @maghrib
    :isya => @isya
  }
}

// A prayer's time is over when the next one is called.
fn PrayerTimes.over_at(self, prayer: Prayer) -> Minute {
  match prayer {
    :subuh => @dzuhur
    :dzuhur => @ashar
    :ashar => @maghrib
    :maghrib => @isya
    :isya => day_minutes
  }
}

pub type Before = Int where 0 <= it <= max_before, "Enter 0 to 60 minutes."
pub type After = Int where 5 <= it <= max_after, "Enter 5 to 180 minutes."

// The minutes that are kept before an adhan for wudhu, and after it for the prayer itself.
pub data Reserve { before: Before, after: After }
pub Reserve is Json

// One day's prayers, each with the span that's reserved for it.
pub type PrayerDay { pub readonly times: PrayerTimes, pub readonly reserved: List<Span> }
  claim @reserved.size == 5
  claim every prayer: Prayer { @reserved[Int(prayer)].has(@times.at(prayer)) }
  claim every at in 1..5 { @reserved[at - 1].end <= @reserved[at].start }

// `reserves` has one for each prayer, in order. Where two of them meet, they share the time
// between their adhans.
pub fn PrayerDay.new(times: PrayerTimes, reserves: [Reserve; 5]) -> PrayerDay {
  claim result.times == times
  claim result.honors(reserves)

  subuh = reserve_for(:subuh, times, reserves[0], 0)
  dzuhur = reserve_for(:dzuhur, times, reserves[1], subuh.end)
  ashar = reserve_for(:ashar, times, reserves[2], dzuhur.end)
  maghrib = reserve_for(:maghrib, times, reserves[3], ashar.end)
  isya = reserve_for(:isya, times, reserves[4], maghrib.end)
  PrayerDay { times, reserved: [subuh, dzuhur, ashar, maghrib, isya] }
}

fn reserve_for(prayer: Prayer, times: PrayerTimes, reserve: Reserve, free_from: Minute) -> Span {
  adhan = times.at(prayer)
  Span {
    start: max(adhan - reserve.before, free_from),
    end: min(adhan + reserve.after, times.over_at(prayer)),
  }
}

// Each prayer has just the minutes that were asked for, unless it runs into its neighbor.
pub spec fn PrayerDay.honors(self, reserves: [Reserve; 5]) -> Bool {
  every prayer: Prayer {
    at = Int(prayer)
    (span, adhan) = (@reserved[at], @times.at(prayer))
    (from, to) = (adhan - reserves[at].before, adhan + reserves[at].after)
    (span.start == from or (at > 0 and from < span.start == @reserved[at - 1].end))
      and (span.end == to or (at < 4 and to > span.end == @reserved[at + 1].start))
  }
}

pub fn PrayerDay.span(self, prayer: Prayer) -> Span {
  claim @reserved.has(result) and result.has(@times.at(prayer))

  @reserved[Int(prayer)]
}

// The prayers divide a day into six gaps. Gap 0 is before Subuh, and gap 5 is after Isya.
pub type Gap = Int where 0 <= it <= 5

pub const evening: Gap = 5

pub fn PrayerDay.gap(self, gap: Gap) -> Span {
  claim every span in @reserved { result.is_clear_of(span) }
  claim result.start == if gap == 0 { 0 } else { @reserved[gap - 1].end }
  claim result.end == if gap == 5 { day_minutes } else { @reserved[gap].start }

  Span {
    start: if gap == 0 { 0 } else { @reserved[gap - 1].end },
    end: if gap == evening { day_minutes } else { @reserved[gap].start },
  }
}
