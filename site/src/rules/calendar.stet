// The school's holidays and special days.
import json { Json }
import time { Date }
import unicode
import ./dates { date_range }
import ./names { isolated }
import ./routine { Activity }

pub table EntryKind | label: Str {
  holiday           | "Holiday"
  special           | "Special days"
}

// What the head types to add or edit an entry. Both dates are included.
pub data Details { name: Text, kind: EntryKind, first: Date, last: Date }

// `dropped` has ids from the routine. It and `activities` only count while these are special days.
pub data Entry {
  key id: Int,
  name: Text,
  kind: EntryKind,
  first: Date,
  last: Date,
  dropped: List<Int> = [],
  activities: List<Activity> = [],
} where not name.is_blank() and first.day_number() <= last.day_number()

pub Entry is Json

// `day` is a date's number, counted from 1970.
pub fn Entry.has(self, day: Int) -> Bool { @first.day_number() <= day <= @last.day_number() }

pub fn Entry.dates(self) -> Text { date_range(@first, @last) }

fn Entry.meets(self, details: Details) -> Bool {
  @first.day_number() <= details.last.day_number()
    and details.first.day_number() <= @last.day_number()
}

// The entries are in date order, and no date is in two of them.
pub type Calendar { pub readonly entries: List<Entry> }
  claim every at in 1..@entries.size {
    @entries[at - 1].last.day_number() < @entries[at].first.day_number()
  }

pub Calendar is Json

pub proof fn entries_never_overlap(calendar: Calendar) {
  claim every later, entry in calendar.entries {
    every earlier in 0..later {
      calendar.entries[earlier].last.day_number() < entry.first.day_number()
    }
  }
}

pub fn Calendar.new() -> Calendar { Calendar { entries: [] } }

pub fn Calendar.find(self, id: Int) -> read Entry? { @entries.first_where(it => it.id == id) }

pub fn Calendar.unused_id(self) -> Int { (@entries.map(it => it.id).max() else 0) + 1 }

// What the calendar makes of a date. `entry` is a place in its entries.
pub type Standing = regular | holiday(entry: Size) | special(entry: Size)

pub fn Standing.entry(self) -> Size? {
  match self {
    :regular => none
    :holiday(entry) | :special(entry) => entry
  }
}

pub spec fn Calendar.gives(self, standing: Standing, day: Int) -> Bool {
  match standing {
    :regular => every entry in @entries { not entry.has(day) }
    :holiday(at) => at < @entries.size and @entries[at].has(day) and @entries[at].kind == :holiday
    :special(at) => at < @entries.size and @entries[at].has(day) and @entries[at].kind == :special
  }
}

pub fn Calendar.standing_on(self, date: Date) -> Standing {
  claim @gives(result, date.day_number())

  day = date.day_number()
  at = @entries.find_where(it => it.has(day)) else return :regular
  if @entries[at].kind == :holiday { :holiday(at) } else { :special(at) }
}

// How many activities of its entry's own a date has.
pub fn Calendar.own_count(self, standing: Standing) -> Size {
  if standing is :special(at) { @entries[at].activities.size } else { 0 }
}

// A special date's list has its entry's own activities, and then the routine. What's dropped keeps
// its place there, but is due on no kind of day.
pub spec fn Calendar.lists(
  self,
  list: [Activity],
  standing: Standing,
  routine: [Activity],
) -> Bool {
  match standing {
    :regular => list == routine
    :holiday(_) => list.is_empty()
    :special(entry) => {
      (own, dropped) = (@entries[entry].activities, @entries[entry].dropped)
      list.size == own.size + routine.size
        and (every at, activity in own { list[at] == activity })
        and every at, activity in routine {
          listed = list[own.size + at]
          listed
            == if dropped.has(activity.id) { Activity { ..activity, days: [] } } else { activity }
        }
    }
  }
}

// Any entry that has this date is in both calendars.
pub spec fn Calendar.agrees_with(self, other: Calendar, day: Int) -> Bool {
  (every entry in @entries { not entry.has(day) or other.entries.has(entry) })
    and every entry in other.entries { not entry.has(day) or @entries.has(entry) }
}

// A date's list depends on no entry but its own.
pub proof fn lists_agree(
  ours: Calendar,
  theirs: Calendar,
  our_standing: Standing,
  their_standing: Standing,
  our_list: [Activity],
  their_list: [Activity],
  routine: [Activity],
  day: Int,
) {
  require ours.agrees_with(theirs, day)
  require ours.gives(our_standing, day) and ours.lists(our_list, our_standing, routine)
  require theirs.gives(their_standing, day) and theirs.lists(their_list, their_standing, routine)
  claim our_list == their_list

  entries_never_overlap(theirs)
}

pub type Refusal = no_name | backwards | shared(other: Entry)

pub fn Refusal.message(self) -> Text {
  match self {
    :no_name => "Give the entry a name."
    :backwards => "The last date is before the first."
    :shared(other) => "That shares a date with {isolated(other.name)}, {other.dates()}."
  }
}

// Why the entry with this id can't have these details. It's none if it can.
pub fn Calendar.refusal(self, id: Int, details: Details) -> Refusal? {
  claim (result is none)
    == (not unicode.trim(details.name).is_blank()
      and details.first.day_number() <= details.last.day_number()
      and every other in @entries { other.id == id or not other.meets(details) })
  claim if result is some(:shared(other)) {
    @entries.has(other)
      and other.id != id
      and other.has(max(other.first.day_number(), details.first.day_number()))
      and other.first.day_number() <= details.last.day_number()
  }

  if unicode.trim(details.name).is_blank() { return :no_name }
  if details.last.day_number() < details.first.day_number() { return :backwards }
  :shared(try @entries.first_where(it => it.id != id and it.meets(details)))
}

// Gives these details to the entry with this id, which is added if there's none.
pub fn Calendar.put(edit self, id: Int, details: Details) {
  claim if (old self).refusal(id, details) is not none { identical(self, old self) }
  claim if (old self).refusal(id, details) is none {
    any entry in @entries {
      entry.id == id
        and (entry.kind, entry.first, entry.last) == (details.kind, details.first, details.last)
    }
  }

  claim every other in old @entries { other.id == id or @entries.has(other) }

  if @refusal(id, details) is not none { return }

  // allow(slow-guard): it looks at one name, once for each edit.
  entry = Entry {
    id,
    name: unicode.trim(details.name),
    kind: details.kind,
    first: details.first,
    last: details.last,
    dropped: @find(id)?.dropped else [],
    activities: @find(id)?.activities else [],
  }

  @remove(id)
  @insert(entry)
}

fn Calendar.insert(edit self, take entry: Entry) {
  proved require every other in @entries {
    other.last.day_number() < entry.first.day_number()
      or entry.last.day_number() < other.first.day_number()
  }

  claim @entries.has(old entry) and every other in old @entries { @entries.has(other) }

  later = @entries.find_where(it => it.first.day_number() > entry.last.day_number())
  @entries.insert(later else @entries.size, entry)
}

pub fn Calendar.remove(edit self, id: Int) {
  claim @entries == (old @entries).filter(it => it.id != id)

  proof entries_never_overlap(self)
  @entries.retain(it => it.id != id)
}

// Sets what the entry at this place drops and adds.
pub fn Calendar.set_dropped_and_own(edit self, at: Size, dropped: [Int], activities: [Activity]) {
  require at < @entries.size
  claim @entries.size == old @entries.size
  claim every other, entry in old @entries {
    @entries[other] == if other == at { Entry { ..entry, dropped, activities } } else { entry }
  }

  @entries[at].dropped = dropped
  @entries[at].activities = activities
}

// Gives each entry an id of its own, whatever ids they came with.
pub fn Calendar.renumber(edit self) {
  @entries = List.filled_by(@entries.size, at => Entry { ..@entries[at], id: at + 1 })
}
