// Names an activity in a way that holds all year, as a run of clashes has to.
part of year

// Where an activity is written. Unlike its place in a day's list, this is the same on every date.
pub type Origin = routine(position: Size) | entry(entry: Size, position: Size)

// Its place in this day's list, if it's due.
pub fn SchoolDay.position_of(self, origin: Origin) -> Size? {
  position: Size = match origin {
    :routine(at) => place_in_list(at, @own)
    :entry(entry, at) if @occasion.standing == :special(entry) and at < @own => at
    :entry(_, _) => return none
  }

  if @is_due(position) { position } else { none }
}

pub fn Year.activity(self, origin: Origin) -> read Activity {
  claim every today in @days {
    if today.position_of(origin) is some(position) { today.activities[position] == result }
  }

  match origin {
    :routine(at) => @routine[at]
    :entry(entry, at) => @calendar.entries[entry].activities[at]
  }
}

// Every activity that any date may have, in the order of a date's list.
pub fn Year.origins(self) -> List<Origin> {
  claim every today in @days {
    every position in 0..today.activities.size {
      not today.is_due(position) or any origin in result { today.position_of(origin) == position }
    }
  }

  var origins = List<Origin>()
  for at, entry in @calendar.entries {
    invariant every done in 0..at {
      every position in 0..@calendar.entries[done].activities.size {
        origins.has(:entry(done, position))
      }
    }

    origins.append(List.filled_by(entry.activities.size, position => Origin.entry(at, position)))
  }

  origins.append(List.filled_by(@routine.size, position => Origin.routine(position)))

  // A day's list has its entry's own activities and then the routine's, and so has this one.
  prove every at, entry in @calendar.entries {
    every position in 0..entry.activities.size { origins.has(:entry(at, position)) }
  }

  prove every today in @days {
    every position in 0..today.own {
      today.occasion.standing is :special(entry)
        and origins.has(:entry(entry, position))
        and (not today.is_due(position) or today.position_of(:entry(entry, position)) == position)
    }
  }

  prove every today in @days {
    every position in today.own..today.activities.size {
      at = spec_place_in_routine(position, today.own)
      at < @routine.size and origins[origins.size - @routine.size + at] == :routine(at)
    }
  }

  prove every today in @days {
    every position in today.own..today.activities.size {
      at = spec_place_in_routine(position, today.own)
      origins.has(:routine(at))
        and (not today.is_due(position) or today.position_of(:routine(at)) == position)
    }
  }

  origins
}
