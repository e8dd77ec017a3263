// A date's list has its special entry's `own` activities and then the routine, as `Calendar.lists`
// says. So an activity's place in that list needn't be its place in the routine, and this file goes
// between the two.

// The claims use this one, and the code uses the others. It's below 0 for one of the entry's own.
pub spec fn spec_place_in_routine(position: Int, own: Int) -> Int { position - own }

// It's none for one of the entry's own.
pub fn place_in_routine(position: Size, own: Size) -> Size? {
  claim every at: Size {
    (result == at) == (spec_place_in_routine(position, own) == at)
  }

  if position < own { none } else { position - own }
}

pub fn place_in_list(at: Size, own: Size) -> Size {
  claim spec_place_in_routine(result, own) == at

  own + at
}
