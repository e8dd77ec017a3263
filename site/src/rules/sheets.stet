// Divides the year among as few bell sheets as can be. Bells that suit some days suit any of them,
// so the best that a sheet can do is to run for as long as it's able.
import ./chain { Chain, Session, fits }
import ./demand { Demand, in_common }
import ./tidying { tidy_wishes }

// The bells for the rows of the prayer table from `first` up to, but not including, `end`.
pub data Sheet { first: Size, end: Size, weekday: List<Session>, friday: List<Session> }

pub fn Sheet.bells(self, is_friday: Bool) -> read List<Session> {
  claim if is_friday { result == @friday } else { result == @weekday }

  if is_friday { @friday } else { @weekday }
}

// These bells suit every day of one column, in the rows from `first` up to `end`.
pub spec fn serves(
  bells: [Session],
  days: [Demand],
  first: Int,
  end: Int,
  is_friday: Bool,
) -> Bool {
  every row in first..end {
    days[row].is_friday != is_friday or fits(bells, days[row].slots)
  }
}

pub spec fn suits(sheet: Sheet, days: [Demand]) -> Bool {
  sheet.first < sheet.end <= days.size
    and serves(sheet.weekday, days, sheet.first, sheet.end, false)
    and serves(sheet.friday, days, sheet.first, sheet.end, true)
}

// The sheets follow on from one another, from the first row up to `end`.
pub spec fn divide(sheets: [Sheet], end: Int) -> Bool {
  (every sheet in sheets { sheet.first < sheet.end <= end })
    and (every at in 1..sheets.size { sheets[at - 1].end == sheets[at].first })
    and if sheets.is_empty() {
      end == 0
    } else {
      sheets[0].first == 0 and sheets[sheets.size - 1].end == end
    }
}

pub proof fn sheets_never_overlap(sheets: [Sheet], end: Int) {
  require divide(sheets, end)
  claim every later in 0..sheets.size {
    every earlier in 0..later { sheets[earlier].end <= sheets[later].first }
  }
}

pub spec fn cover(sheets: [Sheet], days: [Demand], end: Int) -> Bool {
  divide(sheets, end) and every sheet in sheets { suits(sheet, days) }
}

pub fn fewest_sheets(days: [Demand]) -> List<Sheet> {
  claim cover(result, days, days.size)
  claim every rival: List<Sheet> {
    if cover(rival, days, days.size) { result.size <= rival.size }
  }

  var sheets = List<Sheet>(), next: Size = 0
  while next < days.size {
    // With the same number of sheets, no rival gets further through the year.
    invariant every rival: List<Sheet> {
      if cover(rival, days, days.size) {
        if sheets.size < rival.size {
          rival[sheets.size].first <= next
        } else {
          sheets.size == rival.size and next == days.size
        }
      }
    }

    sheet = longest_sheet(days, next)
    next = sheet.end
    sheets.push(sheet)
  }

  sheets
}

fn longest_sheet(days: [Demand], first: Size) -> Sheet {
  require first < days.size
  claim result.first == first and suits(result, days)
  claim every rival: Sheet {
    if suits(rival, days) and rival.first <= first { rival.end <= result.end }
  }

  weekdays = longest_run(days, first, days.size, false)
  fridays = longest_run(days, first, weekdays.end, true)

  // If the Fridays end the sheet, the other days' bells needn't allow for what comes after.
  fewer = if fridays.end < weekdays.end {
    longest_run(days, first, fridays.end, false)
  } else {
    weekdays
  }

  Sheet { first, end: fridays.end, weekday: fewer.bells, friday: fridays.bells }
}

data Run { end: Size, bells: List<Session> }

// Follows one column from `first`, toward `limit`, for as long as any bells could serve it.
fn longest_run(days: [Demand], first: Size, limit: Size, is_friday: Bool) -> Run {
  require first < limit <= days.size
  claim first < result.end <= limit and serves(result.bells, days, first, result.end, is_friday)
  claim result.end == limit
    or every bells: List<Session> { not serves(bells, days, first, result.end + 1, is_friday) }

  var shared: Chain? = none, end = first
  while end < limit {
    invariant if shared is some(chain) {
      first < end and every bells: List<Session> {
        fits(bells, chain.slots) == serves(bells, days, first, end, is_friday)
      }
    } else {
      every row in first..end { days[row].is_friday != is_friday }
    }

    if days[end].is_friday == is_friday { shared = with_day(shared, days[end]) else break }
    end += 1
  }

  found = shared else return Run { end, bells: [] }
  wishes = tidy_wishes(found, days[first..end].filter(day => day.is_friday == is_friday))
  Run { end, bells: found.settle(wishes) }
}

fn with_day(shared: Chain?, day: Demand) -> Chain? {
  claim shared is not none or result is not none
  claim every bells: List<Session> {
    (result is some(after) and fits(bells, after.slots))
      == (fits(bells, day.slots) and if shared is some(before) { fits(bells, before.slots) })
  }

  chain = shared else return Chain.of(day.slots)
  Chain.of(try in_common(chain.slots, day.slots))
}
