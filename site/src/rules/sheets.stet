// Divides the year among as few bell sheets as can be. Bells that suit some days suit any of them,
// so the best that a sheet can do is to run for as long as it's able.
import ./calendar { Standing }
import ./chain { Chain, Session, fits, keep_as_much }
import ./clock { Span }
import ./demand { Demand, in_common }
import ./tidying { tidy_wishes }

// The bells for the rows of the prayer table from `first` up to, but not including, `end`. It skips
// the rows that have another standing.
pub data Sheet {
  standing: Standing,
  first: Size,
  end: Size,
  weekday: List<Session>,
  friday: List<Session>,
}

pub fn Sheet.is_for(self, row: Int, standing: Standing) -> Bool {
  @first <= row < @end and @standing == standing
}

pub fn Sheet.bells(self, is_friday: Bool) -> read List<Session> {
  claim if is_friday { result == @friday } else { result == @weekday }

  if is_friday { @friday } else { @weekday }
}

// A sheet has one column for its Fridays, and one for its other days. A column is for the rows from
// `first` up to `end` that it doesn't skip.
pub data Column { standing: Standing, is_friday: Bool, first: Size, end: Size }

pub fn Sheet.column(self, is_friday: Bool) -> Column {
  Column { standing: @standing, is_friday, first: @first, end: @end }
}

pub fn Column.skips(self, day: Demand) -> Bool {
  day.is_friday != @is_friday or day.standing != @standing
}

// These bells suit every day of the column.
pub spec fn serves(bells: [Session], column: Column, days: [Demand]) -> Bool {
  every row in column.first..column.end { column.skips(days[row]) or fits(bells, days[row].slots) }
}

pub spec fn suits(sheet: Sheet, days: [Demand]) -> Bool {
  sheet.first < sheet.end <= days.size
    and sheet.standing is not :holiday(_)
    and days[sheet.first].standing == sheet.standing
    and days[sheet.end - 1].standing == sheet.standing
    and serves(sheet.weekday, sheet.column(false), days)
    and serves(sheet.friday, sheet.column(true), days)
}

// The sheets go by their first rows, and no row has two.
pub spec fn are_in_order(sheets: [Sheet]) -> Bool {
  every at, later in sheets {
    every earlier in 0..at {
      sheets[earlier].first < later.first
        and not sheets[earlier].is_for(later.first, later.standing)
    }
  }
}

// There's a sheet for each row before `end`, unless it's a holiday.
pub spec fn cover(sheets: [Sheet], days: [Demand], end: Int) -> Bool {
  (every sheet in sheets { suits(sheet, days) }) and every row in 0..end {
    days[row].standing is :holiday(_)
      or any sheet in sheets { sheet.is_for(row, days[row].standing) }
  }
}

pub spec fn is_longest(sheet: Sheet, days: [Demand]) -> Bool {
  every rival: Sheet {
    if suits(rival, days) and rival.is_for(sheet.first, sheet.standing) { rival.end <= sheet.end }
  }
}

pub fn fewest_sheets(days: [Demand]) -> List<Sheet> {
  claim cover(result, days, days.size) and are_in_order(result)
  claim every sheet in result { is_longest(sheet, days) }
  claim every rival: List<Sheet> {
    if cover(rival, days, days.size) { result.size <= rival.size }
  }

  var sheets = List<Sheet>()
  for row, day in days {
    // Each row so far has its sheet, and a new one is begun only where none could reach.
    invariant cover(sheets, days, row) and are_in_order(sheets)
    invariant every sheet in sheets { sheet.first < row and is_longest(sheet, days) }

    if day.standing is :holiday(_) { continue }
    if sheets.find_last_where(it => it.is_for(row, day.standing)) is none {
      sheets.push(longest_sheet(days, row))
    }
  }

  prove every rival: List<Sheet> {
    if cover(rival, days, days.size) { sheets.size <= rival.size }
  } by {
    longest_are_fewest(sheets, rival, days)
  }

  sheets
}

// The place of a rival sheet that serves this one's first row.
spec fn rival_to(sheet: Sheet, rival: [Sheet]) -> Int {
  rival.find_where(it => it.is_for(sheet.first, sheet.standing)) else -1
}

// No sheet could serve the first rows of two of these, so a rival needs one for each.
proof fn longest_are_fewest(sheets: [Sheet], rival: [Sheet], days: [Demand]) {
  require cover(rival, days, days.size) and are_in_order(sheets)
  require every sheet in sheets { suits(sheet, days) and is_longest(sheet, days) }
  claim sheets.size <= rival.size

  pigeonhole_in_range(sheets, sheet => rival_to(sheet, rival), 0, rival.size)
}

fn longest_sheet(days: [Demand], first: Size) -> Sheet {
  require first < days.size and days[first].standing is not :holiday(_)
  claim result.first == first and suits(result, days) and is_longest(result, days)

  standing = days[first].standing
  widest = Column { standing, is_friday: false, first, end: days.size }
  weekdays = longest_run(widest, days)
  fridays = longest_run(Column { ..widest, is_friday: true, end: weekdays.end }, days)

  // If the Fridays end the sheet, the other days' bells needn't allow for what comes after.
  fewer = if fridays.end < weekdays.end {
    longest_run(Column { ..widest, end: fridays.end }, days)
  } else {
    weekdays
  }

  last = days[..fridays.end].find_last_where(it => it.standing == standing)
    else panic("a sheet serves its first row")
  Sheet { standing, first, end: last + 1, weekday: fewer.bells, friday: fridays.bells }
}

// No bells that would serve this column have another wanted time without losing an earlier one.
pub spec fn serve_best(bells: [Session], wanted: [Span?], column: Column, days: [Demand]) -> Bool {
  (every row in column.first..column.end { column.skips(days[row]) })
    or every rival: List<Session> {
      if serves(rival, column, days) { keep_as_much(bells, rival, wanted) }
    }
}

// New bells for a column that some bells serve, which have the wanted times where they can.
pub fn retimed(column: Column, wanted: [Span?], days: [Demand]) -> List<Session> {
  proved require column.first < column.end <= days.size
  proved require any bells: List<Session> { serves(bells, column, days) }
  claim serves(result, column, days) and serve_best(result, wanted, column, days)

  longest_run(column, days, wanted: wanted).bells
}

data Run { end: Size, bells: List<Session> }

// Follows a column from its first row, for as long as any bells could serve it.
fn longest_run(column: Column, days: [Demand], wanted: [Span?] = []) -> Run {
  require column.first < column.end <= days.size
  claim column.first < result.end <= column.end
  claim serves(result.bells, Column { ..column, end: result.end }, days)
  claim serve_best(result.bells, wanted, Column { ..column, end: result.end }, days)
  claim result.end == column.end or every bells: List<Session> {
    not serves(bells, Column { ..column, end: result.end + 1 }, days)
  }

  var shared: Chain? = none, end = column.first
  while end < column.end {
    invariant if shared is some(chain) {
      column.first < end and every bells: List<Session> {
        fits(bells, chain.slots) == serves(bells, Column { ..column, end }, days)
      }
    } else {
      every row in column.first..end { column.skips(days[row]) }
    }

    if not column.skips(days[end]) { shared = with_day(shared, days[end]) else break }
    end += 1
  }

  var found = shared else return Run { end, bells: [] }
  found.hold(wanted)
  wishes = tidy_wishes(found, days[column.first..end].filter(day => not column.skips(day)))
  Run { end, bells: found.settle(wishes) }
}

fn with_day(shared: Chain?, day: Demand) -> Chain? {
  claim shared is not none or result is not none
  claim every bells: List<Session> {
    (result is some(after) and fits(bells, after.slots))
      == (fits(bells, day.slots) and if shared is some(before) { fits(bells, before.slots) })
  }

  chain = shared else return Chain.of(day.slots)
  Chain.of(try in_common(chain.slots, day.slots))
}
