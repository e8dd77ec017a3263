// The school, which is saved in the browser, and what follows from it.
import locale
import storage
import time { Date }
import extra/undo
import ./rules/clashes { clashes_in, crowded_rows }
import ./rules/editing { change_list_of }
import ./rules/example { example_school }
import ./rules/nights { short_nights }
import ./rules/routine { Activity }
import ./rules/school { School }
import ./rules/year { plan_year }

pub var opened_on = local_date()

var history = undo.History<School>.new(max_steps: 100)

// Undo mustn't take back what another tab has done.
live slot =
  storage.slot("school", example_school(@opened_on.year), on.outside_change: @history.clear())

pub live school = @slot.value
pub live is_unreadable = @slot.is_unreadable
pub live year = plan_year(@school)
pub live short = short_nights(@year, @school)
pub live crowded = crowded_rows(@year)
pub live left_out = clashes_in(@year, :left_out)
pub live moved = clashes_in(@year, :moved)

pub live can_undo = @history.can_undo()
pub live can_redo = @history.can_redo()

// Saves a change, as one step for Undo.
pub fn change(make_change: pure fn(edit School)) {
  before = copy @school
  @slot.change(it => make_change(edit it))
  if @school != before { @history.record(before) }
}

pub fn change_activity(id: Int, make_change: pure fn(edit Activity)) {
  change_list_with(id, list => {
    if edit list.first_where(activity => activity.id == id) is some(found) {
      make_change(edit found)
    }
  })
}

pub fn change_list_with(id: Int, make_change: pure fn(edit List<Activity>)) {
  change(it => change_list_of(edit it, id, list => make_change(edit list)))
}

pub fn step_back() {
  var earlier = copy @school
  if @history.undo(edit earlier) { @slot.set(earlier) }
}

pub fn step_forward() {
  var later = copy @school
  if @history.redo(edit later) { @slot.set(later) }
}

fn local_date() -> Date { locale.local_date(Clock.now()) else time.date(Clock.now()) }
