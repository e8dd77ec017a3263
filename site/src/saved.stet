// The school, which is saved in the browser, and what follows from it.
import locale
import storage
import time { Date }
import ./rules/clashes { clashes_in }
import ./rules/example { example_school }
import ./rules/nights { short_nights }
import ./rules/year { plan_year }

pub var opened_on = local_date()

live slot = storage.slot("school", example_school(@opened_on.year))

pub live school = @slot.value
pub live year = plan_year(@school)
pub live short = short_nights(@year, @school)
pub live left_out = clashes_in(@year, @school.activities)

fn local_date() -> Date { locale.local_date(Clock.now()) else time.date(Clock.now()) }
