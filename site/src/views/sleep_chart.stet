// Each date's sleep as a bar that rises above the goal, or hangs below it.
import ../rules/clock { length_text }
import ../rules/dates { short_month }
import ../rules/nights { night_of }
import ../saved
import ./band_shapes { months }

const margin_minutes = 15

// A unit across is a row of the prayer table, and a unit up is a minute more than the goal. A
// holiday has no bar.
fn bars(surpluses: [Int?], is_short: Bool) -> Text {
  var path = ""
  for row, counted in surpluses {
    surplus = counted else continue
    if (surplus < 0) == is_short { path.add("M{row} 0h1v{-surplus}h-1z") }
  }

  path
}

pub view SleepChart() {
  live goal = saved.school.sleep_goal
  live size = saved.year.days.size
  live surpluses = List.filled_by(
    @size,
    row => night_of(row, saved.year, saved.school).map(it => it.minutes() - @goal),
  )
  live counted = @surpluses.filter_map(it => it)
  live above = max(@counted.max() else 0, margin_minutes)
  live below = max(-(@counted.min() else 0), margin_minutes)
  live height = @above + @below

  <div class="chart" role="img" aria-label="Each date's sleep, above or below what's needed">
    <div class="scale">
      <span style.top="0%">{length_text(@goal + @above)}</span>
      <b style.top="{F64(@above) * 100.0 / F64(@height)}%">{length_text(@goal)}</b>
      <span style.top="100%">{length_text(@goal - @below)}</span>
    </div>
    <svg viewBox="0 {-@above} {@size} {@height}" preserveAspectRatio="none">
      <path class="enough" d={bars(@surpluses, false)}/>
      <path class="lacking" d={bars(@surpluses, true)}/>
      <path class="goal" d="M0 0h{@size}"/>
    </svg>
    <div class="months">
      for month in months(saved.school.table) key month.first {
        <span style.flex-grow={month.end - month.first}>
          {short_month(saved.school.table.date(month.first))}
        </span>
      }
    </div>
  </div>
}
