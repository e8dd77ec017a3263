// The sleep that the head asks for, and every date that falls short of it.
import fields
import time { Date }
import extra/data_table
import ../rules/clock { clock_text, length_text }
import ../rules/dates { listed_date }
import ../rules/nights { Night }
import ../rules/school { School }
import ../saved
import ../viewing
import ./sleep_chart { SleepChart }

pub view SleepCard() {
  live goal = saved.school.sleep_goal

  <section class="card stack">
    <h2>"Sleep"</h2>
    <p class="note">
      "A night runs from the end of a day's last activity or prayer to the start of the next day's first."
    </p>
    <div class="row settings">
      <label class="row">
        "Sleep needed"
        <select value={@goal} on.change={saved.change(it => it.sleep_goal = value)}>
          for minutes in 240..=600 by 15 {
            <option value="{minutes}">{length_text(minutes)}</option>
          }
        </select>
      </label>
      <label>
        <input
          type="checkbox"
          role="switch"
          checked={saved.school.rest_counts_as_sleep}
          on.change={saved.change(it => it.rest_counts_as_sleep = checked)}
        />
        "Rest in the day counts too"
      </label>
    </div>
    <SleepChart/>
  </section>
}

pub view ShortDatesCard() {
  live goal = saved.school.sleep_goal

  <section class="card stack">
    <h2>"Dates that fall short"</h2>
    if saved.short.min_by(night => night.minutes()) is some(worst) {
      <p class="verdict" role="status">
        <b>"Short of {length_text(@goal)} on {saved.short.size.with_noun("date", "dates")}. "</b>
        "The least is {length_text(worst.minutes())}, on {listed_date(saved.school.table.date(worst.row))}."
      </p>
      <ShortDates/>
    } else {
      <p class="verdict alert success" role="status">
        "Every date has at least {length_text(@goal)} of sleep."
      </p>
    }
  </section>
}

data Line { date: Date, night: Text, rest: Int, sleep: Int, short: Int }
Line is fields.Fields

fn line_for(night: Night, school: School) -> Line {
  Line {
    date: school.table.date(night.row),
    night: "{clock_text(night.lights_out)}–{clock_text(night.wake_up)}",
    rest: night.rest,
    sleep: night.minutes(),
    short: school.sleep_goal - night.minutes(),
  }
}

view ShortDates() {
  live columns = [
    data_table.column("date", "Date", width: 150),
    data_table.column("short", "Short by", width: 100),
    data_table.column("sleep", "Sleep", width: 100),
    data_table.column("night", "That night", width: 130, numeric: true),
    data_table.column("rest", "Rest", width: 100),
  ]
  live lines = saved.short.map(night => line_for(night, saved.school))
  live table = data_table.table(@lines, line => "{line.date}", @columns, is_paged: false)

  <data_table.Table
    table={@table}
    label="Dates with short sleep"
    class="short-dates"
    cards={false}
    style.max-height="41.3rem"
  >
    view cell(line, field) {
      match field {
        "date" => <button class="link" on.click={viewing.look_at(line.date)}>
          {listed_date(line.date)}
        </button>
        "night" => "{line.night}"
        "rest" => "{length_text(line.rest)}"
        "sleep" => "{length_text(line.sleep)}"
        else => <span class="danger">{length_text(line.short)}</span>
      }
    }
  </data_table.Table>
}
