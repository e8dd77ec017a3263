// The chosen day: its date, its dial and its list.
import icons { Icon }
import ../rules/clashes { is_left_out }
import ../rules/clock { length_text }
import ../rules/dates { long_date, weekday_name }
import ../rules/nights { Night }
import ../saved
import ../viewing
import ./agenda { Agenda, Totals }
import ./dial { Dial }
import ./name { Name }

pub view DayCard() {
  live date = viewing.today.occasion.date

  <section class="card day" aria-label="The day">
    <header>
      <h2>"{weekday_name(@date)} {long_date(@date)}"</h2>
      <Findings/>
      <DateControls/>
    </header>
    <Dial/>
    <div class="list"><Agenda/></div>
    <div class="key"><Totals/></div>
  </section>
}

view Findings() {
  <ul class="findings">
    if viewing.todays_entry is some(entry) {
      <li class="badge primary entry"><Name text={entry.name}/></li>
    }
    if viewing.night is some(night) {
      <Sleep night={night}/>
    } else {
      <li class="badge">"The students are at home"</li>
    }
    for position, activity in viewing.today.activities {
      if is_left_out(position, viewing.today) {
        <li class="badge warning"><span>"No room for " <Name text={activity.title()}/></span></li>
      }
    }
  </ul>
}

view Sleep(night: Night) {
  live shortfall = saved.school.sleep_goal - night.minutes()
  live with_rest = if night.rest > 0 { ", with rest" } else { "" }

  <li class="badge" class.danger={@shortfall > 0}>
    "Sleep that night: {length_text(night.minutes())}{@with_rest}"
    if @shortfall > 0 { " ({length_text(@shortfall)} short)" }
  </li>
}

view DateControls() {
  live table = saved.school.table

  <div class="controls">
    <button
      class="icon ghost"
      aria-label="Day before"
      disabled={viewing.row == 0}
      on.click={viewing.show_row(viewing.row - 1)}
    >
      <Icon name={icons.chevron_left}/>
    </button>
    <input
      type="date"
      aria-label="Date"
      min="{@table.first}"
      max="{@table.last()}"
      value={viewing.today.occasion.date}
      on.change={viewing.show_date(value)}
    />
    <button
      class="icon ghost"
      aria-label="Day after"
      disabled={viewing.row == @table.rows.size - 1}
      on.click={viewing.show_row(viewing.row + 1)}
    >
      <Icon name={icons.chevron_right}/>
    </button>
  </div>
}
