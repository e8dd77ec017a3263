// The prayer table that's in use.
import fields
import time { Date }
import extra/data_table
import ../rules/clock { clock_text }
import ../rules/dates { date_range, listed_date, long_date }
import ../rules/prayers { Prayer }
import ../rules/timetable { Timetable }
import ../saved

data Line { date: Date, subuh: Text, dzuhur: Text, ashar: Text, maghrib: Text, isya: Text }
Line is fields.Fields

const max_jumps_shown = 4

fn lines_of(table: Timetable) -> List<Line> {
  List.filled_by(table.rows.size, row => {
    times = table.rows[row]
    Line {
      date: table.date(row),
      subuh: clock_text(times.subuh),
      dzuhur: clock_text(times.dzuhur),
      ashar: clock_text(times.ashar),
      maghrib: clock_text(times.maghrib),
      isya: clock_text(times.isya),
    }
  })
}

pub view PrayerTable() {
  live timetable = saved.school.table
  live columns = [data_table.column("date", "Date", width: 150)] + Prayer.all.map(
    prayer => data_table.column(prayer.name, prayer.label, sortable: false, width: 86)
  )
  live table =
    data_table.table(lines_of(@timetable), line => "{line.date}", @columns, is_paged: false)

  <section class="card stack">
    <h2>
      if saved.school.is_example_table { "The example table" } else { "Your table" }
    </h2>
    <p class="note">
      "{date_range(@timetable.first, @timetable.last())}. "
      if saved.school.is_example_table {
        "It's worked out roughly for Jombang, East Java, so don't pray by it."
      } else {
        "These times are used just as they were entered."
      }
    </p>
    <Jumps/>
    <data_table.Table table={@table} label="Prayer times" cards={false} style.max-height="33rem">
      view cell(line, field) {
        if field == "date" { {listed_date(line.date)} } else { "{@table.cell_text(line, field)}" }
      }
    </data_table.Table>
  </section>
}

view Jumps() {
  live jumps = saved.school.table.jumps()

  if not @jumps.is_empty() {
    <div class="alert warning">
      <div class="jumps">
        "These may be typing mistakes. They've been kept as they are."
        <ul>
          for at, jump in @jumps[..min(@jumps.size, max_jumps_shown)] key at {
            <li>
              "{jump.prayer.label} moves by {jump.minutes} minutes on {long_date(jump.date)}."
            </li>
          }
          if @jumps.size > max_jumps_shown { <li>"And {@jumps.size - max_jumps_shown} more."</li> }
        </ul>
      </div>
    </div>
  }
}
