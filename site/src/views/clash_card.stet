// The activities that there's no room for or that are moved, and when.
import fields
import time { Date }
import extra/data_table
import ../rules/clashes { Clash }
import ../rules/dates { date_range }
import ../rules/year { Year }
import ../saved
import ../viewing
import ./name { Name }

data Line { id: Int, activity: Text, first: Date, last: Date, dates: Int }
Line is fields.Fields

fn line_for(clash: Clash, year: Year) -> Line {
  activity = year.activity(clash.activity)
  (first, last) = (year.days[clash.first].occasion.date, year.days[clash.last].occasion.date)
  Line { id: activity.id, activity: activity.title(), first, last, dates: clash.dates }
}

pub view ClashCard() {
  <section class="card stack">
    <h2>"Clashes"</h2>
    <p class="note">
      "An activity is left out of a day if no stretch that its tie allows is free for long enough, "
      "even at its shortest. To make room, move it, or let it or a neighbor shorten further."
    </p>
    if saved.crowded.is_empty() {
      <p class="alert success">"Every activity fits on every date."</p>
    }
    if not saved.left_out.is_empty() {
      <ClashTable title="No room for" clashes={saved.left_out}/>
    }
    if not saved.moved.is_empty() {
      <p class="note">
        "An activity that's tied to a prayer is moved if it runs out of its turn, as when it goes past "
        "one on the clock. The bell sheets follow the move. To keep its place, let it or a neighbor shorten further."
      </p>
      <ClashTable title="Moved" clashes={saved.moved}/>
    }
  </section>
}

view ClashTable(title: Str, clashes: [Clash]) {
  live columns = [
    data_table.column("activity", title),
    data_table.column("first", "When"),
    data_table.column("dates", "Dates", numeric: true),
  ]
  live lines = clashes.map(clash => line_for(clash, saved.year))
  live table = data_table.table(@lines, line => "{line.id} {line.first}", @columns)

  fn show(line: Line) {
    viewing.look_at(line.first)
    viewing.reveal_activity(line.id)
  }

  <data_table.Table table={@table} label={title} class="clashes">
    view cell(line, field) {
      match field {
        "activity" => <button class="link" on.click={show(line)}>
          <Name text={line.activity}/>
        </button>
        "first" => "{date_range(line.first, line.last)}"
        else => "{line.dates}"
      }
    }
  </data_table.Table>
  if @table.page_count > 1 { <data_table.Footer table={@table}/> }
}
