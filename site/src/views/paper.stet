// One bell sheet, as it goes on the wall.
import fields
import extra/data_table
import ../rules/legend { Tone }
import ../rules/notice { PrintedColumn, notice_for }
import ../saved
import ./name { Name }

pub view Paper(sheet: Size) {
  live notice = notice_for(sheet, saved.year)
  live has_changes = @notice.columns.any(column => column.lines.any(line => line.has_changed))

  <article class="paper light">
    <header>
      <p class="school"><Name text={saved.school.name}/></p>
      <h2>{@notice.dates}</h2>
      <p class="number" class.special={saved.year.sheets[sheet].standing is :special(_)}>
        "Bell sheet {sheet + 1} of {saved.year.sheets.size}"
        if not @notice.title.is_empty() { " · {@notice.title}" }
      </p>
      if not @notice.exceptions.is_empty() {
        <p class="exception">
          "Except "
          for at, entry in @notice.exceptions key entry.first {
            if at > 0 { "; " }
            <b><Name text={entry.name}/></b> ", {entry.dates()}"
          }
        </p>
      }
    </header>
    <div class="timetables">
      for column in @notice.columns key column.title { <Bells column={column}/> }
    </div>
    <footer>
      <p>
        "Prayers are called at each day's time in the prayer table. Their lines give the earliest and the latest."
      </p>
      if @has_changes {
        if @notice.usual is some(usual) {
          <p>"● marks a bell that isn't as on sheet {usual + 1}."</p>
        } else {
          <p>"● marks a bell that has changed."</p>
        }
      }
      if saved.school.is_example_table { <p><b>"These prayer times are only an example."</b></p> }
    </footer>
  </article>
}

data Row { at: Int, time: Text, name: Text, tone: Tone, has_changed: Bool }
Row is fields.Fields

view Bells(column: PrintedColumn) {
  live rows = List.filled_by(column.lines.size, at => {
    line = column.lines[at]
    Row {
      at,
      time: line.when.label(),
      name: line.name,
      tone: line.tone,
      has_changed: line.has_changed,
    }
  })

  live columns = [
    data_table.column("time", "Time", sortable: false),
    data_table.column("name", "Activity", sortable: false),
  ]
  live table =
    data_table.table(@rows, row => "{row.at}", @columns, query: data_table.Query { page_size: 500 })

  <section class="bells">
    <h3>{column.title}</h3>
    <data_table.Table table={@table} label={column.title} cards={false}>
      view cell(row, field) {
        if field == "time" {
          <span class="time">
            {row.time} if row.has_changed { " ●" }
          </span>
        } else {
          <span class="what" data-tone={row.tone.name}><Name text={row.name}/></span>
        }
      }
    </data_table.Table>
    if not column.left_out.is_empty() {
      <p class="omitted">
        "No room for: "
        for at, name in column.left_out key at {
          if at > 0 { ", " }
          <Name text={name}/>
        }
      </p>
    }
  </section>
}
