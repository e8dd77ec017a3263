// The calendar's entries in date order, and the one that's chosen.
import fields
import icons { Icon }
import extra/data_table
import ../rules/calendar { Details, Entry }
import ../rules/timetable { Timetable }
import ../saved
import ../viewing
import ./entry_form { EntryForm }
import ./special_days { SpecialDays }
import ./name { Name }

data Line { id: Int, name: Text, kind: Text, dates: Text, warning: Text? }
Line is fields.Fields

fn warning_for(entry: Entry, table: Timetable) -> Text? {
  if entry.last < table.first or table.last() < entry.first { return "Outside the table" }
  if entry.first < table.first or table.last() < entry.last { return "Partly outside the table" }
  none
}

fn line_for(entry: Entry, table: Timetable) -> Line {
  Line {
    id: entry.id,
    name: entry.name,
    kind: entry.kind.label,
    dates: entry.dates(),
    warning: warning_for(entry, table),
  }
}

pub view CalendarCard() {
  var is_adding = false

  <section class="card stack">
    <header class="row">
      <h2>"Calendar"</h2>
      <button class="small primary end" on.click={@is_adding = true}>
        <Icon name={icons.plus}/>"Add entry"
      </button>
    </header>
    <p class="note">
      "On a holiday the students are at home, so there are no activities and no sheet. On special days "
      "they stay, with a routine and sheets of their own. Choose an entry to edit it."
    </p>
    if saved.school.calendar.entries.is_empty() {
      <p class="empty">"There are no holidays or special days yet."</p>
    } else {
      <Entries/>
    }
    if @is_adding {
      date = viewing.today.occasion.date
      <EntryForm
        id={none}
        details={Details { name: "", kind: :holiday, first: date, last: date }}
        on.close={@is_adding = false}
      />
    }
  </section>
}

view Entries() {
  live columns = [
    data_table.column("name", "Entry", sortable: false),
    data_table.column("kind", "Kind", sortable: false),
    data_table.column("dates", "Dates", sortable: false),
  ]
  live lines = saved.school.calendar.entries.map(entry => line_for(entry, saved.school.table))
  live table = data_table.table(@lines, line => "{line.id}", @columns)

  <data_table.Table table={@table} label="Entries" class="entries">
    view cell(line, field) {
      match field {
        "name" => <button
          class="link"
          aria-current={viewing.entry_open_in_calendar?.id == line.id}
          on.click={viewing.open_in_calendar(line.id)}
        >
          <Name text={line.name}/>
        </button>
        "kind" => "{line.kind}"
        else => <span class="dates">
          "{line.dates} "
          if line.warning is some(warning) { <span class="badge warning">{warning}</span> }
        </span>
      }
    }
  </data_table.Table>
  if @table.page_count > 1 { <data_table.Footer table={@table}/> }
}

pub view EntryCard(entry: Entry) {
  var is_editing = false
  live first_in_table = max(entry.first, saved.school.table.first)

  fn remove() {
    id = entry.id
    saved.change(it => it.calendar.remove(id))
  }

  <section class="card stack chosen" aria-label="The chosen entry">
    <hgroup>
      <h2><Name text={entry.name}/></h2>
      <p class="note">"{entry.kind.label}, {entry.dates()}"</p>
    </hgroup>
    <div class="row">
      <button class="small" on.click={@is_editing = true}>
        <Icon name={icons.pencil}/>"Edit entry"
      </button>
      if @first_in_table <= min(entry.last, saved.school.table.last()) {
        <button class="small" on.click={viewing.look_at(@first_in_table)}>"See the day"</button>
      }
      <button class="small ghost danger end" on.click={remove()}>
        <Icon name={icons.trash_2}/>"Remove entry"
      </button>
    </div>
    if entry.kind == :special { <SpecialDays entry={entry}/> }
    if @is_editing {
      <EntryForm
        id={entry.id}
        details={Details {
          name: entry.name,
          kind: entry.kind,
          first: entry.first,
          last: entry.last,
        }}
        on.close={@is_editing = false}
      />
    }
  </section>
}
