// Where the head pastes the school's own prayer table.
import icons { Icon }
import uploads
import widgets/toasts
import ../rules/clock { clock_text }
import ../rules/dates { date_range }
import ../rules/pasting { read_table }
import ../rules/prayers { Prayer }
import ../rules/timetable { Timetable }
import ../saved

const sample =
  "Tanggal  Subuh  Dzuhur  Ashar  Maghrib  Isya\n01/01/2027  03:55  11:38  15:04  17:55  19:10\n…"

type Reading = blank | refused(Text) | accepted(Timetable)

// This is outside the view, so that a half-finished paste outlasts a look at another tab.
var pasted = ""

live reading = read(@pasted)

fn read(text: Str) -> Reading {
  if text.is_blank() { return :blank }
  :accepted(read_table(text) catch problem { return :refused(problem.message()) })
}

fn use_table() {
  :accepted(table) = copy @reading else return
  saved.change(it => (it.table, it.is_example_table) = (copy table, false))
  @pasted = ""
  toasts.show("The year now follows your prayer table.", kind: :success)
}

// Several files go one under another, as months do when they're pasted.
action open_files(files: List<File>) {
  restart if running

  var texts = List<Text>()
  for file in files {
    text = await Files.read_text(file) else {
      toasts.show("That isn't a text file. Copy its cells and paste them instead.", kind: :error)
      return
    }

    texts.push(text)
  }

  if not texts.is_empty() { @pasted = texts.join("\n") }
}

pub view TableForm() {
  <section class="card stack">
    <h2>"Paste your prayer table"</h2>
    <p class="note">
      "Copy it from a spreadsheet, a PDF or the Ministry's site, with a line for each date. Months can "
      "be pasted one under another. Columns such as Imsak, Terbit and Dhuha are skipped."
    </p>
    <uploads.DropZone on.files={open_files(value)}>
      <textarea
        class="pasted"
        aria-label="Prayer table"
        wrap="off"
        spellcheck="false"
        placeholder={sample}
        value={edit @pasted}
      ></textarea>
    </uploads.DropZone>
    match @reading {
      :blank => {}
      :refused(message) => <p class="alert danger" role="alert">{message}</p>
      :accepted(table) => <Preview table={table}/>
    }
    <div class="row">
      <button class="primary" disabled={@reading is not :accepted(_)} on.click={use_table()}>
        "Use this table"
      </button>
      <uploads.FileButton accept=".csv,.tsv,.txt" on.files={open_files(value)}>
        <Icon name={icons.file_up}/>"Open a CSV file"
      </uploads.FileButton>
      if not saved.school.is_example_table {
        <button
          class="ghost"
          disabled={not @pasted.is_blank()}
          on.click={@pasted = saved.school.table.as_text()}
        >
          "Correct the current table"
        </button>
      }
    </div>
  </section>
}

// The first row is read back, so that a column that's been mistaken for another is seen at once.
view Preview(table: Timetable) {
  live first_row = Prayer.all.map(prayer => "{prayer.label} {clock_text(table.rows[0].at(prayer))}")

  <p class="alert success" role="status">
    "{table.rows.size.with_noun("day", "days")}, {date_range(table.first, table.last())}. "
    "The first has {@first_row.join(", ")}."
  </p>
}
