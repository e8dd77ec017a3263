// The bell sheets, and the choice of how steady the bells should be.
import icons { Icon }
import ../rules/dates { long_date }
import ../rules/demand { Leeway }
import ../rules/notice { dates_of, title_of }
import ../rules/year { count_sheets }
import ../saved
import ../viewing
import ./paper { Paper }
import ./name { Name }

const leeways: List<Leeway> = [0, 5, 10, 15, 20, 30]

pub view BellSheets() {
  var shows_all = false
  live has_paper = if @shows_all {
    saved.year.sheets.size > 0
  } else {
    viewing.today.sheet is not none
  }

  <div class="sheets-screen">
    <div class="stack choices">
      <LeewayCard/>
      <section class="card stack">
        <h2>"Sheets"</h2>
        <label>
          "School's name"
          <input value={saved.school.name} on.change={saved.change(it => it.name = value.trim())}/>
        </label>
        <div class="row settings">
          <button class="primary" disabled={not @has_paper} on.click={Window.print()}>
            <Icon name={icons.printer}/>
            if @shows_all {
              "Print all the sheets"
            } else if viewing.today.sheet is some(sheet) {
              "Print sheet {sheet + 1}"
            } else {
              "Print"
            }
          </button>
          <label><input type="checkbox" role="switch" checked={edit @shows_all}/>"Show all"</label>
        </div>
        <ol class="index">
          for at, sheet in saved.year.sheets key at {
            <li>
              <button
                class="plain"
                aria-current={not @shows_all and viewing.today.sheet == at}
                on.click={
                  @shows_all = false
                  viewing.show_row(sheet.first)
                }
              >
                <b>"{at + 1} "</b>
                <span>"{dates_of(at, saved.year)} "</span>
                <small>{title_of(at, saved.year)}</small>
              </button>
            </li>
          }
        </ol>
      </section>
    </div>
    <div class="papers">
      if @shows_all {
        for at in 0..saved.year.sheets.size { <Paper sheet={at}/> }
        if not @has_paper {
          <p class="empty">"There's no sheet, since every date is a holiday."</p>
        }
      } else if viewing.today.sheet is some(sheet) {
        <Paper sheet={sheet}/>
      } else if viewing.todays_entry is some(holiday) {
        <p class="empty">
          "There's no sheet for {long_date(viewing.today.occasion.date)}, which is in the holiday "
          <Name text={holiday.name}/> "."
        </p>
      }
    </div>
  </div>
}

view LeewayCard() {
  live counts = count_sheets(saved.school, leeways)

  <section class="card stack">
    <h2>"Leeway"</h2>
    <p class="note">
      "How far may a bell be from the time that would suit that day best? The more it may, the less "
      "often the sheets change. Prayers are never touched."
    </p>
    <div class="leeways" role="group" aria-label="Leeway">
      for at, leeway in leeways key leeway {
        <button
          class="plain"
          aria-pressed={leeway == saved.school.leeway}
          on.click={saved.change(it => it.leeway = leeway)}
        >
          <b>"{leeway} min "</b>
          <small>{@counts[at].with_noun("sheet", "sheets")}</small>
        </button>
      }
    </div>
  </section>
}
