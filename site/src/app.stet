// School Day Around Prayers: a boarding school's routine, fitted around its own prayer table.
import icons { Icon }
import ./saved
import ./views/band { BandCard }
import ./views/day_card { DayCard }
import ./views/routine_list { RoutineCard }

view Page() {
  <div class="page" on.keydown={undo_by_key(event)}>
    <header class="masthead">
      <hgroup>
        <h1>"School Day Around Prayers"</h1>
        <p>{saved.school.name}</p>
      </hgroup>
      <div class="tools">
        <button
          class="icon ghost"
          aria-label="Undo"
          title="Undo"
          disabled={not saved.can_undo}
          on.click={saved.step_back()}
        >
          <Icon name={icons.undo_2}/>
        </button>
        <button
          class="icon ghost"
          aria-label="Redo"
          title="Redo"
          disabled={not saved.can_redo}
          on.click={saved.step_forward()}
        >
          <Icon name={icons.redo_2}/>
        </button>
      </div>
    </header>
    <main>
      <div class="planner">
        <div class="drawings"><DayCard/><BandCard/></div>
        <RoutineCard/>
      </div>
    </main>
  </div>
}

// A field keeps these keys for its own text.
fn undo_by_key(event: KeyEvent) {
  if event.in_text_field or not (event.ctrl or event.meta) or event.key.lower_ascii() != "z" {
    return
  }

  event.prevent_default()
  if event.shift { saved.step_forward() } else { saved.step_back() }
}
