// School Day Around Prayers: a boarding school's routine, fitted around its own prayer table.
import icons { Icon }
import widgets/dialog
import widgets/tabs
import widgets/toasts
import ./saved
import ./viewing { Screen }
import ./views/backup { Backup }
import ./views/band { BandCard }
import ./views/bell_sheets { BellSheets }
import ./views/calendar_card { CalendarCard, EntryCard }
import ./views/clash_card { ClashCard }
import ./views/day_card { DayCard }
import ./views/name { Name }
import ./views/prayer_table { PrayerTable }
import ./views/reserves { RamadanCard, ReservesCard }
import ./views/routine_list { RoutineCard }
import ./views/sleep_card { ShortDatesCard, SleepCard }
import ./views/table_form { TableForm }

// Neither a backup nor the example replaces the school until the head has agreed.
claim before backup.replace_school(_, _) { dialog.confirm returned true }

view Page() {
  <div class="page" on.keydown={undo_by_key(event)}>
    <Masthead/>
    <main>
      if saved.is_unreadable {
        <p class="alert warning" role="alert">
          "What this browser had saved couldn't be read, so this is the example school."
        </p>
      }
      <tabs.Panel id="screens">
        match viewing.screen {
          :planner => <div class="planner">
            <div class="drawings"><DayCard/><BandCard/></div>
            <RoutineCard/>
          </div>
          :prayers => <div class="halves">
            <div class="stack"><TableForm/><ReservesCard/></div>
            <div class="stack"><RamadanCard/><PrayerTable/></div>
          </div>
          :calendar => <div class="halves">
            <CalendarCard/>
            if viewing.entry_open_in_calendar is some(entry) {
              <EntryCard key={entry.id} entry={entry}/>
            }
          </div>
          :checks => <div class="halves">
            <div class="stack"><SleepCard/><ClashCard/></div>
            <ShortDatesCard/>
          </div>
          :sheets => <BellSheets/>
        }
      </tabs.Panel>
    </main>
    <dialog.ConfirmDialog/>
    <toasts.ToastList/>
  </div>
}

view Masthead() {
  live troubles = Set.of(saved.short.map(night => Int(night.row)) + saved.crowded).size

  <header class="masthead">
    <hgroup>
      <h1>"School Day Around Prayers"</h1>
      <p>
        if saved.school.is_example_table {
          "These prayer times are an example. "
          <button class="link" on.click={viewing.go_to(:prayers)}>"Paste your own"</button>
        } else {
          <Name text={saved.school.name}/>
        }
      </p>
    </hgroup>
    <tabs.Tabs
      id="screens"
      aria-label="Screens"
      items={Screen.all}
      selected={viewing.screen}
      on.select={viewing.go_to(value)}
    >
      view label(screen) {
        {screen.label}
        if screen == :checks and @troubles > 0 {
          <span
            class="count"
            aria-hidden="true"
            title="{@troubles} dates have short sleep or a clash"
          >
            "{@troubles}"
          </span>
        }
      }
    </tabs.Tabs>
    <div class="tools">
      <Backup/>
      <button
        class="icon ghost"
        aria-label="Undo"
        title="Undo"
        disabled={not saved.can_undo}
        on.click={saved.step_back()}
      >
        <Icon name={icons.undo_2}/>
      </button>
      <button
        class="icon ghost"
        aria-label="Redo"
        title="Redo"
        disabled={not saved.can_redo}
        on.click={saved.step_forward()}
      >
        <Icon name={icons.redo_2}/>
      </button>
    </div>
  </header>
}

// A field keeps these keys for its own text.
fn undo_by_key(event: KeyEvent) {
  if event.in_text_field or not (event.ctrl or event.meta) or event.key.lower_ascii() != "z" {
    return
  }

  event.prevent_default()
  if event.shift { saved.step_forward() } else { saved.step_back() }
}
