// The activities of one kind of day, in an order that the head can change.
import icons { Icon }
import extra/sortable { Move, Sortable }
import widgets/toasts
import ../rules/calendar { Entry }
import ../rules/clock { length_text }
import ../rules/editing { add_own, new_activity, unused_id }
import ../rules/reordering { move_row, notice_of_move }
import ../rules/routine { Activity, DayKind }
import ../saved
import ../viewing
import ./activity_fields { ActivityFields }
import ./name { Name }

pub view RoutineCard() {
  // The open activity stays in the list, even if it's just been taken off this kind of day.
  live listed = saved.school.activities.filter(
    it => it.days.has(viewing.listed_kind) or it.id == viewing.open_activity
  )

  fn add() {
    (id, day) = (unused_id(saved.school), viewing.listed_kind)
    saved.change(it => it.activities.push(new_activity(id, day)))
    viewing.open(id)
    Window.focus("activity-name")
  }

  <section class="card routine" aria-label="The routine">
    <header>
      <h2>"The routine"</h2>
      <button class="small primary" on.click={add()}>
        <Icon name={icons.plus}/>"Add activity"
      </button>
    </header>
    <div class="segmented" role="group" aria-label="Kind of day">
      for kind in DayKind.all {
        <button aria-pressed={kind == viewing.listed_kind} on.click={viewing.show_kind(kind)}>
          {kind.label}
        </button>
      }
    </div>
    if not saved.year.days.any(day => day.occasion.kind() == viewing.listed_kind) {
      <p class="note">
        "The prayer table has no {viewing.listed_kind.plural}, so they can't be drawn."
      </p>
    }
    <div class="rows" tabindex="-1">
      if viewing.listed_special_days is some(entry) {
        <OwnActivities entry={entry}/>
        <h3>"From the routine"</h3>
      }
      if @listed.is_empty() {
        <p class="empty">"There's nothing on {viewing.listed_kind.plural} yet but the prayers."</p>
      }
      <Rows activities={@listed} label="Activities" is_own={false}/>
    </div>
    <p class="note">
      "When time is short, what's tied to the clock comes first, and then what's higher in the list."
    </p>
  </section>
}

pub view OwnActivities(entry: Entry) {
  fn add() {
    (entry_id, id) = (entry.id, unused_id(saved.school))
    saved.change(it => add_own(edit it, entry_id, id))
    viewing.open(id)
    Window.focus("activity-name")
  }

  <div class="own">
    <header>
      <h3>"Added for " <Name text={entry.name}/></h3>
      <button class="small" on.click={add()}>
        <Icon name={icons.plus}/>"Add its own activity"
      </button>
    </header>
    if entry.activities.is_empty() {
      <p class="note">
        "Nothing yet. What's added is fitted as if it stood at the top of the routine."
      </p>
    } else {
      <Rows activities={entry.activities} label="Activities of {entry.name}" is_own={true}/>
    }
  </div>
}

// `is_own` is true of an entry's own list, which has every kind of day's activities at once.
view Rows(activities: [Activity], label: Str, is_own: Bool) {
  fn drop_row(move: Move<Int>) {
    (shown, before) = (activities.map(it => it.id), copy saved.school.activities)
    (from, to) = (move.from.index, move.to.index)
    saved.change_list_with(move.id, list => move_row(edit list, shown, from, to))

    // The notice is of an order that changed out of sight, and an entry's own list hides none.
    if is_own { return }
    if notice_of_move(before, saved.school.activities, viewing.listed_kind) is some(notice) {
      toasts.show(notice)
    }
  }

  <div class="activities">
    <Sortable
      items={activities}
      id={activity => activity.id}
      name={activity => activity.title()}
      label={label}
      by_handle_only
      on.move={drop_row(value)}
    >
      view row(activity) { <Row activity={activity} is_own={is_own}/> }
    </Sortable>
  </div>
}

view Row(activity: Activity, is_own: Bool) {
  live variations: List<DayKind> = if is_own { DayKind.all.list() } else { [viewing.listed_kind] }
  live is_open = viewing.open_activity == activity.id
  live missed = saved.left_out
    .filter(it => saved.year.activity(it.activity).id == activity.id)
    .sum(it => it.dates)

  <div class="activity" class.open={@is_open} data-tone={activity.kind.name}>
    <button
      id="activity-{activity.id}"
      class="plain summary"
      aria-label="Edit {activity.title()}"
      aria-expanded={@is_open}
      on.click={viewing.open(if @is_open { none } else { activity.id })}
    >
      <span class="title"><Name text={activity.title()}/> " "</span>
      if viewing.listed_special_days is some(entry) and entry.dropped.has(activity.id) {
        <span class="badge">"Dropped "</span>
      }
      if @missed > 0 {
        <span class="badge warning">"No room on {@missed.with_noun("date", "dates")} "</span>
      }
      <small>
        <Icon name={if activity.tie is :clock(_) { icons.clock } else { icons.sun }}/>
        "{activity.tie.label()} · {length_text(activity.minutes)}"
        if activity.shortest() < activity.minutes {
          ", at least {length_text(activity.shortest())}"
        }
        if is_own { " · {activity.days_label()}" }
      </small>
    </button>
    if @is_open {
      <ActivityFields activity={activity} variations={@variations}/>
    }
  </div>
}
