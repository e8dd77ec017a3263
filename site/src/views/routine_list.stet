// The activities of one kind of day, in an order that the head can change.
import icons { Icon }
import extra/sortable { Sortable }
import ../rules/clock { length_text }
import ../rules/editing { new_activity, unused_id }
import ../rules/routine { Activity, DayKind }
import ../saved
import ../viewing
import ./activity_fields { ActivityFields }

pub view RoutineCard() {
  // The open activity stays in the list, even if it's just been taken off this kind of day.
  live listed = saved.school.activities.filter(
    it => it.days.has(viewing.listed_kind) or it.id == viewing.open_activity
  )

  fn add() {
    (id, day) = (unused_id(saved.school), viewing.listed_kind)
    saved.change(it => it.activities.push(new_activity(id, day)))
    viewing.open(id)
    Window.focus("activity-name")
  }

  <section class="card routine" aria-label="The routine">
    <header>
      <h2>"The routine"</h2>
      <button class="small primary" on.click={add()}>
        <Icon name={icons.plus}/>"Add activity"
      </button>
    </header>
    <div class="segmented" role="group" aria-label="Kind of day">
      for kind in DayKind.all {
        <button aria-pressed={kind == viewing.listed_kind} on.click={viewing.show_kind(kind)}>
          {kind.label}
        </button>
      }
    </div>
    if not saved.year.days.any(day => day.occasion.kind() == viewing.listed_kind) {
      <p class="note">
        "The prayer table has no {viewing.listed_kind.plural}, so they can't be drawn."
      </p>
    }
    <div class="rows" tabindex="-1">
      if @listed.is_empty() {
        <p class="empty">"There's nothing on {viewing.listed_kind.plural} yet but the prayers."</p>
      }
      <Sortable
        items={@listed}
        id={activity => activity.id}
        name={activity => activity.title()}
        label="Activities"
        by_handle_only
        on.move={saved.change(it => value.apply(edit it.activities, activity => activity.id))}
      >
        view row(activity) { <Row activity={activity}/> }
      </Sortable>
    </div>
    <p class="note">
      "When time is short, what's tied to the clock comes first, and then what's higher in the list."
    </p>
  </section>
}

view Row(activity: Activity) {
  live is_open = viewing.open_activity == activity.id
  live missed = saved.left_out
    .filter(it => saved.year.activity(it.activity).id == activity.id)
    .sum(it => it.dates)

  <div class="activity" class.open={@is_open} data-tone={activity.kind.name}>
    <button
      id="activity-{activity.id}"
      class="plain summary"
      aria-label="Edit {activity.title()}"
      aria-expanded={@is_open}
      on.click={viewing.open(if @is_open { none } else { activity.id })}
    >
      <span class="title">"{activity.title()} "</span>
      if @missed > 0 {
        <span class="badge warning">"No room on {@missed.with_noun("date", "dates")} "</span>
      }
      <small>
        <Icon name={if activity.tie is :clock(_) { icons.clock } else { icons.sun }}/>
        "{activity.tie.label()} · {length_text(activity.minutes)}"
        if activity.shortest() < activity.minutes {
          ", at least {length_text(activity.shortest())}"
        }
      </small>
    </button>
    if @is_open { <ActivityFields activity={activity}/> }
  </div>
}
