// What one entry's special days add to the routine, and what they drop from it.
import ../rules/calendar { Entry }
import ../rules/editing { set_dropped }
import ../rules/routine { Activity }
import ../saved
import ./routine_list { OwnActivities }
import ./name { Name }

pub view SpecialDays(entry: Entry) {
  <OwnActivities entry={entry}/>
  <fieldset class="drops">
    <legend>"Drop from the routine"</legend>
    if saved.school.activities.is_empty() { <p class="note">"The routine has nothing to drop."</p> }
    for activity in saved.school.activities { <Drop entry={entry} activity={activity}/> }
  </fieldset>
}

view Drop(entry: Entry, activity: Activity) {
  fn set(is_dropped: Bool) {
    (entry_id, id) = (entry.id, activity.id)
    saved.change(it => set_dropped(edit it, entry_id, id, is_dropped))
  }

  <label>
    <input
      type="checkbox"
      aria-label="Drop {activity.title()}"
      checked={entry.dropped.has(activity.id)}
      on.change={set(checked)}
    />
    <span>
      <span class="title"><Name text={activity.title()}/> " "</span>
      <small>"{activity.tie.label()} · {activity.days_label()}"</small>
    </span>
  </label>
}
