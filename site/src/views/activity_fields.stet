// The fields of one activity. Each takes effect as soon as it's entered.
import icons { Icon }
import time { TimeOfDay }
import ../rules/editing { unused_id, vary_in, set_day, set_shortening }
import ../rules/legend { tone_for }
import ../rules/prayers { Prayer }
import ../rules/routine { Activity, DayKind, Kind, Pause, StartTime, Tie }
import ../saved
import ../viewing

// `variations` are the kinds of day for which it offers to make a copy.
pub view ActivityFields(activity: Activity, variations: [DayKind]) {
  <div class="fields">
    <label>
      "Name"
      <input
        id="activity-name"
        value={activity.name}
        on.change={saved.change_activity(activity.id, it => it.name = value.trim())}
      />
    </label>
    <label>
      "Kind"
      <select
        value={activity.kind}
        on.change={saved.change_activity(activity.id, it => it.kind = value)}
      >
        for kind in Kind.all {
          <option value={kind.name}>{tone_for(kind).label}</option>
        }
      </select>
    </label>
    <TieFields activity={activity}/>
    <LengthFields activity={activity}/>
    <DayFields activity={activity}/>
    <Buttons activity={activity} variations={variations}/>
  </div>
}

// What a tie is to, without its time or its pause.
fn anchor_of(tie: Tie) -> Text {
  match tie {
    :clock(_) => "The clock"
    :after(prayer, _) => "After {prayer.label}"
    :before(prayer, _) => "Before {prayer.label}"
  }
}

view TieFields(activity: Activity) {
  // Tying an activity to the clock leaves it where it is on the chosen day.
  live start = viewing.today.day.sessions.first_where(
    it => viewing.today.activities[it.activity].id == activity.id
  )?.span.start else 480
  live choices = [Tie.clock(@start)]
    + Prayer.all.flat_map(prayer => [Tie.before(prayer, 0), Tie.after(prayer, 0)])

  fn set(tie: Tie) { saved.change_activity(activity.id, it => it.tie = tie) }

  <label>
    "Tied to"
    <select
      value={anchor_of(activity.tie)}
      on.change={if @choices.first_where(it => anchor_of(it) == value) is some(tie) { set(tie) }}
    >
      for at, choice in @choices key at {
        <option value={anchor_of(choice)}>{anchor_of(choice)}</option>
      }
    </select>
  </label>
  match activity.tie {
    :clock(minute) => <label>
      "Starts at"
      <input
        type="time"
        value={TimeOfDay.from_ms_since_midnight(minute * 60_000)}
        on.change={set(:clock(value.hour * 60 + value.minute))}
      />
    </label>
    :after(prayer, pause) => <PauseField pause={pause} on.set={set(:after(prayer, value))}/>
    :before(prayer, pause) => <PauseField pause={pause} on.set={set(:before(prayer, value))}/>
  }
}

view PauseField(pause: Pause, on.set: Pause) {
  <label>
    "Minutes between"
    <input type="number" min="0" max="360" value={pause} on.change={on.set(value)}/>
  </label>
}

view LengthFields(activity: Activity) {
  <label>
    "Minutes long"
    <input
      type="number"
      min="5"
      max="480"
      value={activity.minutes}
      on.change={saved.change_activity(activity.id, it => it.minutes = value)}
    />
  </label>
  <div class="shortening">
    <label>
      <input
        type="checkbox"
        checked={activity.shorten_to is not none}
        on.change={saved.change_activity(activity.id, it => set_shortening(edit it, checked))}
      />
      "May shorten"
    </label>
    if activity.shorten_to is not none {
      <span class="input">
        <span>"to"</span>
        <input
          type="number"
          aria-label="Fewest minutes"
          min="5"
          max={activity.minutes}
          value={activity.shortest()}
          on.change={saved.change_activity(
            activity.id,
            it => it.shorten_to = min(value, it.minutes),
          )}
        />
        <span>"min"</span>
      </span>
    }
  </div>
}

view DayFields(activity: Activity) {
  <fieldset>
    <legend>"Takes place on"</legend>
    for day in DayKind.all {
      <label>
        <input
          type="checkbox"
          checked={activity.days.has(day)}
          disabled={activity.days == [day]}
          on.change={saved.change_activity(activity.id, it => set_day(edit it, day, checked))}
        />
        {day.label}
      </label>
    }
  </fieldset>
}

view Buttons(activity: Activity, variations: [DayKind]) {
  fn make_variation(day: DayKind) {
    (id, copy_id) = (activity.id, unused_id(saved.school))
    saved.change(it => vary_in(edit it, id, day, copy_id))
    viewing.reveal_activity(copy_id)
  }

  fn remove() {
    id = activity.id
    saved.change_list_with(id, list => list.retain(other => other.id != id))
    viewing.open(none)
  }

  <footer>
    for day in variations {
      if activity.days.size > 1 and activity.days.has(day) {
        <button class="small" on.click={make_variation(day)}>
          <Icon name={icons.split}/>"Vary on {day.plural}"
        </button>
      }
    }
    <button class="small ghost danger" on.click={remove()}>
      <Icon name={icons.trash_2}/>"Remove"
    </button>
  </footer>
}
