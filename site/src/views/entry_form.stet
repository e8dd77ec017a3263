// Asks for an entry's name, kind and dates. Nothing changes until all of them are accepted.
import time { Date }
import widgets/dialog
import ../rules/calendar { Details, EntryKind }
import ../saved
import ../viewing

// `id` is none for a new entry.
pub view EntryForm(id: Int?, details: Details, on.close) {
  var name = details.name
  var kind = details.kind
  var first: Date? = details.first
  var last: Date? = details.last
  var problem: Text? = none
  live title = if id is none { "Add an entry" } else { "Edit the entry" }

  fn save() {
    (some(from), some(to)) = (@first, @last) else {
      @problem = "Enter a first and a last date."
      return
    }

    typed = Details { name: @name, kind: @kind, first: from, last: to }
    chosen = id else saved.school.calendar.unused_id()
    @problem = saved.school.calendar.refusal(chosen, typed)?.message()
    if @problem is not none { return }
    saved.change(it => it.calendar.put(chosen, typed))
    viewing.open_in_calendar(chosen)
    on.close()
  }

  <dialog.Dialog aria-label={@title} on.close={on.close()}>
    <form class="stack" on.submit={save()}>
      <h2>{@title}</h2>
      <label>"Name" <input value={edit @name}/></label>
      <label>
        "Kind"
        <select value={edit @kind}>
          for choice in EntryKind.all {
            <option value={choice.name}>{choice.label}</option>
          }
        </select>
      </label>
      <div class="row">
        <label>"First date" <input type="date" value={edit @first}/></label>
        <label>"Last date" <input type="date" value={edit @last}/></label>
      </div>
      if @problem is some(message) { <p class="alert danger" role="alert">{message}</p> }
      <footer>
        <button type="button" class="ghost" on.click={on.close()}>"Cancel"</button>
        <button class="primary">"Save"</button>
      </footer>
    </form>
  </dialog.Dialog>
}
