// Keeps the school in a file, since a browser's storage is easily cleared and can't be passed on.
import browser
import icons { Icon }
import json
import uploads
import widgets/dialog
import widgets/toasts
import ../rules/editing { renumber_school }
import ../rules/example { example_school }
import ../rules/school { School }
import ../saved

var is_open = false
var problem: Text? = none

fn agrees_to_replace(question: Str, accept: Str, by: Str) -> Bool {
  await dialog.confirm(
    question,
    detail: "Your prayer table and your routine will be replaced by {by}. So will your calendar.",
    accept: accept,
    is_destructive: true,
  )
}

pub fn replace_school(school: School, notice: Str) {
  saved.change(it => it = school)
  @is_open = false
  toasts.show("{notice} Undo brings back what was here.", kind: :success)
}

action start_over() {
  skip if running

  if await agrees_to_replace("Start over?", "Start over", "the example's") {
    replace_school(example_school(saved.opened_on.year), "This is the example again.")
  }
}

action restore(file: File) {
  restart if running

  text = await Files.read_text(file)
  school = json.try_decode<School>(text else "") else {
    @problem = "That isn't a backup from this page, so nothing has changed."
    return
  }

  @problem = none
  if await agrees_to_replace("Open this backup?", "Open it", "the backup's") {
    replace_school(renumber_school(school), "The backup is open.")
  }
}

pub view Backup() {
  <button class="ghost" aria-label="Backup" on.click={(@is_open, @problem) = (true, none)}>
    <Icon name={icons.save}/><span class="wide-only">"Backup"</span>
  </button>
  if @is_open {
    <dialog.Dialog aria-label="Backup" on.close={@is_open = false}>
      <div class="stack">
        <h2>"Backup"</h2>
        <p>
          "Your work is saved in this browser as you go. To keep it safe, or to move it to another computer, download a copy."
        </p>
        if @problem is some(message) { <p class="alert danger" role="alert">{message}</p> }
        <div class="row">
          <button
            class="primary"
            on.click={Files.download(File([json.encode(saved.school)], "school-day.json"))}
          >
            "Download a backup"
          </button>
          <uploads.FileButton
            accept=".json"
            multiple={false}
            on.files={for file in value { restore(file) }}
          >
            "Open a backup"
          </uploads.FileButton>
        </div>
        <div class="row">
          <button class="link danger" on.click={start_over()}>"Start over from the example"</button>
          <button class="ghost end" on.click={@is_open = false}>"Close"</button>
        </div>
      </div>
    </dialog.Dialog>
  }
}
