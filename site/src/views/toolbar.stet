// The buttons at the top of the page.
import browser
import icons { Icon }
import json
import uploads
import widgets/dialog
import widgets/menus
import widgets/toasts
import ../board
import ../cold_spell
import ../rules/example { example }
import ../rules/job { Job, open_copy }
import ../site_clock
import ../store
import ./new_tower_dialog { NewTowerDialog }

pub view Toolbar(on.new_tower) {
  var is_starting = false

  fn start(job: Job) {
    switch_to(job)
    @is_starting = false
    on.new_tower()
  }

  <div class="row end toolbar">
    <button
      class="ghost icon"
      aria-label="Undo"
      data-tip="Undo"
      disabled={not store.can_undo}
      on.click={store.go_back()}
    >
      <Icon name={icons.undo_2}/>
    </button>
    <button
      class="ghost icon"
      aria-label="Redo"
      data-tip="Redo"
      disabled={not store.can_redo}
      on.click={store.go_forward()}
    >
      <Icon name={icons.redo_2}/>
    </button>
    <uploads.FileButton
      class="ghost icon"
      aria-label="Open a copy"
      data-tip="Open a copy"
      accept=".json"
      multiple={false}
      on.files={for file in value { open(file) }}
    >
      <Icon name={icons.folder_open}/>
    </uploads.FileButton>
    <menus.Menu class="ghost icon" aria-label="More">
      view label() { <Icon name={icons.ellipsis}/> }
      <menus.MenuItem on.click={download()}>"Download a copy"</menus.MenuItem>
      <menus.MenuItem on.click={Window.print()}>"Print"</menus.MenuItem>
      <menus.MenuItem on.click={offer(example(site_clock.now, site_clock.utc_offset))}>
        "Load the example"
      </menus.MenuItem>
    </menus.Menu>
    <button class.primary={store.job.is_example} on.click={@is_starting = true}>
      "Start a tower"
    </button>
  </div>
  if @is_starting {
    <NewTowerDialog on.start={start(value)} on.close={@is_starting = false}/>
  }
}

fn download() {
  Files.download(File([json.encode(store.job)], "{store.job.name}.json"))
}

action open(file: File) {
  queue if running

  text = await Files.read_text(file) else ""
  job = open_copy(text, site_clock.minute_of(Clock.now())) catch refusal {
    toasts.show(refusal.message, kind: :error)
    return
  }

  offer(job)
}

action offer(job: Job) {
  skip if running

  detail = "This browser keeps one tower. Download a copy first if you want to keep this one."
  if not store.has_work
      or await dialog.confirm(
        "Replace {store.job.name}?",
        detail: detail,
        accept: "Replace",
        is_destructive: true,
      ) {
    switch_to(job)
  }
}

fn switch_to(job: Job) {
  store.replace_job(job)
  board.clear_selection()
  cold_spell.switch(false)
}
