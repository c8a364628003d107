// The job, which is saved in the browser, and the history that Undo goes back through.
import json
import router
import storage
import extra/undo
import widgets/toasts
import ./rules/example { example }
import ./rules/job { Job }
import ./site_clock

// Until something is changed, nothing is saved, and each visit gets a fresh example.
var first_job = example(site_clock.now, site_clock.utc_offset)
var history = undo.History<Job>.new(max_steps: 30)

const job_key = "job"

live slot = storage.slot(
  job_key,
  @first_job,
  area: :unsent,
  shows_notice: false,
  on.outside_change: catch_up(),
)

// Undo mustn't erase what another tab has recorded, and its records mustn't seem to be in the
// future.
fn catch_up() {
  @history.clear()
  site_clock.tick()
}

// While the slot has changes that it couldn't save, it takes no notice of other tabs. So this keeps
// the saved text that those changes were made to, and watches for another.
var base_text: Text? = none
var has_other_text = false

live other_tabs = storage.watch(job_key, on.outside_change: look_for_saves())

fn saved_text() -> Text? { Storage.get(:unsent, job_key) }

pub fn look_for_saves() {
  @has_other_text = @slot.has_failed and saved_text() != @base_text
}

// This comes before each save, since any of them may be the first to fail.
fn may_save() -> Bool {
  if not @slot.has_failed { @base_text = saved_text() }
  look_for_saves()
  if @is_out_of_date {
    toasts.show("Nothing was changed, since this tab is out of date.", kind: :error)
  }

  not @is_out_of_date
}

pub live job = @slot.value
pub live has_save_failed = @slot.has_failed
pub live is_out_of_date = @slot.has_failed and @has_other_text

// Whether there's anything to lose. The example counts once it has been changed.
pub live has_work = @slot.found is not none
pub live is_unreadable = @slot.is_unreadable
pub live can_undo = @history.can_undo()
pub live can_redo = @history.can_redo()

task guard_unsaved_changes {
  run while @has_save_failed
  await router.ask_before_leaving("Leave, and lose the changes that couldn't be saved?")
}

// The change is given the time as well, since nothing later than that may be recorded. This gives
// false, and says why, if the tab is out of date.
pub fn change<E>(make_change: pure fn(edit Job, Int) fails E) -> ignorable Bool fails E {
  if not may_save() { return false }
  site_clock.tick()
  now = site_clock.now
  before = @slot.change(job => {
    found = copy job
    make_change(edit job, now)
    found
  })

  if before != @slot.value { @history.record(before) }
  true
}

pub fn go_back() {
  var restored = copy @slot.value
  if may_save() and @history.undo(edit restored) { restore(restored) }
}

pub fn go_forward() {
  var restored = copy @slot.value
  if may_save() and @history.redo(edit restored) { restore(restored) }
}

// The history leads to what this tab shows, and not to a save that it has yet to hear of.
fn restore(restored: Job) {
  shown = copy @slot.value
  @slot.change(job => if job == shown { job = copy restored })
}

// Only this may go over another tab's save, and then Undo brings back what that tab saved.
pub fn replace_job(job: Job) {
  look_for_saves()
  if not @is_out_of_date {
    change((current, _) => current = copy job)
    return
  }

  @history.clear()
  if saved_text() is some(text) and json.try_decode<Job>(text) is some(replaced) {
    @history.record(replaced)
  }

  @slot.set(job)
}
