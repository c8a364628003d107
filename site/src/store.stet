// The job, which is saved in the browser, and the history that Undo goes back through.
//
// Tabs share the job, and none may erase what another has saved. So every write starts with
// `begin_write`, and whether it goes ahead depends on which of three states the tab is in:
//
// 1. Its last save worked. It may write. The slot follows the other tabs' saves, and makes each
//    change to the newest.
// 2. Its last save failed. The slot keeps the unsaved changes, and stops following the other tabs.
//    It may still write, so long as the browser has the text that those changes were made to.
// 3. Its last save failed, and the browser now has another text. It's out of date, and may not
//    write, unless the foreman chooses to replace the tower.
import json
import router
import storage
import extra/undo
import widgets/toasts
import ./rules/example { example }
import ./rules/job { Job }
import ./site_clock

const job_key = "job"

// Until something is changed, nothing is saved, and each visit gets a fresh example.
var first_job = example(site_clock.now, site_clock.utc_offset)
var history = undo.History<Job>.new(max_steps: 30)

// The saved text that any unsaved changes were made to, and whether another has been seen since.
var base_text: Text? = none
var has_other_text = false

live slot = storage.slot(
  job_key,
  @first_job,
  area: :unsent,
  shows_notice: false,
  on.outside_change: follow_other_tab(),
)

// This still hears of other tabs when the slot has stopped.
live other_tabs = storage.watch(job_key, on.outside_change: look_for_other_text())

pub live job = @slot.value
pub live has_save_failed = @slot.has_failed
pub live is_out_of_date = @slot.has_failed and @has_other_text

// Whether there's anything to lose. The example counts once it has been changed.
pub live has_work = @slot.found is not none
pub live is_unreadable = @slot.is_unreadable
pub live can_undo = @history.can_undo()
pub live can_redo = @history.can_redo()

task guard_unsaved_changes {
  run while @has_save_failed
  await router.ask_before_leaving("Leave, and lose the changes that couldn't be saved?")
}

// Undo mustn't erase what another tab has recorded, and its records mustn't seem to be in the
// future.
fn follow_other_tab() {
  @history.clear()
  site_clock.tick()
}

fn saved_text() -> Text? { Storage.get(:unsent, job_key) }

fn look_for_other_text() {
  @has_other_text = @slot.has_failed and saved_text() != @base_text
}

// The page only looks at the clock now and then, and a tab that was frozen may have missed a save.
// This is for when what's shown has to allow for both at once.
pub fn catch_up() {
  site_clock.tick()
  look_for_other_text()
}

pub data OutOfDate {}

// Any save may be the first to fail, so this notes the text that it starts from. It looks for
// another text afresh, since a tab that was frozen may not have heard of one.
fn begin_write() {
  if not @slot.has_failed { @base_text = saved_text() }
  look_for_other_text()
  if @is_out_of_date { fail OutOfDate {} }
}

pub fn warn_out_of_date() {
  toasts.show("Nothing was changed, since this tab is out of date.", kind: :error)
}

// Makes a change as one step of Undo. It's given the time as well, since nothing later than that
// may be recorded. A change that's refused fails, with its own refusal or with OutOfDate, and the
// caller says why.
pub fn change<E>(make_change: pure fn(edit Job, Int) fails E) fails E | OutOfDate {
  begin_write()
  site_clock.tick()
  now = site_clock.now
  before = @slot.change(job => {
    found = copy job
    make_change(edit job, now)
    found
  })

  if before != @slot.value { @history.record(before) }
}

// For a change that no rule refuses, when the caller does nothing more that depends on it.
pub fn change_or_warn(make_change: pure fn(edit Job)) {
  change((job, _) => make_change(edit job)) catch OutOfDate(_) { warn_out_of_date() }
}

pub fn go_back() { restore(job => @history.undo(edit job)) }

pub fn go_forward() { restore(job => @history.redo(edit job)) }

fn restore(take_step: fn(edit Job) -> Bool) {
  begin_write() catch OutOfDate(_) { return warn_out_of_date() }
  shown = copy @slot.value
  var restored = copy shown
  if not take_step(edit restored) { return }

  // The history leads to what this tab shows, and not to a save that it has yet to hear of.
  @slot.change(job => if job == shown { job = copy restored })
}

pub fn replace_job(job: Job) {
  change((current, _) => current = copy job) catch OutOfDate(_) { overwrite_other_tab(job) }
}

// This is the one write that goes over another tab's save, so Undo brings back what that tab saved.
fn overwrite_other_tab(job: Job) {
  @history.clear()
  if saved_text() is some(text) and json.try_decode<Job>(text) is some(replaced) {
    @history.record(replaced)
  }

  @slot.set(job)
}
