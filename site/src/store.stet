// The job, which is saved in the browser, and the history that Undo goes back through.
import router
import storage
import extra/undo
import ./rules/example { example }
import ./rules/job { Job }
import ./site_clock

// Until something is changed, nothing is saved, and each visit gets a fresh example.
var first_job = example(site_clock.now, site_clock.utc_offset)
var history = undo.History<Job>.new(max_steps: 30)

live slot =
  storage.slot("job", @first_job, area: :unsent, shows_notice: false, on.outside_change: catch_up())

// Undo mustn't erase what another tab has recorded, and its records mustn't seem to be in the
// future.
fn catch_up() {
  @history.clear()
  site_clock.tick()
}

pub live job = @slot.value
pub live has_save_failed = @slot.has_failed

// Whether there's anything to lose. The example counts once it has been changed.
pub live has_work = @slot.found is not none
pub live is_unreadable = @slot.is_unreadable
pub live can_undo = @history.can_undo()
pub live can_redo = @history.can_redo()

task guard_unsaved_changes {
  run while @has_save_failed
  await router.ask_before_leaving("Leave, and lose the changes that couldn't be saved?")
}

// The change is given the time as well, since nothing later than that may be recorded.
pub fn change<E>(make_change: pure fn(edit Job, Int) fails E) fails E {
  site_clock.tick()
  now = site_clock.now
  before = @slot.change(job => {
    found = copy job
    make_change(edit job, now)
    found
  })

  if before != @slot.value { @history.record(before) }
}

pub fn go_back() {
  var restored = copy @slot.value
  if @history.undo(edit restored) { @slot.set(restored) }
}

pub fn go_forward() {
  var restored = copy @slot.value
  if @history.redo(edit restored) { @slot.set(restored) }
}

pub fn replace_job(job: Job) { change((current, _) => current = copy job) }
