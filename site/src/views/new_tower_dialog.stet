// The form that starts a tower. It starts with no conditions, so nothing is free until they're
// entered.
import time
import ../board
import ../rules/calendar { Day }
import ../rules/job { FloorCount, Job, Level, Name, new_job }
import ../site_clock
import ../store
import ./form_dialog { FormDialog }

pub view NewTowerDialog(on.start: Job, on.close) {
  var name = ""
  var floor_count: FloorCount? = 20
  var first_level: Level? = 1
  var first_pour: time.Date? = site_clock.date_of(board.calendar_today)
  var problem: Text? = none

  fn start() {
    if Name.of(@name.trim()) is some(valid_name)
        and @floor_count is some(count)
        and @first_level is some(level)
        and @first_pour is some(date)
        and Day.of(date.day_number()) is some(day) {
      on.start(new_job(valid_name, count, level, day))
    } else {
      @problem =
        "Give the tower a name, its floors, its lowest level and the date of its first pour."
    }
  }

  <FormDialog
    title="Start a tower"
    accept="Start"
    problem={@problem}
    on.accept={start()}
    on.close={on.close()}
  >
    <label>"Tower's name" <input autofocus value={edit @name}/></label>
    <div class="pair">
      <label>"Number of floors" <input inputmode="numeric" value={edit @floor_count}/></label>
      <label>"Number of the lowest" <input value={edit @first_level}/></label>
    </div>
    <label>"First pour" <input type="date" value={edit @first_pour}/></label>
    if store.has_work {
      <p class="alert warning">
        "This replaces {store.job.name} in this browser. Download a copy first if you want to keep it."
      </p>
    }
  </FormDialog>
}
