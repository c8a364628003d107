// The form for moving a pour that's still to come.
import time
import ../rules/calendar { Day }
import ../rules/status { Story }
import ../site_clock
import ../store
import ../words
import ./form_dialog { FormDialog }

fn day_entered(date: time.Date?) -> Day? { Day.of((try date).day_number()) }

pub view MoveDialog(story: Story, on.close) {
  var date: time.Date? = site_clock.date_of(story.outlook.pour.planned_day)
  var problem: Text? = none

  fn move() {
    day = day_entered(@date) else {
      @problem = "Enter a date in this century."
      return
    }

    index = story.index
    store.change_or_warn(job => job.move_pour(index, day))
    on.close()
  }

  fn follow_floor_below() {
    index = story.index
    store.change_or_warn(job => job.follow_floor_below(index))
    on.close()
  }

  <FormDialog
    title="Move the pour of {words.level(story.index)}"
    accept="Move"
    problem={@problem}
    on.accept={move()}
    on.close={on.close()}
  >
    <label>"Planned for" <input type="date" value={edit @date}/></label>
    <p class="muted">
      "The floors above keep their cycle, and move with it. A day off is planned for the Monday after."
    </p>
    if story.floor.moved_to is not none {
      <p>
        <button type="button" class="link" on.click={follow_floor_below()}>
          "Follow the floor below again"
        </button>
      </p>
    }
  </FormDialog>
}
