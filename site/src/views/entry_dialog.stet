// The form for recording a pour, a test or a removal.
import ../rules/calendar { Minute }
import ../rules/conditions { Megapascals, Stage }
import ../rules/diary
import ../rules/status { Story }
import ../rules/tower { TestResult }
import ../site_clock
import ../store { OutOfDate }
import ../words
import ./form_dialog { FormDialog }

pub type Entry = pour | test_result | removal(Stage)

pub table entry_name(entry: Entry) -> Str {
  :pour            => "Pour"
  :test_result     => "Test"
  :removal(:molds) => "Molds off"
  :removal(:props) => "Props out"
}

fn removal_warning(story: Story, stage: Stage, when: Moment?) -> Text? {
  release = story.outlook.release(stage)
  :met(since) = release.outlook
    else return "These {stage.name} aren't free. They're held by {words.cause_name(release.cause)}."

  early = words.exact_span_text(try release.outlook.minutes_early(site_clock.minute_of(try when)))
  "That's {early} early. These {stage.name} weren't free until {site_clock.time_text(since)}."
}

fn minute_entered(when: Moment?) -> Minute? { Minute.of(site_clock.minute_of(try when)) }

// The form starts at the time that's being corrected, or else at the present.
pub view EntryDialog(story: Story, entry: Entry, recorded: Int?, on.close) {
  var when: Moment? = site_clock.moment_of(recorded else site_clock.minute_of(Clock.now()))
  var strength: Megapascals? = none
  var problem: Text? = none

  live warning = if entry is :removal(stage) { removal_warning(story, stage, @when) } else { none }
  live is_too_soon = @warning is not none

  fn save() {
    at = minute_entered(@when) else {
      @problem = "Enter the date and the time."
      return
    }

    index = story.index
    {
      match entry {
        :pour => store.change((job, now) => diary.record_pour(edit job.tower, index, at, now))
        :removal(stage) => store.change((job, now) => {
          diary.record_removal(edit job.tower.floors[index], stage, at, now)
        })
        :test_result => {
          found = @strength else {
            @problem = "Enter the strength that the test found."
            return
          }

          outcome = TestResult { at, strength: found }
          store.change((job, now) => diary.record_test(edit job.tower.floors[index], outcome, now))
        }
      }
    } catch refusal {
      match refusal {
        diary.Refusal(reason) => @problem = reason.message
        OutOfDate(_) => {
          store.warn_out_of_date()
          on.close()
        }
      }

      return
    }

    on.close()
  }

  <FormDialog
    title="{words.level(story.index)}: {entry_name(entry).lower_ascii()}"
    accept={if @is_too_soon { "Record anyway" } else { "Record" }}
    is_risky={@is_too_soon}
    problem={@problem}
    on.accept={save()}
    on.close={on.close()}
  >
    if @warning is some(reason) {
      <p class="alert danger" role="status">
        "{reason} Record this only if it has already happened, and tell the engineer."
      </p>
    }
    if entry == :test_result {
      <label>"Strength in MPa" <input inputmode="decimal" autofocus value={edit @strength}/></label>
    }
    <label>"When" <input type="datetime-local" value={edit @when}/></label>
  </FormDialog>
}
