// One day's strip list, written as a message for the crew.
import icons { Icon }
import time
import unicode
import widgets/dialog
import ../board
import ../copier { Copier }
import ../rules/strip_list { Item, can_list, days_ahead, next_workday, strip_list }
import ../site_clock { date_of, day_text, time_text }
import ../store
import ../words

data Message { title: Text, made: Text, items: List<Text> }

fn Message.lines(self) -> List<Text> { [@title, @made] + @items }

// The crew has nothing but these words to go by, so a projection mustn't read as leave to strip.
fn item_text(item: Item) -> Text {
  what = "{words.level(item.index)} {item.stage.name}"
  match item.readiness {
    :free => "{what}: free to strip"
    :held(projected) => "{what}: NOT FREE, wait for my OK. Projected {time_text(projected)}"
  }
}

// This is none for a day that's refused, and when another tab may have a record that holds a line.
fn message_for(date: time.Date?) -> Message? {
  if store.is_out_of_date { return none }
  day = (try date).day_number()
  if not can_list(day, site_clock.clock_today) { return none }
  items = strip_list(store.job.tower.floors, board.usual_outlooks, site_clock.end_of(day))

  // A name from a copy may have line breaks in it.
  name = unicode.words(store.job.name).join(" ")
  Message {
    title: "{name}: strip list for {day_text(day)}",
    made: "Made {time_text(site_clock.now)}",
    items: if items.is_empty() { ["Nothing to strip."] } else { items.map(it => item_text(it)) },
  }
}

// The list mustn't start from a day that has just ended, or be made in a tab that's out of date.
pub view StripButton(on.open) {
  fn open() {
    store.catch_up()
    on.open()
  }

  <button class="end" on.click={open()}><Icon name={icons.clipboard_list}/>"Strip list"</button>
}

type CopyOutcome = untried | refused | copied(Message)

pub view StripDialog(on.close) {
  var date: time.Date? = date_of(next_workday(board.calendar, site_clock.clock_today))
  var outcome = CopyOutcome.untried

  live today = site_clock.clock_today
  live message = message_for(@date)

  action copy_message() {
    skip if running

    shown = @message else return
    answer = await Copier.write(shown.lines().join("\n"))
    @outcome = if answer is :written { :copied(shown) } else { :refused }
  }

  <dialog.Dialog aria-label="Strip list" on.close={on.close()}>
    // With the focus on the day, a phone would cover the list with its calendar.
    <h2 tabindex="-1" autofocus>"Strip list"</h2>
    <div class="stack">
      <label>
        "Day"
        <input
          type="date"
          min={date_of(@today)}
          max={date_of(@today + days_ahead)}
          value={edit @date}
        />
      </label>
      if @message is some(message) {
        <div class="message">
          for i, line in message.lines() key i { <div>{line}</div> }
        </div>
        <div role="status"><CopyNotice outcome={@outcome} shown={message}/></div>
      } else {
        <p class="alert danger problem" role="alert">
          if store.is_out_of_date {
            "This tab is out of date, so it can't make a strip list."
          } else {
            "Pick a day from {day_text(@today)} to {day_text(@today + days_ahead)}."
          }
        </p>
      }
      <footer class="row">
        <button on.click={on.close()}>"Close"</button>
        <button class="primary" disabled={@message is none} on.click={copy_message()}>
          "Copy"
        </button>
      </footer>
    </div>
  </dialog.Dialog>
}

// The time at which it was made changes every minute, and that's no reason to copy it again.
view CopyNotice(outcome: CopyOutcome, shown: Message) {
  match outcome {
    :untried => {}
    :refused => <p class="alert danger">
      "This browser wouldn't copy the list. Select the text, and copy it by hand."
    </p>
    :copied(sent)
      if sent.title == shown.title and sent.items == shown.items => <p class="alert success">
        "Copied."
      </p>
    :copied(_) => <p class="alert warning">
      "The list has changed since you copied it. Copy it again."
    </p>
  }
}
