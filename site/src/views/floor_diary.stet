// What has been recorded of one floor, and the buttons that add to it.
import icons { Icon }
import widgets/toasts
import ../board
import ../rules/conditions { Stage }
import ../rules/diary
import ../rules/status { Story }
import ../rules/tower { TestResult }
import ../site_clock { time_text }
import ../store { OutOfDate }
import ./entry_dialog { Entry, EntryDialog, entry_name }

pub view FloorDiary(story: Story) {
  var editing: (Entry, Int?)? = none

  fn open(entry: Entry, recorded: Int? = none) {
    // Otherwise the panel would move on to the next floor as soon as this one was freed.
    board.select(story.index)
    @editing = (entry, recorded)
  }

  <div class="diary" tabindex="-1">
    <ul>
      if story.floor.poured is some(at) {
        <Line name="Pour" at={at} on.erase={erase_pour(story.index)}>
          <Correction entry={:pour} on.click={open(:pour, recorded: at)}/>
        </Line>
      }
      for i, outcome in story.floor.tests key i {
        <Line
          name="Test of {outcome.strength} MPa"
          at={outcome.at}
          on.erase={erase_test(story.index, outcome)}
        />
      }
      for stage in Stage.all {
        at = story.floor.removed(stage) else continue
        <Line
          name={entry_name(:removal(stage))}
          at={at}
          on.erase={erase_removal(story.index, stage)}
        >
          <Correction entry={:removal(stage)} on.click={open(:removal(stage), recorded: at)}/>
        </Line>
      }
    </ul>
    <div class="row">
      for entry in entries_to_come(story) key entry_name(entry) {
        <button
          class="small"
          class.primary={entry is :removal(stage) and story.status(stage) == :free}
          aria-label="Record {entry_name(entry).lower_ascii()}"
          on.click={open(entry)}
        >
          <Icon name={icons.plus}/>{entry_name(entry)}
        </button>
      }
    </div>
  </div>
  if @editing is some((entry, recorded)) {
    <EntryDialog story={story} entry={entry} recorded={recorded} on.close={@editing = none}/>
  }
}

fn entries_to_come(story: Story) -> List<Entry> {
  if story.floor.poured is none { return [:pour] }

  var entries: List<Entry> = [:test_result]
  for stage in Stage.all {
    if story.floor.removed(stage) is none { entries.push(:removal(stage)) }
  }

  entries
}

fn erase_pour(index: Size) {
  board.select(index)
  store.change((job, _) => diary.erase_pour(edit job.tower, index)) catch refusal {
    match refusal {
      diary.Refusal(reason) => toasts.show(reason.message, kind: :warning)
      OutOfDate(_) => store.warn_out_of_date()
    }
  }
}

fn erase_test(index: Size, outcome: TestResult) {
  board.select(index)
  store.change_or_warn(job => diary.erase_test(edit job.tower.floors[index], outcome))
}

fn erase_removal(index: Size, stage: Stage) {
  store.change_or_warn(job => diary.erase_removal(edit job.tower.floors[index], stage))
}

view Line(name: Str, at: Int, on.erase, children: view() = view() {}) {
  <li>
    <b>{name}</b>
    <span>{time_text(at)}</span>
    children()
    // The second click of a double click would land on the next line's button.
    <button
      class="ghost icon small"
      aria-label="Erase {name}"
      on.click={if event.click_count < 2 { on.erase() }}
    >
      <Icon name={icons.x}/>
    </button>
  </li>
}

view Correction(entry: Entry, ...button) {
  <button class="ghost icon small" aria-label="Correct {entry_name(entry)}" ...>
    <Icon name={icons.pencil}/>
  </button>
}
