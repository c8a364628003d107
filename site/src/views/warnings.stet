// Whatever needs attention before the rest of the page can be trusted.
import icons { Icon }
import ../board
import ../rules/conditions { Stage }
import ../rules/quiet_log { floors_losing_warmth }
import ../site_clock
import ../store
import ../words

live unlogged = floors_losing_warmth(store.job.tower, site_clock.now)

pub view Warnings() {
  if store.is_out_of_date {
    <Warning class="danger">
      "This tab is out of date, so what it shows as free may not be. Another tab has saved since this one couldn't. Download a copy to keep this tab's changes, and then reload."
    </Warning>
  } else if store.has_save_failed {
    <Warning class="danger">
      "This browser couldn't save your changes. Download a copy before you leave the page."
    </Warning>
  }
  if store.is_unreadable {
    <Warning class="danger">
      "The tower that was saved in this browser can't be read, so this is the example."
    </Warning>
  }
  if store.job.records_the_future(site_clock.now) {
    <Warning class="danger">
      "This tower has records from the future, which will count once their time comes. Check this device's clock, and erase any that haven't happened."
    </Warning>
  }
  for stage in Stage.all {
    missing = board.floors_where(stage, :missing)
    if not missing.is_empty() {
      <Warning class="danger">
        "The {stage.name} of {words.levels(missing)} are recorded as out, but aren't free. Tell the engineer."
      </Warning>
    }
    for index, floor_type in store.job.tower.types key index {
      floors = store.job.tower.floors_of(index)
      if floors.is_empty() or not floor_type.rules.conditions(stage).is_empty() { continue }
      <Warning class="warning">
        if board.has_several_types {
          "The {stage.name} of {words.levels(floors)} can't be freed until their conditions are entered for {floor_type.name}, under Conditions."
        } else {
          "No {stage.name} can be freed until their conditions are entered, under Conditions."
        }
      </Warning>
    }
  }

  if not @unlogged.is_empty() {
    <Warning class="warning">
      "No warmth is being logged for {words.levels(@unlogged)}. Add the latest readings, under Temperatures."
    </Warning>
  }
}

view Warning(children: view(), ...p) {
  <p class="alert notice" role="alert" ...>
    <Icon name={icons.triangle_alert}/><span>children()</span>
  </p>
}
