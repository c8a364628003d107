// What a foreman wants to know first thing in the morning.
import ../board
import ../cold_spell
import ../rules/conditions { Stage }
import ../rules/status { Story }
import ../site_clock { date_text }
import ../words
import ./pour_warning { PourWarning }

pub view Summary() {
  <dl class="summary card">
    <FreeNow/>
    <NextRelease/>
    <NextPour/>
    <TopFloor/>
  </dl>
}

view Figure(name: Str, figure: Str, detail: Str, children: view() = view() {}, ...div) {
  <div ...>
    <dt>{name}</dt>
    <dd class="figure">{figure}</dd>
    <dd>{detail} children()</dd>
  </div>
}

// A what-if date mustn't be mistaken for the real projection.
fn projected(name: Str) -> Text {
  if cold_spell.is_on { "{name}, if it turns cold" } else { name }
}

view FreeNow() {
  free = Stage.all.filter_map(stage => {
    floors = board.floors_where(stage, :free)
    if floors.is_empty() { none } else { "{words.stage_title(stage)} of {words.levels(floors)}" }
  })

  <Figure
    name="Free to remove now"
    class.free={not free.is_empty()}
    figure={if free.is_empty() { "Nothing" } else { free.join(". ") }}
    detail="By the records alone, with no forecast"
  />
}

view NextRelease() {
  name = projected("Next release")
  coming = board.stories.flat_map(story => Stage.all.filter_map(stage => {
    :expected(at) = story.outlook.release(stage).outlook else return none
    if story.floor.removed(stage) is none { (at, story.index, stage) } else { none }
  }))

  if coming.min_by(((at, _, stage)) => (at, Int(stage))) is some((at, index, stage)) {
    cause = words.cause_name(board.stories[index].outlook.release(stage).cause)
    <Figure
      name={name}
      figure={date_text(at)}
      detail="{words.level(index)} {stage.name}, projected. Held by {cause}"
    />
  } else {
    <Figure name={name} figure="No date" detail="No release is projected"/>
  }
}

view NextPour() {
  name = projected("Next pour")

  if board.stories.first_where(story => story.floor.poured is none) is some(story) {
    <Figure
      name={name}
      figure={pour_date(story)}
      detail="{words.level(story.index)}. {words.wait_text(story.outlook.pour.wait)}"
    >
      <PourWarning index={story.index}/>
    </Figure>
  } else {
    <Figure name="Next pour" figure="None" detail="Every floor has been poured"/>
  }
}

view TopFloor() {
  top = board.stories.last() else return
  name = if top.floor.poured is none { projected("Top floor's pour") } else { "Top floor's pour" }
  late = board.days_late(top)

  <Figure
    name={name}
    figure={pour_date(top)}
    detail="{words.level(top.index)}. {late.map(days => words.lateness_text(days)) else "Planned for {site_clock.day_text(top.outlook.pour.planned_day)}"}"
  />
}

fn pour_date(story: Story) -> Text { date_text(story.outlook.pour.at else return "No date") }
