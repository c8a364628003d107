// All about the floor that's selected.
import ../rules/conditions { Stage }
import ../rules/status { Status, Story }
import ../rules/warmth { find_gaps }
import ../site_clock { day_text, time_text }
import ../store
import ../words
import ./checklist { Checklist }
import ./floor_diary { FloorDiary }
import ./pour_warning { PourWarning }
import ./type_label { TypeLabel }

pub view FloorPanel(story: Story) {
  <aside id="floor" class="panel card" aria-label="Selected floor">
    <header>
      <h2>{words.level(story.index)}</h2>
      <TypeLabel floor={story.floor}/>
      <PourLine story={story}/>
    </header>
    <StageSection story={story} stage={:molds}/>
    <StageSection story={story} stage={:props}/>
    <section>
      <h3>"Site diary"</h3>
      <FloorDiary key={story.index} story={story}/>
    </section>
  </aside>
}

view PourLine(story: Story) {
  pour = story.outlook.pour

  if story.floor.poured is some(at) {
    <p class="pour">"Poured {time_text(at)}"</p>
  } else {
    <p class="pour">
      if pour.at is some(at) {
        "Pour projected {site_clock.date_text(at)}"
      } else {
        "The pour has no date"
      }
    </p>
    if pour.wait != :nothing {
      <p class="why">"Planned for {day_text(pour.planned_day)}. {words.wait_text(pour.wait)}."</p>
    }
    <PourWarning index={story.index}/>
  }
}

pub view StatusBadge(status: Status) {
  <span
    class="badge"
    class.success={status == :free}
    class.warning={status == :held}
    class.danger={status is :missing | :early}
  >
    {status.label}
  </span>
}

view StageSection(story: Story, stage: Stage) {
  <section data-stage={stage.name}>
    <div class="row">
      <h3>{words.stage_title(stage)}</h3>
      <StatusBadge status={story.status(stage)}/>
      if story.minutes_early(stage) is some(minutes) {
        <span class="early">"by {words.exact_span_text(minutes)}"</span>
      }
      if story.status(stage) != :removed and story.outlook.release(stage).outlook is :expected(at) {
        <span class="due end">"Projected {time_text(at)}"</span>
      }
    </div>
    <Checklist story={story} stage={stage}/>
    if stage == :molds { <LogNote story={story}/> }
  </section>
}

view LogNote(story: Story) {
  poured = story.floor.poured else return
  tower = store.job.tower
  gaps = find_gaps(tower.max_hours_apart, tower.log_for(story.floor), poured, site_clock.now)
  source = if story.floor.has_sensor() { "its own sensor" } else { "the site log" }

  <p class="log-note">
    "Warmth comes from {source}."
    if not gaps.is_empty() {
      " " <b>"{words.span_text(gaps.sum(gap => gap.to - gap.from))} of gaps earned nothing."</b>
    }
  </p>
}
