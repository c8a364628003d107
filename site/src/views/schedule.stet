// Every floor's dates, as a table.
import fields
import icons { Icon }
import time
import extra/data_table
import ../board
import ../cold_spell
import ../rules/conditions { Stage }
import ../rules/status { Story }
import ../site_clock { date_text, day_text, moment_of }
import ../words
import ./floor_panel { StatusBadge }
import ./move_dialog { MoveDialog }
import ./pour_warning { PourWarning }
import ./type_label { TypeLabel }

// The table sorts by these fields, and each cell is drawn from the floor's story.
data Row { level: Size, planned: time.Date, pour: Moment?, molds: Moment?, props: Moment? }
Row is fields.Fields

fn row_of(story: Story) -> Row {
  outlook = story.outlook
  Row {
    level: story.index,
    planned: site_clock.date_of(outlook.pour.planned_day),
    pour: outlook.pour.at.map(at => moment_of(at)),
    molds: outlook.molds.outlook.time().map(at => moment_of(at)),
    props: outlook.props.outlook.time().map(at => moment_of(at)),
  }
}

pub view Schedule() {
  var moving: Size? = none

  live columns = [
    data_table.column("level", "Floor", width: if board.has_several_types { 130 } else { 84 }),
    data_table.column("planned", "Planned"),
    data_table.column("pour", "Pour"),
    data_table.column("molds", "Molds"),
    data_table.column("props", "Props"),
  ]
  live table = data_table.table(
    board.stories.map(it => row_of(it)),
    row => "{row.level}",
    @columns,
    default_sort: "level",
  )

  <section class="card stack" aria-label="Schedule">
    <h2>
      if cold_spell.is_on { "Pours and releases, if it turns cold" } else { "Pours and releases" }
    </h2>
    <data_table.Table table={@table} label="Pours and releases" class="in-pane">
      view cell(row, field) {
        story = board.stories.get(row.level) else return
        match field {
          "level" => <span class="floor">
            <b>{words.level(story.index)}</b>
            <TypeLabel floor={story.floor}/>
          </span>
          "planned" => <PlannedCell story={story} on.move={@moving = story.index}/>
          "pour" => <PourCell story={story}/>
          "molds" => <ReleaseCell story={story} stage={:molds}/>
          else => <ReleaseCell story={story} stage={:props}/>
        }
      }
    </data_table.Table>
    <data_table.Footer table={@table}/>
  </section>
  if @moving is some(index) and board.stories.get(index) is some(story) {
    <MoveDialog key={index} story={story} on.close={@moving = none}/>
  }
}

view PlannedCell(story: Story, on.move) {
  <span class="planned">
    {day_text(story.outlook.pour.planned_day)}
    if story.floor.poured is none {
      <button
        class="ghost icon small"
        aria-label="Move the pour of {words.level(story.index)}"
        on.click={on.move()}
      >
        <Icon name={icons.pencil}/>
      </button>
    }
  </span>
}

view PourCell(story: Story) {
  pour = story.outlook.pour
  late = board.days_late(story) else 0

  <span class="lines">
    <span>
      if pour.at is some(at) {
        "{if story.floor.poured is none { "Projected" } else { "Poured" }} {date_text(at)}"
      } else {
        "No date"
      }
      if late > 0 { " " <b class="late">"+{late} d"</b> }
    </span>
    if pour.wait != :nothing { <small>{words.wait_text(pour.wait)}</small> }
    <PourWarning index={story.index}/>
  </span>
}

view ReleaseCell(story: Story, stage: Stage) {
  release = story.outlook.release(stage)

  <span class="lines" data-kind={words.kind_of(release.cause).name}>
    <span>{words.outlook_text(release.outlook)}</span>
    <small>
      if story.floor.poured is not none { <StatusBadge status={story.status(stage)}/> " " }
      if story.minutes_early(stage) is some(minutes) {
        <span class="early">"by {words.exact_span_text(minutes)}"</span>
      } else if story.outlook.pour.at is not none {
        if release.outlook.is_met() { "waited on " } else { "waits on " }
        <em>{words.cause_name(release.cause)}</em>
      }
    </small>
  </span>
}
