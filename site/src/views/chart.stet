// The tower, with what holds each floor and a timeline beside it.
import icons { Icon }
import locale
import ../board
import ../cold_spell
import ../rules/status { Story }
import ../site_clock
import ../store
import ../words
import ./weather_strip { WeatherKey, WeatherStrip }
import ./cold_band { ColdBand }
import ./cold_controls { ColdControls }
import ./elevation { CraneTop, StoryDrawing }
import ./lane { Lane }
import ./scale { Scale, fitting }

const floors_shown = 14

pub view Chart() {
  // A tall tower is shown a part at a time, starting round the floors that are being worked on.
  var paged_to: Int? = none
  var held_scale: Scale? = none

  live lowest =
    (@paged_to else board.working_floor - 4).clamp(0, max(0, board.stories.size - floors_shown))
  live shown = board.stories.filter(it => @lowest <= it.index < @lowest + floors_shown)
  live scale = @held_scale else fitting(@shown.map(it => it.outlook), board.calendar)

  <section class="chart card" aria-label="Tower and timeline">
    <ColdControls/>
    <div class="scroller">
      <div class="sheet">
        <Backdrop scale={@scale}>
          <ColdBand scale={@scale} on.grab={@held_scale = @scale} on.release={@held_scale = none}/>
        </Backdrop>
        <div class="line heading"><CraneTop/><span class="caption">"What holds it up"</span></div>
        for story in @shown.reversed() { <StoryRow story={story} scale={@scale}/> }
        <div class="ground"></div>
        <WeatherRow scale={@scale}/>
      </div>
    </div>
    <footer class="row">
      <Legend/>
      if board.stories.size > floors_shown {
        <div class="row end">
          <button
            class="small"
            disabled={@lowest == 0}
            on.click={@paged_to = @lowest - floors_shown / 2}
          >
            <Icon name={icons.arrow_down}/>"Lower floors"
          </button>
          <button
            class="small"
            disabled={@lowest + floors_shown >= board.stories.size}
            on.click={@paged_to = @lowest + floors_shown / 2}
          >
            <Icon name={icons.arrow_up}/>"Higher floors"
          </button>
        </div>
      }
    </footer>
  </section>
}

view Backdrop(scale: Scale, children: view()) {
  <div id="timeline" class="backdrop" aria-hidden="true">
    children()
    for day in scale.ticks() {
      <span class="tick" style.left="{scale.percent(scale.calendar.midnight(day))}%">
        {locale.date(site_clock.date_of(day), :month_and_day)}
      </span>
    }
    if scale.start() < site_clock.now < scale.end() {
      <span class="now" style.left="{scale.percent(site_clock.now)}%"><b>"Now"</b></span>
    }
  </div>
}

// On a narrow screen the floor's panel is below the chart, where it wouldn't be noticed.
fn show_floor(index: Size) {
  board.select(index)
  if Window.matches_media("(max-width: 1180px)") { Window.scroll_into_view("floor") }
}

view StoryRow(story: Story, scale: Scale) {
  <button
    class="plain line story"
    data-level={words.level_number(story.index)}
    aria-pressed={story.index == board.selected.index}
    on.click={show_floor(story.index)}
  >
    <StoryDrawing story={story}/>
    <span class="sr-only">"{words.level(story.index)}: "</span>
    <Hold story={story}/>
    <Lane story={story} scale={scale}/>
  </button>
}

view Hold(story: Story) {
  stage = story.current_stage()
  status = story.status(stage)
  release = story.outlook.release(stage)
  title = words.stage_title(stage)
  delay = board.cold_delay(story.index, it => it.release(stage).outlook.time())

  <span class="hold" data-status={status.name} data-kind={words.kind_of(release.cause).name}>
    match status {
      :removed => {
        <b>"Finished"</b>
        <small>"Molds waited on {words.cause_name(story.outlook.molds.cause)}"</small>
      }
      :free => {
        <b>"{title} free"</b>
        <small>{words.outlook_text(release.outlook)}</small>
      }
      :missing => {
        <b>"{title} out too soon"</b>
        <small>"Still held by {words.cause_name(release.cause)}"</small>
      }
      :planned if story.outlook.pour.at is none => {
        <b>"Waits for the floors below"</b>
        <small>"No date"</small>
      }
      :held | :planned => {
        <b>
          if status == :held { "{title} held by " } else { "Will wait on " }
          <em>{words.cause_name(release.cause)}</em>
        </b>
        <small>
          {words.outlook_text(release.outlook)}
          if cold_spell.is_on and delay > 0 { " " <mark>"+{delay} d"</mark> }
        </small>
      }
    }
  </span>
}

view WeatherRow(scale: Scale) {
  story = board.selected
  has_sensor = not story.floor.sensor.readings.is_empty()
  first_served = if has_sensor { story.floor } else { store.job.tower.floors[0] }

  <div class="weather">
    <div>
      <b>
        if has_sensor { "{words.level(story.index)}'s sensor" } else { "Site temperature" }
      </b>
      <WeatherKey/>
    </div>
    <WeatherStrip
      log={store.job.tower.log_for(story.floor)}
      scale={scale}
      since={first_served.poured else site_clock.now}
    />
  </div>
}

view Legend() {
  <ul class="legend" aria-label="Key">
    <li data-kind="age"><i></i>"Age"</li>
    <li data-kind="warmth"><i></i>"Warmth"</li>
    <li data-kind="strength"><i></i>"Test"</li>
    <li data-kind="floors"><i></i>"Floor above"</li>
    <li data-kind="unknown"><i class="thick"></i>"In molds"</li>
    <li data-kind="unknown"><i class="thin"></i>"On props"</li>
    <li data-kind="unknown"><i class="thick projected"></i>"Projected"</li>
    <li><i class="plan"></i>"Planned pour"</li>
    <li><i class="route"></i>"Molds reused"</li>
    if cold_spell.is_on { <li><i class="thick usual"></i>"Without the cold"</li> }
  </ul>
}
