// The tower, with what holds each floor and a timeline beside it.
import icons { Icon }
import locale
import ../board { floors_shown }
import ../cold_spell
import ../rules/status { Story }
import ../site_clock
import ../store
import ../words
import ./weather_strip { WeatherKey, WeatherStrip, types_charted }
import ./cold_band { ColdBand }
import ./cold_controls { ColdControls }
import ./elevation { CraneTop, StoryDrawing }
import ./hold { Hold }
import ./lane { Lane }
import ./scale { Scale, fitting }
import ./strip_dialog { StripButton, StripDialog }
import ./type_label { TypeLabel }

pub view Chart() {
  var paged_to: Int? = none
  var held_scale: Scale? = none
  var is_listing = false

  live shown = if @paged_to is some(index) { board.floors_from(index) } else { board.working_part }
  live lowest = @shown[0].index
  live scale = @held_scale else fitting(@shown.map(it => it.outlook), board.calendar)

  <section class="chart card" aria-label="Tower and timeline">
    <header class="row">
      <h2>"Floors"</h2>
      <StripButton on.open={@is_listing = true}/>
    </header>
    <ColdControls/>
    <div class="scroller">
      <div class="sheet">
        <Backdrop scale={@scale}>
          <ColdBand scale={@scale} on.grab={@held_scale = @scale} on.release={@held_scale = none}/>
        </Backdrop>
        <div class="line heading">
          <CraneTop/>
          <span class="caption">
            "What holds it up"
            if @shown.size < board.stories.size {
              <small>"Showing {@shown.size} of {board.stories.size} floors"</small>
            }
            <span class="narrow-only">"Swipe for the timeline →"</span>
          </span>
        </div>
        <div class="stories">
          for story in @shown.reversed() { <StoryRow story={story} scale={@scale}/> }
        </div>
        <div class="ground"></div>
        <WeatherRow scale={@scale}/>
      </div>
    </div>
    <footer class="row">
      <Legend/>
      if board.stories.size > floors_shown {
        <div class="row end">
          <button
            class="small"
            disabled={@lowest == 0}
            on.click={@paged_to = @lowest - floors_shown / 2}
          >
            <Icon name={icons.arrow_down}/>"Lower floors"
          </button>
          <button
            class="small"
            disabled={@lowest + floors_shown >= board.stories.size}
            on.click={@paged_to = @lowest + floors_shown / 2}
          >
            <Icon name={icons.arrow_up}/>"Higher floors"
          </button>
        </div>
      }
    </footer>
  </section>
  if @is_listing { <StripDialog on.close={@is_listing = false}/> }
}

view Backdrop(scale: Scale, children: view()) {
  <div id="timeline" class="backdrop" aria-hidden="true">
    children()
    for day in scale.ticks() {
      <span class="tick" style.left="{scale.percent(scale.calendar.midnight(day))}%">
        {locale.date(site_clock.date_of(day), :month_and_day)}
      </span>
    }
    if scale.start() < site_clock.now < scale.end() {
      <span class="now" style.left="{scale.percent(site_clock.now)}%"><b>"Now"</b></span>
    }
  </div>
}

// On a narrow screen the floor's panel is below the chart, where it wouldn't be noticed.
fn show_floor(index: Size) {
  board.select(index)
  if Window.matches_media("(max-width: 1180px)") { Window.scroll_into_view("floor") }
}

view StoryRow(story: Story, scale: Scale) {
  <button
    class="plain line story"
    data-level={words.level_number(story.index)}
    aria-pressed={story.index == board.selected.index}
    on.click={show_floor(story.index)}
  >
    <StoryDrawing story={story}/>
    <span class="sr-only">"{words.level(story.index)}: "</span>
    <span class="labels"><TypeLabel floor={story.floor}/><Hold story={story}/></span>
    <Lane story={story} scale={scale}/>
  </button>
}

view WeatherRow(scale: Scale) {
  story = board.selected
  has_sensor = story.floor.has_sensor()
  first_served = if has_sensor { story.floor } else { store.job.tower.floors[0] }
  types = types_charted(story.index)

  <div class="weather">
    <div>
      <b>
        if has_sensor { "{words.level(story.index)}'s sensor" } else { "Site temperature" }
      </b>
      <WeatherKey types={types}/>
    </div>
    <WeatherStrip
      log={store.job.tower.log_for(story.floor)}
      types={types}
      scale={scale}
      since={first_served.poured else site_clock.now}
    />
  </div>
}

view Legend() {
  <ul class="legend" aria-label="Key">
    <li data-kind="age"><i></i>"Age"</li>
    <li data-kind="warmth"><i></i>"Warmth"</li>
    <li data-kind="strength"><i></i>"Test"</li>
    <li data-kind="floors"><i></i>"Floor above"</li>
    <li data-kind="unknown"><i class="thick"></i>"In molds"</li>
    <li data-kind="unknown"><i class="thin"></i>"On props"</li>
    <li data-kind="unknown"><i class="thick projected"></i>"Projected"</li>
    <li><i class="plan"></i>"Planned pour"</li>
    <li><i class="route"></i>"Molds reused"</li>
    if cold_spell.is_on { <li><i class="thick usual"></i>"Without the cold"</li> }
  </ul>
}
