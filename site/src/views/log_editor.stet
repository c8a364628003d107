// Where temperature readings are added and checked.
import icons { Icon }
import widgets/toasts
import ../board
import ../rules/temperature_log { Celsius, Reading, TemperatureLog }
import ../rules/tower { FloorType }
import ../rules/warmth { find_gaps }
import ../site_clock { time_text }
import ../store { OutOfDate }
import ../words
import ./import_dialog { ImportDialog }
import ./readings_table { ReadingsTable }
import ./scale { Scale }
import ./weather_strip { WeatherKey, WeatherStrip, types_charted }

const gaps_listed = 5

pub view LogEditor() {
  var chosen: Size? = none
  var is_importing = false

  live listed = board.stories.filter(story => {
    story.floor.poured is not none or story.floor.has_sensor() or story.index == @chosen
  })

  live source: Size? = if @listed.any(story => story.index == @chosen) { @chosen } else { none }
  live log = store.job.tower.log(@source)
  live name: Text = if @source is some(index) {
    "{words.level(index)}'s sensor"
  } else {
    "Site log"
  }

  // If another tab takes the floor away, its readings mustn't go to the site log instead.
  task close_when_gone {
    restart on @source
    @is_importing = false
  }

  <section class="card stack" aria-label="Temperature log">
    <div class="row">
      <select aria-label="Log" value={@source} on.change={@chosen = value}>
        <option value="">"Site log"</option>
        for story in @listed {
          <option value={story.index}>"{words.level(story.index)}'s sensor"</option>
        }
      </select>
      <QuickReading key={@source} on.add={add(@source, [value])}/>
      <button class="primary" on.click={@is_importing = true}>
        <Icon name={icons.upload}/>"Import readings"
      </button>
    </div>
    <p class="muted">
      "A floor that has readings of its own goes by those alone. Every other floor goes by the site log."
    </p>
    if @log.readings.is_empty() {
      <p class="empty">
        "There are no readings here yet. Import a logger's file, or add one from a thermometer."
      </p>
    } else {
      <Overview
        log={@log}
        types={types_charted(@source)}
        since={store.job.tower.floors[@source else 0].poured else site_clock.now}
      />
      <ReadingsTable key={@source} log={@log} on.erase={erase(@source, value)}/>
    }
  </section>
  if @is_importing {
    <ImportDialog
      title="{@name}: import readings"
      on.add={
        add(@source, value)
        @is_importing = false
      }
      on.close={@is_importing = false}
    />
  }
}

fn add(source: Size?, readings: [Reading]) {
  store.change((job, now) => job.tower.log(source).add_all(readings, now)) catch OutOfDate(_) {
    return store.warn_out_of_date()
  }

  toasts.show("Logged {readings.size.with_noun("reading", "readings")}.", kind: :success)
}

fn erase(source: Size?, times: Set<Int>) {
  store.change((job, _) => {
    edit log = job.tower.log(source)
    log = log.without(times)
  }) catch OutOfDate(_) {
    return store.warn_out_of_date()
  }

  toasts.show("Erased {times.size.with_noun("reading", "readings")}. Undo brings them back.")
}

view QuickReading(on.add: Reading) {
  var celsius: Celsius? = none

  fn add_now() {
    on.add(Reading { at: site_clock.minute_of(Clock.now()), celsius: @celsius else return })
    @celsius = none
  }

  <form class="quick end" on.submit={add_now()}>
    <input aria-label="Temperature now, in °C" placeholder="°C now" value={edit @celsius}/>
    <button disabled={@celsius is none}>"Log it"</button>
  </form>
}

// The last three weeks and the next, and the latest gaps since the concrete was poured.
view Overview(log: TemperatureLog, types: [FloorType], since: Int) {
  scale = Scale { calendar: board.calendar, first_day: board.calendar_today - 21, days: 29 }
  gaps = find_gaps(store.job.tower.max_hours_apart, log, since, site_clock.now)

  <div class="plot"><WeatherStrip log={log} types={types} scale={scale} since={since}/></div>
  <div class="axis" aria-hidden="true">
    for week in 0..4 {
      day = scale.first_day + week * 7
      <span style.left="{scale.percent(scale.calendar.midnight(day))}%">
        {site_clock.day_text(day)}
      </span>
    }
  </div>
  <WeatherKey types={types}/>
  <ul class="gaps" aria-label="Gaps">
    for gap in gaps[max(0, gaps.size - gaps_listed)..].reversed() key gap.from {
      <li>
        <b>"Gap of {words.span_text(gap.to - gap.from)}"</b>
        " from {time_text(gap.from)} to {if gap.to == site_clock.now { "now" } else { time_text(gap.to) }}"
      </li>
    }
    if gaps.size > gaps_listed { <li>"And {gaps.size - gaps_listed} before those."</li> }
  </ul>
}
