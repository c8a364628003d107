// A log's temperatures up to now, and the forecast from then on.
import ../board
import ../rules/temperature_log { Celsius, TemperatureLog }
import ../rules/warmth { find_gaps }
import ../site_clock
import ../store
import ./scale { Scale }
import ./weather_plot { plot_of }

// Gaps are shaded from `since`, as one from before the concrete was poured costs nothing.
pub view WeatherStrip(log: TemperatureLog, scale: Scale, since: Int) {
  live hours_apart = store.job.tower.max_hours_apart
  live rules = store.job.tower.types[0].rules
  live readings =
    log.readings.filter(it => scale.start() <= it.at <= min(scale.end(), site_clock.now))
  live gaps =
    find_gaps(@hours_apart, log, max(scale.start(), since), min(scale.end(), site_clock.now))
  live plot = plot_of(scale, @readings.map(it => it.celsius) + other_temperatures())

  datum = @plot.y(@rules.datum.units)

  <div class="strip">
    <svg
      viewBox="0 0 1000 100"
      preserveAspectRatio="none"
      role="img"
      aria-label="Logged and forecast temperatures"
    >
      for gap in @gaps key gap.from {
        <rect
          class="gap"
          x={@plot.x(gap.from)}
          width={@plot.x(gap.to) - @plot.x(gap.from)}
          height="100"
        />
      }
      <path class="datum" d="M0 {datum}H1000"/>
      <path class="logged" d={@plot.log_path(@readings, @hours_apart)}/>
      <path class="forecast" d={@plot.forecast_path(board.weather, site_clock.now)}/>
    </svg>
    if datum > 25.0 {
      <span class="mark" style.top="{@plot.y((@plot.high - 2) * 10)}%">"{@plot.high - 2}°"</span>
    }
    <span class="mark" style.top="{datum}%">"{@rules.datum.to_int(:half_up)}°"</span>
  </div>
}

// The chart has room for the cold spell even when that's off, so that it doesn't jump.
fn other_temperatures() -> List<Celsius> {
  forecast = store.job.forecast
  datum = Celsius.units(store.job.tower.types[0].rules.datum.units)
  forecast.days.values() + [forecast.usual, board.spell.celsius, datum]
}

pub view WeatherKey() {
  <ul class="key">
    <li><i class="logged"></i>"Logged"</li>
    <li><i class="forecast"></i>"Forecast"</li>
    <li><i class="gap"></i>"Gap, which earns nothing"</li>
  </ul>
}
