// A log's temperatures up to now, and the forecast from then on.
import ../board
import ../rules/temperature_log { Celsius, TemperatureLog }
import ../rules/tower { FloorType }
import ../rules/warmth { Datum, find_gaps }
import ../site_clock
import ../store
import ./scale { Scale }
import ./weather_plot { plot_of }

// The types whose datums a chart has: one floor's, or for none, every type that a floor has.
pub fn types_charted(floor_index: Size?) -> List<FloorType> {
  tower = store.job.tower
  if floor_index is some(index) { return [tower.type_of(tower.floors[index])] }

  var used = List<FloorType>()
  for index, floor_type in tower.types {
    if not tower.floors_of(index).is_empty() { used.push(floor_type) }
  }

  used
}

// These run from the warmest down, as their lines do.
fn datums_of(types: [FloorType]) -> List<Datum> {
  var datums = List<Datum>()
  for floor_type in types {
    if not datums.has(floor_type.rules.datum) { datums.push(floor_type.rules.datum) }
  }

  datums.sorted_by(it => -it.units)
}

// Gaps are shaded from `since`, as one from before the concrete was poured costs nothing.
pub view WeatherStrip(log: TemperatureLog, types: [FloorType], scale: Scale, since: Int) {
  live hours_apart = store.job.tower.max_hours_apart
  live datums = datums_of(types)
  live readings =
    log.readings.filter(it => scale.start() <= it.at <= min(scale.end(), site_clock.now))
  live gaps =
    find_gaps(@hours_apart, log, max(scale.start(), since), min(scale.end(), site_clock.now))
  live plot = plot_of(scale, @readings.map(it => it.celsius) + other_temperatures(@datums))

  lowest = @datums.last() else panic("every floor has a type")
  lowest_y = @plot.y(lowest.units)

  <div class="strip">
    <svg
      viewBox="0 0 1000 100"
      preserveAspectRatio="none"
      role="img"
      aria-label="Logged and forecast temperatures"
    >
      for gap in @gaps key gap.from {
        <rect
          class="gap"
          x={@plot.x(gap.from)}
          width={@plot.x(gap.to) - @plot.x(gap.from)}
          height="100"
        />
      }
      for datum in @datums key datum.units {
        <path class="datum" d="M0 {@plot.y(datum.units)}H1000"/>
      }
      <path class="logged" d={@plot.log_path(@readings, @hours_apart)}/>
      <path class="forecast" d={@plot.forecast_path(board.weather, site_clock.now)}/>
    </svg>
    if lowest_y > 25.0 {
      <span class="mark" style.top="{@plot.y((@plot.high - 2) * 10)}%">"{@plot.high - 2}°"</span>
    }
    <span class="mark" style.top="{lowest_y}%">"{lowest.to_int(:half_up)}°"</span>
  </div>
}

// The chart has room for the cold spell even when that's off, so that it doesn't jump.
fn other_temperatures(datums: [Datum]) -> List<Celsius> {
  forecast = store.job.forecast
  forecast.days.values()
    + [forecast.usual, board.spell.celsius]
    + datums.map(it => Celsius.units(it.units))
}

pub view WeatherKey(types: [FloorType]) {
  <ul class="key">
    <li><i class="logged"></i>"Logged"</li>
    <li><i class="forecast"></i>"Forecast"</li>
    <li><i class="gap"></i>"Gap, which earns nothing"</li>
    if board.has_several_types {
      for datum in datums_of(types) key datum.units {
        names = types.filter(it => it.rules.datum == datum).map(it => it.name).join(", ")
        <li class="whose"><i class="datum"></i>"Datum of {datum} °C for {names}"</li>
      }
    }
  </ul>
}
