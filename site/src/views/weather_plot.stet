// The lines of a temperature chart, in a box that's 1,000 wide and 100 high.
import ../rules/temperature_log { Celsius, Reading }
import ../rules/warmth { GapHours, is_gap }
import ../rules/weather { Weather }
import ./scale { Scale }

const most_forecast_steps = 400

// The coldest and the warmest that fit, in whole degrees.
pub data Plot { scale: Scale, low: Int, high: Int } where low < high

pub fn plot_of(scale: Scale, temperatures: [Celsius]) -> Plot {
  low = (temperatures.min() else 0).to_int(:floor)
  high = (temperatures.max() else 0).to_int(:ceiling)
  Plot { scale, low: low - 2, high: high + 2 }
}

pub fn Plot.x(self, minute: Int) -> F64 { @scale.percent(minute) * 10.0 }

pub fn Plot.y(self, tenths: Int) -> F64 { F64(@high * 10 - tenths) * 10.0 / F64(@high - @low) }

fn Plot.point(self, minute: Int, celsius: Celsius) -> Text {
  "{@x(minute).to_fixed(1)} {@y(celsius.units).to_fixed(1)}"
}

// The line is broken at each gap, so that it doesn't suggest readings that were never taken.
pub fn Plot.log_path(self, readings: [Reading], max_hours_apart: GapHours) -> Text {
  var path = ""
  for i, reading in readings {
    is_joined = i > 0 and not is_gap(max_hours_apart, readings[i - 1].at, reading.at)
    point = @point(reading.at, reading.celsius)
    path.add(if is_joined { "L{point}" } else { "M{point}h0" })
  }

  path
}

// A step for each day, from now to the edge of the chart.
pub fn Plot.forecast_path(self, weather: Weather, now: Int) -> Text {
  first_day = max(@scale.first_day, weather.calendar.day_of(now))
  end_day = @scale.first_day + @scale.days
  stride = @scale.days.ceil_div(most_forecast_steps)

  var path = ""
  for day in first_day..end_day by stride {
    start = @point(max(now, weather.calendar.midnight(day)), weather.on(day))
    end = @x(weather.calendar.midnight(day + stride))
    path.add("{if day == first_day { "M" } else { "L" }}{start}H{end.to_fixed(1)}")
  }

  path
}
