// The weather that's expected, which is only ever used to project dates.
import json { Json }
import ./calendar { Calendar, Day }
import ./temperature_log { Celsius }
import ./warmth { Method }

// Warmth that would take longer than this gets no date.
const days_searched = 365

// Each day's average temperature, and the one to assume for any other day.
pub data Forecast { days: Map<Day, Celsius> = Map(), usual: Celsius = 10 }
pub Forecast is Json

pub fn Forecast.on(self, day: Int) -> Celsius {
  @days.get(Day.of(day) else return @usual) else @usual
}

// With no temperature, the day goes back to the usual one. Days that have passed are dropped, since
// only the log speaks for them.
pub fn Forecast.set_day(edit self, day: Day, celsius: Celsius?, today: Int) {
  claim @days.get(day) == celsius and @usual == old @usual
  claim every other: Day {
    other == day or @days.get(other) == if other < today { none } else { (old @days).get(other) }
  }

  @days.retain((other, _) => other >= today and other != day)
  if celsius is some(degrees) { @days[day] = degrees }
}

// A "what if", which holds some days down to a temperature. It never warms a colder day.
pub data ColdSpell { first_day: Int, days: Int, celsius: Celsius }

pub fn ColdSpell.covers(self, day: Int) -> Bool { @first_day <= day < @first_day + @days }

pub data Weather { calendar: Calendar, forecast: Forecast, cold_spell: ColdSpell? = none }

pub fn Weather.on(self, day: Int) -> Celsius {
  forecast = @forecast.on(day)
  if @cold_spell is some(spell) and spell.covers(day) and spell.celsius < forecast {
    return spell.celsius
  }

  forecast
}

// The minute at which this much more warmth would have been earned, starting at `from`.
pub fn Weather.warm_by(self, method: Method, from: Int, needed: Int) -> Int? {
  claim if result is some(at) {
    if needed > 0 { at > from } else { at == from }
  }

  if needed <= 0 { return from }

  var remaining = needed, at = from
  first_day = @calendar.day_of(from)
  for day in first_day..first_day + days_searched {
    rate = method.rate(@on(day))
    day_end = @calendar.midnight(day + 1)
    earned = rate * (day_end - at)
    if earned >= remaining { return at + remaining.ceil_div(rate) }
    remaining -= earned
    at = day_end
  }

  none
}
