// Where the forecast is entered.
import ../board
import ../rules/calendar { Day }
import ../rules/temperature_log { Celsius }
import ../site_clock { day_text }
import ../store

const days_listed = 14

pub view ForecastEditor() {
  forecast = store.job.forecast

  <aside class="card stack" aria-label="Forecast">
    <h2>"Forecast"</h2>
    <p class="muted">
      "Each day's average in °C. A forecast gives projected dates. It never meets a condition, and never fills a gap."
    </p>
    <div class="days">
      for day in board.calendar_today..board.calendar_today + days_listed {
        celsius: Celsius? = forecast.days.get(day)
        <label>
          {day_text(day)}
          <input placeholder="{forecast.usual}" value={celsius} on.change={set_day(day, value)}/>
        </label>
      }
    </div>
    <label class="usual">
      "Any other day" <input value={forecast.usual} on.change={set_usual(value)}/>
    </label>
  </aside>
}

fn set_day(day: Day, celsius: Celsius?) {
  today = board.calendar_today
  store.change_or_warn(job => job.forecast.set_day(day, celsius, today))
}

fn set_usual(celsius: Celsius) { store.change_or_warn(job => job.forecast.usual = celsius) }
