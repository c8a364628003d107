// The time, and how it's written for the reader, who is taken to be on site.
import locale
import time
import ./rules/calendar { weekday }

pub var now = minute_of(Clock.now())

pub live utc_offset = offset_at(@now)

// A hidden tab does no work, and catches up as soon as it's shown.
task keep_time {
  loop {
    if Window.is_visible() { await sleep(20s) } else { await Window.wait_for(["visibilitychange"]) }
    tick()
  }
}

pub fn tick() { @now = minute_of(Clock.now()) }

pub fn minute_of(moment: Moment) -> Int { moment.ms().floor_div(60_000) }

pub fn moment_of(minute: Int) -> Moment {
  Moment.checked_from_ms(minute * 60_000) else panic("no projection runs for thousands of years")
}

pub fn offset_at(minute: Int) -> Int {
  offset = locale.utc_offset(moment_of(minute)) else panic("the browser knows its own time zone")
  offset.ms() / 60_000
}

pub fn date_of(day: Int) -> time.Date { time.Date.from_day_number(day) }

// This has the year only if it's far enough away to be in doubt.
pub fn day_text(day: Int) -> Text {
  is_near = (day - @now / 1440).abs() < 180
  name = locale.weekday_name(weekday(day) + 1, short: true)
  "{name} {locale.date(date_of(day), if is_near { :month_and_day } else { :medium })}"
}

pub fn date_text(minute: Int) -> Text { day_text((minute + offset_at(minute)).floor_div(1440)) }

pub fn time_text(minute: Int) -> Text {
  "{date_text(minute)}, {locale.moment_time(moment_of(minute))}"
}

// The minute at which the site's clocks show this one.
pub fn from_local(on_the_clock: Int) -> Int {
  on_the_clock - offset_at(on_the_clock - offset_at(on_the_clock))
}
