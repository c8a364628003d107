// The time, and how it's written for the reader, who is taken to be on site.
import locale
import time
import ./rules/calendar { ClockChange, ClockShift, minutes_per_day, weekday }

// The changes of the clocks are looked up from a year ago until three years from now.
const weeks_back = 52
const weeks_ahead = 156

pub var now = minute_of(Clock.now())

pub live utc_offset = offset_at(@now)

// Today as the device's clock shows it. Use this for a day that has to agree with the dates and
// times that the page writes, as the strip list's does.
//
// board.calendar_today goes by the rules' Calendar instead, which starts each day by the clocks of
// the day before. So where the clocks go back at midnight, as in Santiago, that's a day ahead of
// this for the hour that's repeated.
pub live clock_today = day_at(@now)

live utc_day = @now / minutes_per_day
pub live clock_changes = changes_around(@utc_day, @utc_offset)

// A hidden tab does no work, and catches up as soon as it's shown.
task keep_time {
  loop {
    if Window.is_visible() { await sleep(20s) } else { await Window.wait_for(["visibilitychange"]) }
    tick()
  }
}

pub fn tick() { @now = minute_of(Clock.now()) }

pub fn minute_of(moment: Moment) -> Int { moment.ms().floor_div(60_000) }

pub fn moment_of(minute: Int) -> Moment {
  Moment.checked_from_ms(minute * 60_000) else panic("no projection runs for thousands of years")
}

pub fn offset_at(minute: Int) -> Int {
  offset = locale.utc_offset(moment_of(minute)) else panic("the browser knows its own time zone")
  offset.ms() / 60_000
}

fn changes_around(today: Int, offset: Int) -> List<ClockChange> {
  var changes = List<ClockChange>(), ahead = 0
  for week in today - weeks_back * 7..today + weeks_ahead * 7 by 7 {
    if ahead_at_noon(week + 6, offset) == ahead { continue }
    for day in week..week + 7 {
      // A zone that moves across the date line isn't followed.
      shift = ClockShift.of(ahead_at_noon(day, offset)) else continue
      if shift != ahead { changes.push(ClockChange { day, ahead: shift }) }
      ahead = shift
    }
  }

  changes
}

fn ahead_at_noon(day: Int, offset: Int) -> Int {
  offset_at(day * minutes_per_day + minutes_per_day / 2 - offset) - offset
}

pub fn date_of(day: Int) -> time.Date { time.Date.from_day_number(day) }

// This has the year only if it's far enough away to be in doubt.
pub fn day_text(day: Int) -> Text {
  is_near = (day - @utc_day).abs() < 180
  name = locale.weekday_name(weekday(day) + 1, short: true)
  "{name} {locale.date(date_of(day), if is_near { :month_and_day } else { :medium })}"
}

// The day that the device's clock shows at this minute, which isn't always Calendar.day_of's.
fn day_at(minute: Int) -> Int { (minute + offset_at(minute)).floor_div(minutes_per_day) }

// The first minute of the day after. Some zones change their clocks at midnight, so this searches
// from the earliest zone's midnight. Every zone is a whole number of quarter hours from UTC.
pub fn end_of(day: Int) -> Int {
  var minute = (day + 1) * minutes_per_day - 14 * 60
  while day_at(minute) <= day { minute += 15 }
  minute
}

pub fn date_text(minute: Int) -> Text { day_text(day_at(minute)) }

pub fn time_text(minute: Int) -> Text {
  "{date_text(minute)}, {locale.moment_time(moment_of(minute))}"
}

// The minute at which the site's clocks show this one.
pub fn from_local(on_the_clock: Int) -> Int {
  on_the_clock - offset_at(on_the_clock - offset_at(on_the_clock))
}
