// Times, days and the crew's working week.
import json { Json }

pub const minutes_per_hour = 60
pub const minutes_per_day = 1440

// Pours and removals are projected to happen while the crew is at work.
const shift_start = 7 * minutes_per_hour
const shift_end = 17 * minutes_per_hour

// Minutes since 1970 in UTC, so a change of the clocks adds nothing to a floor's age. Whatever is
// recorded falls between the years 2000 and 2200.
pub type Minute = Int where 15_778_080 <= it <= 120_968_640

// Days since 1970 on the site's calendar, within the same years.
pub type Day = Int where 10_957 <= it <= 84_006

pub table Workweek | days: Int | label: Str {
  five             | 5         | "Monday to Friday"
  six              | 6         | "Monday to Saturday"
  seven            | 7         | "Every day"
}

pub Workweek is Json

pub type ClockShift = Int where -120 <= it <= 120

// From the small hours of this day, the clocks are this many minutes ahead of the calendar's
// offset.
pub data ClockChange { day: Int, ahead: ClockShift }

// utc_offset is how many minutes the site's clocks are ahead of UTC. The changes are in order.
pub data Calendar { utc_offset: Int, workweek: Workweek, changes: List<ClockChange> = [] }

// Monday is 0. The first day of 1970 was a Thursday.
pub fn weekday(day: Int) -> Int { (day + 3).floor_mod(7) }

fn Calendar.ahead_on(self, day: Int) -> ClockShift {
  @changes.last_where(change => change.day <= day)?.ahead else 0
}

// Where the clocks go back at midnight, this puts the repeated hour in the new day, though the
// clocks still show the old one.
pub fn Calendar.day_of(self, minute: Int) -> Int {
  claim if @midnight(result) returns start { start <= minute }
  claim if @midnight(result + 1) returns end { minute < end }

  near = (minute + @utc_offset).floor_div(minutes_per_day)
  if minute < @midnight(near) { return near - 1 }
  if minute < @midnight(near + 1) { near } else { near + 1 }
}

// A day begins on the clocks of the day before.
pub fn Calendar.midnight(self, day: Int) -> Int {
  day * minutes_per_day - @utc_offset - @ahead_on(day - 1)
}

pub fn Calendar.morning(self, day: Int) -> Int {
  day * minutes_per_day + shift_start - @utc_offset - @ahead_on(day)
}

pub fn Calendar.is_workday(self, day: Int) -> Bool { weekday(day) < @workweek.days }

// The day itself if it's worked, and otherwise the Monday after.
pub fn Calendar.workday_from(self, day: Int) -> Int {
  claim result >= day and @is_workday(result)
  claim every skipped in day..result { not @is_workday(skipped) }

  if @is_workday(day) { day } else { day + 7 - weekday(day) }
}

pub fn Calendar.add_workdays(self, day: Int, count: Int) -> Int {
  claim result >= day + count

  var reached = @workday_from(day)
  for done in 0..count {
    invariant reached >= day + done

    reached = @workday_from(reached + 1)
  }

  reached
}

// The start of the first shift that begins at this minute or later.
pub fn Calendar.next_shift(self, minute: Int) -> Int {
  claim result >= minute

  day = @day_of(minute)
  @morning(@workday_from(if minute <= @morning(day) { day } else { day + 1 }))
}

// The minute itself if the crew is at work, and otherwise the start of the next shift.
pub fn Calendar.next_work(self, minute: Int) -> Int {
  claim result >= minute

  day = @day_of(minute)
  is_at_work = @is_workday(day) and 0 <= minute - @morning(day) < shift_end - shift_start
  if is_at_work { minute } else { @next_shift(minute) }
}
