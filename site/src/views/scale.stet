// Where times fall across a chart.
import ../rules/calendar { Calendar, minutes_per_day, weekday }
import ../rules/projection { FloorOutlook }

const least_days = 21
const most_ticks = 8

// A chart runs from the start of first_day for this many days.
pub data Scale { calendar: Calendar, first_day: Int, days: Int } where days >= 1

// A scale that holds every date of these floors, with a little room at each end.
pub fn fitting(outlooks: [FloorOutlook], calendar: Calendar) -> Scale {
  var days = List<Int>()
  for floor in outlooks {
    days.push(floor.pour.planned_day)
    for time in [floor.pour.at, floor.molds.outlook.time(), floor.props.outlook.time()] {
      if time is some(at) { days.push(calendar.day_of(at)) }
    }
  }

  first = days.min() else panic("a tower has a floor")
  last = days.max() else first
  Scale { calendar, first_day: first - 2, days: max(least_days, last - first + 5) }
}

pub fn Scale.start(self) -> Int { @calendar.midnight(@first_day) }

pub fn Scale.end(self) -> Int { @calendar.midnight(@first_day + @days) }

// How far across a minute is, as a percentage. One that's off the chart goes at its edge.
pub fn Scale.percent(self, minute: Int) -> F64 {
  (F64(minute - @start()) * 100.0 / F64(@days * minutes_per_day)).clamp(0.0, 100.0)
}

// The Mondays to label, which are thinned out on a long chart.
pub fn Scale.ticks(self) -> List<Int> {
  step = 7 * @days.ceil_div(7 * most_ticks)
  monday = @first_day + (7 - weekday(@first_day)) % 7
  room_for_label = @days / 12
  List.filled_by(
    (@first_day + @days - room_for_label - monday).ceil_div(step),
    i => monday + i * step,
  )
}
