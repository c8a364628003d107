// What's due to be stripped by a day. The crew works from this list, and never sees the page.
import ./calendar { Calendar }
import ./conditions { Stage }
import ./projection { FloorOutlook }
import ./tower { Floor }

pub const days_ahead = 7

// Something can be due without being free. It then has the time that's projected for that.
pub type Readiness = free | held(projected: Int)

pub data Item { index: Size, stage: Stage, readiness: Readiness }

// The day that a list starts on.
pub fn next_workday(calendar: Calendar, today: Int) -> Int {
  claim today < result <= today + 7 and calendar.is_workday(result)
  claim every skipped in today + 1..result { not calendar.is_workday(skipped) }

  calendar.workday_from(today + 1)
}

// This is none for a day that's refused. `day_at` gives the date of a minute.
pub fn strip_list(
  floors: [Floor],
  outlooks: [FloorOutlook],
  day: Int,
  now: Int,
  day_at: pure fn(Int) -> Int,
) -> List<Item>? {
  require outlooks.size == floors.size

  today = day_at(now)
  if day < today or day > today + days_ahead { return none }

  var items = List<Item>()
  for index, floor in floors {
    if floor.poured is none { continue }
    for stage in Stage.all {
      if floor.removed(stage) is not none { continue }
      match outlooks[index].release(stage).outlook {
        :met(_) => items.push(Item { index, stage, readiness: :free })
        :expected(at) if day_at(at) <= day =>
          items.push(Item { index, stage, readiness: :held(at) })
        else => {}
      }
    }
  }

  items
}
