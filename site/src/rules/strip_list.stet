// What's due to be stripped by a day. The crew works from this list, and never sees the page.
import ./calendar { Calendar }
import ./conditions { Stage }
import ./evidence { are_props_free, can_stand, needs_props_of }
import ./pours { Plan }
import ./projection { FloorOutlook, project }
import ./tower { Floor, Tower }
import ./weather { Weather }

pub const days_ahead = 7

// Something can be due without being free. It then has the time that's projected for that.
pub type Readiness = free | held(projected: Int)

pub data Item { index: Size, stage: Stage, readiness: Readiness }

// The day that a list starts on.
pub fn next_workday(calendar: Calendar, today: Int) -> Int {
  claim today < result <= today + 7 and calendar.is_workday(result)
  claim every skipped in today + 1..result { not calendar.is_workday(skipped) }

  calendar.workday_from(today + 1)
}

pub fn can_list(day: Int, today: Int) -> Bool {
  claim result == (0 <= day - today <= 7)

  today <= day <= today + days_ahead
}

// Whether this is in place on a poured floor, and is either free already or projected for before
// the day ends, as the item says.
spec fn is_due(item: Item, floors: [Floor], outlooks: [FloorOutlook], day_end: Int) -> Bool {
  floor = floors.get(item.index) else return false
  outlook = outlooks.get(item.index) else return false
  removed = if item.stage == :molds { floor.molds_off } else { floor.props_out }
  release = if item.stage == :molds { outlook.molds } else { outlook.props }
  floor.poured is not none and removed is none and match item.readiness {
    :free => release.outlook is :met(_)
    :held(projected) => release.outlook == :expected(projected) and projected < day_end
  }
}

// Whether the lowest level comes first, molds come before props, and nothing comes twice.
spec fn is_in_order(items: [Item]) -> Bool {
  every later, second in items {
    every earlier in 0..later {
      first = items[earlier]
      first.index < second.index
        or (first.index == second.index and first.stage == :molds and second.stage == :props)
    }
  }
}

// `day_end` is the first minute of the day after the list's.
pub fn strip_list(floors: [Floor], outlooks: [FloorOutlook], day_end: Int) -> List<Item> {
  require outlooks.size == floors.size
  claim every item: Item { result.has(item) == is_due(item, floors, outlooks, day_end) }
  claim is_in_order(result)

  var items = List<Item>()
  for index, floor in floors {
    if floor.poured is none { continue }
    for stage in Stage.all {
      if floor.removed(stage) is not none { continue }
      match outlooks[index].release(stage).outlook {
        :met(_) => items.push(Item { index, stage, readiness: :free })
        :expected(at) if at < day_end => items.push(Item { index, stage, readiness: :held(at) })
        else => {}
      }
    }
  }

  items
}

// Whatever the forecast and the plan say, the crew is told that something is free just when the
// records have freed it.
pub proof fn only_records_free_an_item(
  tower: Tower,
  plan: Plan,
  weather: Weather,
  day_end: Int,
  now: Int,
) {
  claim if project(tower, plan, weather, now) returns outlooks
      and strip_list(tower.floors, outlooks, day_end) returns items {
    every item in items {
      (item.readiness == :free)
        == if item.stage == :molds {
          can_stand(tower, tower.floors[item.index], now)
        } else {
          are_props_free(tower, item.index, now)
        }
    }
  }

  // So it's never sent to take away props that a floor above still needs, poured or not.
  claim if project(tower, plan, weather, now) returns outlooks
      and strip_list(tower.floors, outlooks, day_end) returns items {
    every index in 0..tower.floors.size {
      every above, floor in tower.floors {
        if needs_props_of(tower, above, index) and not can_stand(tower, floor, now) {
          not items.has(Item { index, stage: :props, readiness: :free })
        }
      }
    }
  }
}
