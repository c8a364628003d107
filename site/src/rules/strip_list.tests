import ./calendar { Workweek }
import ./conditions { Rules }
import ./fixtures { each_of, hour, mild, monday }
import ./pours { Plan }
import ./projection { project }
import ./temperature_log { TemperatureLog }
import ./tower { Tower, just_typical }

// One floor, whose molds and props are both free a day after its pour.
fn listed(poured: Int, day: Int, now: Int) -> List<Item> {
  tower = Tower {
    types: just_typical(Rules { molds: each_of([:age(24)]), props: each_of([:age(24)]) }),
    floors: [Floor { type_index: 0, poured }],
    site_log: TemperatureLog(),
  }

  plan = Plan { first_pour: monday, cycle_days: 5, setup_days: 2, mold_sets: 1, workweek: :seven }
  strip_list(tower.floors, project(tower, plan, mild, now), (day + 1) * 1440)
}

fn both(readiness: Readiness) -> List<Item> {
  [Item { index: 0, stage: :molds, readiness }, Item { index: 0, stage: :props, readiness }]
}

test "a list starts on the first working day after today" {
  for (workweek, days) in [
    (Workweek.five, [1, 2, 3, 4, 7, 7, 7]),
    (Workweek.six, [1, 2, 3, 4, 5, 7, 7]),
    (Workweek.seven, [1, 2, 3, 4, 5, 6, 7]),
  ] {
    for today, expected in days {
      expect next_workday(Calendar { utc_offset: 0, workweek }, monday + today) == monday + expected
    }
  }
}

test "only today and the seven days after it have a list" {
  for day in [monday, monday + 7] { expect can_list(day, monday) }
  for day in [monday - 1, monday + 8, Int.min_value(), Int.max_value()] {
    expect not can_list(day, monday)
  }
}

test "the last minute of a day is due that day, and midnight isn't" {
  expect listed(hour(24) - 1, monday + 1, hour(30)) == both(:held(hour(48) - 1))
  expect listed(hour(24), monday + 1, hour(30)) == []
  expect listed(hour(24), monday + 2, hour(30)) == both(:held(hour(48)))
}

test "what's due is held until the minute that its conditions are met" {
  expect listed(hour(7), monday + 2, hour(31) - 1) == both(:held(hour(31)))
  expect listed(hour(7), monday + 2, hour(31)) == both(:free)
}
