import ./conditions { Rules }
import ./drawn_sites { Site, drawn_site, drawn_unpoured_site }
import ./fixtures { each_of, hour, log_of, mild, monday, tested }
import ./outlook { Outlook }
import ./status { Status }
import ./tower { just_typical }
import ./weather { ColdSpell, Forecast }

const plan = Plan {
  first_pour: monday,
  cycle_days: 4,
  setup_days: 1,
  mold_sets: 1,
  workweek: :seven,
}

// At 10 °C the molds are free after three days, and the props after five.
const rules = Rules {
  molds: each_of([:warmth(720)]),
  props: each_of([:age(120)]),
  props_beneath: 1,
}

fn at_seven(day: Int) -> Int { hour(day * 24 + 7) }

fn tower_of(floors: List<Floor>, take rules_: Rules = rules) -> Tower {
  Tower { types: just_typical(rules_), floors, site_log: log_of([]) }
}

fn pour_days(outlooks: [FloorOutlook]) -> List<Int?> {
  outlooks.map(it => it.pour.at.map(at => mild.calendar.day_of(at) - monday))
}

test "in mild weather every floor keeps to the plan" {
  outlooks = project(tower_of(List.filled(3, Floor { type_index: 0 })), plan, mild, hour(0))
  expect pour_days(outlooks) == [0, 4, 8]
  expect outlooks.map(it => it.molds.outlook.time()) == [at_seven(3), at_seven(7), at_seven(11)]
  expect outlooks.map(it => it.props.outlook.time()) == [at_seven(7), at_seven(11), at_seven(13)]
  expect outlooks.map(it => it.props.cause)
    == [:floor_above(1), :floor_above(2), :clause(:age(120))]
}

test "two frozen days hold the molds, and delay every floor above" {
  cold = Weather { ..mild, cold_spell: ColdSpell { first_day: monday + 1, days: 2, celsius: 0 } }
  tower = tower_of(List.filled(3, Floor { type_index: 0 }))
  outlooks = project(tower, plan, cold, hour(0))
  expect pour_days(outlooks) == [0, 6, 10]
  expect outlooks.map(it => it.pour.wait) == [:nothing, :molds_of(0), :molds_of(1)]
  expect pour_days(project(tower, Plan { ..plan, mold_sets: 2 }, cold, hour(0))) == [0, 4, 8]
}

test "a winter that never ends leaves the floors above with no date" {
  frost = Weather { ..mild, forecast: Forecast { usual: -2 } }
  outlooks = project(tower_of(List.filled(3, Floor { type_index: 0 })), plan, frost, hour(0))
  expect pour_days(outlooks) == [some(0), none, none]
  expect outlooks.all(it => it.props.outlook == :undated)
}

test "a low result two floors up takes back the props that were free" {
  by_test = Rules {
    molds: each_of([:strength(20, 500)]),
    props: each_of([:age(1)]),
    props_beneath: 2,
  }

  var tower = tower_of(
    List.filled(4, Floor { type_index: 0, poured: hour(0), tests: [tested(50, 25)] }),
    rules_: by_test,
  )
  expect project(tower, plan, mild, hour(99)).all(it => it.props.outlook.is_met())

  tower.floors[3].tests.push(tested(60, 15))
  expect project(tower, plan, mild, hour(99)).map(it => it.props.outlook.is_met())
    == [true, false, false, false]
}

test "molds that are free but still up come back no sooner than now" {
  by_age = Rules { ..rules, molds: each_of([:age(24)]) }
  var tower = tower_of(
    [Floor { type_index: 0, poured: at_seven(0) }, Floor { type_index: 0 }],
    rules_: by_age,
  )
  expect pour_days(project(tower, plan, mild, at_seven(4))) == [0, 5]

  tower.floors[0].molds_off = at_seven(2)
  expect pour_days(project(tower, plan, mild, at_seven(4))) == [0, 4]
}

fn outlooks_of(site: Site, weather: Weather) -> List<FloorOutlook> {
  project(site.tower, site.plan, weather, site.now)
}

test "a cold spell never brings a date forward" (seed: u32) {
  site = drawn_unpoured_site(seed)
  usual = outlooks_of(site, site.weather)
  for i, cold in outlooks_of(site, site.cold_weather()) {
    expect (usual[i].pour.at else Int.max_value()) <= (cold.pour.at else Int.max_value())
    expect is_no_later(usual[i].molds.outlook, cold.molds.outlook)
    expect is_no_later(usual[i].props.outlook, cold.props.outlook)
  }
}

test "no more floors are ever in their molds than there are sets" (seed: u32) {
  site = drawn_unpoured_site(seed)
  outlooks = outlooks_of(site, site.weather)
  for floor in outlooks {
    at = floor.pour.at else continue
    in_molds = outlooks.count(other => {
      other.pour.at is some(poured)
        and poured <= at
        and at < (other.molds.outlook.time() else at + 1)
    })

    expect 1 <= in_molds <= site.plan.mold_sets
  }
}

// Without this, the drawn sites could stop reaching a case and their tests would still pass.
test "the drawn sites reach every status, cause and wait" {
  var seen = Set<Text>()
  for seed in 0..200 {
    site = drawn_site(u32(seed))
    for i, outlook in outlooks_of(site, site.weather) {
      seen.add(match outlook.pour.wait {
        :nothing => "on plan"
        :overdue => "overdue"
        :floor_below => "floor below"
        :molds_of(_) => if outlook.pour.at is none { "no set" } else { "late set" }
      })

      for stage in Stage.all {
        seen.add("{stage.name} {status(site.tower.floors[i], outlook, stage).name}")
        seen.add(match outlook.release(stage).cause {
          :clause(:age(_)) => "age"
          :clause(:warmth(_)) => "warmth"
          :clause(:strength(_, _)) => "strength"
          :own_molds => "own molds"
          :floor_above(_) => "floor above"
          :no_conditions => "no conditions"
        })
      }
    }
  }

  (waits, causes) = (5, 6)
  expect seen.size == waits + causes + Stage.all.size * Status.all.size
}

test "on a tower that's partway up, a cold spell brings no date forward and changes no record" (
  seed: u32,
) {
  site = drawn_site(seed)
  usual = outlooks_of(site, site.weather)
  for i, cold in outlooks_of(site, site.cold_weather()) {
    expect (usual[i].pour.at else Int.max_value()) <= (cold.pour.at else Int.max_value())
    for stage in Stage.all {
      (before, after) = (usual[i].release(stage).outlook, cold.release(stage).outlook)
      expect (before.time() else Int.max_value()) <= (after.time() else Int.max_value())
      expect status(site.tower.floors[i], usual[i], stage)
        == status(site.tower.floors[i], cold, stage)
    }
  }
}

test "on a tower that's partway up, no pour is projected while every set is on another floor" (
  seed: u32,
) {
  site = drawn_site(seed)
  outlooks = outlooks_of(site, site.cold_weather())
  for index, floor in site.tower.floors {
    if floor.poured is not none { continue }
    at = outlooks[index].pour.at else continue
    var taken = 0
    for i, other in site.tower.floors {
      off: Int? = if other.molds_off is some(recorded) {
        recorded
      } else {
        outlooks[i].molds.outlook.time()
      }

      if i != index and outlooks[i].pour.at is some(poured) and poured <= at < (off else at + 1) {
        taken += 1
      }
    }

    expect taken < site.plan.mold_sets
  }
}
