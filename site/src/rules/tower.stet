// What has really happened on site, and the conditions that it's judged by. Nothing here is a
// guess.
import json { Json }
import unicode
import ./calendar { Day, Minute }
import ./conditions { Megapascals, Rules, Stage }
import ./temperature_log { TemperatureLog }
import ./tower_v1 { TowerV1 }
import ./warmth { GapHours, Method }

pub const max_floors = 200
pub const max_types = 20

pub type TypeName = Text where 1 <= unicode.trim(it).char_count() <= 40

pub data FloorType { name: TypeName, rules: Rules }

// The types that a tower starts with.
pub fn just_typical(rules: Rules) -> List<FloorType> { [FloorType { name: "Typical", rules }] }

pub data TestResult { at: Minute, strength: Megapascals }

// A plan may run on for 200 cycles past the last day to which a pour can be moved.
pub type PlannedDay = Int where 10_957 <= it <= 110_000

// A floor's props are the ones that stand under it.
pub data Floor {
  // Its type's place in the tower's list. There's no default, so a copy can't leave it out.
  type_index: Size,
  // The day that its pour has been moved to, if it doesn't simply follow the floor below.
  moved_to: Day? = none,
  // The day that it was planned for, if the cycle or the week has changed since it was poured.
  kept_day: PlannedDay? = none,
  poured: Minute? = none,
  molds_off: Minute? = none,
  props_out: Minute? = none,
  tests: List<TestResult> = [],
  sensor: TemperatureLog = TemperatureLog(),
} where kept_day is none or poured is not none

// The floors run from the bottom up.
pub data Tower {
  types: List<FloorType>,
  floors: List<Floor>,
  site_log: TemperatureLog,
  max_hours_apart: GapHours = 2,
}
  where 1 <= floors.size <= max_floors
    and 1 <= types.size <= max_types
    and are_names_distinct(types)
    and floors.all(floor => floor.type_index < types.size)

// Whether every name differs from the others by more than capitals.
fn are_names_distinct(types: [FloorType]) -> Bool {
  every later in 0..types.size {
    every earlier in 0..later {
      unicode.name_key(types[earlier].name) != unicode.name_key(types[later].name)
    }
  }
}

pub Tower is Json {
  version = 2

  fn upgrade(take old: TowerV1) -> Tower {
    Tower {
      types: just_typical(Rules {
        molds: old.rules.molds,
        props: old.rules.props,
        props_beneath: old.rules.props_beneath,
        datum: old.rules.method.datum,
      }),
      floors: old.floors.map(floor => Floor {
        type_index: 0,
        moved_to: floor.moved_to,
        poured: floor.poured,
        molds_off: floor.molds_off,
        props_out: floor.props_out,
        tests: floor.tests,
        sensor: floor.sensor,
      }),
      site_log: old.site_log,
      max_hours_apart: old.rules.method.max_hours_apart,
    }
  }
}

// Whether no floor is recorded as poured above one that isn't.
pub spec fn is_poured_in_order(floors: [Floor]) -> Bool {
  every above in 0..floors.size {
    every below in 0..above {
      floors[above].poured is none or floors[below].poured is not none
    }
  }
}

// Whether each pour comes after the one below it, and each test and removal after its floor's pour.
pub spec fn are_times_in_order(floors: [Floor]) -> Bool {
  every index, floor in floors {
    if floor.poured is some(poured) {
      (index == 0 or floors[index - 1].poured is some(below) and below < poured)
        and (floor.molds_off is none or floor.molds_off is some(off) and poured < off)
        and (floor.props_out is none or floor.props_out is some(out) and poured < out)
        and every outcome in floor.tests { poured < outcome.at }
    } else {
      floor.molds_off is none and floor.props_out is none and floor.tests.size == 0
    }
  }
}

// Whether every reading, pour, test and removal is dated no later than now.
pub spec fn is_all_past(tower: Tower, now: Int) -> Bool {
  (every reading in tower.site_log.readings { reading.at <= now }) and every floor in tower.floors {
    (floor.poured else now) <= now
      and (floor.molds_off else now) <= now
      and (floor.props_out else now) <= now
      and (every outcome in floor.tests { outcome.at <= now })
      and every reading in floor.sensor.readings { reading.at <= now }
  }
}

pub fn Floor.removed(self, stage: Stage) -> Minute? {
  if stage == :molds { @molds_off } else { @props_out }
}

pub fn Floor.has_sensor(self) -> Bool { not @sensor.readings.is_empty() }

pub fn Tower.type_of(self, floor: Floor) -> read FloorType { @types[floor.type_index] }

pub fn Tower.floors_of(self, type_index: Size) -> List<Size> {
  claim every i: Size { result.has(i) == (@floors.get(i)?.type_index == type_index) }

  var found = List<Size>()
  for index, floor in @floors {
    if floor.type_index == type_index { found.push(index) }
  }

  found
}

pub fn Tower.method_for(self, floor: Floor) -> Method {
  Method { datum: @type_of(floor).rules.datum, max_hours_apart: @max_hours_apart }
}

// Whether the floor at `above` needs the props of the one at `below`, until it can stand.
pub fn Tower.leans_on(self, above: Size, below: Size) -> Bool {
  below < above <= below + @type_of(@floors[above]).rules.props_beneath
}

// A floor with a sensor of its own goes by that alone, so the site's log never fills its gaps.
pub fn Tower.log_for(self, floor: Floor) -> read TemperatureLog {
  if floor.has_sensor() { floor.sensor } else { @site_log }
}

// The sensor of the floor at this index, or the site's log for none.
pub fn Tower.log(self, source: Size?) -> edit TemperatureLog {
  if source is some(index) { @floors[index].sensor } else { @site_log }
}
