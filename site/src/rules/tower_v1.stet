// A tower as it was saved before there were floor types. Browsers and downloaded copies still have
// these.
import json { Json }
import ./calendar { Day, Minute }
import ./conditions { Condition, PropFloors }
import ./temperature_log { TemperatureLog }
import ./tower { TestResult, max_floors }
import ./warmth { Datum, GapHours }

pub data MethodV1 { datum: Datum = 0, max_hours_apart: GapHours = 2 }

pub data RulesV1 {
  molds: List<Condition> = [],
  props: List<Condition> = [],
  props_beneath: PropFloors = 2,
  method: MethodV1 = MethodV1 {},
}

pub data FloorV1 {
  moved_to: Day? = none,
  poured: Minute? = none,
  molds_off: Minute? = none,
  props_out: Minute? = none,
  tests: List<TestResult> = [],
  sensor: TemperatureLog = TemperatureLog(),
}

pub data TowerV1 { rules: RulesV1, floors: List<FloorV1>, site_log: TemperatureLog }
  where 1 <= floors.size <= max_floors

pub TowerV1 is Json
