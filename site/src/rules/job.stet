// All that the page keeps about one tower.
import json { Json }
import ./calendar { Calendar, Day, Workweek }
import ./conditions { Rules }
import ./diary
import ./pours { Plan, Workdays }
import ./temperature_log { TemperatureLog }
import ./tower {
  Floor, Tower, are_times_in_order, is_all_past, is_poured_in_order, just_typical, max_floors,
}
import ./weather { Forecast }

pub type Name = Text where 1 <= it.size <= 200, "Give the tower a short name."
pub type Level = Int where -20 <= it <= 200, "Enter a level from -20 to 200."
pub type FloorCount = Int where 1 <= it <= max_floors, "Enter from 1 to 200 floors."

// first_level is the number of the lowest floor.
pub data Job {
  name: Name,
  first_level: Level,
  tower: Tower,
  plan: Plan,
  forecast: Forecast,
  is_example: Bool = false,
}

// A downloaded copy has the same versions in it as what the browser keeps.
pub Job is Json { is_saved = true }

// A tower can't be cut below a floor that has been poured.
pub data AlreadyPoured { count: Int }

// Nor below floors of another type than the new top floor's, since they'd come back with that one.
pub data OtherTypes { floors: List<Size> }

pub fn Job.set_floor_count(edit self, count: FloorCount) {
  claim if fails { identical(self, old self) }
  claim succeeds == every i, floor in old @tower.floors {
    i < count
      or floor.poured is none and floor.type_index == (old @tower.floors)[count - 1].type_index
  }

  claim if is_poured_in_order(old @tower.floors) { is_poured_in_order(@tower.floors) }
  claim every i, floor in old @tower.floors {
    floor.poured is none or @tower.floors.get(i) == floor
  }

  claim if succeeds {
    @tower.floors.size == count and every i, floor in @tower.floors {
      floor.type_index == (old @tower.floors)[min(i, (old @tower.floors).size - 1)].type_index
    }
  }

  // No type is lost: going back to the old count would give each floor the type that it had.
  claim every i, floor in old @tower.floors {
    @tower.floors[min(i, @tower.floors.size - 1)].type_index == floor.type_index
  }

  if @tower.floors.find_last_where(it => it.poured is not none) is some(top) and top >= count {
    fail AlreadyPoured { count: top + 1 }
  }

  type_index = @tower.floors[min(count, @tower.floors.size) - 1].type_index
  var others = List<Size>()
  for index, floor in @tower.floors {
    if index >= count and floor.type_index != type_index { others.push(index) }
  }

  if not others.is_empty() { fail OtherTypes { floors: others } }
  @tower.floors = List.filled_by(count, i => @tower.floors.get(i) else Floor { type_index })
}

// The zone has no bearing on which days are worked.
pub fn Job.planned_days(self) -> List<Int> {
  @plan.days(@tower.floors, Calendar { utc_offset: 0, workweek: @plan.workweek })
}

pub fn Job.set_pace(edit self, cycle_days: Workdays, workweek: Workweek) {
  claim @plan == Plan { ..old @plan, cycle_days, workweek }

  // A poured floor keeps its planned day.
  claim every i, floor in old @tower.floors {
    floor.poured is none or @planned_days()[i] == (old self).planned_days()[i]
  }

  // Nothing else about a floor changes, so a pour that was moved stays moved.
  claim @tower.floors.size == (old @tower.floors).size and every i, floor in old @tower.floors {
    @tower.floors[i] == Floor { ..floor, kept_day: @tower.floors[i].kept_day }
  }

  if (cycle_days, workweek) == (@plan.cycle_days, @plan.workweek) { return }
  days = @planned_days()
  for index, edit floor in @tower.floors {
    if floor.poured is not none { floor.kept_day = days[index] }
  }

  @plan = Plan { ..@plan, cycle_days, workweek }
}

pub fn Job.move_pour(edit self, index: Size, day: Day) {
  if index == 0 { @plan.first_pour = day } else { @tower.floors[index].moved_to = day }
}

// Takes back a move, so that the floor is planned a cycle after the one below again.
pub fn Job.follow_floor_below(edit self, index: Size) { @tower.floors[index].moved_to = none }

pub fn new_job(name: Name, floor_count: FloorCount, first_level: Level, first_pour: Day) -> Job {
  Job {
    name,
    first_level,
    tower: Tower {
      types: just_typical(Rules {}),
      floors: List.filled(floor_count, Floor { type_index: 0 }),
      site_log: TemperatureLog(),
    },
    plan: Plan { first_pour, cycle_days: 5, setup_days: 3, mold_sets: 2, workweek: :five },
    forecast: Forecast {},
  }
}

pub table BadCopy | message: Str {
  not_a_tower     | "That isn't a tower that this page saved."
  from_the_future | "That tower has records from the future. Check this device's clock."
}

// Reads a downloaded copy, which has to be one that the diary could have made by now. A record
// that's dated later would turn into evidence as time passed.
pub fn open_copy(text: Str, now: Int) -> Job {
  claim if succeeds {
    is_all_past(result.tower, now) and is_poured_in_order(result.tower.floors)
  }

  claim if succeeds { are_times_in_order(result.tower.floors) }

  job = json.try_decode<Job>(text) else fail BadCopy.not_a_tower
  if not diary.is_possible(job.tower.floors) { fail BadCopy.not_a_tower }
  if job.records_the_future(now) { fail BadCopy.from_the_future }
  job
}

pub fn Job.records_the_future(self, now: Int) -> Bool {
  claim result == not is_all_past(@tower, now)

  is_ahead(@tower.site_log, now) or @tower.floors.any(floor => {
    is_ahead(floor.sensor, now)
      or floor.tests.any(it => it.at > now)
      or [floor.poured, floor.molds_off, floor.props_out].any(time => time is some(at) and at > now)
  })
}

fn is_ahead(log: TemperatureLog, now: Int) -> Bool { log.readings.any(it => it.at > now) }
