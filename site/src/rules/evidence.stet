// Decides what has been met. This file can't see the forecast or the schedule.
import ./calendar { minutes_per_hour }
import ./conditions { Clause, Condition, Megapascals, Rules }
import ./tower { Floor, TestResult, Tower, is_all_past }
import ./warmth { Method, logged_warmth, per_degree_hour }

// A strength is shown by a test that reached it, unless a test at that time or later fell short.
pub spec fn is_shown(tests: [TestResult], least: Megapascals, poured: Int, now: Int) -> Bool {
  any passed in tests {
    poured < passed.at <= now
      and every other in tests { other.at < passed.at or other.strength >= least }
  }
}

// A floor goes by its own type. The claims don't call `type_of`, `method_for` or `leans_on`, so
// that one slip can't change both them and the code.
pub spec fn rules_of(tower: Tower, floor: Floor) -> Rules { tower.types[floor.type_index].rules }

// The number of floors of props belongs to the floor that leans on them.
pub spec fn needs_props_of(tower: Tower, above: Int, below: Int) -> Bool {
  0 <= above < tower.floors.size
    and 1 <= above - below <= rules_of(tower, tower.floors[above]).props_beneath
}

// A floor with any reading of its own goes by its sensor alone. The claims don't call `log_for`, so
// that one slip can't change both them and the code.
pub spec fn warmth_of(tower: Tower, floor: Floor, now: Int) -> Int {
  poured = floor.poured else return 0
  log = if floor.sensor.readings.size > 0 { floor.sensor } else { tower.site_log }
  method = Method { datum: rules_of(tower, floor).datum, max_hours_apart: tower.max_hours_apart }
  logged_warmth(method, log, poured, now)
}

pub spec fn is_met(tower: Tower, floor: Floor, clause: Clause, now: Int) -> Bool {
  poured = floor.poured else return false
  match clause {
    :age(hours) => now - poured >= hours * 60
    :warmth(degree_hours) => warmth_of(tower, floor, now) >= degree_hours * 600
    :strength(least, _) => is_shown(floor.tests, least, poured, now)
  }
}

// An empty list frees nothing, since it means that the conditions haven't been entered yet.
pub spec fn are_met(tower: Tower, floor: Floor, conditions: [Condition], now: Int) -> Bool {
  conditions.size > 0 and every condition in conditions {
    any clause in condition.clauses { is_met(tower, floor, clause, now) }
  }
}

pub spec fn can_stand(tower: Tower, floor: Floor, now: Int) -> Bool {
  are_met(tower, floor, rules_of(tower, floor).molds, now)
}

// A floor needs the props beneath it from before it's poured until it can stand.
spec fn are_props_needed_above(tower: Tower, index: Int, now: Int) -> Bool {
  any above in 0..tower.floors.size {
    needs_props_of(tower, above, index) and not can_stand(tower, tower.floors[above], now)
  }
}

pub spec fn are_props_free(tower: Tower, index: Int, now: Int) -> Bool {
  floor = tower.floors.get(index) else return false
  can_stand(tower, floor, now)
    and are_met(tower, floor, rules_of(tower, floor).props, now)
    and not are_props_needed_above(tower, index, now)
}

// A floor whose own sensor has been cold isn't freed by a warm site log or by another floor's
// sensor.
pub proof fn own_sensor_decides(tower: Tower, other: Tower, floor: Floor, now: Int) {
  require floor.sensor.readings.size > 0 and floor.type_index < tower.types.size
  require tower.types == other.types and tower.max_hours_apart == other.max_hours_apart
  claim can_stand(tower, floor, now) == can_stand(other, floor, now)
}

// Whether a floor can stand depends on its own type, whatever the other types say, and whichever
// the other floors have.
pub proof fn own_type_decides(tower: Tower, other: Tower, floor: Floor, now: Int) {
  require floor.type_index < min(tower.types.size, other.types.size)
  require tower.types[floor.type_index].rules == other.types[floor.type_index].rules
  require tower.site_log == other.site_log and tower.max_hours_apart == other.max_hours_apart
  claim can_stand(tower, floor, now) == can_stand(other, floor, now)
}

// If nothing is dated later than now, then waiting earns no warmth and passes no test. Only age
// can be met without a new record.
pub proof fn waiting_is_not_evidence(
  tower: Tower,
  index: Size,
  clause: Clause,
  now: Int,
  later: Int,
) {
  require is_all_past(tower, now) and index < tower.floors.size and now <= later
  require clause is not :age(_)
  claim is_met(tower, tower.floors[index], clause, later)
    == is_met(tower, tower.floors[index], clause, now)
}

// When the records came to meet a clause, or none if they don't meet it now.
pub fn met_since(tower: Tower, floor: Floor, clause: Clause, now: Int) -> Int? {
  claim (result is not none) == is_met(tower, floor, clause, now)
  claim if result is some(at) { floor.poured is some(poured) and poured < at <= now }
  claim every time: Int {
    if time <= now {
      (result is some(at) and at <= time) == is_met(tower, floor, clause, time)
    }
  }

  poured = try floor.poured
  match clause {
    :age(hours) => {
      old_enough = poured + hours * minutes_per_hour
      if old_enough <= now { old_enough } else { none }
    }
    :warmth(degree_hours) => {
      target = degree_hours * per_degree_hour
      tower.method_for(floor).tally(tower.log_for(floor), poured, now, target).reached_at
    }
    :strength(least, _) => shown_since(floor.tests, least, poured, now)
  }
}

fn shown_since(tests: [TestResult], least: Megapascals, poured: Int, now: Int) -> Int? {
  claim (result is not none) == is_shown(tests, least, poured, now)
  claim if result is some(at) { poured < at <= now }
  claim every time: Int {
    if time <= now {
      (result is some(at) and at <= time) == is_shown(tests, least, poured, time)
    }
  }

  standing = tests.filter(passed => {
    poured < passed.at <= now and not tests.any(it => it.at >= passed.at and it.strength < least)
  })

  earliest = try standing.min_by(it => it.at)
  earliest.at
}
