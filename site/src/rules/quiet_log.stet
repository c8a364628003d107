// Finds the floors that are losing warmth because nothing is logging it.
import ./conditions { Stage }
import ./evidence { is_met, met_since, rules_of }
import ./tower { Floor, Tower }
import ./warmth { is_gap }

// Whether any condition that's still unmet, for molds or for props, has a clause about warmth.
spec fn is_waiting_for_warmth(tower: Tower, floor: Floor, now: Int) -> Bool {
  any conditions in [rules_of(tower, floor).molds, rules_of(tower, floor).props] {
    any condition in conditions {
      (any clause in condition.clauses { clause is :warmth(_) })
        and every clause in condition.clauses { not is_met(tower, floor, clause, now) }
    }
  }
}

// Whether a floor has gone without a reading for longer than the engineer allows, since its pour.
spec fn is_quiet(tower: Tower, floor: Floor, now: Int) -> Bool {
  poured = floor.poured else return false
  log = if floor.sensor.readings.size > 0 { floor.sensor } else { tower.site_log }
  since = now - tower.max_hours_apart * 60
  poured < since and every reading in log.readings { reading.at < since or reading.at > now }
}

pub fn floors_losing_warmth(tower: Tower, now: Int) -> List<Size> {
  claim every index, floor in tower.floors {
    result.has(index) == (is_waiting_for_warmth(tower, floor, now) and is_quiet(tower, floor, now))
  }

  var found = List<Size>()
  for index, floor in tower.floors {
    if is_losing_warmth(tower, floor, now) { found.push(index) }
  }

  found
}

fn is_losing_warmth(tower: Tower, floor: Floor, now: Int) -> Bool {
  require floor.type_index < tower.types.size
  claim result == (is_waiting_for_warmth(tower, floor, now) and is_quiet(tower, floor, now))

  poured = floor.poured else return false
  latest = tower.log_for(floor).readings.last_where(it => it.at <= now)?.at else poured
  if not is_gap(tower.max_hours_apart, max(latest, poured), now) { return false }

  Stage.all.any(stage => {
    tower.type_of(floor).rules.conditions(stage).any(condition => {
      condition.clauses.any(clause => clause is :warmth(_))
        and condition.clauses.all(clause => met_since(tower, floor, clause, now) is none)
    })
  })
}
