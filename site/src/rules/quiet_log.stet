// Finds the floors that are losing warmth because nothing is logging it.
import ./conditions { Stage }
import ./evidence { is_met }
import ./status { Story }
import ./tower { Floor, Tower }

// Whether any condition that's still unmet, for molds or for props, has a clause about warmth.
spec fn is_waiting_for_warmth(tower: Tower, floor: Floor, now: Int) -> Bool {
  any conditions in [tower.rules.molds, tower.rules.props] {
    any condition in conditions {
      (any clause in condition.clauses { clause is :warmth(_) })
        and every clause in condition.clauses { not is_met(tower, floor, clause, now) }
    }
  }
}

// Whether a floor has gone without a reading for longer than the engineer allows, since its pour.
spec fn is_quiet(tower: Tower, floor: Floor, now: Int) -> Bool {
  poured = floor.poured else return false
  log = if floor.sensor.readings.size > 0 { floor.sensor } else { tower.site_log }
  since = now - tower.rules.method.max_hours_apart * 60
  poured < since and every reading in log.readings { reading.at < since or reading.at > now }
}

pub fn is_losing_warmth(tower: Tower, story: Story, now: Int) -> Bool {
  claim result
    == (is_waiting_for_warmth(tower, story.floor, now) and is_quiet(tower, story.floor, now))

  poured = story.floor.poured else return false
  is_waiting = Stage.all.any(stage => {
    story.status(stage) == :held and story.outlook.release(stage).cause is :clause(:warmth(_))
  })

  latest = tower.log_for(story.floor).readings.last()?.at else poured
  is_waiting and tower.rules.method.is_gap(max(latest, poured), now)
}
