// The whole tower's outlook. Each floor's pour waits on the molds below it, and each floor's props
// wait on the floors above it, so this goes up the tower twice.
import ./conditions { Stage, max_prop_floors }
import ./evidence { are_props_free, can_stand, needs_props_of, rules_of }
import ./outlook { Release, Slab, blames_a_met_clause, is_no_later, is_pour_current }
import ./pours { Plan, Pour, first_pour }
import ./status { status }
import ./tower { Floor, Tower, is_poured_in_order }
import ./weather { Weather }

// molds_back is when the floor's set of molds came back into stock, or is expected to.
pub data FloorOutlook { pour: Pour, molds: Release, molds_back: Int?, props: Release }

pub fn FloorOutlook.release(self, stage: Stage) -> Release {
  if stage == :molds { @molds } else { @props }
}

// Whether what's named as holding a floor's molds is what decides their date: they can't be free
// before it's met, and by then all their conditions are.
spec fn is_molds_cause_right(slab: Slab, molds: Release) -> Bool {
  rules = rules_of(slab.tower, slab.floor)
  slab.is_held_by(rules.molds, molds) and slab.meets_all_by(rules.molds, molds.outlook)
}

// The same for props, which may also be held by their own floor or by one that leans on them.
spec fn is_props_cause_right(slab: Slab, molds: [Release], index: Int, props: Release) -> Bool {
  rules = rules_of(slab.tower, slab.floor)
  slab.meets_all_by(rules.props, props.outlook) and match props.cause {
    :own_molds => 0 <= index < molds.size and props.outlook == molds[index].outlook
    :floor_above(above) => needs_props_of(slab.tower, above, index)
      and above < molds.size
      and props.outlook == molds[above].outlook
    :clause(_) | :no_conditions => slab.is_held_by(rules.props, props)
  }
}

// A floor has a set of molds from when its setting up is projected to start, or from its recorded
// pour, until the set is back.
spec fn has_a_set(pour: Pour, molds_back: Int?, time: Int) -> Bool {
  taken = if pour.setup_from is none { pour.at } else { pour.setup_from }
  taken is some(from) and from <= time and not (molds_back is some(back) and back <= time)
}

// A set is back when it's recorded as off. One that's still up isn't counted as back before now or
// before it's free, and has a date for that if it has one for being free.
spec fn is_comeback_right(floor: Floor, molds: Release, molds_back: Int?, now: Int) -> Bool {
  if floor.molds_off is some(at) { return molds_back == at }
  match molds.outlook {
    :met(free) | :expected(free) => molds_back is some(back) and back >= now and back >= free
    :undated => molds_back is none
  }
}

// Only a projected pour has a time for setting up, which is no later than the pour.
spec fn is_setup_right(floor: Floor, pour: Pour) -> Bool {
  if floor.poured is none and pour.at is some(at) {
    pour.setup_from is some(from) and from <= at
  } else {
    pour.setup_from is none
  }
}

pub fn project(tower: Tower, plan: Plan, weather: Weather, now: Int) -> List<FloorOutlook> {
  claim result.size == tower.floors.size

  // The records alone decide what's free, whatever the weather and the plan may be.
  claim every i, floor in tower.floors {
    result[i].molds.outlook.is_met() == can_stand(tower, floor, now)
  }

  claim every i in 0..result.size {
    result[i].props.outlook.is_met() == are_props_free(tower, i, now)
  }

  // They decide since when it has been free, too.
  claim every i, floor in tower.floors {
    every time: Int {
      if time <= now {
        result[i].molds.outlook.was_met_by(time) == can_stand(tower, floor, time)
      }
    }
  }

  claim every i in 0..result.size {
    every time: Int {
      if time <= now {
        result[i].props.outlook.was_met_by(time) == are_props_free(tower, i, time)
      }
    }
  }

  // Molds and props count as removed in good order exactly if, by the records as they stand, they
  // were free at the minute that they came off.
  claim every i, floor in tower.floors {
    if floor.molds_off is some(at) and at <= now {
      (status(floor, result[i], :molds) == :removed) == can_stand(tower, floor, at)
    }
  }

  claim every i, floor in tower.floors {
    if floor.props_out is some(at) and at <= now {
      (status(floor, result[i], :props) == :removed) == are_props_free(tower, i, at)
    }
  }

  // Nobody is told to take out props that have yet to carry a pour, or is given a date for them
  // that comes before every floor that leans on them can stand.
  claim every i in 0..result.size {
    every above in i..result.size {
      if above == i or needs_props_of(tower, above, i) {
        is_no_later(result[above].molds.outlook, result[i].props.outlook)
          and (not result[i].props.outlook.is_met() or tower.floors[above].poured is not none)
      }
    }
  }

  // No release or pour is projected for a time that has passed.
  claim every outlook in result {
    outlook.molds.outlook.is_in_step(now) and outlook.props.outlook.is_in_step(now)
  }

  claim every i, floor in tower.floors { is_pour_current(floor, result[i].pour.at, now) }

  // If props have a date, every floor that leans on them has one for standing that's no later.
  // This compares the times themselves, and doesn't rely on `is_no_later`.
  claim every i in 0..result.size {
    every above in i..result.size {
      if above - i <= tower.types[tower.floors[above].type_index].rules.props_beneath
          and result[i].props.outlook is :met(freed) | :expected(freed) {
        result[above].molds.outlook is :met(stands) | :expected(stands) and stands <= freed
      }
    }
  }

  // What's named as holding a floor is what decides its date.
  claim every i, floor in tower.floors {
    slab = Slab { tower, floor, weather, pour: result[i].pour.at, now }
    is_molds_cause_right(slab, result[i].molds)
      and is_props_cause_right(slab, result.map(it => it.molds), i, result[i].props)
  }

  // Nobody is left waiting for a clause that's been met already, or for a floor that can stand.
  claim every i, floor in tower.floors {
    not blames_a_met_clause(tower, floor, result[i].molds, now)
      and not blames_a_met_clause(tower, floor, result[i].props, now)
  }

  claim every outlook in result {
    if outlook.props.outlook is not :met(_) and outlook.props.cause is :floor_above(above) {
      above < tower.floors.size and not can_stand(tower, tower.floors[above], now)
    }
  }

  // Once setting up has started for a projected pour, the whole tower never has more sets of molds
  // in use than there are. Before that it's a matter of record.
  claim if is_poured_in_order(tower.floors) {
    every time: Int {
      if any outlook in result { outlook.pour.setup_from is some(from) and from <= time } {
        result.count(it => has_a_set(it.pour, it.molds_back, time)) <= plan.mold_sets
      }
    }
  }

  claim every i, floor in tower.floors {
    is_setup_right(floor, result[i].pour)
      and is_comeback_right(floor, result[i].molds, result[i].molds_back, now)
  }

  // A pour goes without a date only if the floor below has none, or no set has one for coming back.
  claim every i, floor in tower.floors {
    (result[i].pour.at is none)
      == (floor.poured is none
        and i > 0
        and (result[i - 1].pour.at is none
          or result[..i].count(it => it.molds_back is none) >= plan.mold_sets))
  }

  cycles = project_cycles(tower, plan, weather, now)
  var outlooks = List<FloorOutlook>()
  for index, cycle in cycles {
    invariant outlooks.size == index
    invariant every i in 0..index { outlooks[i].molds_back == cycles[i].molds_back }
    invariant every time: Int {
      outlooks.count(it => has_a_set(it.pour, it.molds_back, time))
        == cycles[..index].count(it => has_a_set(it.pour, it.molds_back, time))
    }

    invariant every i in 0..index {
      outlooks[i].molds == cycles[i].molds and outlooks[i].pour == cycles[i].pour
    }

    invariant every i in 0..index {
      slab = Slab { tower, floor: tower.floors[i], weather, pour: cycles[i].pour.at, now }
      is_props_cause_right(slab, cycles.map(it => it.molds), i, outlooks[i].props)
    }

    // The props of each floor so far wait for every floor that leans on them.
    invariant every i in 0..index {
      every above in i..cycles.size {
        not (above == i or needs_props_of(tower, above, i))
          or is_no_later(cycles[above].molds.outlook, outlooks[i].props.outlook)
      }
    }

    slab = Slab { tower, floor: tower.floors[index], weather, pour: cycle.pour.at, now }
    props = props_release(slab.release(tower.type_of(slab.floor).rules.props), tower, cycles, index)
    outlooks.push(FloorOutlook {
      pour: cycle.pour,
      molds: cycle.molds,
      molds_back: cycle.molds_back,
      props,
    })
  }

  outlooks
}

// One floor's use of a set of molds.
data Cycle { pour: Pour, molds: Release, molds_back: Int? }

spec fn is_stuck(below: [Cycle], plan: Plan) -> Bool {
  last = below.last() else return false
  last.pour.at is none or below.count(it => it.molds_back is none) >= plan.mold_sets
}

fn project_cycles(tower: Tower, plan: Plan, weather: Weather, now: Int) -> List<Cycle> {
  claim result.size == tower.floors.size
  claim every i, floor in tower.floors {
    result[i].molds.outlook.is_met() == can_stand(tower, floor, now)
  }

  claim every i, floor in tower.floors {
    every time: Int {
      if time <= now {
        result[i].molds.outlook.was_met_by(time) == can_stand(tower, floor, time)
      }
    }
  }

  claim every i, floor in tower.floors {
    is_pour_current(floor, result[i].pour.at, now) and result[i].molds.outlook.is_in_step(now)
  }

  claim every i, floor in tower.floors {
    is_molds_cause_right(
      Slab { tower, floor, weather, pour: result[i].pour.at, now },
      result[i].molds,
    )
  }

  claim every i, floor in tower.floors {
    not blames_a_met_clause(tower, floor, result[i].molds, now)
  }

  claim if is_poured_in_order(tower.floors) {
    every time: Int {
      if any cycle in result { cycle.pour.setup_from is some(from) and from <= time } {
        result.count(it => has_a_set(it.pour, it.molds_back, time)) <= plan.mold_sets
      }
    }
  }

  claim every i, floor in tower.floors {
    is_setup_right(floor, result[i].pour)
      and is_comeback_right(floor, result[i].molds, result[i].molds_back, now)
  }

  claim every i, floor in tower.floors {
    (result[i].pour.at is none) == (floor.poured is none and is_stuck(result[..i], plan))
  }

  planned_days = plan.days(tower.floors, weather.calendar)
  var cycles = List<Cycle>()
  for index, floor in tower.floors {
    invariant cycles.size == index
    invariant every i in 0..index { is_setup_right(tower.floors[i], cycles[i].pour) }

    // A projected floor takes a set only once the floors below have one to spare, and they never
    // take theirs again. No recorded pour comes above it, so the count stays within the stock.
    invariant if is_poured_in_order(tower.floors) {
      every time: Int {
        if any cycle in cycles { cycle.pour.setup_from is some(from) and from <= time } {
          cycles.count(it => has_a_set(it.pour, it.molds_back, time)) <= plan.mold_sets
        }
      }
    }

    pour = pour_after(cycles, floor, planned_days[index], plan, weather, now)
    slab = Slab { tower, floor, weather, pour: pour.at, now }
    molds = slab.release(tower.type_of(floor).rules.molds)
    cycles.push(Cycle { pour, molds, molds_back: molds_back(floor, molds, weather, now) })
  }

  cycles
}

fn pour_after(
  below: [Cycle],
  floor: Floor,
  planned_day: Int,
  plan: Plan,
  weather: Weather,
  now: Int,
) -> Pour {
  claim is_pour_current(floor, result.at, now) and is_setup_right(floor, result)
  claim (result.at is none) == (floor.poured is none and is_stuck(below, plan))

  // No pour is projected with a set of molds that another floor still has.
  claim if floor.poured is none and result.at is some(at) {
    at >= now
      and result.setup_from is some(from)
      and from <= at
      and below.count(it => it.molds_back is none or it.molds_back is some(back) and back > from)
        < plan.mold_sets
  }

  if floor.poured is some(at) { return Pour { planned_day, at } }
  last = below.last() else return first_pour(weather.calendar, planned_day, now)
  plan.next_pour(weather.calendar, planned_day, last.pour.at, below.map(it => it.molds_back), now)
}

// Molds that are free but still up come back as soon as the crew can get to them.
fn molds_back(floor: Floor, molds: Release, weather: Weather, now: Int) -> Int? {
  claim is_comeback_right(floor, molds, result, now)

  if floor.molds_off is some(at) { return at }
  weather.calendar.next_work(max(try molds.outlook.time(), now))
}

// Props wait for their own conditions, for their floor to stand, and for the floors that they
// carry.
fn props_release(own: Release, tower: Tower, cycles: [Cycle], index: Size) -> Release {
  require index < cycles.size and cycles.size == tower.floors.size
  claim is_no_later(own.outlook, result.outlook)
  claim every i in index..cycles.size {
    if i == index or needs_props_of(tower, i, index) {
      is_no_later(cycles[i].molds.outlook, result.outlook)
    }
  }

  claim result == own or any i in index..cycles.size {
    (i == index or needs_props_of(tower, i, index))
      and result.outlook == cycles[i].molds.outlook
      and if i == index {
        result.cause == :own_molds
      } else {
        result.cause is :floor_above(it) and it == i
      }
  }

  var latest = own
  for i in index..min(index + max_prop_floors + 1, cycles.size) {
    if i != index and not tower.leans_on(i, index) { continue }
    outlook = cycles[i].molds.outlook
    if not is_no_later(outlook, latest.outlook) {
      latest = Release { outlook, cause: if i == index { :own_molds } else { :floor_above(i) } }
    }
  }

  latest
}
