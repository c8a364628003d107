// Entries in the site's diary. One is refused only if it can't have happened. Molds or props that
// came off too soon did happen, so that's recorded, and the page then warns of it.
import ./calendar { Minute }
import ./conditions { Stage }
import ./tower { Floor, TestResult, Tower, are_times_in_order, is_poured_in_order }

pub table Refusal   | message: Str {
  in_future         | "That time hasn't come yet. Record only what has happened."
  below_not_poured  | "Record the pour of the floor below first."
  not_after_below   | "That isn't after the floor below was poured."
  not_before_above  | "That isn't before the floor above was poured."
  not_before_record | "That isn't before this floor's tests and removals."
  not_after_pour    | "That isn't after this floor was poured."
  above_is_poured   | "Erase the pour of the floor above first."
  has_records       | "Erase this floor's tests and removals first."
}

// The times of all that has been recorded since the pour.
fn later_records(floor: Floor) -> List<Int> {
  var times: List<Int> = floor.tests.map(it => Int(it.at))
  if floor.molds_off is some(at) { times.push(at) }
  if floor.props_out is some(at) { times.push(at) }
  times
}

// Whether the diary could have made these records, given time.
pub fn is_possible(floors: [Floor]) -> Bool {
  claim result == are_times_in_order(floors)
  claim if result { is_poured_in_order(floors) }

  for index, floor in floors {
    if floor.poured is some(at) {
      follows_below = index == 0 or floors[index - 1].poured is some(below) and below < at
      if not follows_below or later_records(floor).any(it => it <= at) { return false }
    } else if not later_records(floor).is_empty() {
      return false
    }
  }

  true
}

fn poured_at(tower: Tower, index: Int) -> Minute? { (try tower.floors.get(index)).poured }

fn check_follows_pour(floor: Floor, at: Minute, now: Int) {
  if at > now { fail Refusal.in_future }
  if not (floor.poured is some(poured) and poured < at) { fail Refusal.not_after_pour }
}

// Whether a pour at this time comes after the one below, and before the one above and all of the
// floor's other records.
spec fn fits_in(floors: [Floor], index: Int, at: Int) -> Bool {
  floor = floors.get(index) else return false
  (index == 0 or floors[index - 1].poured is some(below) and below < at)
    and not (floors.get(index + 1)?.poured is some(above) and above <= at)
    and not (floor.molds_off is some(off) and off <= at)
    and not (floor.props_out is some(out) and out <= at)
    and every outcome in floor.tests { outcome.at > at }
}

// A pour that's erased takes its kept day with it.
spec fn is_only_pour_changed(before: Tower, after: Tower, index: Int, poured: Minute?) -> Bool {
  after.types == before.types
    and after.max_hours_apart == before.max_hours_apart
    and after.site_log == before.site_log
    and after.floors.size == before.floors.size
    and every i, floor in before.floors {
      kept_day = if poured is none { none } else { floor.kept_day }
      after.floors[i] == if i == index { Floor { ..floor, poured, kept_day } } else { floor }
    }
}

pub fn record_pour(edit tower: Tower, index: Size, at: Minute, now: Int) {
  require index < tower.floors.size
  claim succeeds == (at <= now and fits_in(old tower.floors, index, at))
  claim if fails { identical(tower, old tower) } else { at <= now }
  claim if succeeds { is_only_pour_changed(old tower, tower, index, at) }

  claim if is_poured_in_order(old tower.floors) { is_poured_in_order(tower.floors) }
  claim if are_times_in_order(old tower.floors) { are_times_in_order(tower.floors) }

  if at > now { fail Refusal.in_future }
  if index > 0 {
    below = poured_at(tower, index - 1) else fail Refusal.below_not_poured
    if at <= below { fail Refusal.not_after_below }
  }

  if poured_at(tower, index + 1) is some(above) and at >= above { fail Refusal.not_before_above }
  if later_records(tower.floors[index]).any(it => it <= at) { fail Refusal.not_before_record }
  tower.floors[index].poured = at
}

pub fn erase_pour(edit tower: Tower, index: Size) {
  claim if fails {
    identical(tower, old tower)
  } else {
    is_only_pour_changed(old tower, tower, index, none)
  }

  claim if is_poured_in_order(old tower.floors) { is_poured_in_order(tower.floors) }
  claim if are_times_in_order(old tower.floors) { are_times_in_order(tower.floors) }

  if poured_at(tower, index + 1) is not none { fail Refusal.above_is_poured }
  if not later_records(tower.floors[index]).is_empty() { fail Refusal.has_records }
  tower.floors[index].kept_day = none
  tower.floors[index].poured = none
}

pub fn record_removal(edit floor: Floor, stage: Stage, at: Minute, now: Int) {
  claim if fails { identical(floor, old floor) } else { at <= now }
  claim succeeds == (old floor.poured is some(poured) and poured < at <= now)
  claim if succeeds and stage == :molds { floor == Floor { ..old floor, molds_off: at } }
  claim if succeeds and stage == :props { floor == Floor { ..old floor, props_out: at } }

  check_follows_pour(floor, at, now)
  if stage == :molds { floor.molds_off = at } else { floor.props_out = at }
}

pub fn erase_removal(edit floor: Floor, stage: Stage) {
  claim if stage == :molds { floor == Floor { ..old floor, molds_off: none } }
  claim if stage == :props { floor == Floor { ..old floor, props_out: none } }

  if stage == :molds { floor.molds_off = none } else { floor.props_out = none }
}

pub fn record_test(edit floor: Floor, outcome: TestResult, now: Int) {
  claim if fails { identical(floor, old floor) } else { outcome.at <= now }
  claim succeeds == (old floor.poured is some(poured) and poured < outcome.at <= now)

  // A low result that was lost would leave a pass standing.
  claim if succeeds { is_permutation(floor.tests, old floor.tests + [outcome]) }
  claim floor == Floor { ..old floor, tests: floor.tests }

  check_follows_pour(floor, outcome.at, now)
  floor.tests.push(outcome)
  floor.tests.sort_by(it => it.at)
}

// Two tests may be just alike, and then only one of them goes.
pub fn erase_test(edit floor: Floor, outcome: TestResult) {
  claim if (old floor.tests).has(outcome) {
    is_permutation(floor.tests + [outcome], old floor.tests)
  } else {
    floor.tests == old floor.tests
  }

  claim floor == Floor { ..old floor, tests: floor.tests }

  if floor.tests.find(outcome) is some(position) { _ = floor.tests.remove(position) }
}
