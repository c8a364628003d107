// When a floor can be poured, given the plan, the floor below and the stock of molds.
import json { Json }
import ./calendar { Calendar, Day, Workweek }
import ./tower { Floor }

pub type Workdays = Int where 1 <= it <= 60, "Enter from 1 to 60 working days."
pub type MoldSets = Int where 1 <= it <= 20, "Enter from 1 to 20 sets."

// One set of molds forms one floor. Raising it and laying the steel takes setup_days.
pub data Plan {
  first_pour: Day,
  cycle_days: Workdays,
  setup_days: Workdays,
  mold_sets: MoldSets,
  workweek: Workweek,
}

pub Plan is Json

// Each floor is planned a cycle after the one below, so moving a pour moves those above it too. A
// kept day may since have become a day off, and the cycle then starts on the next working day.
pub fn Plan.days(self, floors: [Floor], calendar: Calendar) -> List<Int> {
  claim result.size == floors.size
  claim every i, floor in floors { floor.kept_day is none or floor.kept_day == result[i] }

  var days = List<Int>(), usual: Int = @first_pour
  for floor in floors {
    day: Int = floor.kept_day else calendar.workday_from(floor.moved_to else usual)
    days.push(day)
    usual = calendar.add_workdays(day + 1, @cycle_days - 1)
  }

  days
}

// Why a pour isn't on its planned day. It's overdue if that has passed and nothing else is in the
// way.
pub type Wait = nothing | overdue | floor_below | molds_of(Size)

// `at` is none if the pour has no date. setup_from is when a projected pour takes its set of molds.
pub data Pour { planned_day: Int, at: Int?, setup_from: Int? = none, wait: Wait = :nothing }

// `comebacks` has the time at which each floor gives its molds back, or none if that has no date.
fn sets_in_use(comebacks: [Int?], at: Int) -> Int {
  comebacks.count(back => not (back is some(time) and time <= at))
}

// The time when the crew can start to raise a floor's molds, and what they wait for until then.
data Start { at: Int?, wait: Wait }

fn wait_for_molds(comebacks: [Int?], sets: Int, earliest: Int) -> Start {
  claim if result.at is some(at) { at >= earliest and sets_in_use(comebacks, at) < sets }
  claim (result.at is none) == (comebacks.count(back => back is none) >= sets)

  if sets_in_use(comebacks, earliest) < sets { return Start { at: earliest, wait: :floor_below } }

  var order = List<(Int, Size)>()
  for index, back in comebacks {
    if back is some(at) and at > earliest { order.push((at, index)) }
  }

  // By the last of those times, every set that has a date is back.
  spec last = order.map(it => it.0).max() else earliest
  prove every back in comebacks { back is none or back is some(at) and at <= last }

  for (at, index) in order.sorted() {
    if sets_in_use(comebacks, at) < sets { return Start { at, wait: :molds_of(index) } }
  }

  stuck = comebacks.find_where(back => back is none) else panic("some set never comes back")
  Start { at: none, wait: :molds_of(stuck) }
}

// The first floor has nothing to wait for but its day.
pub fn first_pour(calendar: Calendar, planned_day: Int, now: Int) -> Pour {
  claim result.planned_day == planned_day
  claim result.at is some(at)
    and result.setup_from == at
    and at >= now
    and calendar.day_of(at) >= planned_day

  at = calendar.next_work(max(calendar.morning(planned_day), now))
  wait: Wait = if calendar.day_of(at) > planned_day { :overdue } else { :nothing }
  Pour { planned_day, at, setup_from: at, wait }
}

// The crew can start on a floor the day after the one below was poured, if a set of molds is free.
pub fn Plan.next_pour(
  self,
  calendar: Calendar,
  planned_day: Int,
  poured_below: Int?,
  comebacks: [Int?],
  now: Int,
) -> Pour {
  claim result.planned_day == planned_day
  claim if result.at is some(at) {
    at >= now
      and calendar.day_of(at) >= planned_day
      and poured_below is some(below)
      and below < at
      and result.setup_from is some(from)
      and from <= at
      and sets_in_use(comebacks, from) < @mold_sets
  }

  claim (result.at is none)
    == (poured_below is none or comebacks.count(back => back is none) >= @mold_sets)

  below = poured_below else return Pour { planned_day, at: none, wait: :floor_below }
  start = wait_for_molds(comebacks, @mold_sets, calendar.morning(calendar.day_of(below) + 1))
  setup_from = start.at else return Pour { planned_day, at: none, wait: start.wait }

  ready_day = calendar.add_workdays(calendar.day_of(setup_from), @setup_days)
  at = calendar.next_work(max(calendar.morning(max(planned_day, ready_day)), now))
  day = calendar.day_of(at)
  wait: Wait = if day == planned_day {
    :nothing
  } else if day == ready_day {
    start.wait
  } else {
    :overdue
  }

  Pour { planned_day, at, setup_from, wait }
}
