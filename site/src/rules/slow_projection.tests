// A slow projection that's written from README.md, and steps through time to find each date. It
// calls none of the rules' functions, so that it doesn't share their mistakes.
import ./calendar { Workweek }
import ./conditions { Clause, Condition, Rules, Stage }
import ./drawn_sites { Site, drawn_site }
import ./fixtures { monday }
import ./job { Job, new_job }
import ./outlook { Outlook }
import ./pours { Workdays }
import ./projection { project }
import ./strip_list { Item, strip_list }
import ./tower { Floor }

// This stands for no date, and is later than any other.
const undated = 1_000_000_000

// What the site's clocks show. A drawn site changes them once, at three in the morning.
fn local(site: Site, minute: Int) -> Int {
  change = site.weather.calendar.changes[0]
  unchanged = minute + site.weather.calendar.utc_offset
  if unchanged >= change.day * 1440 + 180 { unchanged + change.ahead } else { unchanged }
}

fn day_of(site: Site, minute: Int) -> Int { local(site, minute) / 1440 }

fn clock(site: Site, minute: Int) -> Int { local(site, minute) % 1440 }

fn at_seven(site: Site, day: Int) -> Int {
  var at = day * 1440 - site.weather.calendar.utc_offset
  while local(site, at) < day * 1440 + 420 { at += 60 }
  at
}

fn is_worked(site: Site, day: Int) -> Bool {
  match (day - monday).floor_mod(7) {
    5 => site.plan.workweek != :five
    6 => site.plan.workweek == :seven
    else => true
  }
}

// The first working day from `first` that has this many others before it.
fn after_workdays(site: Site, first: Int, count: Int) -> Int {
  var day = first, worked = 0
  while not is_worked(site, day) or worked < count {
    if is_worked(site, day) { worked += 1 }
    day += 1
  }

  day
}

// The day by which one cycle of working days has gone by, not counting `first`.
fn cycle_after(site: Site, first: Int) -> Int {
  var day = first, worked = 0
  while worked < site.plan.cycle_days {
    day += 1
    if is_worked(site, day) { worked += 1 }
  }

  day
}

// The first minute from `from` that's on a working day, from 07:00 to the clock's time `until`.
fn working_minute(site: Site, from: Int, until: Int = 17 * 60 - 1) -> Int {
  if from == undated { return undated }
  var at = from
  while not (is_worked(site, day_of(site, at)) and 420 <= clock(site, at) <= until) { at += 1 }
  at
}

fn own_rules(site: Site, floor: Floor) -> Rules { site.tower.types[floor.type_index].rules }

// The warmth on record by this time, in tenths of a degree for a minute.
fn logged(site: Site, floor: Floor, poured: Int, time: Int) -> Int {
  datum = own_rules(site, floor).datum
  log = if floor.sensor.readings.size == 0 { site.tower.site_log } else { floor.sensor }
  var total = 0
  for i in 1..log.readings.size {
    (first, second) = (log.readings[i - 1], log.readings[i])
    if second.at > time or second.at - first.at > site.tower.max_hours_apart * 60 { continue }
    degrees = min(first.celsius, second.celsius).units - datum.units
    for hour in first.at..second.at by 60 {
      if hour >= poured and degrees > 0 { total += degrees * 60 }
    }
  }

  total
}

fn is_met(site: Site, floor: Floor, clause: Clause, time: Int) -> Bool {
  poured = floor.poured else return false
  match clause {
    :age(hours) => time >= poured + hours * 60
    :warmth(target) => logged(site, floor, poured, time) >= target * 600
    :strength(least, _) => {
      withdrawn = floor.tests.filter(it => it.strength < least).map(it => Int(it.at)).max() else 0
      floor.tests.any(it => withdrawn < it.at <= time)
    }
  }
}

fn forecast_degrees(site: Site, floor: Floor, day: Int) -> Int {
  var celsius = site.weather.forecast.days.get(day) else site.weather.forecast.usual
  if site.weather.cold_spell is some(spell) and 0 <= day - spell.first_day < spell.days {
    celsius = min(celsius, spell.celsius)
  }

  max(0, celsius.units - site.tower.types[floor.type_index].rules.datum.units)
}

// The forecast takes over from the log at the present minute, and is followed for a year.
fn warm_at(site: Site, floor: Floor, pour: Int, target: Int) -> Int {
  start = max(pour, site.now)
  var at = start, total = if floor.poured is none { 0 } else { logged(site, floor, pour, site.now) }
  while total < target * 600 {
    if day_of(site, at) - day_of(site, start) == 365 { return undated }
    degrees = forecast_degrees(site, floor, day_of(site, at))
    fits = [1440, 60].first_where(
      it => clock(site, at) % it == 0
        and day_of(site, at + it - 1) == day_of(site, at)
        and total + degrees * it < target * 600
    )
    total += degrees * (fits else 1)
    at += fits else 1
  }

  at
}

fn clause_time(site: Site, floor: Floor, pour: Int, clause: Clause) -> Int {
  if pour == undated { return undated }
  if is_met(site, floor, clause, site.now) {
    var since = pour
    while not is_met(site, floor, clause, since) { since += 60 }
    return since
  }

  match clause {
    :age(hours) => pour + hours * 60
    :warmth(target) => warm_at(site, floor, pour, target)
    :strength(_, target) =>
      working_minute(site, max(warm_at(site, floor, pour, target), site.now + 1), until: 420)
  }
}

fn conditions_time(site: Site, floor: Floor, pour: Int, conditions: [Condition]) -> Int {
  times = conditions.map(
    condition => condition.clauses.map(it => clause_time(site, floor, pour, it)).min() else undated
  )
  times.max() else undated
}

data Dates { planned_day: Int, pour: Int, molds: Int, molds_back: Int, props: Int = undated }

fn projected_pour(site: Site, below: [Dates], planned_day: Int) -> Int {
  var day = planned_day
  if below.last() is some(last) {
    if last.pour == undated { return undated }
    earliest = at_seven(site, day_of(site, last.pour) + 1)
    starts = below.map(it => max(it.molds_back, earliest)) + [earliest]
    start = starts.filter(at => below.count(it => it.molds_back > at) < site.plan.mold_sets).min()
      else undated
    if start == undated { return undated }
    day = max(day, after_workdays(site, day_of(site, start), site.plan.setup_days))
  }

  working_minute(site, max(at_seven(site, day), site.now))
}

fn slow_dates(site: Site) -> List<Dates> {
  var dates = List<Dates>(), usual_day: Int = site.plan.first_pour
  for floor in site.tower.floors {
    planned_day: Int = floor.kept_day else after_workdays(site, floor.moved_to else usual_day, 0)
    usual_day = cycle_after(site, planned_day)
    pour: Int = floor.poured else projected_pour(site, dates, planned_day)
    molds = conditions_time(site, floor, pour, own_rules(site, floor).molds)
    molds_back: Int = floor.molds_off else working_minute(site, max(molds, site.now))
    dates.push(Dates { planned_day, pour, molds, molds_back })
  }

  // Each floor keeps its own props until it can stand, and as many floors of them as its type says.
  for index, floor in site.tower.floors {
    rules = own_rules(site, floor)
    dates[index].props = conditions_time(site, floor, dates[index].pour, rules.props)
    for below in max(0, index - rules.props_beneath)..=index {
      dates[below].props = max(dates[below].props, dates[index].molds)
    }
  }

  dates
}

fn outlook_at(time: Int, now: Int) -> Outlook {
  if time == undated { :undated } else if time <= now { :met(time) } else { :expected(time) }
}

test "every date matches a slow projection, with a cold spell and without" (
  seed: u32,
  is_cold: Bool,
) {
  var site = drawn_site(seed)
  if is_cold { site.weather = site.cold_weather() }

  expected = slow_dates(site)
  for i, found in project(site.tower, site.plan, site.weather, site.now) {
    expect found.pour.planned_day == expected[i].planned_day
    expect (found.pour.at else undated) == expected[i].pour
    expect found.molds.outlook == outlook_at(expected[i].molds, site.now)
    expect (found.molds_back else undated) == expected[i].molds_back
    expect found.props.outlook == outlook_at(expected[i].props, site.now)
  }
}

test "at each change of pace, poured floors keep their days and the rest follow the top one" (
  seed: u32,
  paces: List<(Workdays, Workweek)>,
) {
  var site = drawn_site(seed)
  var job = Job { ..new_job("Drawn", 1, 1, monday), tower: site.tower, plan: site.plan }
  var days = job.planned_days()
  for (cycle_days, workweek) in paces {
    job.set_pace(cycle_days, workweek)
    site.plan = job.plan
    for i, floor in site.tower.floors {
      if floor.poured is not none { continue }
      usual_day: Int = if i == 0 { site.plan.first_pour } else { cycle_after(site, days[i - 1]) }
      days[i] = after_workdays(site, floor.moved_to else usual_day, 0)
    }

    expect job.planned_days() == days
  }
}

test "a pour's reason for being late is a true one" (seed: u32) {
  site = drawn_site(seed)
  dates = slow_dates(site)
  for i, found in project(site.tower, site.plan, site.weather, site.now) {
    if site.tower.floors[i].poured is not none { continue }
    (planned_day, pour) = (dates[i].planned_day, dates[i].pour)
    expect (found.pour.wait == :nothing) == (day_of(site, pour) == planned_day)

    match found.pour.wait {
      :nothing => {}
      :overdue => expect pour == working_minute(site, site.now)
      :floor_below => expect follows(site, dates[i - 1].pour, 1, pour)
      :molds_of(lender) => expect lender < i and follows(site, dates[lender].molds_back, 0, pour)
    }
  }
}

// Whether a pour is on the day that setting up ends, if that starts some days after a time.
fn follows(site: Site, time: Int, days: Int, pour: Int) -> Bool {
  if time == undated { return pour == undated }
  day_of(site, pour) == after_workdays(site, day_of(site, time) + days, site.plan.setup_days)
}

fn slow_strip_list(site: Site, dates: [Dates], day: Int) -> List<Item> {
  var items = List<Item>()
  for index, floor in site.tower.floors {
    for (stage, removed, due) in [
      (Stage.molds, floor.molds_off, dates[index].molds),
      (Stage.props, floor.props_out, dates[index].props),
    ] {
      is_in_place = floor.poured is not none and removed is none
      if is_in_place and due != undated and day_of(site, due) <= day {
        items.push(Item {
          index,
          stage,
          readiness: if due <= site.now { :free } else { :held(due) },
        })
      }
    }
  }

  items
}

test "each day's strip list matches the slow projection" (seed: u32) {
  site = drawn_site(seed)
  dates = slow_dates(site)
  outlooks = project(site.tower, site.plan, site.weather, site.now)
  today = day_of(site, site.now)
  var day_end = site.now
  for day in today..=today + 7 {
    while day_of(site, day_end) <= day { day_end += 1 }
    expect strip_list(site.tower.floors, outlooks, day_end) == slow_strip_list(site, dates, day)
  }
}
