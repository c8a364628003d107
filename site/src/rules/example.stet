// The tower that a first visit shows. It's made up, and is always about five weeks into the work.
import ./calendar { Calendar, Minute, minutes_per_day, minutes_per_hour }
import ./conditions { Condition, Megapascals, Rules }
import ./job { Job }
import ./pours { Plan }
import ./projection { project }
import ./temperature_log { Celsius, Reading, TemperatureLog }
import ./tower { Floor, TestResult, Tower, just_typical }
import ./weather { Forecast, Weather }

const floor_count = 12
const cycle_days = 5
const days_ahead: List<Celsius> = [8.5, 8, 9.5, 10, 9, 8, 7.5, 8, 9, 9.5]

const rules = Rules {
  molds: [
    Condition { clauses: [:age(5 * 24)] },
    Condition { clauses: [:warmth(1500)] },
    Condition { clauses: [:strength(15, 1000)] },
  ],
  props: [
    Condition { clauses: [:age(14 * 24)] },
    Condition { clauses: [:strength(30, 3800), :age(28 * 24)] },
  ],
}

// For each floor that has been poured, the days after the pour and the strengths of its tests.
const results: List<List<(Int, Megapascals)>> = [
  [(3, 17.5), (14, 33)],
  [(4, 13.5), (6, 19), (14, 31.5)],
  [(4, 16.5), (14, 30.5)],
  [(4, 16)],
  [(5, 15.5)],
  [],
]

pub fn example(now: Int, utc_offset: Int) -> Job {
  calendar = Calendar { utc_offset, workweek: :six }
  first_pour = workdays_before(calendar, calendar.day_of(now), 2 + (results.size - 1) * cycle_days)
  plan = Plan { first_pour, cycle_days, setup_days: 4, mold_sets: 2, workweek: :six }

  var floors = List.filled(floor_count, Floor { type_index: 0 })
  days = plan.days(floors, calendar)
  for index, tests in results {
    floors[index] = poured_floor(calendar.morning(days[index]), tests)
  }

  var forecast = Forecast { usual: 9 }
  for ahead, celsius in days_ahead { forecast.days[calendar.day_of(now) + ahead] = celsius }

  site_log = autumn_log(calendar, calendar.midnight(first_pour), now)
  var tower = Tower { types: just_typical(rules), floors, site_log }
  remove_what_was_free(edit tower, plan, Weather { calendar, forecast }, now)
  Job { name: "Quayside Tower", first_level: 7, tower, plan, forecast, is_example: true }
}

fn workdays_before(calendar: Calendar, day: Int, count: Int) -> Int {
  var found = day
  while not calendar.is_workday(found)
      or calendar.add_workdays(found, count) > calendar.workday_from(day) {
    found -= 1
  }

  found
}

fn poured_floor(poured: Minute, tests: [(Int, Megapascals)]) -> Floor {
  Floor {
    type_index: 0,
    poured,
    tests: tests.map(((days, strength)) => TestResult {
      at: poured + days * minutes_per_day,
      strength,
    }),
  }
}

// The days grow colder, and the logger's battery ran out for a few of them last week.
fn autumn_log(calendar: Calendar, from: Int, now: Int) -> TemperatureLog {
  var log = TemperatureLog()
  for at in from..now + 1 by minutes_per_hour {
    days_ago = F64(now - at) / F64(minutes_per_day)
    if 3.4 < days_ago < 6.0 { continue }

    time_of_day = F64(at - calendar.midnight(calendar.day_of(at))) / F64(minutes_per_day)
    daily_swing = 2.8 * (6.283 * (time_of_day - 0.375)).sin()
    degrees = 6.6 + 0.3 * days_ago + 1.2 * (days_ago * 0.8).sin() + daily_swing
    log.add(Reading { at, celsius: Celsius.units((degrees * 10.0).to_int_clamped(0, 400)) }, now)
  }

  log
}

// The crew has kept up with the molds, and has one floor of free props still to take out.
fn remove_what_was_free(edit tower: Tower, plan: Plan, weather: Weather, now: Int) {
  for index, outlook in project(tower, plan, weather, now) {
    if outlook.molds.outlook is :met(since) {
      tower.floors[index].molds_off = min(weather.calendar.next_work(since), now)
    }

    if index == 0 and outlook.props.outlook is :met(since) {
      tower.floors[index].props_out = min(weather.calendar.next_work(since), now)
    }
  }
}
