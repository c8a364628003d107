// Draws towers of one or more floor types that are partway up, with pours, readings, tests and
// removals on record. Those are on the hour, so that times often tie, and go through the diary, so
// that a foreman could have entered them.
import random
import ./calendar { Calendar, ClockChange, Workweek }
import ./conditions { Clause, Condition, Megapascals, Rules, Stage }
import ./diary
import ./fixtures { hour, monday }
import ./pours { Plan }
import ./temperature_log { Celsius, Reading, TemperatureLog }
import ./tower { Floor, FloorType, TestResult, Tower }
import ./warmth { Datum }
import ./weather { ColdSpell, Forecast, Weather }

// The weather has no cold spell. `spell` is one to try on it.
pub data Site { tower: Tower, plan: Plan, weather: Weather, spell: ColdSpell, now: Int }

pub fn Site.cold_weather(self) -> Weather { Weather { ..@weather, cold_spell: @spell } }

type Dice { rng: random.Rng }

fn Dice.between(edit self, low: Int, high: Int) -> Int { low + @rng.below(high - low + 1) }

fn Dice.one_in(edit self, count: Int) -> Bool { @rng.below(count) == 0 }

fn Dice.celsius(edit self) -> Celsius { Celsius.units(@between(-30, 250)) }

// Tests and clauses share a few strengths, so that a result is often just enough.
fn Dice.strength(edit self) -> Megapascals { Megapascals.units(@between(2, 4) * 50) }

fn Dice.clause(edit self) -> Clause {
  match @between(1, 3) {
    1 => :age(@between(1, 10) * 12)
    2 => :warmth(@between(1, 15) * 100)
    else => :strength(@strength(), @between(1, 15) * 100)
  }
}

fn Dice.conditions(edit self) -> List<Condition> {
  if @one_in(15) { return [] }
  List.filled_by(@between(1, 3), _ => Condition {
    clauses: List.filled_by(@between(1, 2), _ => @clause()),
  })
}

// A logger that now and then falls silent, and may have stopped.
fn Dice.log(edit self, from_hour: Int, to_hour: Int) -> TemperatureLog {
  var log = TemperatureLog(), at = from_hour
  while at <= to_hour {
    log.add(Reading { at: hour(at), celsius: @celsius() }, hour(to_hour))
    at += if @one_in(20) { @between(3, 40) } else { @between(1, 2) }
  }

  log
}

fn Dice.record_since(edit self, edit floor: Floor, poured_hour: Int, now_hour: Int) {
  if @one_in(3) { floor.sensor = @log(poured_hour + @between(-2, 4), now_hour) }
  if poured_hour == now_hour { return }

  for _ in 0..@between(0, 3) {
    outcome = TestResult { at: hour(@between(poured_hour + 1, now_hour)), strength: @strength() }
    diary.record_test(edit floor, outcome, hour(now_hour))
  }

  for stage in Stage.all {
    at = hour(@between(poured_hour + 1, now_hour))
    if @one_in(2) { diary.record_removal(edit floor, stage, at, hour(now_hour)) }
  }
}

fn Dice.rules(edit self) -> Rules {
  Rules {
    molds: @conditions(),
    props: @conditions(),
    props_beneath: @between(1, 4),
    datum: Datum.units(@between(-1, 1) * 50),
  }
}

fn Dice.tower(edit self, now_hour: Int) -> Tower {
  types = List.filled_by(@between(1, 3), i => FloorType { name: "Type {i}", rules: @rules() })
  floors = List.filled_by(@between(1, 7), _ => Floor { type_index: @between(0, types.size - 1) })
  var tower = Tower { types, floors, site_log: @log(0, now_hour), max_hours_apart: @between(1, 4) }
  var poured_hour = @between(0, 48)
  is_replanned = @one_in(3)
  for index in 0..floors.size {
    if index > 0 and @one_in(6) { tower.floors[index].moved_to = monday + @between(0, 40) }
    if poured_hour > now_hour { continue }
    diary.record_pour(edit tower, index, hour(poured_hour), hour(now_hour))
    @record_since(edit tower.floors[index], poured_hour, now_hour)
    if is_replanned {
      tower.floors[index].kept_day = monday + poured_hour / 24 - @between(0, 3)
    }

    poured_hour += @between(1, 200)
  }

  tower
}

fn Dice.site(edit self, now_hour: Int) -> Site {
  today = monday + now_hour / 24
  plan = Plan {
    first_pour: monday + @between(0, 3),
    cycle_days: @between(1, 6),
    setup_days: @between(1, 3),
    mold_sets: @between(1, 3),
    workweek: Workweek.all[@between(0, 2)],
  }

  var forecast = Forecast { usual: @celsius() }
  for _ in 0..@between(0, 10) { forecast.days[today + @between(-3, 15)] = @celsius() }

  utc_offset = [-480, 0, 330][@between(0, 2)]
  change = ClockChange { day: today + @between(-5, 20), ahead: @between(-1, 1) * 60 }
  calendar = Calendar { utc_offset, workweek: plan.workweek, changes: [change] }
  Site {
    tower: @tower(now_hour),
    plan,
    weather: Weather { calendar, forecast },
    spell: ColdSpell {
      first_day: today + @between(0, 10),
      days: @between(1, 28),
      celsius: Celsius.units(@between(-10, 10) * 10),
    },
    now: hour(now_hour) + [0, 0, 1, 59][@between(0, 3)],
  }
}

pub fn drawn_site(seed: u32) -> Site {
  var dice = Dice { rng: random.new(seed) }
  now_hour = dice.between(0, 400)
  dice.site(now_hour)
}

// A tower of seven floors just before its first day, so every date is projected. It may have a
// slower crew, more molds, a colder winter and a milder spell than the others.
pub fn drawn_unpoured_site(seed: u32) -> Site {
  var dice = Dice { rng: random.new(seed) }
  var site = dice.site(-1)
  last_type = site.tower.types.size - 1
  site.tower.floors = List.filled_by(7, _ => Floor { type_index: dice.between(0, last_type) })
  site.plan.setup_days = dice.between(1, 4)
  site.plan.mold_sets = dice.between(1, 4)
  site.weather.forecast.usual = Celsius.units(dice.between(-5, 25) * 10)
  site.spell.celsius = Celsius.units(dice.between(-5, 25) * 10)
  site
}
