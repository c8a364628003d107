// Helpers for the tests of the rules.
import ./calendar { Calendar }
import ./conditions { Clause, Condition, Megapascals }
import ./temperature_log { Celsius, Reading, TemperatureLog }
import ./tower { TestResult }
import ./weather { Forecast, Weather }

// This is 4 January 2027.
pub const monday = 20_822

// The minute that's this many hours into that Monday, in UTC.
pub fn hour(hours: Int) -> Int { monday * 1440 + hours * 60 }

// A log with a reading at each of these hours.
pub fn log_of(readings: [(Int, Int)]) -> TemperatureLog {
  var log = TemperatureLog()
  for (at, degrees) in readings {
    log.add(Reading { at: hour(at), celsius: Celsius.units(degrees * 10) }, hour(at))
  }

  log
}

pub fn each_of(clauses: [Clause]) -> List<Condition> {
  clauses.map(clause => Condition { clauses: [clause] })
}

pub fn tested(at: Int, strength: Megapascals) -> TestResult {
  TestResult { at: hour(at), strength }
}

// It's 10 °C every day, and the crew never has a day off.
pub const mild = Weather {
  calendar: Calendar { utc_offset: 0, workweek: :seven },
  forecast: Forecast {},
}
