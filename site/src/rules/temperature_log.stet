// The readings of one thermometer.
import json { Json }
import ./calendar { Minute }

pub type Celsius = Decimal(1) where -60 <= it <= 100, "Enter a temperature from -60 to 100 °C."

pub data Reading { at: Minute, celsius: Celsius }

pub type TemperatureLog { pub readonly readings: List<Reading> }
  // The readings are in order of time, and no minute has two.
  claim every i in 1..@readings.size { @readings[i - 1].at < @readings[i].at }

pub TemperatureLog is Json

pub fn TemperatureLog.new() -> TemperatureLog { TemperatureLog { readings: [] } }

// A reading replaces any that has the same time, so a log can be corrected or imported twice. One
// from the future is left out: it's a forecast, and would otherwise turn into evidence as time
// passed.
pub fn TemperatureLog.add(edit self, reading: Reading, now: Int) {
  claim if reading.at > now { identical(self, old self) } else { @readings.has(reading) }
  claim every kept in @readings { kept == reading or (old @readings).has(kept) }
  claim every other in old @readings { other.at == reading.at or @readings.has(other) }

  if reading.at > now { return }
  position = @readings.partition_point(other => other.at < reading.at)
  if position < @readings.size and @readings[position].at == reading.at {
    @readings[position] = reading
  } else {
    @readings.insert(position, reading)
  }
}

pub fn TemperatureLog.add_all(edit self, readings: [Reading], now: Int) {
  // The log gains nothing but these readings, and none of them from the future.
  claim every kept in @readings {
    (old @readings).has(kept) or readings.has(kept) and kept.at <= now
  }

  // Every minute that they cover then has one of them, and the rest of the log is as it was.
  claim every given in readings {
    given.at > now or any kept in @readings { kept.at == given.at and readings.has(kept) }
  }

  claim every other in old @readings {
    @readings.has(other) or any given in readings { given.at == other.at }
  }

  for reading in readings.sorted_by(it => it.at) { @add(reading, now) }
}

pub fn TemperatureLog.without(self, times: Set<Int>) -> TemperatureLog {
  claim every reading: Reading {
    result.readings.has(reading) == (@readings.has(reading) and not times.has(reading.at))
  }

  var kept = TemperatureLog()
  for reading in @readings {
    if not times.has(reading.at) { kept.add(reading, reading.at) }
  }

  kept
}
