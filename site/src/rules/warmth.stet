// How much warmth a floor has earned from a log. Engineers call this maturity: the degrees above a
// datum, multiplied by the time spent there.
import ./calendar { minutes_per_hour }
import ./temperature_log { Celsius, Reading, TemperatureLog }

// Warmth is counted in tenths of a degree for a minute, so that no sum is ever rounded.
pub const per_degree_hour = 600

pub type Datum = Decimal(1) where -15 <= it <= 20, "Enter a datum from -15 to 20 °C."
pub type GapHours = Int where 1 <= it <= 24, "Enter from 1 to 24 hours."

// How one floor's warmth is counted. Two readings that are more than max_hours_apart have a gap
// between them.
pub data Method { datum: Datum = 0, max_hours_apart: GapHours = 2 }

// The warmth that a minute at this temperature earns.
pub fn Method.rate(self, celsius: Celsius) -> Int { max(0, celsius.units - @datum.units) }

pub fn is_gap(max_hours_apart: GapHours, from: Int, to: Int) -> Bool {
  to - from > max_hours_apart * minutes_per_hour
}

// The time between two readings counts at the colder of them, once the second has been taken.
fn Method.earned_between(self, first: Reading, second: Reading, poured: Int, now: Int) -> Int {
  claim result == stretch_warmth(self, first, second, poured, now)

  minutes = second.at - max(first.at, poured)
  if minutes <= 0 or second.at > now or is_gap(@max_hours_apart, first.at, second.at) { return 0 }
  minutes * min(@rate(first.celsius), @rate(second.celsius))
}

// What the time between two neighboring readings is worth. This calls nothing that the code does,
// so that one slip can't change both.
spec fn stretch_warmth(
  method: Method,
  first: Reading,
  second: Reading,
  poured: Int,
  now: Int,
) -> Int {
  claim result >= 0
  claim if second.at <= poured or second.at > now { result == 0 }

  is_logged = second.at <= now and second.at - first.at <= method.max_hours_apart * 60
  colder = min(first.celsius.units, second.celsius.units)
  minutes = min(second.at - first.at, second.at - poured)
  if not is_logged or minutes <= 0 or colder <= method.datum.units { return 0 }
  minutes * (colder - method.datum.units)
}

// The warmth that a floor has earned from the first `count` readings.
pub spec fn earned_from(
  method: Method,
  readings: [Reading],
  count: Int,
  poured: Int,
  now: Int,
) -> Int {
  claim result >= 0

  if count < 2 or count > readings.size { return 0 }
  earned_from(method, readings, count - 1, poured, now)
    + stretch_warmth(method, readings[count - 2], readings[count - 1], poured, now)
}

pub spec fn logged_warmth(method: Method, log: TemperatureLog, poured: Int, now: Int) -> Int {
  earned_from(method, log.readings, log.readings.size, poured, now)
}

// reached_at is the time of the reading that brought the total up to the target.
pub data Tally { total: Int, reached_at: Int? }

pub fn Method.tally(self, log: TemperatureLog, poured: Int, now: Int, target: Int) -> Tally {
  require target > 0
  claim result.total == logged_warmth(self, log, poured, now)
  claim (result.reached_at is not none) == (result.total >= target)
  claim if result.reached_at is some(at) { poured < at <= now }
  claim every time: Int {
    if time <= now {
      (result.reached_at is some(at) and at <= time)
        == (logged_warmth(self, log, poured, time) >= target)
    }
  }

  var total = 0, reached_at: Int? = none
  for i in 1..log.readings.size {
    invariant every time: Int {
      if time <= now and i <= log.readings.size {
        earned = earned_from(self, log.readings, i, poured, time)
        (reached_at is some(at) and at <= time) == (earned >= target)
          and (time < log.readings[i - 1].at or earned == total)
      }
    }

    total += @earned_between(log.readings[i - 1], log.readings[i], poured, now)
    if reached_at is none and total >= target { reached_at = log.readings[i].at }
  }

  Tally { total, reached_at }
}

// If the log is silent for longer than the engineer allows, a floor has no more warmth at the end
// of that silence than it had at the start, however warm the readings on each side are.
pub proof fn gaps_earn_nothing(
  method: Method,
  log: TemperatureLog,
  poured: Int,
  from: Int,
  to: Int,
) {
  require to - from > method.max_hours_apart * 60
  require every reading in log.readings { reading.at <= from or reading.at >= to }
  claim logged_warmth(method, log, poured, to) == logged_warmth(method, log, poured, from)
}

// A floor never has more warmth than if it had spent its whole life at the log's warmest reading.
pub proof fn earns_no_more_than_the_warmest(
  method: Method,
  log: TemperatureLog,
  poured: Int,
  now: Int,
  warmest: Celsius,
) {
  require every reading in log.readings { reading.celsius <= warmest }
  claim logged_warmth(method, log, poured, now)
    <= max(0, now - poured) * max(0, warmest.units - method.datum.units)

  spec most = max(0, warmest.units - method.datum.units)
  if log.readings.size > 0 {
    earned_at_most(method, log, log.readings.size, poured, now, most)
  }
}

proof fn earned_at_most(
  method: Method,
  log: TemperatureLog,
  count: Int,
  poured: Int,
  now: Int,
  most: Int,
) {
  require 1 <= count <= log.readings.size and most >= 0
  require every reading in log.readings { reading.celsius.units - method.datum.units <= most }
  claim earned_from(method, log.readings, count, poured, now)
    <= max(0, min(now, log.readings[count - 1].at) - poured) * most

  if count > 1 { earned_at_most(method, log, count - 1, poured, now, most) }
}

// A stretch of time that earns nothing because the log doesn't cover it.
pub data Gap { from: Int, to: Int }

// The gaps between two times, cut to fit. A silence at either end of the log is one too.
pub fn find_gaps(max_hours_apart: GapHours, log: TemperatureLog, from: Int, to: Int) -> List<Gap> {
  var gaps = List<Gap>(), previous: Int? = none
  for reading in log.readings {
    is_silent = previous.map(at => is_gap(max_hours_apart, at, reading.at)) else true
    gap = Gap { from: max(previous else from, from), to: min(reading.at, to) }
    if is_silent and gap.from < gap.to { gaps.push(gap) }
    previous = reading.at
  }

  last = previous else from
  if is_gap(max_hours_apart, last, to) and from < to {
    gaps.push(Gap { from: max(last, from), to })
  }

  gaps
}
