import ./fixtures { hour, log_of }

fn degree_hours(readings: [(Int, Int)], poured: Int, now: Int, method: Method = Method {}) -> Int {
  method.tally(log_of(readings), hour(poured), hour(now), 1).total / per_degree_hour
}

test "each stretch counts at the colder of its two readings" {
  expect degree_hours([(0, 10), (1, 14), (3, 12)], 0, 3) == 10 + 2 * 12
}

test "only degrees above the datum count, and frost takes nothing back" {
  readings = [(0, 10), (1, 10), (2, -4), (3, -4)]
  expect degree_hours(readings, 0, 3) == 10
  expect degree_hours(readings, 0, 3, method: Method { datum: -10 }) == 20 + 6 + 6
}

test "nothing is earned in a gap, before the pour, or after the last reading" {
  expect degree_hours([(0, 10), (1, 10), (4, 10), (5, 10)], 0, 5) == 20
  expect degree_hours([(0, 10), (2, 10), (4, 10)], 1, 4) == 30
  expect degree_hours([(0, 10), (2, 10)], 0, 50) == 20
  expect degree_hours([], 0, 50) == 0
}

test "a target is reached at the reading that shows it" {
  log = log_of([(0, 10), (2, 10), (4, 10), (6, 10)])
  expect Method {}.tally(log, hour(0), hour(6), 30 * per_degree_hour).reached_at == hour(4)
  expect Method {}.tally(log, hour(0), hour(3), 30 * per_degree_hour).reached_at is none
}

test "gaps are found at the start, in the middle and at the end" {
  log = log_of([(1, 10), (2, 10), (6, 10), (8, 10)])
  gap = [(0, 1), (2, 6), (8, 11)].map(((from, to)) => Gap { from: hour(from), to: hour(to) })
  expect find_gaps(2, log, hour(0), hour(11)) == gap
  expect find_gaps(2, log, hour(0), hour(10)) == gap[..2]
  expect find_gaps(2, log, hour(5), hour(8)) == [Gap { from: hour(5), to: hour(6) }]
  expect find_gaps(2, log_of([]), hour(8), hour(11)) == gap[2..]
}

type Hour = Int where 0 <= it <= 16
type Degrees = Int where -10 <= it <= 30

test "the tally matches a count made hour by hour" (
  readings: List<(Hour, Degrees)>,
  poured: Hour,
  now: Hour,
) {
  taken = Map.of(readings, ((at, degrees)) => (Int(at), Int(degrees)))
  var expected = 0
  for start in poured..now {
    before = taken.keys().filter(at => at <= start).max() else continue
    after = taken.keys().filter(at => start < at <= now).min() else continue
    colder = min(taken.get(before) else continue, taken.get(after) else continue)
    if after - before <= 2 { expected += max(0, colder) }
  }

  expect degree_hours(readings.map(((at, degrees)) => (Int(at), Int(degrees))), poured, now)
    == expected
}
