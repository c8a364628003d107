import ./conditions { Rules }
import ./fixtures { hour, log_of, tested }
import ./tower { just_typical }

const poured = Floor { type_index: 0, poured: hour(0) }

fn since(floor: Floor, clause: Clause, now: Int) -> Int? {
  tower = Tower {
    types: just_typical(Rules {}),
    floors: [floor],
    site_log: log_of([(0, 10), (2, 10), (4, 10)]),
  }

  met_since(tower, floor, clause, hour(now))
}

fn strong_since(tests: List<TestResult>) -> Int? {
  since(Floor { ..poured, tests }, :strength(20, 1), 100)
}

test "a floor that hasn't been poured meets nothing" {
  for clause in [Clause.age(1), :warmth(1), :strength(1, 1)] {
    expect since(Floor { type_index: 0, tests: [tested(3, 40)] }, clause, 100) is none
  }
}

test "an age is met on the hour" {
  expect since(poured, :age(36), 35) is none
  expect since(poured, :age(36), 36) == hour(36)
}

test "a floor's own sensor replaces the site's log, gaps and all" {
  expect since(poured, :warmth(40), 5) == hour(4)
  expect since(Floor { ..poured, sensor: log_of([(0, 30), (2, 30)]) }, :warmth(40), 5) == hour(2)
  expect since(Floor { ..poured, sensor: log_of([(0, 30), (4, 30)]) }, :warmth(40), 5) is none
}

test "a strength needs a test, however warm the floor has been" {
  expect strong_since([]) is none
  expect strong_since([tested(50, 19.9)]) is none
  expect strong_since([tested(70, 25), tested(30, 12), tested(50, 20)]) == hour(50)
}

test "a low result withdraws a pass from the same time or earlier" {
  expect strong_since([tested(50, 25), tested(60, 18)]) is none
  expect strong_since([tested(50, 25), tested(50, 18)]) is none
  expect strong_since([tested(50, 25), tested(60, 18), tested(70, 21)]) == hour(70)
}

test "a test from before the pour or from the future shows nothing" {
  expect strong_since([tested(-5, 25), tested(101, 25)]) is none
}
