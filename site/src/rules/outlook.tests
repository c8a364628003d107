import ./conditions { Rules }
import ./fixtures { each_of, hour, log_of, mild, tested }
import ./tower { just_typical }
import ./weather { Forecast }

// The floor was poured at hour 0 and has earned 40 degree-hours, with a gap from hour 4 to hour 10.
fn release(
  conditions: [Condition],
  floor: Floor = Floor { type_index: 0 },
  weather: Weather = mild,
) -> Release {
  poured = Floor { ..floor, poured: hour(0) }
  tower = Tower {
    types: just_typical(Rules {}),
    floors: [poured],
    site_log: log_of([(0, 10), (2, 10), (4, 10)]),
  }

  Slab { tower, floor: poured, weather, pour: hour(0), now: hour(10) }.release(conditions)
}

test "the slowest condition holds a floor up" {
  expect release(each_of([:age(12), :warmth(100), :age(2)]))
    == Release { outlook: :expected(hour(16)), cause: :clause(:warmth(100)) }
  expect release(each_of([:age(8), :warmth(40)]))
    == Release { outlook: :met(hour(8)), cause: :clause(:age(8)) }
}

test "the quickest of a condition's clauses meets it" {
  expect release([Condition { clauses: [:warmth(100), :age(12)] }])
    == Release { outlook: :expected(hour(12)), cause: :clause(:age(12)) }
  expect release([Condition { clauses: [:warmth(100), :age(9)] }]).outlook == :met(hour(9))
}

test "a heat wave brings a date closer, but meets nothing and fills no gap" {
  heat = Weather { ..mild, forecast: Forecast { usual: 60 } }
  expect release(each_of([:warmth(100)]), weather: heat).outlook == :expected(hour(11))
}

test "a test is expected on the first morning after the floor should be strong enough" {
  expect release(each_of([:strength(20, 300)])).outlook == :expected(hour(48 + 7))
  expect release(each_of([:strength(20, 10)])).outlook == :expected(hour(24 + 7))
  expect release(each_of([:strength(20, 300)]), floor: Floor {
    type_index: 0,
    tests: [tested(9, 20)],
  }).outlook == :met(hour(9))
}

test "with no conditions entered, nothing is free" {
  expect release([]) == Release { outlook: :undated, cause: :no_conditions }
}
