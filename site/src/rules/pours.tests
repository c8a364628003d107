import ./fixtures { hour, monday }

const weekdays = Calendar { utc_offset: 0, workweek: :five }

const plan = Plan {
  first_pour: monday,
  cycle_days: 4,
  setup_days: 2,
  mold_sets: 2,
  workweek: :five,
}

// The floor below was poured at seven on Monday, and it's noon that day.
fn pour(planned: Int, comebacks: [Int?], now: Int = 12) -> (Int?, Wait) {
  found = plan.next_pour(weekdays, monday + planned, hour(7), comebacks, hour(now))
  (found.at, found.wait)
}

test "pours are planned in working days, and follow one that's moved" {
  floors = [
    Floor { type_index: 0 },
    Floor { type_index: 0 },
    Floor { type_index: 0 },
    Floor { type_index: 0, moved_to: monday + 19 },
    Floor { type_index: 0 },
  ]
  expect plan.days(floors, weekdays).map(day => day - monday) == [0, 4, 10, 21, 25]
}

test "with a set to spare, a floor is poured as planned" {
  expect pour(4, [none]) == (some(hour(4 * 24 + 7)), :nothing)
}

test "setting up takes its days, however tight the plan is" {
  expect pour(1, [none]) == (some(hour(3 * 24 + 7)), :floor_below)
}

test "a floor waits for whichever set comes back first, and then for the weekend" {
  thursday = hour(3 * 24 + 9)
  expect pour(4, [hour(0), thursday, hour(900)]) == (some(hour(7 * 24 + 7)), :molds_of(1))
  expect pour(4, [hour(0), none, thursday]) == (some(hour(7 * 24 + 7)), :molds_of(2))
}

test "a floor has no date if no set has one" {
  expect pour(4, [hour(0), none, none]) == (none, :molds_of(1))
}

test "a pour that hasn't been recorded can still happen today, until the shift ends" {
  expect pour(4, [none], now: 4 * 24 + 11) == (some(hour(4 * 24 + 11)), :nothing)
  expect pour(4, [none], now: 4 * 24 + 18) == (some(hour(7 * 24 + 7)), :overdue)
  expect first_pour(weekdays, monday, hour(18)).wait == :overdue
}
