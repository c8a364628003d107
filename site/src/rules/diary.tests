import ./conditions { Rules }
import ./fixtures { hour, log_of, tested }
import ./tower { just_typical }

const now = hour(100)

// The two lowest of four floors have been poured, and the second has had a test.
fn begun() -> Tower {
  Tower {
    types: just_typical(Rules {}),
    floors: [
      Floor { type_index: 0, poured: hour(0) },
      Floor { type_index: 0, poured: hour(50), tests: [tested(70, 20)] },
      Floor { type_index: 0 },
      Floor { type_index: 0 },
    ],
    site_log: log_of([]),
  }
}

test "floors are poured in order, and not in the future" {
  var tower = begun()
  expect record_pour(edit tower, 2, now + 1, now) fails Refusal.in_future
  expect record_pour(edit tower, 3, now, now) fails Refusal.below_not_poured
  expect record_pour(edit tower, 2, hour(50), now) fails Refusal.not_after_below
  expect record_pour(edit tower, 0, hour(50), now) fails Refusal.not_before_above
  expect record_pour(edit tower, 1, hour(70), now) fails Refusal.not_before_record
  record_pour(edit tower, 2, now, now)
  expect tower.floors[2].poured == now
}

test "a pour can be erased only when nothing rests on it" {
  var tower = begun()
  expect erase_pour(edit tower, 0) fails Refusal.above_is_poured
  expect erase_pour(edit tower, 1) fails Refusal.has_records
  tower.floors[1].tests.clear()
  erase_pour(edit tower, 1)
  expect tower.floors[1] == Floor { type_index: 0 }
}

test "tests and removals fall between the pour and now" {
  var floor = copy begun().floors[1]
  expect record_test(edit floor, tested(101, 20), now) fails Refusal.in_future
  expect record_removal(edit floor, :molds, hour(50), now) fails Refusal.not_after_pour
  record_test(edit floor, tested(60, 15), now)
  record_removal(edit floor, :props, hour(90), now)
  expect floor.tests == [tested(60, 15), tested(70, 20)]
  expect floor.molds_off is none and floor.props_out == hour(90)
}

test "a pour can't be moved past any of the floor's own records" {
  var tower = begun()
  tower.floors[1] = each(
    Floor { type_index: 0, poured: hour(50), molds_off: hour(70) },
    Floor { type_index: 0, poured: hour(50), props_out: hour(70) },
  )

  expect record_pour(edit tower, 1, hour(70), now) fails Refusal.not_before_record
  expect erase_pour(edit tower, 1) fails Refusal.has_records
  record_pour(edit tower, 1, hour(70) - 1, now)
  expect tower.floors[1].poured == hour(70) - 1
}
