// This is 8 January 2027.
const friday = 20_826
const weekdays = Calendar { utc_offset: 120, workweek: :five }

expect weekday(friday) == 4

test "a day runs from midnight to midnight on the site's clocks" {
  expect weekdays.day_of(friday * 1440 - 120) == friday
  expect weekdays.day_of(friday * 1440 - 121) == friday - 1
}

test "working days skip what the crew has off" {
  expect weekdays.add_workdays(friday, 1) == friday + 3
  expect weekdays.add_workdays(friday, 5) == friday + 7
  expect weekdays.add_workdays(friday + 1, 0) == friday + 3
  expect Calendar { ..weekdays, workweek: :six }.add_workdays(friday, 2) == friday + 3
  expect Calendar { ..weekdays, workweek: :seven }.add_workdays(friday, 2) == friday + 2
}

test "a minute past seven on Friday is too late for that shift" {
  seven = friday * 1440 + 5 * 60
  expect weekdays.next_shift(seven) == seven
  expect weekdays.next_shift(seven + 1) == seven + 3 * 1440
}

test "work that can start during a shift starts at once" {
  seven = friday * 1440 + 5 * 60
  expect weekdays.next_work(seven - 1) == seven
  expect weekdays.next_work(seven + 599) == seven + 599
  expect weekdays.next_work(seven + 600) == seven + 3 * 1440
  expect weekdays.next_work(seven + 1440) == seven + 3 * 1440
}
