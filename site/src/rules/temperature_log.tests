import ./fixtures { hour, log_of }

test "readings are put in order, and a second one for a minute corrects the first" {
  expect log_of([(2, 5), (0, 7), (1, 9), (2, 6)]) == log_of([(0, 7), (1, 9), (2, 6)])
  expect log_of([(2, 5), (0, 7)]).readings.map(it => it.at) == [hour(0), hour(2)]
}

test "readings from the future are left out" {
  var log = TemperatureLog()
  log.add_all(log_of([(0, 7), (1, 9), (2, 6)]).readings, hour(1))
  expect log == log_of([(0, 7), (1, 9)])
}

test "readings can be removed" {
  expect log_of([(0, 7), (1, 9), (2, 6)]).without(Set.of([hour(1)])) == log_of([(0, 7), (2, 6)])
}
