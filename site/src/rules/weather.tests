import ./fixtures { hour, mild, monday }

fn warm_by(weather: Weather, from: Int, degree_hours: Int) -> Int? {
  weather.warm_by(Method {}, hour(from), degree_hours * 600)
}

test "warmth builds up at each day's own temperature" {
  var weather = mild
  weather.forecast.days[monday + 1] = 5
  expect warm_by(weather, 20, 40) == hour(24)
  expect warm_by(weather, 20, 40 + 120 + 30) == hour(51)
}

test "a cold spell cools the days that it covers, and never warms one" {
  var weather = Weather {
    ..mild,
    cold_spell: ColdSpell { first_day: monday + 1, days: 2, celsius: 2 },
  }

  weather.forecast.days[monday + 2] = -3
  expect [0, 1, 2, 3].map(day => weather.on(monday + day)) == [10, 2, -3, 10]
}

test "weather that stays at the datum gives no date" {
  expect warm_by(Weather { ..mild, forecast: Forecast { usual: 0 } }, 0, 1) is none
}
