import ../rules/fixtures { hour, log_of, mild, monday }
import ../rules/weather { ColdSpell }

// A day is 250 wide, and a degree is 5 high.
const plot = Plot {
  scale: Scale { calendar: mild.calendar, first_day: monday, days: 4 },
  low: 0,
  high: 20,
}

test "the log's line is broken at a gap" {
  readings = log_of([(0, 10), (6, 12), (24, 4), (30, 20)]).readings
  expect plot.log_path(readings, 6) == "M0.0 50.0h0L62.5 40.0M250.0 80.0h0L312.5 0.0"
}

test "the forecast starts now, and dips for a cold spell" {
  cold = Weather { ..mild, cold_spell: ColdSpell { first_day: monday + 2, days: 1, celsius: 2 } }
  expect plot.forecast_path(cold, hour(36))
    == "M375.0 50.0H500.0L500.0 90.0H750.0L750.0 50.0H1000.0"
}
