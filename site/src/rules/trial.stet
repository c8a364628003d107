// Tries some conditions on an imaginary floor, to show how they behave before anyone relies on
// them.
import ./calendar { Calendar }
import ./conditions { Rules, Stage }
import ./outlook { Release, Slab, slowest }
import ./temperature_log { Celsius, TemperatureLog }
import ./tower { Floor, Tower, just_typical }
import ./weather { Forecast, Weather }

// The floor has none above it. The time in its release is the number of minutes since its pour.
pub fn release_at(rules: Rules, stage: Stage, celsius: Celsius) -> Release {
  // On this calendar a shift starts at minute 0.
  calendar = Calendar { utc_offset: 7 * 60, workweek: :seven }
  weather = Weather { calendar, forecast: Forecast { usual: celsius } }
  tower = Tower {
    types: just_typical(rules),
    floors: [Floor { type_index: 0 }],
    site_log: TemperatureLog(),
  }

  slab = Slab { tower, floor: tower.floors[0], weather, pour: 0, now: 0 }

  molds = slab.release(rules.molds)
  if stage == :molds { return molds }
  slowest([slab.release(rules.props), Release { ..molds, cause: :own_molds }])
}
