// A job with four floor types for the page tests, with numbers that can be worked out by hand.
//
// It's 09:00 UTC on Monday 1 March 2027, and it has always been 10 °C. Levels 1 to 4 of 6 were
// poured on February 10, 15, 20 and 25. The molds of Levels 1 to 3 came off four days after their
// pours, and Level 1's props came out on February 24. All of those were at 07:00.
import test_tabs { BrowserTab, css }
import ./rules/conditions { Rules }
import ./rules/fixtures { each_of }
import ./rules/job { Job }
import ./rules/pours { Plan }
import ./rules/temperature_log { Reading, TemperatureLog }
import ./rules/tower { Floor, FloorType, Tower }
import ./rules/weather { Forecast }
import ./site { at, march_1 }
import ./steps { panel }

const usual = Rules { molds: each_of([:warmth(720)]), props: each_of([:age(7 * 24)]) }

const types: List<FloorType> = [
  FloorType { name: "Typical", rules: usual },
  FloorType { name: "Winter", rules: Rules { ..usual, molds: each_of([:warmth(1680)]), datum: 2 } },
  FloorType {
    name: "Transfer",
    rules: Rules { ..usual, molds: each_of([:age(10 * 24)]), props_beneath: 4 },
  },
  FloorType { name: "Light", rules: Rules { ..usual, props_beneath: 1 } },
]

// The named type is on these levels, and every other floor is Typical.
pub fn typed_job(
  name: Str = "Typical",
  levels: List<Int> = [],
  last_reading: Int = at(0, 9),
) -> Job {
  var site_log = TemperatureLog()
  for minute in at(-19, 7)..last_reading + 1 by 60 {
    site_log.add(Reading { at: minute, celsius: 10 }, minute)
  }

  var floors: List<Floor> = [
    Floor { type_index: 0, poured: at(-19, 7), molds_off: at(-15, 7), props_out: at(-5, 7) },
    Floor { type_index: 0, poured: at(-14, 7), molds_off: at(-10, 7) },
    Floor { type_index: 0, poured: at(-9, 7), molds_off: at(-5, 7) },
    Floor { type_index: 0, poured: at(-4, 7) },
    Floor { type_index: 0 },
    Floor { type_index: 0 },
  ]

  for level in levels {
    floors[level - 1].type_index =
      types.find_where(it => it.name == name) else panic("no such type")
  }

  Job {
    name: "Typed Tower",
    first_level: 1,
    tower: Tower { types, floors, site_log },
    plan: Plan {
      first_pour: march_1 - 19,
      cycle_days: 5,
      setup_days: 2,
      mold_sets: 2,
      workweek: :seven,
    },
    forecast: Forecast {},
  }
}

pub const typical_statuses: List<Text> = [
  "Removed, Removed", "Removed, Free", "Removed, Held", "Free, Held",
]

// What the panel says of the molds and props of each poured floor.
pub fn statuses(tab: BrowserTab) -> List<Text> {
  [1, 2, 3, 4].map(level => panel(tab, level, ".badge").join(", "))
}

pub const type_picker = css("select[name=floor-type]")

pub fn show_type(tab: BrowserTab, name: Str) {
  tab.click("Conditions")
  tab.type(type_picker, name)
}

// The type that Conditions is showing, and its levels.
pub fn shown_type(tab: BrowserTab) -> Text {
  index = tab.value(type_picker).to_int() else panic("a type is always picked")
  "{type_names(tab)[index]}: {tab.texts(css(".type-levels"))[0]}"
}

pub fn type_names(tab: BrowserTab) -> List<Text> {
  tab.texts(css("select[name=floor-type] option"))
}
