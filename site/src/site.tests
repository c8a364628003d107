// A small job for the page tests, with numbers that can be worked out by hand.
//
// Tests start at 09:00 UTC on Monday 1 March 2027. It has always been 10 °C, which earns 240 °C·h a
// day, and that's the forecast too. The crew works every day and has one set of molds.
//
//   Level 1   Poured Feb 20, 07:00. Molds free Feb 23 (720 °C·h) and off. Its test passed Feb 26.
//   Level 2   Poured Feb 24, 07:00. Molds free Feb 27 and off. It has had no test.
//   Level 3   Poured Feb 28, 07:00. Of its 26 hours, 12 are a gap, so it has 140 °C·h, and needs 58
//             more hours: Mar 3 at 19:00. The crew gets its molds on Mar 4.
//   Level 4   Planned for Mar 4, but setting up takes two days, so Mar 6. Molds free Mar 9.
//   Level 5   Planned for Mar 8, and projected for Mar 11. Molds free Mar 14.
import ./rules/conditions { Condition, Rules }
import ./rules/fixtures { each_of }
import ./rules/job { Job }
import ./rules/pours { Plan }
import ./rules/temperature_log { Reading, TemperatureLog }
import ./rules/tower { Floor, TestResult, Tower, just_typical }
import ./rules/weather { Forecast }

pub const march_1 = 20_878

// A day of 0 is March 1, and -1 is February 28.
pub fn at(day: Int, hour: Int) -> Int { (march_1 + day) * 1440 + hour * 60 }

pub fn small_job() -> Job {
  var site_log = TemperatureLog()
  for minute in at(-9, 0)..at(0, 10) by 60 {
    if not (at(-1, 12) < minute < at(0, 0)) {
      site_log.add(Reading { at: minute, celsius: 10 }, minute)
    }
  }

  rules = Rules {
    molds: [Condition { clauses: [:age(48)] }, Condition { clauses: [:warmth(720)] }],
    props: [Condition { clauses: [:strength(25, 1440), :age(240)] }],
    props_beneath: 1,
  }

  passed = TestResult { at: at(-3, 8), strength: 27 }
  floors: List<Floor> = [
    Floor { type_index: 0, poured: at(-9, 7), molds_off: at(-6, 8), tests: [passed] },
    Floor { type_index: 0, poured: at(-5, 7), molds_off: at(-2, 8) },
    Floor { type_index: 0, poured: at(-1, 7) },
    Floor { type_index: 0 },
    Floor { type_index: 0 },
  ]

  plan = Plan {
    first_pour: march_1 - 9,
    cycle_days: 4,
    setup_days: 2,
    mold_sets: 1,
    workweek: :seven,
  }

  Job {
    name: "Test Tower",
    first_level: 1,
    tower: Tower { types: just_typical(rules), floors, site_log },
    plan,
    forecast: Forecast {},
  }
}

// The same plan for another tower, whose log is empty.
pub fn job_with(rules: Rules, floors: List<Floor>) -> Job {
  Job {
    ..small_job(),
    tower: Tower { types: just_typical(rules), floors, site_log: TemperatureLog() },
  }
}

// Level 1's molds need a test of 15 MPa, and have one of 17.
pub fn tested_job() -> Job {
  rules = Rules { molds: each_of([:strength(15, 1000)]), props: each_of([:age(240)]) }
  tests: List<TestResult> = [TestResult { at: at(-1, 20), strength: 17 }]
  poured = Floor { type_index: 0, poured: at(-1, 7), tests }
  job_with(rules, [poured, Floor { type_index: 0 }, Floor { type_index: 0 }])
}
