import test_tabs { css }
import ../rules/conditions { Clause, Condition, Rules }
import ../rules/job { Job }
import ../rules/temperature_log { Reading }
import ../rules/tower { Floor }
import ../site { at, job_with }
import ../steps { hold, open_job }

with test_tabs

const quiet = "No warmth is being logged for Level 1. Add the latest readings, under Temperatures."

// Level 1 has 30 °C·h, and its log has been silent for 23 hours. Its molds need 7 days, and one of
// these clauses.
fn waiting_for(clauses: List<Clause>) -> Job {
  rules = Rules {
    molds: [Condition { clauses: [:age(7 * 24)] }, Condition { clauses }],
    props: [Condition { clauses: [:age(240)] }],
  }

  var job = job_with(rules, [Floor { type_index: 0, poured: at(-1, 7) }])
  for hour in 7..=10 {
    job.tower.site_log.add(Reading { at: at(-1, hour), celsius: 10 }, at(0, 9))
  }

  job
}

fn is_warned(job: Job) -> Bool { open_job(job).texts(css(".notice")).has(quiet) }

test "a quiet log is warned of while age holds a floor that lacks warmth too" {
  var job = waiting_for([:warmth(300)])
  tab = open_job(job)
  expect hold(tab, 1).starts_with("Molds held by age")
  expect tab.texts(css(".notice")) == [quiet]

  job.tower.site_log.add(Reading { at: at(0, 8), celsius: 10 }, at(0, 9))
  expect not is_warned(job)
}

test "a quiet log isn't warned of for a condition that's met, in whichever way" {
  expect not is_warned(waiting_for([:warmth(300), :age(24)]))
  expect not is_warned(waiting_for([:warmth(30)]))
  expect is_warned(waiting_for([:warmth(300), :age(27)]))
}

test "a quiet log is warned of for props, and for molds that came off too soon" {
  var job = waiting_for([:warmth(300)])
  if each(true, false) {
    job.tower.types[0].rules.props.push(job.tower.types[0].rules.molds.remove(1))
  } else {
    job.tower.floors[0].molds_off = at(0, 8)
  }

  expect is_warned(job)
}

test "a reading from the future doesn't hide that the log is quiet now" {
  var job = waiting_for([:warmth(3000)])
  job.tower.site_log.add(Reading { at: at(3, 8), celsius: 10 }, at(3, 8))
  expect is_warned(job)
}
