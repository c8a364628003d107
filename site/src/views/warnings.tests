import test_tabs { css, open_tab, wait }
import ../rules/conditions { Clause, Condition, Rules }
import ../rules/job { Job }
import ../rules/temperature_log { Reading }
import ../rules/tower { Floor }
import ../site { at, job_with, small_job }
import ../steps { hold, open_job, record_test }
import ../typed_site { typed_job }

with test_tabs

const quiet = "No warmth is being logged for Level 1. Add the latest readings, under Temperatures."
const from_the_future = "This tower has records from the future, which will count once their time comes. Check this device's clock, and erase any that haven't happened."

// Level 1 has 30 °C·h, and its log has been silent for 23 hours. Its molds need 7 days, and one of
// these clauses.
fn waiting_for(clauses: List<Clause>) -> Job {
  rules = Rules {
    molds: [Condition { clauses: [:age(7 * 24)] }, Condition { clauses }],
    props: [Condition { clauses: [:age(240)] }],
  }

  var job = job_with(rules, [Floor { type_index: 0, poured: at(-1, 7) }])
  for hour in 7..=10 {
    job.tower.site_log.add(Reading { at: at(-1, hour), celsius: 10 }, at(0, 9))
  }

  job
}

fn notices(job: Job) -> List<Text> { open_job(job).texts(css(".notice")) }

fn is_warned(job: Job) -> Bool { notices(job).has(quiet) }

test "a quiet log is warned of while age holds a floor that lacks warmth too" {
  var job = waiting_for([:warmth(300)])
  tab = open_job(job)
  expect hold(tab, 1).starts_with("Molds held by age")
  expect tab.texts(css(".notice")) == [quiet]

  job.tower.site_log.add(Reading { at: at(0, 8), celsius: 10 }, at(0, 9))
  expect not is_warned(job)
}

test "a quiet log isn't warned of for a condition that's met, in whichever way" {
  expect not is_warned(waiting_for([:warmth(300), :age(24)]))
  expect not is_warned(waiting_for([:warmth(30)]))
  expect is_warned(waiting_for([:warmth(300), :age(27)]))
}

test "a quiet log is warned of for props, and for molds that came off too soon" {
  var job = waiting_for([:warmth(300)])
  if each(true, false) {
    job.tower.types[0].rules.props.push(job.tower.types[0].rules.molds.remove(1))
  } else {
    job.tower.floors[0].molds_off = at(0, 8)
  }

  expect is_warned(job)
}

test "a reading from the future doesn't hide that the log is quiet now" {
  var job = waiting_for([:warmth(3000)])
  job.tower.site_log.add(Reading { at: at(3, 8), celsius: 10 }, at(3, 8))
  expect is_warned(job)
}

test "a quiet log is warned of for the floors whose own type is waiting for warmth" {
  expect notices(typed_job(last_reading: at(0, 4))) == []
  expect notices(typed_job("Winter", levels: [4], last_reading: at(0, 4)))
    == ["No warmth is being logged for Level 4. Add the latest readings, under Temperatures."]

  // Level 4 then needs Level 1's props, but no warmth.
  expect notices(typed_job("Transfer", levels: [4], last_reading: at(0, 4)))
    == ["The props of Level 1 are recorded as out, but aren't free. Tell the engineer."]
}

test "the page warns when the log goes quiet, and of props that are out too soon" {
  var job = small_job()
  job.tower.floors[1].props_out = at(0, 8)
  tab = open_job(job)
  too_soon = "The props of Level 2 are recorded as out, but aren't free. Tell the engineer."
  expect tab.texts(css(".notice")) == [too_soon]
  wait(122m)
  expect tab.texts(css(".notice")) == [
    too_soon,
    "No warmth is being logged for Level 3. Add the latest readings, under Temperatures.",
  ]
}

test "the page says so if what was saved can't be read" {
  tab = open_job(small_job())
  tab.store(:unsent, "job", "not a job")
  expect tab.is_visible(
    "The tower that was saved in this browser can't be read, so this is the example."
  )
}

test "the page warns of readings that it holds from the future, as after its clock is put back" {
  var job = small_job()
  for hour in 10..34 {
    job.tower.site_log.add(Reading { at: at(0, hour), celsius: 30 }, at(2, 0))
  }

  expect notices(job) == [from_the_future]
}

test "what another tab has just recorded isn't taken to be from the future" {
  first = open_job(small_job())
  first.hide()
  wait(30m)
  record_test(open_tab("/"), "12")
  expect first.count(css(".diary li")) == 2 and first.count(css(".notice")) == 0
}
