import test_tabs { BrowserTab, css, open_tab, wait }
import ../rules/conditions { Condition }
import ../rules/temperature_log { Reading }
import ../site { at, small_job }
import ../steps { open_job, record_test }

with test_tabs

const from_the_future = "This tower has records from the future, which will count once their time comes. Check this device's clock, and erase any that haven't happened."

fn figures(tab: BrowserTab) -> List<Text> { tab.texts(css(".summary > div")) }

test "the summary has what's free, and the dates that are coming" {
  tab = open_job(small_job())
  expect figures(tab) == [
    "Free to remove now Props of Level 1 By the records alone, with no forecast",
    "Next release Wed Mar 3 Level 3 molds, projected. Held by warmth",
    "Next pour Sat Mar 6 Level 4. Waits for the molds from Level 3",
    "Top floor's pour Thu Mar 11 Level 5. 3 days behind plan",
  ]

  tab.click("What if it turns cold?")
  expect figures(tab)[0]
    == "Free to remove now Props of Level 1 By the records alone, with no forecast"
  expect figures(tab)[3]
    == "Top floor's pour, if it turns cold Wed Mar 17 Level 5. 9 days behind plan"
}

test "a forecast of frost gives no dates, and one of heat frees nothing more" {
  var job = small_job()
  job.forecast.usual = -5
  tab = open_job(job)
  expect tab.texts(css(".summary .figure")) == ["Props of Level 1", "No date", "No date", "No date"]

  job.forecast.usual = 100
  expect open_job(job).texts(css(".summary .figure"))[..2] == ["Props of Level 1", "Tue Mar 2"]
}

test "an age is met as the clock reaches it, with the page left open" {
  var job = small_job()
  job.tower.types[0].rules.molds = [Condition { clauses: [:age(27)] }]
  job.tower.floors[1].molds_off = none
  tab = open_job(job)
  wait(59m)
  expect tab.texts(css(".free .figure")) == ["Molds of Level 2. Props of Level 1"]
  wait(90s)
  expect tab.texts(css(".free .figure")) == ["Molds of Levels 2–3. Props of Level 1"]
}

test "the page warns when the log goes quiet, and of props that are out too soon" {
  var job = small_job()
  job.tower.floors[1].props_out = at(0, 8)
  tab = open_job(job)
  too_soon = "The props of Level 2 are recorded as out, but aren't free. Tell the engineer."
  expect tab.texts(css(".notice")) == [too_soon]
  wait(122m)
  expect tab.texts(css(".notice")) == [
    too_soon,
    "No warmth is being logged for Level 3. Add the latest readings, under Temperatures.",
  ]
}

test "the page says so if what was saved can't be read" {
  tab = open_job(small_job())
  tab.store(:unsent, "job", "not a job")
  expect tab.is_visible(
    "The tower that was saved in this browser can't be read, so this is the example."
  )
}

test "the page warns of readings that it holds from the future, as after its clock is put back" {
  var job = small_job()
  for hour in 10..34 {
    job.tower.site_log.add(Reading { at: at(0, hour), celsius: 30 }, at(2, 0))
  }

  expect open_job(job).texts(css(".notice")) == [from_the_future]
}

test "what another tab has just recorded isn't taken to be from the future" {
  first = open_job(small_job())
  first.hide()
  wait(30m)
  record_test(open_tab("/"), "12")
  expect first.count(css(".diary li")) == 2 and first.count(css(".notice")) == 0
}
