import test_tabs { BrowserTab, css }
import ../site { at, march_1, small_job }
import ../steps { hold, open_job }

with test_tabs

fn stated_cost(tab: BrowserTab) -> Text { tab.texts(css(".cost")).join("") }

// Level 3 has 290 °C·h by the end of today, and the week at 1 °C adds 168. The last 262 take until
// 02:12 on Mar 10, so Level 4 is poured on Mar 12 and Level 5 on Mar 17.
test "a cold week holds one floor's molds, and delays each floor above it" {
  tab = open_job(small_job())
  expect stated_cost(tab) == "It would delay 2 pours, and the top floor's by 6 days."
  expect hold(tab, 3) == "Molds held by warmth / Projected Wed Mar 3"

  tab.click("What if it turns cold?")
  expect [1, 2, 3, 4, 5].map(level => hold(tab, level)) == [
    "Props free / Met Sat Feb 27",
    "Props held by Level 3 / Projected Wed Mar 10 +7 d",
    "Molds held by warmth / Projected Wed Mar 10 +7 d",
    "Molds will wait on warmth / Projected Mon Mar 15 +6 d",
    "Molds will wait on warmth / Projected Sat Mar 20 +6 d",
  ]
  expect tab.count(css(".lane .usual")) == 3
  expect tab.is_disabled("Undo")

  tab.click("What if it turns cold?")
  expect hold(tab, 3) == "Molds held by warmth / Projected Wed Mar 3"
}

test "a delayed floor has an outline where its bar would have been" {
  var job = small_job()

  // This keeps the chart's scale the same with the cold and without.
  job.move_pour(4, march_1 + 30)
  tab = open_job(job)
  bar = tab.bounding_box(css("[data-level='4'] .bar.molds"))
  tab.click("What if it turns cold?")
  outline = tab.bounding_box(css("[data-level='4'] .usual"))
  expect (outline.x, outline.width) == (bar.x, bar.width)
}

test "the sliders change the spell, and turn it on" {
  tab = open_job(small_job())
  tab.type("At", "0")
  tab.type("For", "2")
  expect tab.is_checked("What if it turns cold?")
  expect stated_cost(tab) == "It would delay 2 pours, and the top floor's by 2 days."
  tab.type("From", "11")
  expect stated_cost(tab) == "It would keep 1 floor in molds longer, but delay no pours."
  tab.type("From", "40")
  expect stated_cost(tab) == "It would delay no molds and no pours."
}

test "dragging the spell moves it by as many days as the pointer crosses" {
  tab = open_job(small_job())
  tab.resize(1500, 1000)
  tab.click("What if it turns cold?")
  handle = tab.bounding_box(css(".handle"))
  timeline = tab.bounding_box(css("#timeline"))
  (x, y) = (handle.x - timeline.x + 5.0, handle.y - timeline.y + 40.0)

  tab.point_at(css(".handle"), 5.0, 40.0)
  tab.pointer_down()
  for days in [3.0, 9.0] {
    tab.point_at(css("#timeline"), x + handle.width / 7.0 * days, y)
  }

  tab.pointer_up()
  expect tab.value("From") == "10"

  tab.point_at(css(".handle"), 20.0, 40.0)
  expect tab.value("From") == "10"
}

test "a cold week that uses up the last mild days isn't said to delay nothing" {
  var job = small_job()
  job.set_floor_count(3)
  job.forecast.usual = 0
  for day in 0..5 { job.forecast.days[march_1 + day] = 10 }
  tab = open_job(job)
  expect hold(tab, 3) == "Molds held by warmth / Projected Wed Mar 3"
  tab.click("What if it turns cold?")
  expect hold(tab, 3) == "Molds held by warmth / No date"
  expect stated_cost(tab) == "It would keep 1 floor in molds longer, but delay no pours."
  expect tab.count(css(".lane .usual")) == 1
}

// The day in each cell of one of the Schedule's columns, without the remarks after it.
fn dates_in_column(tab: BrowserTab, column: Int) -> List<Text> {
  tab.click("Schedule")
  tab.texts(css("tbody td:nth-child({column}) .lines > :first-child"))
}

test "the stated cost counts just the floors that the Schedule keeps in molds longer" {
  set_time_limit(2m)
  var job = small_job()
  job.set_floor_count(each(3, 4))
  job.plan.mold_sets = 2
  job.forecast.usual = each(0, 10)
  for day in 0..each(1, 7, 14) { job.forecast.days[march_1 + day] = 10 }
  if each(false, true) { job.tower.floors[2].molds_off = at(0, 8) }

  tab = open_job(job)
  (pours, molds) = (dates_in_column(tab, 3), dates_in_column(tab, 4))
  tab.click("Tower")
  tab.click("What if it turns cold?")
  said = stated_cost(tab)
  expect dates_in_column(tab, 3) == pours

  var longer = 0
  for i, date in dates_in_column(tab, 4) {
    if date != molds[i] and job.tower.floors[i].molds_off is none { longer += 1 }
  }

  expect said
    == if longer == 0 {
      "It would delay no molds and no pours."
    } else {
      "It would keep {longer.with_noun("floor", "floors")} in molds longer, but delay no pours."
    }
}
