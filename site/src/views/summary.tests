import test_tabs { BrowserTab, css, wait }
import ../rules/conditions { Condition }
import ../site { small_job }
import ../steps { open_job }

with test_tabs

fn figures(tab: BrowserTab) -> List<Text> { tab.texts(css(".summary > div")) }

test "the summary has what's free, and the dates that are coming" {
  tab = open_job(small_job())
  expect figures(tab) == [
    "Free to remove now Props of Level 1 By the records alone, with no forecast",
    "Next release Wed Mar 3 Level 3 molds, projected. Held by warmth",
    "Next pour Sat Mar 6 Level 4. Waits for the molds from Level 3",
    "Top floor's pour Thu Mar 11 Level 5. 3 days behind plan",
  ]

  tab.click("What if it turns cold?")
  expect figures(tab)[0]
    == "Free to remove now Props of Level 1 By the records alone, with no forecast"
  expect figures(tab)[3]
    == "Top floor's pour, if it turns cold Wed Mar 17 Level 5. 9 days behind plan"
}

test "a forecast of frost gives no dates, and one of heat frees nothing more" {
  var job = small_job()
  job.forecast.usual = -5
  tab = open_job(job)
  expect tab.texts(css(".summary .figure")) == ["Props of Level 1", "No date", "No date", "No date"]

  job.forecast.usual = 100
  expect open_job(job).texts(css(".summary .figure"))[..2] == ["Props of Level 1", "Tue Mar 2"]
}

test "an age is met as the clock reaches it, with the page left open" {
  var job = small_job()
  job.tower.types[0].rules.molds = [Condition { clauses: [:age(27)] }]
  job.tower.floors[1].molds_off = none
  tab = open_job(job)
  wait(59m)
  expect tab.texts(css(".free .figure")) == ["Molds of Level 2. Props of Level 1"]
  wait(90s)
  expect tab.texts(css(".free .figure")) == ["Molds of Levels 2–3. Props of Level 1"]
}
