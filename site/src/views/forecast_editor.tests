import json
import test_tabs { BrowserTab, css }
import ../rules/job { Job }
import ../site { march_1, small_job }
import ../steps { download_copy, enter, open_job, skip_ahead }
import ../typed_site { typed_job }

with test_tabs

fn next_pour(tab: BrowserTab) -> Text { tab.texts(css(".summary .figure"))[2] }

test "a day's forecast moves the dates, and clearing it brings back the usual" {
  tab = open_job(small_job())
  tab.click("Temperatures")
  enter(tab, "Tue Mar 2", "-3")
  expect next_pour(tab) == "Sun Mar 7"
  enter(tab, "Tue Mar 2", "")
  expect next_pour(tab) == "Sat Mar 6"
  enter(tab, "Any other day", "5")
  expect next_pour(tab) == "Mon Mar 8"
}

test "a temperature that can't be right isn't saved" {
  tab = open_job(small_job())
  tab.click("Temperatures")
  enter(tab, "Any other day", "500")
  enter(tab, "Tue Mar 2", "warm")
  expect tab.is_disabled("Undo")
}

test "entering a day's forecast drops the days that have passed, and keeps today's" {
  tab = open_job(typed_job())
  tab.click("Temperatures")
  enter(tab, "Mon Mar 1", "5")
  enter(tab, "Tue Mar 2", "6")
  skip_ahead(tab, 24h)
  enter(tab, "Wed Mar 3", "7")
  days = json.decode<Job>(download_copy(tab)).forecast.days
  expect days.keys() == [march_1 + 1, march_1 + 2] and days.values() == [6, 7]
}
