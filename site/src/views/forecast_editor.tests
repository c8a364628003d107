import test_tabs { BrowserTab, css }
import ../site { small_job }
import ../steps { enter, open_job }

with test_tabs

fn next_pour(tab: BrowserTab) -> Text { tab.texts(css(".summary .figure"))[2] }

test "a day's forecast moves the dates, and clearing it brings back the usual" {
  tab = open_job(small_job())
  tab.click("Temperatures")
  enter(tab, "Tue Mar 2", "-3")
  expect next_pour(tab) == "Sun Mar 7"
  enter(tab, "Tue Mar 2", "")
  expect next_pour(tab) == "Sat Mar 6"
  enter(tab, "Any other day", "5")
  expect next_pour(tab) == "Mon Mar 8"
}

test "a temperature that can't be right isn't saved" {
  tab = open_job(small_job())
  tab.click("Temperatures")
  enter(tab, "Any other day", "500")
  enter(tab, "Tue Mar 2", "warm")
  expect tab.is_disabled("Undo")
}
