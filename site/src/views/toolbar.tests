import test_tabs { BrowserTab, css, open_tab, wait }
import ../rules/temperature_log { Reading }
import ../rules/tower { TestResult }
import ../site { at, small_job }
import ../steps { download_copy, hold, open_job, upload_copy }

with test_tabs

fn add_age(tab: BrowserTab, stage: Str, days: Str) {
  tab.click("Add a condition for {stage}")
  tab.type("At least", days)
  tab.click("Save")
}

test "a new tower frees nothing until its own conditions are entered and met" {
  tab = open_tab("/")
  expect tab.is_visible(css(".example"))
  tab.click("Start a tower")
  tab.click("Start")
  expect tab.is_visible(css(".problem"))
  tab.type("Tower's name", " East Core ")
  tab.type("Number of floors", "2")
  tab.click("Start")
  expect tab.texts(css("h1")) == ["East Core"] and not tab.is_visible(css(".example"))
  expect tab.count(css(".notice")) == 2 and tab.count(css(".clause .plain")) == 0

  add_age(tab, "molds", "3")
  add_age(tab, "props", "4")
  tab.click("Tower")
  tab.click("Record pour")
  tab.type("When", "2027-02-20T07:00")
  tab.click("Record")
  expect hold(tab, 1) == "Molds free / Met Tue Feb 23"

  // Level 2 is planned for Mar 8, so the props stay although they're old enough.
  tab.click("Record molds off")
  tab.click("Record")
  expect hold(tab, 1) == "Props held by Level 2 / Projected Thu Mar 11"
}

test "a downloaded copy opens in another browser" {
  tab = open_job(small_job())
  other = open_tab("/", browser: "phone")
  upload_copy(other, download_copy(tab))
  expect hold(other, 2) == "Props held by Level 3 / Projected Wed Mar 3"
}

test "a file that's damaged, or that records the future, isn't opened" {
  tab = open_tab("/")
  upload_copy(tab, json.encode(small_job()).replace(`"props_beneath":1`, `"props_beneath":0`))
  expect tab.is_visible("That isn't a tower that this page saved.")

  var job = small_job()
  job.tower.floors[2].sensor.add(Reading { at: at(0, 10), celsius: 20 }, at(0, 10))
  upload_copy(tab, json.encode(job))
  expect tab.is_visible("That tower has records from the future. Check this device's clock.")
  expect tab.texts(css("h1")) == ["Quayside Tower"]
}

test "a record of any kind keeps a file from being opened until its minute has come" {
  var job = small_job()
  soon = at(0, 9) + 1
  match each(0..6) {
    0 => job.tower.site_log.add(Reading { at: soon, celsius: 20 }, soon)
    1 => job.tower.floors[4].sensor.add(Reading { at: soon, celsius: 20 }, soon)
    2 => job.tower.floors[3].poured = soon
    3 => job.tower.floors[0].tests.insert(0, TestResult { at: soon, strength: 30 })
    4 => job.tower.floors[2].molds_off = soon
    else => job.tower.floors[1].props_out = soon
  }

  tab = open_tab("/")
  upload_copy(tab, json.encode(job))
  expect tab.is_visible("That tower has records from the future. Check this device's clock.")
  expect tab.texts(css("h1")) == ["Quayside Tower"] and tab.stored(:unsent, "job") is none

  wait(1m)
  upload_copy(tab, json.encode(job))
  expect tab.texts(css("h1")) == ["Test Tower"]
}

test "a real tower is replaced only after asking, and Undo brings it back" {
  tab = open_job(small_job())
  for (answer, name) in [("Cancel", "Test Tower"), ("Replace", "Quayside Tower")] {
    tab.click("More")
    tab.click("Load the example")
    tab.click(answer)
    expect tab.texts(css("h1")) == [name]
  }

  tab.click("Undo")
  expect tab.texts(css("h1")) == ["Test Tower"]
}

test "the example is worth asking about once it has been changed" {
  tab = open_tab("/")
  tab.click("Conditions")
  add_age(tab, "molds", "6")
  upload_copy(tab, json.encode(small_job()))
  expect tab.is_visible("Replace Quayside Tower?")
}

test "a change that can't be saved is warned of, and is still in the downloaded copy" {
  tab = open_job(small_job())
  tab.set_storage_full(true)
  tab.click("Conditions")
  add_age(tab, "props", "99")
  expect tab.texts(css(".notice"))
    == ["This browser couldn't save your changes. Download a copy before you leave the page."]
  expect json.decode<Job>(download_copy(tab)).tower.types[0].rules.props.size == 2
}

test "the browser asks before a reload just when there are changes that it couldn't save" {
  is_full = each(true, false)
  tab = open_job(small_job())
  tab.set_storage_full(true)
  tab.click("Conditions")
  add_age(tab, "props", "98")
  tab.set_storage_full(is_full)
  add_age(tab, "props", "99")
  tab.reload()
  expect tab.browser_messages().has("Leave site?") == is_full
}
