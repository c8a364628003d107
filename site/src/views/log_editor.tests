import json
import test_tabs { BrowserTab, css, open_tab, wait }
import ../site { at, small_job }
import ../steps { hold, open_job, paste_readings }

with test_tabs

fn open_log() -> BrowserTab {
  tab = open_job(small_job())
  tab.click("Temperatures")
  tab
}

// What the panel says that Level 3 has earned.
fn level_3_warmth(tab: BrowserTab) -> Text {
  tab.click("Tower")
  tab.texts(css("[data-stage=molds] [data-kind=warmth] small")).join("")
}

test "the log lists its gaps, and its newest readings first" {
  tab = open_log()
  expect tab.texts(css(".gaps li"))
    == ["Gap of 12 h from Sun Feb 28, 12:00 PM to Mon Mar 1, 12:00 AM"]
  expect tab.count(css("rect.gap")) == 1
  expect tab.texts(css("tbody tr"))[..2]
    == ["Mon Mar 1, 9:00 AM 10.0 °C", "Mon Mar 1, 8:00 AM 10.0 °C"]
}

test "readings that fill part of a gap earn just that part, and need their unit" {
  tab = open_log()
  paste_readings(tab, "2027-02-28 14:00, 41\n2027-02-28 16:00, 50\noops")
  tab.click("Add readings")
  expect tab.texts(css(".problem")) == ["Say whether these are in °C or °F."]
  tab.click("°F")
  expect tab.texts(css(".preview li")) == [
    "2 readings, from Sun Feb 28, 2:00 PM to Sun Feb 28, 4:00 PM.",
    "The coldest is 5.0 °C, and the warmest 10.0 °C.",
    "Left out: 1 line that couldn't be read.",
  ]

  tab.click("Add readings")
  expect tab.texts(css(".gaps b")) == ["Gap of 8 h"]
  expect level_3_warmth(tab) == "160 °C·h logged"
}

test "text that names its unit overrules a unit that was chosen before" {
  tab = open_log()
  tab.click("Import readings")
  tab.click("°C")
  tab.type("Readings", "Time,°F\n2027-02-28 14:00,50")
  expect tab.is_visible("The coldest is 10.0 °C, and the warmest 10.0 °C.")
}

test "a forecast that's pasted as a log never becomes evidence" {
  tab = open_log()
  paste_readings(tab, "Time,°C\n2027-03-01 09:30,90\n2027-03-01 10:00,90")
  expect tab.is_visible("Left out: 2 lines from the future. A forecast isn't a reading.")
  tab.click("Add readings")
  expect tab.texts(css(".problem")) == ["There are no readings to add."]
  tab.click("Cancel")
  wait(61m)
  expect level_3_warmth(tab) == "140 °C·h logged"
}

test "a file for a floor's own sensor frees its molds, once however often it's imported" {
  var job = small_job()
  _ = job.tower.types[0].rules.molds.remove(0)
  job.tower.max_hours_apart = 24
  tab = open_job(job)
  tab.click("Temperatures")
  tab.type("Log", "Level 3's sensor")
  file = concat(["Time,Temp ", [u8(0xB0)], "C\n2027-02-28 07:00,30\n2027-03-01 07:00,31\n"])
  tab.add_file("slab.csv", "text/csv", file)
  for _ in 0..2 {
    tab.click("Import readings")
    tab.drop_files(css(".drop-zone"), ["slab.csv"])
    tab.click("Add readings")
  }

  expect tab.count(css("tbody tr")) == 2
  tab.click("Tower")
  expect hold(tab, 3) == "Molds free / Met Mon Mar 1"
  expect hold(tab, 2) == "Props held by a test / Projected Tue Mar 2"
}

test "the hour that the clocks skip in spring earns nothing" {
  tab = open_job(small_job(), zone: "America/New_York")
  tab.click("Temperatures")
  tab.type("Log", "Level 3's sensor")
  paste_readings(tab, "Time,°C\n2026-03-08 01:00,10\n2026-03-08 03:00,10")
  tab.click("Add readings")
  saved = tab.stored(:unsent, "job") else ""
  six_utc = (20_520 * 24 + 6) * 60
  expect saved.contains("{six_utc},") and saved.contains("{six_utc + 60},")
}

test "a thermometer's reading is logged at the present time" {
  tab = open_log()
  wait(30m)
  expect tab.is_disabled("Log it")
  tab.type("Temperature now, in °C", "8")
  tab.click("Log it")
  expect tab.value("Temperature now, in °C") == ""
  expect level_3_warmth(tab) == "144 °C·h logged"
}

test "erasing readings takes back the warmth that they earned" {
  tab = open_log()
  tab.click(css("tbody tr:first-child input"))
  tab.click("Erase selected")
  expect level_3_warmth(tab) == "130 °C·h logged"

  tab.click("Temperatures")
  tab.click("Erase all")
  expect tab.is_visible(css(".empty"))
  tab.click("Tower")
  expect hold(tab, 1) == "Molds out too soon / Still held by warmth"
}

test "this evening's forecast isn't logged as this morning's reading" {
  tab = open_log()
  paste_readings(tab, "Date,Time,Half,°C\n2027-03-01,7:00,PM,30")
  expect tab.texts(css(".preview li"))
    == ["No readings were found.", "Left out: 1 line that couldn't be read."]
}

test "a sensor's readings don't go to the site log when another tab erases its floor's pour" {
  tab = open_log()
  tab.type("Log", "Level 3's sensor")
  paste_readings(tab, "Time,°C\n2027-02-28 14:00,60")
  open_tab("/").click("Erase Pour")
  expect tab.texts(css("dialog h2")) == ["Level 3's sensor: import readings"]
}

test "whatever another tab does to a floor, what's entered for its sensor goes there or nowhere" {
  var job = small_job()
  tab = open_log()
  tab.type("Log", "Level 3's sensor")
  is_import = each(true, false)
  if is_import {
    paste_readings(tab, "Time,°C\n2027-03-01 09:00,60")
  } else {
    tab.type("Temperature now, in °C", "60")
  }

  job.tower.floors[2].poured = none
  job.set_floor_count(each(5, 3, 2))
  tab.store(:unsent, "job", json.encode(job))
  button = if is_import { "Add readings" } else { "Log it" }
  if tab.is_visible(button) and not tab.is_disabled(button) { tab.click(button) }

  if edit job.tower.floors.get(2) is some(floor) {
    floor.sensor.add(Reading { at: at(0, 9), celsius: 60 }, at(0, 9))
  }

  expect tab.stored(:unsent, "job") == json.encode(job)
}
