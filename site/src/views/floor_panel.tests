import json
import test_tabs { BrowserTab, css }
import ../rules/conditions { Condition }
import ../rules/temperature_log { Reading }
import ../rules/tower { Floor }
import ../site { at, march_1, small_job }
import ../steps { open_job, story }

with test_tabs

fn checks(tab: BrowserTab, stage: Str) -> List<Text> {
  tab.texts(css("[data-stage={stage}] .check"))
}

test "the panel starts on the lowest floor that's still held in its molds" {
  tab = open_job(small_job())
  expect tab.texts(css("#floor header")) == ["Level 3 Poured Sun Feb 28, 7:00 AM"]
  expect tab.texts(css("[data-stage=molds] .due")) == ["Projected Wed Mar 3, 7:00 PM"]
  expect checks(tab, "molds") == [
    "Age of 2 days Projected Tue Mar 2 26 h old",
    "Warmth of 720 °C·h Projected Wed Mar 3 140 °C·h logged This holds it up.",
  ]
  expect tab.texts(css(".log-note"))
    == ["Warmth comes from the site log. 12 h of gaps earned nothing."]
}

test "a floor with a sensor has that log's gaps and line, and not the site's" {
  var job = small_job()
  for hour in [7, 9] {
    job.tower.floors[2].sensor.add(Reading { at: at(-1, hour), celsius: 20 }, at(0, 9))
  }

  tab = open_job(job)
  expect tab.texts(css(".log-note"))
    == ["Warmth comes from its own sensor. 24 h of gaps earned nothing."]
  expect tab.is_visible("Level 3's sensor") and tab.is_visible("40 °C·h logged")
  line = tab.attribute(css("path.logged"), "d") else ""
  expect line.split('L').list().size == 2
}

test "a meter shows the share that has been earned" {
  tab = open_job(small_job())
  tab.click(story(2))
  width = tab.attribute(css("[data-stage=props] [data-kind=age] .meter i"), "style") else ""
  expect width.contains("width: 50.8")  // 122 of its 240 hours have passed.
}

test "a floor's props list their own conditions and the floors that they carry" {
  tab = open_job(small_job())
  tab.click(story(2))
  expect tab.texts(css("#floor .badge")) == ["Removed", "Held"]
  expect checks(tab, "props") == [
    "Test of 25.0 MPa Projected Wed Mar 3 No test yet",
    "or Age of 10 days Projected Sat Mar 6 5 d 2 h old",
    "Its own molds are free Met Sat Feb 27",
    "Level 3 can stand Projected Wed Mar 3 This holds it up.",
  ]
}

test "a floor that's still to come says what its pour waits for" {
  tab = open_job(small_job())
  tab.click(story(4))
  expect tab.texts(css("#floor header p"))
    == ["Pour projected Sat Mar 6", "Planned for Thu Mar 4. Waits for the molds from Level 3."]
}

test "a clause that's in two conditions holds a floor up only in the one that's waiting for it" {
  var job = small_job()
  job.tower.types[0].rules.molds = [
    Condition { clauses: [:warmth(720), :age(each(24, 48))] },
    Condition { clauses: [:warmth(720)] },
  ]

  tab = open_job(job)
  expect checks(tab, "molds").map(it => it.ends_with("This holds it up.")) == [false, false, true]
}

// New York's clocks go forward on March 14. So Level 5, which is poured on Mar 10 at seven, has the
// 144 hours for its test at eight on Mar 16, just too late for that morning.
test "the crew still starts at seven after the clocks change" {
  tab = open_job(small_job(), zone: "America/New_York")
  tab.click(story(5))
  expect tab.texts(css(".due"))
    == ["Projected Sat Mar 13, 7:00 AM", "Projected Wed Mar 17, 7:00 AM"]
}

test "test results are projected for seven all year, in either half of the world" {
  var job = small_job()
  job.tower.types[0].rules.molds = [Condition { clauses: [:strength(20, 100)] }]
  job.tower.floors = [Floor { type_index: 0 }]
  tab = open_job(job, zone: each("Europe/London", "Australia/Sydney", "Asia/Kolkata"))
  for days in [26, 33, 216, 244, 400] {
    job.plan.first_pour = march_1 + days
    tab.store(:unsent, "job", json.encode(job))
    expect tab.texts(css("[data-stage=molds] .due"))[0].ends_with(", 7:00 AM")
  }
}
