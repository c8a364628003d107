import test_tabs { BrowserTab, css }
import ../rules/temperature_log { Reading }
import ../site { at, small_job }
import ../steps { open_job, story }
import ../typed_site { typed_job }

with test_tabs

fn key(tab: BrowserTab) -> List<Text> { tab.texts(css(".key .whose")) }

// How far down the chart a datum's line is, out of 100. The first is the one at the top.
fn line(tab: BrowserTab, number: Int) -> Text {
  path = tab.attribute(css("path.datum:nth-of-type({number})"), "d") else ""
  (path.replace("M0 ", "").replace("H1000", "").to_float() else panic("it's level")).to_fixed(0)
}

test "the Tower's chart has the selected floor's datum, and says whose it is" {
  tab = open_job(typed_job("Winter", levels: [4]))
  tab.click(story(4))
  expect key(tab) == ["Datum of 2.0 °C for Winter"] and tab.texts(css(".mark")) == ["10°", "2°"]
  tab.click(story(3))
  expect key(tab) == ["Datum of 0.0 °C for Typical"] and tab.texts(css(".mark")) == ["10°", "0°"]
  expect tab.count(css("path.datum")) == 1
}

test "the site log's chart has every floor's datum, and a sensor's has its own floor's" {
  var job = typed_job("Winter", levels: [4])
  job.tower.floors[5].type_index = 3
  job.tower.floors[3].sensor.add(Reading { at: at(0, 8), celsius: 10 }, at(0, 9))
  tab = open_job(job)
  tab.click("Temperatures")
  expect key(tab) == ["Datum of 2.0 °C for Winter", "Datum of 0.0 °C for Typical, Light"]

  // The chart runs from 12 °C down to -2 °C.
  expect tab.count(css("path.datum")) == 2 and [line(tab, 1), line(tab, 2)] == ["71", "86"]

  tab.type("Log", "Level 4's sensor")
  expect key(tab) == ["Datum of 2.0 °C for Winter"] and tab.count(css("path.datum")) == 1
}

test "with one type, the datum needs no name" {
  tab = open_job(small_job())
  expect key(tab) == [] and tab.count(css("path.datum")) == 1
}
