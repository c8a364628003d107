// The steps that page tests share, and their ways of reading the page. The towers that they open
// are in site.tests and typed_site.tests.
import json
import test_tabs { BrowserTab, css, open_blank_tab, wait }
import ./rules/job { Job }

pub fn open_job(job: Job, zone: Str = "UTC") -> BrowserTab {
  tab = open_blank_tab()
  tab.set_time_zone(zone)
  tab.visit("/")
  tab.store(:unsent, "job", json.encode(job))
  tab
}

// A field with a hint has that in its label too, so it's found by its name.
pub fn field(name: Str) -> Text { css("input[name={name}]") }

pub fn story(level: Int) -> Text { css(".story[data-level='{level}']") }

// A field outside a form takes effect on Enter.
pub fn enter(tab: BrowserTab, target: Str, text: Str) {
  tab.type(target, text)
  tab.press("enter")
}

// A hidden tab doesn't project the tower for each minute in between.
pub fn skip_ahead(tab: BrowserTab, span: Duration) {
  tab.hide()
  wait(span)
  tab.show()
}

pub fn show_floor(tab: BrowserTab, level: Int) {
  tab.click("Tower")
  tab.click(story(level))
}

// This is for the floor that's showing, and with no time it's for the present.
pub fn record_test(tab: BrowserTab, strength: Str, when: Str? = none) {
  tab.click("Record test")
  tab.type("Strength in MPa", strength)
  if when is some(time) { tab.type("When", time) }
  tab.click("Record")
}

// This is for the log that's showing, and leaves the form open.
pub fn paste_readings(tab: BrowserTab, text: Str) {
  tab.click("Temperatures")
  tab.click("Import readings")
  tab.type("Readings", text)
}

// Gives the copy's text.
pub fn download_copy(tab: BrowserTab) -> Text {
  tab.click("More")
  tab.click("Download a copy")
  [file] = tab.downloads() else panic("one file was downloaded")
  file.text()
}

pub fn upload_copy(tab: BrowserTab, text: Str) {
  tab.add_file("copy.json", "application/json", text.bytes)
  tab.type(css("input[type=file]"), "copy.json")
}

// What the chart says of one floor.
pub fn hold(tab: BrowserTab, level: Int) -> Text {
  tab.texts(css(".story[data-level='{level}'] .hold > *")).join(" / ")
}

// Shows a floor, and reads these parts of its panel.
pub fn panel(tab: BrowserTab, level: Int, selector: Str) -> List<Text> {
  show_floor(tab, level)
  tab.texts(css("#floor {selector}"))
}
