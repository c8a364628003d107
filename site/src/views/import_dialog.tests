import test_tabs { BrowserTab, css }
import ../rules/conditions { Condition, Rules }
import ../rules/tower { Floor }
import ../rules/warmth { Method }
import ../site { at, job_with, open_job }

with test_tabs

// Level 1 was poured on February 28 at 07:00, and its molds need 1,000 °C·h.
fn open_import() -> BrowserTab {
  rules = Rules {
    molds: [Condition { clauses: [:warmth(1000)] }],
    method: Method { max_hours_apart: 12 },
  }

  tab = open_job(job_with(rules, [Floor { poured: at(-1, 7) }]))
  tab.click("Temperatures")
  tab.click("Import readings")
  tab
}

// Three lines that are 12 hours apart, starting at the pour.
fn log_text(headings: Str, cells: [Str]) -> Text {
  times = ["2027-02-28 07:00", "2027-02-28 19:00", "2027-03-01 07:00"]
  "{headings}\n{List.filled_by(3, i => "{times[i]},{cells[i]}").join("\n")}".trim()
}

const humid = ["88,4.0", "91,3.0", "90,5.0"]

// What the tower says of Level 1's molds once the readings have been added.
fn add_readings(tab: BrowserTab) -> List<Text> {
  tab.click("Add readings")
  tab.click("Tower")
  tab.texts(css("[data-stage=molds] :is(.badge, .check small)"))
}

test "humidity that comes before the temperature isn't logged as warmth" {
  tab = open_import()
  tab.type("Readings", log_text("Time,RH (%),Temp (°C)", humid))
  expect tab.is_visible("The coldest is 3.0 °C, and the warmest 5.0 °C.")
  expect add_readings(tab) == ["Held", "72 °C·h logged"]
}
