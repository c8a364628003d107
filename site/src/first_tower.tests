// The example in README.md, step by step. Change the two together.
import test_tabs { css, open_tab }
import ./steps { enter, field, hold, panel, skip_ahead }

with test_tabs

// The day that's this many after Monday 1 March, as the page writes it.
fn march(days: Int) -> Text {
  "{["Mon", "Tue", "Wed", "Thu", "Fri", "Sat", "Sun"][days % 7]} Mar {days + 1}"
}

test "README.md's example goes as it says on each day of the week, in the shift or after it" {
  set_time_limit(2m)
  day = each(0..7)
  (hours, time) = each((0, "9:00 AM"), (13, "10:00 PM"))
  tab = open_tab("/")
  skip_ahead(tab, day * 24h + hours * 1h)

  tab.click("Start a tower")
  tab.type("Tower's name", "East Core")
  tab.click("Start")
  for (stage, days) in [("molds", "3"), ("props", "7")] {
    tab.click("Add a condition for {stage}")
    tab.type("At least", days)
    tab.click("Save")
  }

  tab.click("Add a condition for molds")
  tab.click("Warmth")
  tab.type(field("warmth"), "1200")
  tab.click("Save")

  tab.click("Tower")
  tab.click("Record pour")
  tab.click("Record")
  expect hold(tab, 1) == "Molds held by warmth / Projected {march(day + 5)}"
  expect panel(tab, 1, "[data-stage=molds] > .row > span")
    == ["Held", "Projected {march(day + 5)}, {time}"]
  expect tab.texts(css("#floor .holder b")) == ["Warmth of 1,200 °C·h", "Level 3 can stand"]

  tab.click("What if it turns cold?")
  expect hold(tab, 1).ends_with(if hours == 0 { "+6 d" } else { "+7 d" })
  tab.click("What if it turns cold?")

  tab.click("Temperatures")
  enter(tab, "Any other day", "20")
  tab.click("Tower")
  expect hold(tab, 1) == "Molds held by age / Projected {march(day + 3)}"
}
