import test_tabs { BrowserTab, css, open_tab }
import ../site { at, field, hold, open_job }
import ../typed_site { panel, show_type, shown_type, type_names, typed_job }

with test_tabs

fn clauses(tab: BrowserTab) -> List<Text> { tab.texts(css(".clause .plain, .fixed small")) }

fn settings(tab: BrowserTab) -> List<Text> {
  [field("datum"), field("hours-apart"), "Floors of props beneath a new floor"].map(
    it => tab.value(it)
  )
}

test "the made-up tower and a new one have just Typical" {
  tab = open_tab("/")
  tab.click("Conditions")
  expect type_names(tab) == ["Typical"] and shown_type(tab) == "Typical: On Levels 7–18"
  tab.click("Start a tower")
  tab.type("Tower's name", "East Core")
  tab.click("Start")
  expect type_names(tab) == ["Typical"] and shown_type(tab) == "Typical: On Levels 1–20"
}

test "Conditions shows one type, with its levels, what it decides and its days" {
  tab = open_job(typed_job("Winter", levels: [4, 5, 6]))
  tab.click("Conditions")
  expect shown_type(tab) == "Typical: On Levels 1–3"
  expect clauses(tab) == [
    "Warmth of 720 °C·h Decides Levels 1–3",
    "Age of 7 days Decides no floor",
    "Decides Levels 1–3",
  ]
  expect tab.texts(css("[data-stage=molds] .trial"))[2] == "10 °C 3.0 warmth"

  show_type(tab, "Winter")
  expect shown_type(tab) == "Winter: On Levels 4–6"
  expect clauses(tab) == [
    "Warmth of 1,680 °C·h Decides Levels 4–6",
    "Age of 7 days Decides no floor",
    "Decides Levels 4–6",
  ]
  expect tab.texts(css("[data-stage=molds] .trial"))[2..]
    == ["10 °C 8.8 warmth", "5 °C 23.3 warmth", "2 °C No date warmth"]

  // Light's clause for molds is the same as Typical's.
  show_type(tab, "Light")
  expect shown_type(tab) == "Light: On no floors"
  expect clauses(tab).all(it => it.ends_with("Decides no floor"))
}

test "the datum and the floors of props are the type's, and the hours are the tower's" {
  tab = open_job(typed_job())
  show_type(tab, "Winter")
  expect settings(tab) == ["2.0", "2", "2"]
  tab.type("Floors of props beneath a new floor", "3 floors")
  for (name, text) in [("datum", "-5"), ("hours-apart", "6")] {
    tab.type(field(name), text)
    tab.press("enter")
  }

  show_type(tab, "Typical")
  expect settings(tab) == ["0.0", "6", "2"]
  show_type(tab, "Winter")
  expect settings(tab) == ["-5.0", "6", "3"]
}

test "a type with no conditions frees nothing, and borrows none" {
  tab = open_job(typed_job("Transfer", levels: [4], last_reading: at(0, 4)))
  show_type(tab, "Transfer")
  tab.click("Remove Age of 10 days for molds")
  expect hold(tab, 4) == "Molds held by unset rules / No date"
  expect hold(tab, 2) == "Props held by Level 4 / No date"
  expect hold(tab, 5) == "Molds will wait on warmth / Projected Fri Mar 5"

  // Light is on no floors, so it needs no warning.
  show_type(tab, "Light")
  tab.click("Remove Age of 7 days for props")
  expect tab.texts(css(".notice.warning")) == [
    "The molds of Level 4 can't be freed until their conditions are entered for Transfer, under Conditions.",
  ]
  expect panel(tab, 4, "[data-stage=molds] .check b") == ["No conditions have been entered"]
}
