import test_tabs { BrowserTab, css, open_tab }
import ../site { small_job }
import ../steps { enter, field, hold, open_job }

with test_tabs

fn open_conditions() -> BrowserTab {
  tab = open_job(small_job())
  tab.click("Conditions")
  tab
}

fn clauses(tab: BrowserTab, stage: Str) -> List<Text> {
  tab.texts(css("[data-stage={stage}] .clause .plain"))
}

test "each clause says which floors it decides" {
  tab = open_conditions()
  expect clauses(tab, "molds")
    == ["Age of 2 days Decides no floor", "Warmth of 720 °C·h Decides Levels 1–5"]
  expect clauses(tab, "props")
    == ["Test of 25.0 MPa Decides Level 5", "Age of 10 days Decides no floor"]
  expect tab.texts(css(".fixed small")) == ["Decides Levels 1–4"]
}

test "the conditions are tried at steady temperatures" {
  tab = open_conditions()
  expect tab.texts(css("[data-stage=molds] .trial"))
    == ["25 °C 2.0 age", "15 °C 2.0 age", "10 °C 3.0 warmth", "5 °C 6.0 warmth", "2 °C 15.0 warmth"]
  expect tab.texts(css("[data-stage=props] .trial")) == [
    "25 °C 3.0 a test",
    "15 °C 4.0 a test",
    "10 °C 6.0 a test",
    "5 °C 10.0 age",
    "2 °C 15.0 its molds",
  ]
}

test "a new condition holds floors that haven't met it, even if their molds are off" {
  tab = open_conditions()
  tab.click("Add a condition for molds")
  tab.click("Test result")
  tab.type(field("strength"), "15")
  tab.click("Save")
  expect tab.texts(css(".problem")) == ["Enter the warmth at which a test usually passes."]
  tab.type(field("expected-at"), "1000")
  tab.click("Save")
  expect hold(tab, 3) == "Molds held by a test / Projected Fri Mar 5"
  expect hold(tab, 2) == "Molds out too soon / Still held by a test"

  // Level 1's test passed three days after its molds came off.
  expect hold(tab, 1) == "Props held by Level 2 / Projected Tue Mar 2 / Molds removed early"
}

test "an alternative is another way to meet one condition, and not the others" {
  tab = open_conditions()
  tab.click("Add an alternative to molds condition 2")
  tab.type("At least", "20")
  tab.type("Unit", "hours")
  tab.click("Save")
  expect hold(tab, 3) == "Molds held by age / Projected Tue Mar 2"

  tab.click("Change Age of 2 days for molds")
  expect (tab.value("At least"), tab.value("Unit")) == ("2", "days")
  tab.type("At least", "1")
  tab.click("Save")
  expect hold(tab, 3) == "Molds free / Met Mon Mar 1"
}

test "changing a warmth moves the dates" {
  tab = open_conditions()
  tab.click("Change Warmth of 720 °C·h for molds")
  tab.type(field("warmth"), "480")
  tab.click("Save")
  expect hold(tab, 3) == "Molds held by warmth / Projected Tue Mar 2"
}

test "removing the last condition frees nothing" {
  tab = open_conditions()
  tab.double_click("Remove Age of 2 days for molds")
  expect clauses(tab, "molds").size == 1
  tab.click("Remove Warmth of 720 °C·h for molds")
  expect hold(tab, 3) == "Molds held by unset rules / No date"
  expect tab.texts(css(".summary .figure"))[0] == "Nothing"
}

test "an age that's blank or too long is turned down" {
  tab = open_conditions()
  tab.click("Add a condition for props")
  tab.click("Save")
  expect tab.texts(css(".problem")) == ["Enter the age."]
  tab.type("At least", "400")
  tab.click("Save")
  expect tab.texts(css(".problem")) == ["Enter an age from 1 hour to 365 days."]
  tab.press("escape")
  expect tab.is_disabled("Undo")
}

test "more floors of props beneath a pour hold the lower floors for longer" {
  tab = open_conditions()
  tab.type("Floors of props beneath a new floor", "3 floors")
  expect hold(tab, 1) == "Props held by Level 4 / Projected Tue Mar 9"
}

test "the datum and the hours between readings change what the log earns" {
  tab = open_conditions()
  enter(tab, field("hours-apart"), "12")
  enter(tab, field("datum"), "-10")
  tab.click("Tower")
  expect tab.is_visible("520 °C·h logged")
}

test "a clause's form closes if another tab changes the conditions" {
  tab = open_conditions()
  tab.click("Change Warmth of 720 °C·h for molds")
  expect tab.is_visible(css("dialog"))
  other = open_tab("/")
  other.click("Conditions")
  other.click("Remove Age of 2 days for molds")
  expect not tab.is_visible(css("dialog"))
}

test "a clause doesn't decide floors in a condition that an \"or\" meets sooner" {
  var job = small_job()
  job.tower.types[0].rules.molds[0].clauses.insert(0, :warmth(720))
  tab = open_job(job)
  tab.click("Conditions")
  expect clauses(tab, "molds") == [
    "Warmth of 720 °C·h Decides no floor",
    "Age of 2 days Decides no floor",
    "Warmth of 720 °C·h Decides Levels 1–5",
  ]
}

test "props that wait on molds with no conditions aren't said to take over a year" {
  var job = small_job()
  job.tower.types[0].rules.molds = []
  tab = open_job(job)
  tab.click("Conditions")
  expect tab.texts(css(".trial"))[0] == "25 °C No date its molds"
}
