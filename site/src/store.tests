// Two tabs on one tower, in a browser that can't always save.
import json
import test_tabs { BrowserTab, css, open_tab }
import ./rules/conditions { Megapascals }
import ./rules/tower { TestResult }
import ./site { at, tested_job }
import ./steps {
  download_copy, enter, field, open_job, panel, paste_readings, record_test, show_floor,
}
import ./typed_site { show_type, shown_type, type_names, typed_job }

with test_tabs

const out_of_date = "This tab is out of date, so what it shows as free may not be. Another tab has saved since this one couldn't. Download a copy to keep this tab's changes, and then reload."
const refused = "Nothing was changed, since this tab is out of date."

// Level 1's diary, and the status of its molds.
fn level_1(tab: BrowserTab) -> List<Text> {
  panel(tab, 1, ".diary li b") + tab.texts(css("[data-stage=molds] .badge"))
}

const held_by_low_test: List<Text> = ["Pour", "Test of 17.0 MPa", "Test of 12.0 MPa", "Held"]

fn test_level_1(tab: BrowserTab, strength: Int) {
  show_floor(tab, 1)
  record_test(tab, "{strength}")
}

fn try_click(tab: BrowserTab, button: Str) {
  if tab.is_enabled(button) { tab.click(button) }
}

fn says_out_of_date(tab: BrowserTab) -> Bool { tab.texts(css(".notice")).has(out_of_date) }

fn import_unsaved(tab: BrowserTab) {
  paste_readings(tab, "Time,Temp (°C)\n2027-02-28 07:00,11\n2027-02-28 08:00,11")
  tab.set_storage_full(true)
  tab.click("Add readings")
  tab.set_storage_full(false)
  expect tab.has_text(css(".notice"), "This browser couldn't save your changes.")
  expect not says_out_of_date(tab)
}

test "a tab that couldn't save doesn't erase another's low test, and keeps its own work" {
  first = open_job(tested_job())
  second = open_tab("/")
  import_unsaved(first)
  test_level_1(second, 12)

  try_click(first, "Undo")
  try_click(first, "Redo")
  expect level_1(second) == held_by_low_test
  expect says_out_of_date(first) and not says_out_of_date(second)

  first.click("Temperatures")
  first.type("Temperature now, in °C", "9")
  first.click("Log it")
  expect first.is_visible(refused) and not first.is_visible("Logged 1 reading.")

  expect json.decode<Job>(download_copy(first)).tower.site_log.readings.map(it => it.at)
    == [at(-1, 7), at(-1, 8)]

  for tab in [first, second] {
    tab.reload()
    expect level_1(tab) == held_by_low_test and not says_out_of_date(tab)
  }
}

table Edit    | screen: Str {
  floors      | "Schedule"
  week        | "Schedule"
  move_pour   | "Schedule"
  forecast    | "Temperatures"
  erase_log   | "Temperatures"
  datum       | "Conditions"
  give_type   | "Conditions"
  rename_type | "Conditions"
  erase_test  | "Tower"
  erase_pour  | "Tower"
  add_test    | "Tower"
  undo        | "Tower"
}

fn try_edit(tab: BrowserTab, kind: Edit) {
  show_floor(tab, 1)
  tab.click(kind.screen)
  match kind {
    :floors => enter(tab, "Floors", "4")
    :week => tab.type("Working week", "Monday to Friday")
    :move_pour => {
      tab.click("Move the pour of Level 2")
      tab.type("Planned for", "2027-03-10")
      tab.click("Move")
    }
    :forecast => enter(tab, each("Any other day", "Tue Mar 2"), "5")
    :erase_log => tab.click("Erase all")
    :datum => enter(tab, field("datum"), "-5")
    :give_type => {
      tab.click("Give to levels")
      tab.type(field("from-level"), "2")
      tab.click("Give")
    }
    :rename_type => {
      tab.click("Rename Typical")
      tab.type("Type's name", "Usual")
      tab.click("Rename")
    }
    :erase_test => tab.click("Erase Test of 17.0 MPa")
    :erase_pour => tab.click("Erase Pour")
    :add_test => record_test(tab, "30")
    :undo => tab.click("Undo")
  }
}

test "a tab that's out of date refuses each kind of edit, and leaves what's saved alone" {
  tab = open_job(tested_job())
  import_unsaved(tab)
  test_level_1(open_tab("/"), 12)
  saved = tab.stored(:unsent, "job")
  try_edit(tab, each(Edit.all))
  expect tab.texts(css(".toast")) == ["{refused} ×", "Logged 2 readings. ×"]
  expect not tab.is_visible(css("dialog")) and tab.stored(:unsent, "job") == saved
}

test "a tab that's out of date makes no strip list, even if one was open" {
  first = open_job(tested_job())
  import_unsaved(first)
  first.click("Tower")
  first.click("Strip list")
  expect first.texts(css(".message > div"))[2..] == ["Level 1 molds: free to strip"]

  is_reopened = each(true, false)
  if is_reopened { first.click("Close") }
  test_level_1(open_tab("/"), 12)
  if is_reopened { first.click("Strip list") }
  expect first.count(css(".message")) == 0 and first.is_disabled("Copy")
  expect first.texts(css(".problem")) == ["This tab is out of date, so it can't make a strip list."]
}

test "a tab that's out of date doesn't seem to have deleted or added a type" {
  tab = open_job(typed_job())
  import_unsaved(tab)
  test_level_1(open_tab("/"), 12)
  show_type(tab, "Winter")
  tab.click("Delete Winter")
  expect tab.is_visible(refused) and not tab.is_visible("Deleted Winter. Undo brings it back.")

  tab.click("New type")
  tab.type("Type's name", "Roof")
  tab.click("Add")
  expect shown_type(tab) == "Winter: On no floors" and type_names(tab).size == 4
}

test "a tab that's out of date can replace the tower, and Undo brings back what was saved" {
  first = open_job(tested_job())
  second = open_tab("/")
  import_unsaved(first)
  test_level_1(second, 12)

  is_full = each(true, false)
  first.set_storage_full(is_full)
  first.click("More")
  first.click("Load the example")
  first.click("Replace")
  expect second.texts(css("h1")) == [if is_full { "Test Tower" } else { "Quayside Tower" }]
  expect says_out_of_date(first) == is_full

  first.set_storage_full(false)
  first.click("Undo")
  expect level_1(second) == held_by_low_test and first.is_disabled("Undo") != is_full
}

test "Undo goes back 30 changes, and no further" {
  set_time_limit(2m)
  tab = open_job(typed_job())
  tab.click("Temperatures")
  for degrees in 1..=31 { enter(tab, "Any other day", "{degrees}") }
  for _ in 0..30 { tab.click("Undo") }
  expect tab.is_disabled("Undo") and tab.value("Any other day") == "1.0"
  tab.click("Redo")
  expect tab.value("Any other day") == "2.0"
}

test "Undo and Redo don't erase a save that the tab hasn't heard of" {
  tab = open_job(tested_job())
  for strength in [18, 19] { test_level_1(tab, strength) }
  tab.click("Undo")
  take_step(tab, Step { is_first: true, act: :miss_a_save, is_full: false }, 12)
  tab.click(each("Undo", "Redo"))
  expect saved_tests(tab) == [17, 18, 12] and level_1(tab).last() == "Held"
  expect tab.is_disabled("Undo") and tab.is_disabled("Redo")
}

test "a tab that couldn't save makes no strip list after a save that it didn't hear of" {
  tab = open_job(tested_job())
  import_unsaved(tab)
  tab.click("Tower")
  take_step(tab, Step { is_first: true, act: :miss_a_save, is_full: false }, 12)
  tab.click("Strip list")
  expect tab.count(css(".message")) == 0 and says_out_of_date(tab)
}

// A missed save is a third tab's, and comes while this one is frozen.
type Act = record | undo | redo | miss_a_save
data Step { is_first: Bool, act: Act, is_full: Bool }
type Steps = List<Step> where it.size <= 8

fn saved_job(tab: BrowserTab) -> Job {
  json.decode<Job>(tab.stored(:unsent, "job") else panic("the tower was saved"))
}

fn saved_tests(tab: BrowserTab) -> List<Int> {
  saved_job(tab).tower.floors[0].tests.map(it => it.strength.units / 10)
}

fn take_step(tab: BrowserTab, step: Step, strength: Int) {
  tab.set_storage_full(step.is_full)
  match step.act {
    :record => test_level_1(tab, strength)
    :undo => try_click(tab, "Undo")
    :redo => try_click(tab, "Redo")
    :miss_a_save => {
      tab.set_storage_full(false)
      var saved = saved_job(tab)
      outcome = TestResult { at: at(0, 9), strength: Megapascals.units(strength * 10) }
      saved.tower.floors[0].tests.push(outcome)
      tab.store(:unsent, "job", json.encode(saved), is_heard: false)
    }
  }

  tab.set_storage_full(false)
}

test "no tab erases what another has saved, or hides it without a warning" (steps: Steps) {
  set_time_limit(120s)
  tabs = [open_job(tested_job()), open_tab("/")]
  for tab in tabs { show_floor(tab, 1) }

  // Each test has a strength of its own, and this says which tab saved it.
  var savers = Map<Int, Int>()
  for index, step in steps {
    actor = if step.act == :miss_a_save { 2 } else { Int(step.is_first) }
    before = saved_tests(tabs[0])
    take_step(tabs[Int(step.is_first)], step, index + 1)
    after = saved_tests(tabs[0])
    expect before.all(it => after.has(it) or savers.get(it) == actor)
    for strength in after {
      if not before.has(strength) { savers[strength] = actor }
    }

    for own, tab in tabs {
      heard = after.filter(it => savers.get(it) == 1 - own)
      shown = tab.texts(css(".diary li b"))
      expect says_out_of_date(tab) or heard.all(it => shown.has("Test of {it}.0 MPa"))
    }
  }
}
