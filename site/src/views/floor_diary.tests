import test_tabs { BrowserTab, css, open_tab }
import ../site { small_job, tested_job }
import ../steps { hold, open_job, panel, record_test, show_floor, story }
import ../typed_site { typed_job }

with test_tabs

test "a low test takes back free props, until it's erased" {
  tab = open_job(small_job())
  tab.click(story(1))
  record_test(tab, "21.5", when: "2027-03-01T08:00")
  expect hold(tab, 1) == "Props held by a test / Projected Tue Mar 2"
  expect tab.texts(css(".diary li")) == [
    "Pour Sat Feb 20, 7:00 AM",
    "Test of 27.0 MPa Fri Feb 26, 8:00 AM",
    "Test of 21.5 MPa Mon Mar 1, 8:00 AM",
    "Molds off Tue Feb 23, 8:00 AM",
  ]

  tab.click("Erase Test of 21.5 MPa")
  expect hold(tab, 1) == "Props free / Met Sat Feb 27"
}

test "a passing test doesn't free props that the floor above still needs" {
  tab = open_job(small_job())
  tab.click(story(2))
  record_test(tab, "40", when: "2027-03-01T08:00")
  expect hold(tab, 2) == "Props held by Level 3 / Projected Wed Mar 3"
}

test "a half-filled or impossible entry is turned down, and changes nothing" {
  tab = open_job(small_job())
  record_test(tab, "", when: "2027-03-01T08:00")
  expect tab.texts(css(".problem")) == ["Enter the strength that the test found."]
  tab.type("Strength in MPa", "30")
  for (when, message) in [
    ("", "Enter the date and the time."),
    ("1999-03-01T08:00", "Enter the date and the time."),
    ("2027-03-01T09:30", "That time hasn't come yet. Record only what has happened."),
    ("2027-02-27T09:30", "That isn't after this floor was poured."),
  ] {
    tab.type("When", when)
    tab.click("Record")
    expect tab.texts(css(".problem")) == [message]
  }

  tab.click("Cancel")
  expect tab.is_disabled("Undo")
}

test "taking out free props finishes a floor, and that can be undone, redone and reloaded" {
  tab = open_job(small_job())
  tab.click(story(1))
  tab.click("Record props out")
  tab.click("Record")
  expect hold(tab, 1) == "Finished / Molds waited on warmth"
  tab.click("Undo")
  expect hold(tab, 1) == "Props free / Met Sat Feb 27"
  tab.click("Redo")
  tab.reload()
  expect hold(tab, 1) == "Finished / Molds waited on warmth"
}

test "props that come out too soon are warned of, and are never called free" {
  tab = open_job(small_job())
  tab.click(story(2))
  tab.click("Record props out")
  expect tab.has_text(css("dialog"), "These props aren't free. They're held by Level 3.")
  tab.click("Record anyway")
  expect hold(tab, 2) == "Props out too soon / Still held by Level 3"
  tab.click("Erase Props out")
  expect hold(tab, 2) == "Props held by Level 3 / Projected Wed Mar 3"
}

test "correcting a pour moves its floor's dates" {
  tab = open_job(small_job())
  tab.click("Correct Pour")
  expect tab.value("When") == "2027-02-28T07:00"
  tab.type("When", "2027-02-27T07:00")
  tab.click("Record")
  expect hold(tab, 3) == "Molds held by warmth / Projected Tue Mar 2"
}

test "pours are recorded and erased in order" {
  tab = open_job(small_job())
  tab.click(story(5))
  tab.click("Record pour")
  tab.click("Record")
  expect tab.texts(css(".problem")) == ["Record the pour of the floor below first."]
  tab.click("Cancel")

  tab.click(story(4))
  tab.click("Record pour")
  tab.click("Record")
  expect hold(tab, 4) == "Molds held by warmth / Projected Thu Mar 4"
  tab.click(story(3))
  tab.click("Erase Pour")
  expect tab.is_visible("Erase the pour of the floor above first.")
}

test "two tabs keep each other's entries, and neither can undo the other's" {
  first = open_job(small_job())
  second = open_tab("/")
  first.click("Record test")
  first.type("Strength in MPa", "11")
  record_test(second, "12", when: "2027-03-01T08:00")
  first.click("Record")
  expect second.texts(css(".diary li b")) == ["Pour", "Test of 12.0 MPa", "Test of 11.0 MPa"]
  expect second.is_disabled("Undo")
  first.click("Undo")
  expect second.texts(css(".diary li b")) == ["Pour", "Test of 12.0 MPa"]
}

test "erasing a removal takes its set of molds back, and the next pour waits for it" {
  tab = open_job(typed_job())
  show_floor(tab, 3)
  tab.click("Erase Molds off")
  expect tab.texts(css(".free .figure")) == ["Molds of Levels 3–4. Props of Level 2"]
  expect panel(tab, 5, "header :is(.pour, .why)")
    == ["Pour projected Wed Mar 3", "Planned for Tue Mar 2. Waits for the molds from Level 3."]
  expect panel(tab, 6, ".pour") == ["Pour projected Sun Mar 7"]
}

test "erasing one of two tests that are just alike leaves the other" {
  tab = open_job(tested_job())
  show_floor(tab, 1)
  for _ in 0..2 { record_test(tab, "12") }

  erase_last = css(".diary li:last-child button")
  shown = ":is([data-stage=molds] .badge, .diary li b)"
  tab.click(erase_last)
  expect panel(tab, 1, shown) == ["Held", "Pour", "Test of 17.0 MPa", "Test of 12.0 MPa"]
  tab.click(erase_last)
  expect panel(tab, 1, shown) == ["Free", "Pour", "Test of 17.0 MPa"]
}
