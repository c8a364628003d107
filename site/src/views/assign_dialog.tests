import test_tabs { BrowserTab, css, open_tab, wait }
import ../rules/fixtures { each_of }
import ../steps { download_copy, enter, field, hold, open_job, panel, show_floor, upload_copy }
import ../typed_site { show_type, shown_type, statuses, typed_job, typical_statuses }

with test_tabs

const nothing = "Nothing would change in the status of any poured floor's molds or props."

// Fills in the form, and leaves it open.
fn offer(tab: BrowserTab, name: Str, from: Str, to: Str = "") {
  show_type(tab, name)
  tab.click("Give to levels")
  tab.type(field("from-level"), from)
  tab.type(field("to-level"), to)
}

fn listed(tab: BrowserTab) -> List<Text> { tab.texts(css(".changes li")) }

fn expect_winter_answers(tab: BrowserTab) {
  expect statuses(tab) == ["Removed, Removed", "Removed, Held", "Removed, Held", "Held, Held"]
  expect panel(tab, 4, "[data-stage=molds] .check small") == ["784 °C·h logged"]
  expect panel(tab, 4, "[data-stage=molds] .due") == ["Projected Sat Mar 6, 1:00 AM"]
  expect panel(tab, 6, "header p.pour, header p.why")
    == ["Pour projected Mon Mar 8", "Planned for Sun Mar 7. Waits for the molds from Level 4."]
}

test "a winter mix for the upper floors leaves the removals below in good order" {
  set_time_limit(2m)
  tab = open_job(typed_job())
  offer(tab, "Winter", "4", to: "6")
  expect listed(tab) == ["Level 2's props from Free to Held", "Level 4's molds from Free to Held"]
  tab.click("Give")
  expect shown_type(tab) == "Winter: On Levels 4–6"
  expect_winter_answers(tab)
  tab.reload()
  expect_winter_answers(tab)

  other = open_tab("/", browser: "phone")
  upload_copy(other, download_copy(tab))
  expect_winter_answers(other)
}

test "a type that makes removals early can be canceled, or undone in one step" {
  set_time_limit(2m)
  tab = open_job(typed_job())
  offer(tab, "Winter", "3")
  expect listed(tab) == [
    "Level 1's props from Removed to Removed early",
    "Level 3's molds from Removed to Removed early",
  ]
  tab.click("Cancel")
  expect statuses(tab) == typical_statuses and tab.is_disabled("Undo")

  offer(tab, "Winter", "3", to: "3")
  tab.click("Give")
  expect statuses(tab)
    == ["Removed, Removed early", "Removed, Free", "Removed early, Held", "Free, Held"]
  for level in [1, 3] { expect panel(tab, level, ".early") == ["by 4 days 18 hours"] }
  tab.click("Undo")
  expect statuses(tab) == typical_statuses and tab.is_disabled("Undo")
}

test "a transfer slab holds props four floors down, past floors that need fewer" {
  tab = open_job(typed_job())
  offer(tab, "Transfer", "6")
  expect listed(tab) == ["Level 2's props from Free to Held"]
  tab.click("Give")
  expect hold(tab, 2) == "Props held by Level 6 / Projected Wed Mar 17"
  expect panel(tab, 2, "[data-stage=props] .due") == ["Projected Wed Mar 17, 7:00 AM"]
  expect panel(tab, 1, ".badge") == ["Removed", "Removed"]
}

test "a transfer slab can make props that are out too soon" {
  tab = open_job(typed_job())
  offer(tab, "Transfer", "5")
  expect listed(tab)
    == ["Level 1's props from Removed to Out too soon", "Level 2's props from Free to Held"]
  tab.click("Give")
  expect statuses(tab)[..2] == ["Removed, Out too soon", "Removed, Held"]
}

test "a light floor frees the props beneath it, and not its own" {
  tab = open_job(typed_job())
  offer(tab, "Light", "3")
  expect tab.texts(css(".changes")) == [nothing]
  tab.click("Give")
  expect hold(tab, 3) == "Props held by Level 5 / Projected Fri Mar 5"

  tab.click("Undo")
  offer(tab, "Light", "5", to: "6")
  expect listed(tab) == ["Level 3's props from Held to Free"]
  tab.click("Give")
  expect panel(tab, 4, "[data-stage=props] :is(.due, .holder b)")
    == ["Projected Fri Mar 5, 7:00 AM", "Level 5 can stand"]
}

test "a range that's backward, leaves the tower or isn't numbers is refused" {
  tab = open_job(typed_job("Winter", levels: [4, 5, 6]))
  for (from, to, problem) in [
    ("5", "4", "That range is backward. Put the lower level first."),
    ("5", "7", "The tower runs from Level 1 to Level 6."),
    ("0", "", "The tower runs from Level 1 to Level 6."),
    ("", "4", "Enter the levels as whole numbers."),
    ("4", "top", "Enter the levels as whole numbers."),
  ] {
    offer(tab, "Light", from, to: to)
    expect listed(tab) == [] and not tab.is_visible(nothing)
    tab.click("Give")
    expect tab.texts(css(".problem")) == [problem]
    tab.click("Cancel")
  }

  expect tab.is_disabled("Undo")
}

test "floors that are added take the top floor's type, and renumbering moves no type" {
  tab = open_job(typed_job("Winter", levels: [4, 5, 6]))
  tab.click("Schedule")
  enter(tab, "Floors", "8")
  enter(tab, "Lowest level", "11")

  show_type(tab, "Winter")
  expect shown_type(tab) == "Winter: On Levels 14–18"
  show_type(tab, "Typical")
  expect shown_type(tab) == "Typical: On Levels 11–13"

  offer(tab, "Typical", "14")
  expect listed(tab) == ["Level 12's props from Held to Free", "Level 14's molds from Held to Free"]
}

test "the list follows what another tab records" {
  tab = open_job(typed_job())
  offer(tab, "Winter", "4")
  other = open_tab("/")
  show_floor(other, 4)
  other.click("Record molds off")
  other.click("Record")
  expect listed(tab)
    == ["Level 2's props from Free to Held", "Level 4's molds from Removed to Out too soon"]
  tab.click("Give")
  expect statuses(other)[3] == "Out too soon, Held"
}

// Level 4 turns 99 hours old at 10:00, and the page only looks at the clock every 20 seconds.
test "a list that goes out of date just before it's accepted changes nothing" {
  var job = typed_job()
  job.tower.types[3].rules.molds = each_of([:age(99)])
  tab = open_job(job)
  wait(3590s)
  tab.reload()
  offer(tab, "Light", "4")
  wait(12s)
  expect listed(tab) == ["Level 4's molds from Free to Held"]
  tab.click("Give")
  expect tab.texts(css(".problem"))
    == ["The list has just changed, so nothing was done. Check it again."]
  expect tab.texts(css(".changes")) == [nothing] and tab.is_disabled("Undo")

  tab.click("Give")
  expect shown_type(tab) == "Light: On Level 4"
}
