import test_tabs { BrowserTab, css, open_tab }
import ../site { at }
import ../steps { enter, field, hold, open_job, panel }
import ../typed_site { show_type, shown_type, type_names, typed_job }

with test_tabs

fn clauses(tab: BrowserTab) -> List<Text> { tab.texts(css(".clause .plain, .fixed small")) }

fn settings(tab: BrowserTab) -> List<Text> {
  [field("datum"), field("hours-apart"), "Floors of props beneath a new floor"].map(
    it => tab.value(it)
  )
}

test "the made-up tower and a new one have just Typical" {
  tab = open_tab("/")
  tab.click("Conditions")
  expect type_names(tab) == ["Typical"] and shown_type(tab) == "Typical: On Levels 7–18"
  tab.click("Start a tower")
  tab.type("Tower's name", "East Core")
  tab.click("Start")
  expect type_names(tab) == ["Typical"] and shown_type(tab) == "Typical: On Levels 1–20"
}

test "Conditions shows one type, with its levels, what it decides and its days" {
  tab = open_job(typed_job("Winter", levels: [4, 5, 6]))
  tab.click("Conditions")
  expect shown_type(tab) == "Typical: On Levels 1–3"
  expect clauses(tab) == [
    "Warmth of 720 °C·h Decides Levels 1–3",
    "Age of 7 days Decides no floor",
    "Decides Levels 1–3",
  ]
  expect tab.texts(css("[data-stage=molds] .trial"))[2] == "10 °C 3.0 warmth"

  show_type(tab, "Winter")
  expect shown_type(tab) == "Winter: On Levels 4–6"
  expect clauses(tab) == [
    "Warmth of 1,680 °C·h Decides Levels 4–6",
    "Age of 7 days Decides no floor",
    "Decides Levels 4–6",
  ]
  expect tab.texts(css("[data-stage=molds] .trial"))[2..]
    == ["10 °C 8.8 warmth", "5 °C 23.3 warmth", "2 °C No date warmth"]

  // Light's clause for molds is the same as Typical's.
  show_type(tab, "Light")
  expect shown_type(tab) == "Light: On no floors"
  expect clauses(tab).all(it => it.ends_with("Decides no floor"))
}

test "the datum and the floors of props are the type's, and the hours are the tower's" {
  tab = open_job(typed_job())
  show_type(tab, "Winter")
  expect settings(tab) == ["2.0", "2", "2"]
  tab.type("Floors of props beneath a new floor", "3 floors")
  enter(tab, field("datum"), "-5")
  enter(tab, field("hours-apart"), "6")

  show_type(tab, "Typical")
  expect settings(tab) == ["0.0", "6", "2"]
  show_type(tab, "Winter")
  expect settings(tab) == ["-5.0", "6", "3"]
}

test "a type with no conditions frees nothing, and borrows none" {
  tab = open_job(typed_job("Transfer", levels: [4], last_reading: at(0, 4)))
  show_type(tab, "Transfer")
  tab.click("Remove Age of 10 days for molds")
  expect hold(tab, 4) == "Molds held by unset rules / No date"
  expect hold(tab, 2) == "Props held by Level 4 / No date"
  expect hold(tab, 5) == "Molds will wait on warmth / Projected Fri Mar 5"

  // Light is on no floors, so it needs no warning.
  show_type(tab, "Light")
  tab.click("Remove Age of 7 days for props")
  expect tab.texts(css(".notice.warning")) == [
    "The molds of Level 4 can't be freed until their conditions are entered for Transfer, under Conditions.",
  ]
  expect panel(tab, 4, "[data-stage=molds] .check b") == ["No conditions have been entered"]
}

fn add_named(tab: BrowserTab, name: Str) {
  tab.click("New type")
  tab.type("Type's name", name)
  tab.click("Add")
}

test "a new type is a copy of the one that's showing, on no floors, and then independent" {
  tab = open_job(typed_job("Winter", levels: [4, 5, 6]))
  show_type(tab, "Winter")
  add_named(tab, " Deep winter ")
  expect shown_type(tab) == "Deep winter: On no floors" and settings(tab) == ["2.0", "2", "2"]
  tab.click("Change Warmth of 1,680 °C·h for molds")
  tab.type(field("warmth"), "2000")
  tab.click("Save")
  expect clauses(tab)[0] == "Warmth of 2,000 °C·h Decides no floor"

  show_type(tab, "Winter")
  expect clauses(tab)[0] == "Warmth of 1,680 °C·h Decides Levels 4–6"
}

test "a name that's taken or blank is refused" {
  tab = open_job(typed_job("Winter", levels: [4, 5, 6]))
  tab.click("Conditions")
  add_named(tab, " winter ")
  expect tab.texts(css(".problem"))
    == ["Another type has that name. Names have to differ by more than capitals."]
  tab.click("Cancel")
  tab.click("Rename Typical")
  expect tab.value("Type's name") == "Typical"
  tab.type("Type's name", " ")
  tab.click("Rename")
  expect tab.texts(css(".problem")) == ["Give the type a name of 1 to 40 characters."]
  tab.click("Cancel")
  expect tab.is_disabled("Undo")
}

test "a type is deleted only if no floor has it" {
  tab = open_job(typed_job("Winter", levels: [4, 5, 6]))
  show_type(tab, "Winter")
  tab.click("Delete Winter")
  expect tab.is_visible("Winter can't be deleted while it's on Levels 4–6.")
  expect tab.is_disabled("Undo")

  tab.click("Schedule")
  dates = tab.texts(css("tbody tr"))
  show_type(tab, "Light")
  tab.double_click("Delete Light")
  expect type_names(tab) == ["Typical", "Winter", "Transfer"]
  tab.click("Schedule")
  expect dates.size == 6 and tab.texts(css("tbody tr")) == dates
}

test "adding, renaming and deleting are each one step of Undo" {
  tab = open_job(typed_job("Light", levels: [6]))
  tab.click("Conditions")
  add_named(tab, "Roof")
  show_type(tab, "Winter")
  tab.click("Delete Winter")
  show_type(tab, "Light")
  tab.click("Rename Light")
  tab.type("Type's name", "Thin")
  tab.click("Rename")
  expect shown_type(tab) == "Thin: On Level 6"

  tab.click("Undo")
  expect type_names(tab) == ["Typical", "Transfer", "Light", "Roof"]
  expect shown_type(tab) == "Light: On Level 6"
  tab.click("Undo")
  expect type_names(tab) == ["Typical", "Winter", "Transfer", "Light", "Roof"]
  tab.click("Undo")
  expect type_names(tab).size == 4 and tab.is_disabled("Undo")
}

test "a form stays with its own type when another tab deletes one" {
  tab = open_job(typed_job())
  show_type(tab, "Transfer")
  tab.click(each("Rename Transfer", "Give to levels", "Change Age of 7 days for props"))
  other = open_tab("/")
  show_type(other, "Winter")
  other.click("Delete Winter")
  expect tab.is_visible(css("dialog")) and shown_type(tab) == "Transfer: On no floors"

  show_type(other, "Transfer")
  other.click("Delete Transfer")
  expect not tab.is_visible(css("dialog"))
}
