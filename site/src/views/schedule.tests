import test_tabs { BrowserTab, css, open_tab }
import ../rules/conditions { Rules }
import ../rules/job { Job }
import ../rules/tower { Floor }
import ../site { at, job_with, march_1, small_job }
import ../steps { download_copy, enter, field, hold, open_job, show_floor, upload_copy }
import ../typed_site { show_type, shown_type, typed_job }

with test_tabs

fn open_schedule(job: Job = small_job()) -> BrowserTab {
  tab = open_job(job)
  tab.click("Schedule")
  tab
}

fn column(tab: BrowserTab, number: Int) -> List<Text> {
  tab.texts(css("tbody td:nth-child({number})"))
}

test "the table has each floor's plan, pour and releases" {
  tab = open_schedule()
  expect column(tab, 2) == ["Sat Feb 20", "Wed Feb 24", "Sun Feb 28", "Thu Mar 4", "Mon Mar 8"]
  expect column(tab, 3)[2..] == [
    "Poured Sun Feb 28",
    "Projected Sat Mar 6 +2 d Waits for the molds from Level 3",
    "Projected Thu Mar 11 +3 d Waits for the molds from Level 4",
  ]
  expect column(tab, 4)[1..4] == [
    "Met Sat Feb 27 Removed waited on warmth",
    "Projected Wed Mar 3 Held waits on warmth",
    "Projected Tue Mar 9 waits on warmth",
  ]
  expect column(tab, 5) == [
    "Met Sat Feb 27 Free waited on Level 2",
    "Projected Wed Mar 3 Held waits on Level 3",
    "Projected Tue Mar 9 Held waits on Level 4",
    "Projected Sun Mar 14 waits on Level 5",
    "Projected Wed Mar 17 waits on a test",
  ]
}

test "a second set of molds puts the pours back on plan, until the crew is slower" {
  tab = open_schedule()
  enter(tab, field("mold-sets"), "2")
  expect column(tab, 3)[3..] == ["Projected Thu Mar 4", "Projected Mon Mar 8"]
  enter(tab, field("setup-days"), "4")
  expect column(tab, 3)[3] == "Projected Fri Mar 5 +1 d Waits for the floor below"
}

test "the plan follows the cycle and the working week, from the first pour if none is recorded" {
  is_begun = each(true, false)
  tab = open_schedule(
    if is_begun { small_job() } else { job_with(Rules {}, List.filled(5, Floor { type_index: 0 })) }
  )
  enter(tab, "Working days between planned pours", "5")
  tab.type("Working week", "Monday to Friday")
  expect column(tab, 2)
    == if is_begun {
      ["Sat Feb 20", "Wed Feb 24", "Sun Feb 28", "Fri Mar 5", "Fri Mar 12"]
    } else {
      ["Mon Feb 22", "Mon Mar 1", "Mon Mar 8", "Mon Mar 15", "Mon Mar 22"]
    }
}

test "moving a pour moves those above it, and keeps the props below it for longer" {
  tab = open_schedule()
  tab.click("Move the pour of Level 4")
  tab.type("Planned for", "")
  tab.click("Move")
  expect tab.is_visible("Enter a date in this century.")
  tab.type("Planned for", "2027-03-15")
  tab.click("Move")
  expect column(tab, 2)[3..] == ["Mon Mar 15", "Fri Mar 19"]
  expect column(tab, 5)[2] == "Projected Thu Mar 18 Held waits on Level 4"

  tab.click("Move the pour of Level 4")
  tab.click("Follow the floor below again")
  expect column(tab, 2)[3] == "Thu Mar 4"
}

test "the tower can be renamed, renumbered and resized, but keeps what's poured" {
  tab = open_schedule()
  enter(tab, "Name", "North Block")
  enter(tab, "Lowest level", "10")
  enter(tab, "Floors", "2")
  expect tab.is_visible("Level 12 has been poured, so the tower can't stop below it.")
  expect tab.value("Floors") == "5"
  enter(tab, "Floors", "3")
  expect column(tab, 1) == ["Level 10", "Level 11", "Level 12"]
  expect tab.texts(css("h1")) == ["North Block"]
  expect tab.is_visible("Every floor has been poured")
}

test "a first pour whose day has passed is projected for today, until it's moved" {
  tab = open_job(job_with(Rules {}, [Floor { type_index: 0 }, Floor { type_index: 0 }]))
  tab.click("Schedule")
  expect column(tab, 3)
    == ["Projected Mon Mar 1 +9 d Not recorded yet", "No date Waits for the molds from Level 1"]

  tab.click("Move the pour of Level 1")
  tab.type("Planned for", "2027-03-10")
  tab.click("Move")
  expect column(tab, 2) == ["Wed Mar 10", "Sun Mar 14"]
  expect column(tab, 3)[0] == "Projected Wed Mar 10"
}

test "Floors can't be lowered past a floor of another type, until it's given the top floor's" {
  tab = open_schedule(typed_job("Transfer", levels: [6]))
  enter(tab, "Floors", "5")
  expect tab.value("Floors") == "6" and tab.is_disabled("Undo")
  expect tab.is_visible(
    "The tower can't stop at Level 5, since Level 6 would lose its type. Give Typical to Level 6 first, under Conditions."
  )
  tab.click("Tower")
  expect hold(tab, 2).starts_with("Props held by Level 6")

  show_type(tab, "Typical")
  tab.click("Give to levels")
  tab.type(field("from-level"), "6")
  tab.click("Give")
  tab.click("Schedule")
  enter(tab, "Floors", "5")
  expect column(tab, 1).size == 5
}

test "Floors can be lowered within a run of one type, which comes back when it's raised" {
  tab = open_schedule(typed_job("Light", levels: [5, 6]))
  enter(tab, "Floors", "4")
  expect tab.value("Floors") == "6"
  expect tab.is_visible(
    "The tower can't stop at Level 4, since Levels 5–6 would lose their types. Give Typical to Levels 5–6 first, under Conditions."
  )

  enter(tab, "Floors", "5")
  expect column(tab, 1).size == 5
  enter(tab, "Floors", "6")
  show_type(tab, "Light")
  expect shown_type(tab) == "Light: On Levels 5–6"
}

const cycle = "Working days between planned pours"
const poured_days: List<Text> = ["Wed Feb 10", "Mon Feb 15", "Sat Feb 20", "Thu Feb 25"]

// Levels 5 and 6 of the typed tower are planned and projected for these days.
fn expect_on_plan(tab: BrowserTab, days: List<Text>) {
  tab.click("Schedule")
  expect column(tab, 2) == poured_days + days
  expect column(tab, 3)[4..] == days.map(day => "Projected {day}")
}

test "a new cycle starts from the top poured floor, and survives a reload and a copy" {
  tab = open_schedule(typed_job())
  enter(tab, cycle, "6")
  expect_on_plan(tab, ["Wed Mar 3", "Tue Mar 9"])
  tab.reload()
  expect_on_plan(tab, ["Wed Mar 3", "Tue Mar 9"])

  other = open_tab("/", browser: "phone")
  upload_copy(other, download_copy(tab))
  expect_on_plan(other, ["Wed Mar 3", "Tue Mar 9"])

  show_floor(tab, 5)
  tab.click("Record pour")
  tab.click("Record")
  tab.click("Schedule")
  enter(tab, cycle, "4")
  expect column(tab, 2) == poured_days + ["Wed Mar 3", "Sun Mar 7"]
}

test "a new working week leaves poured floors on their days, and a moved pour where it is" {
  tab = open_schedule(typed_job())
  tab.type("Working week", "Monday to Friday")
  expect_on_plan(tab, ["Thu Mar 4", "Thu Mar 11"])
  tab.type("Working week", "Every day")
  expect_on_plan(tab, ["Tue Mar 2", "Sun Mar 7"])

  tab.click("Move the pour of Level 6")
  tab.type("Planned for", "2027-03-15")
  tab.click("Move")
  enter(tab, cycle, "6")
  expect_on_plan(tab, ["Wed Mar 3", "Mon Mar 15"])
}

test "a moved pour that follows the floor below again goes by the new cycle" {
  tab = open_schedule(typed_job())
  tab.click("Move the pour of Level 5")
  tab.type("Planned for", "2027-03-10")
  tab.click("Move")
  expect column(tab, 2) == poured_days + ["Wed Mar 10", "Mon Mar 15"]
  enter(tab, cycle, "6")
  expect_on_plan(tab, ["Wed Mar 10", "Tue Mar 16"])

  tab.click("Move the pour of Level 5")
  tab.click("Follow the floor below again")
  expect_on_plan(tab, ["Wed Mar 3", "Tue Mar 9"])
}

test "after 20 floors, a longer cycle or a shorter week moves the next pour by one day" {
  floors = List.filled_by(21, i => Floor {
    type_index: 0,
    poured: if i < 20 { at(-97 + i * 5, 7) } else { none },
  })

  var job = job_with(Rules {}, floors)
  (job.plan.first_pour, job.plan.cycle_days) = (march_1 - 97, 5)
  tab = open_schedule(job)
  expect column(tab, 2)[19..] == ["Sat Feb 27", "Thu Mar 4"]
  if each(true, false) {
    enter(tab, cycle, "6")
  } else {
    tab.type("Working week", "Monday to Friday")
  }

  expect column(tab, 2)[19..] == ["Sat Feb 27", "Fri Mar 5"]
  tab.click("Undo")
  expect column(tab, 2)[19..] == ["Sat Feb 27", "Thu Mar 4"]
}
