import test_tabs { BrowserTab, css }
import ../site { at, small_job }
import ../steps { open_job, panel }
import ../typed_site { typed_job }

with test_tabs

// The warnings in "Next pour", and then in a level's panel and its row in the Schedule.
fn warnings(tab: BrowserTab, level: Int) -> List<Text> {
  in_panel = panel(tab, level, ".pour-warning")
  tab.click("Schedule")
  [
    tab.texts(css(".summary > :nth-child(3) .pour-warning")),
    in_panel,
    tab.texts(css("tbody tr:nth-child({level}) .pour-warning")),
  ].map(it => it.join(" "))
}

test "a pour that needs props that are out is warned of, until that removal is erased" {
  needs = "Needs the props of Level 1, which are out."
  tab = open_job(typed_job("Transfer", levels: [5]))
  expect warnings(tab, 5) == [needs, needs, needs]
  expect warnings(tab, 6) == [needs, "", ""]
  expect panel(tab, 5, ".pour") == ["Pour projected Tue Mar 2"]

  expect panel(tab, 1, ".badge") == ["Removed", "Out too soon"]
  tab.click("Erase Props out")
  expect warnings(tab, 5) == ["", "", ""]
}

test "no pour is warned of props that are beyond its reach" {
  tab = open_job(typed_job("Transfer", levels: [6]))
  for level in [5, 6] { expect warnings(tab, level) == ["", "", ""] }
}

test "the warning names every such level, and isn't in Next pour for a later floor" {
  var job = typed_job("Transfer", levels: [6])
  job.tower.types[0].rules.props_beneath = 1
  for index in [1, 2] { job.tower.floors[index].props_out = at(0, 8) }
  expect warnings(open_job(job), 6) == [
    "",
    "Needs the props of Levels 2–3, which are out.",
    "Needs the props of Levels 2–3, which are out.",
  ]
}

test "a tower with one type has the warning too, but not on a floor that's poured" {
  needs = "Needs the props of Level 3, which are out."
  var job = small_job()
  for index in [1, 2] { job.tower.floors[index].props_out = at(0, 8) }
  tab = open_job(job)
  expect warnings(tab, 4) == [needs, needs, needs]
  expect warnings(tab, 3) == [needs, "", ""]
}
