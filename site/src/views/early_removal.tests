// What each screen says of molds and props that came off before their conditions were met.
import test_tabs { BrowserTab, css, wait }
import ../rules/conditions { Condition, Rules }
import ../rules/tower { Floor, TestResult }
import ../site { at, job_with }
import ../steps { hold, open_job, record_test, story }

with test_tabs

const rules = Rules {
  molds: [Condition { clauses: [:age(5 * 24)] }],
  props: [Condition { clauses: [:age(7 * 24)] }],
  props_beneath: 1,
}

fn february(day: Int, hour: Int) -> Int { at(day - 29, hour) }

fn open_tower(floors: List<Floor>) -> BrowserTab { open_job(job_with(rules, floors)) }

// The Schedule's cells for the molds and the props of Level 1.
fn release_cells(tab: BrowserTab) -> List<Text> {
  tab.click("Schedule")
  cells = tab.texts(css("tbody tr:first-child td"))
  tab.click("Tower")
  cells[3..]
}

// The badge on the floor's panel, with what follows it.
fn badge(tab: BrowserTab, stage: Str) -> Text {
  tab.texts(css("[data-stage={stage}] > .row > span")).join(" ")
}

fn red_warnings(tab: BrowserTab) -> List<Text> { tab.texts(css(".notice.danger")) }

fn form_warnings(tab: BrowserTab) -> List<Text> { tab.texts(css("dialog .alert")) }

test "molds that came off four days early aren't said to have waited" {
  tab = open_tower([
    Floor {
      type_index: 0,
      poured: february(20, 7),
      molds_off: february(21, 7),
      props_out: at(0, 9),
    },
  ])

  expect release_cells(tab)
    == ["Met Thu Feb 25 Removed early by 4 days", "Met Sat Feb 27 Removed waited on age"]
  expect hold(tab, 1) == "Finished / Molds removed early"
}

test "the form warns of an early time and still records it, and the mark outlasts the props" {
  tab = open_tower([Floor { type_index: 0, poured: february(20, 7) }])
  tab.click("Record molds off")
  expect form_warnings(tab).is_empty()
  tab.type("When", "2027-02-21T07:00")
  expect form_warnings(tab) == [
    "That's 4 days early. These molds weren't free until Thu Feb 25, 7:00 AM. Record this only if it has already happened, and tell the engineer.",
  ]

  tab.click("Record anyway")
  expect badge(tab, "molds") == "Removed early by 4 days" and red_warnings(tab).is_empty()
  expect hold(tab, 1) == "Props free / Met Sat Feb 27 / Molds removed early"
  expect tab.count(css(".elevation .molds")) == 0 and tab.count(css(".elevation .props")) == 1

  tab.click("Record props out")
  tab.click("Record")
  tab.reload()
  expect badge(tab, "props") == "Removed"
  expect hold(tab, 1) == "Finished / Molds removed early"
}

test "a minute before is early, and the same minute isn't" {
  tab = open_tower([
    Floor {
      type_index: 0,
      poured: february(20, 7),
      molds_off: february(21, 7),
      props_out: at(0, 9),
    },
  ])

  for (when, span) in [("24T04:55", "1 day 2 hours 5 minutes"), ("25T06:59", "1 minute")] {
    tab.click("Correct Molds off")
    tab.type("When", "2027-02-{when}")
    expect form_warnings(tab)[0].starts_with("That's {span} early.")
    tab.click("Record anyway")
    expect badge(tab, "molds") == "Removed early by {span}"
  }

  tab.click("Correct Molds off")
  expect form_warnings(tab).size == 1
  tab.type("When", "2027-02-25T07:00")
  expect form_warnings(tab).is_empty()
  tab.click("Record")
  expect badge(tab, "molds") == "Removed"
  expect hold(tab, 1) == "Finished / Molds waited on age"
}

test "props that were old enough are early if the floor above still needed them" {
  (molds_off, row) = each(
    (none, "Molds free / Met Mon Feb 15 / Props removed early"),
    (some(february(15, 7)), "Finished / Props removed early"),
    (some(february(14, 7)), "Finished / Molds and props removed early"),
  )

  tab = open_tower([
    Floor { type_index: 0, poured: february(10, 7), molds_off, props_out: february(22, 7) },
    Floor { type_index: 0, poured: february(20, 7) },
  ])

  tab.click(story(1))
  expect badge(tab, "props") == "Removed early by 3 days" and red_warnings(tab).is_empty()
  expect hold(tab, 1) == row
  expect release_cells(tab)[1] == "Met Thu Feb 25 Removed early by 3 days"
  expect tab.count(css(".story[data-level='1'] .elevation .props")) == 0
  tab.click("Correct Props out")
  expect form_warnings(tab)[0].starts_with("That's 3 days early. These props")
}

test "molds that are out too soon become early ones when their conditions are met" {
  tab = open_tower([Floor { type_index: 0, poured: february(25, 12), molds_off: february(28, 12) }])
  wait(26h + 59m)
  expect badge(tab, "molds") == "Out too soon Projected Tue Mar 2, 12:00 PM"
  expect red_warnings(tab)
    == ["The molds of Level 1 are recorded as out, but aren't free. Tell the engineer."]
  wait(90s)
  expect badge(tab, "molds") == "Removed early by 2 days" and red_warnings(tab).is_empty()
  expect hold(tab, 1) == "Props held by age / Projected Thu Mar 4 / Molds removed early"
}

test "the mark follows the other records, as a test is added and a pour is corrected" {
  var job =
    job_with(rules, [Floor { type_index: 0, poured: february(20, 7), molds_off: february(23, 7) }])
  job.tower.types[0].rules.put(:molds, :alternative(0), :strength(15, 1000))
  job.tower.floors[0].tests = [TestResult { at: february(22, 7), strength: 18 }]
  tab = open_job(job)
  expect badge(tab, "molds") == "Removed"

  record_test(tab, "12")
  expect badge(tab, "molds") == "Removed early by 2 days"

  tab.click("Correct Pour")
  tab.type("When", "2027-02-18T07:00")
  tab.click("Record")
  expect badge(tab, "molds") == "Removed"
  expect hold(tab, 1) == "Props free / Met Thu Feb 25"
}
