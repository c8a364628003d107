// What each screen says of molds and props that came off before their conditions were met.
import test_tabs { BrowserTab, css }
import ../rules/conditions { Condition, Rules }
import ../rules/tower { Floor }
import ../site { at, hold, job_with, open_job }

with test_tabs

const rules = Rules {
  molds: [Condition { clauses: [:age(5 * 24)] }],
  props: [Condition { clauses: [:age(7 * 24)] }],
  props_beneath: 1,
}

fn february(day: Int, hour: Int) -> Int { at(day - 29, hour) }

fn open_tower(floors: List<Floor>) -> BrowserTab { open_job(job_with(rules, floors)) }

// The Schedule's cells for the molds and the props of Level 1.
fn scheduled(tab: BrowserTab) -> List<Text> {
  tab.click("Schedule")
  cells = tab.texts(css("tbody tr:first-child td"))
  tab.click("Tower")
  cells[3..]
}

test "molds that came off four days early aren't said to have waited" {
  tab = open_tower([
    Floor { poured: february(20, 7), molds_off: february(21, 7), props_out: at(0, 9) },
  ])

  expect scheduled(tab)
    == ["Met Thu Feb 25 Removed early by 4 days", "Met Sat Feb 27 Removed waited on age"]
  expect hold(tab, 1) == "Finished / Molds removed early"
}
