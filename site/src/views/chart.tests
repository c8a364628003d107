import test_tabs { BrowserTab, css, open_tab, wait }
import ../rules/conditions { Stage }
import ../rules/diary
import ../site { at, small_job }
import ../steps { hold, open_job }

with test_tabs

test "a first visit shows the example" {
  tab = open_tab("/")
  expect tab.texts(css("h1")) == ["Quayside Tower"]
  expect tab.count(css(".story")) == 12
}

test "each floor says what holds it up, and until when" {
  tab = open_job(small_job())
  expect [1, 2, 3, 4, 5].map(level => hold(tab, level)) == [
    "Props free / Met Sat Feb 27",
    "Props held by Level 3 / Projected Wed Mar 3",
    "Molds held by warmth / Projected Wed Mar 3",
    "Molds will wait on warmth / Projected Tue Mar 9",
    "Molds will wait on warmth / Projected Sun Mar 14",
  ]
}

test "a floor stays held when its projected date passes with nothing logged" {
  tab = open_job(small_job())
  tab.hide()
  wait(72h)
  tab.show()
  expect hold(tab, 3) == "Molds held by warmth / Projected Sat Mar 6"
  expect hold(tab, 2) == "Props held by Level 3 / Projected Sat Mar 6"
}

test "the drawing has each floor's molds and props as they are today" {
  tab = open_job(small_job())
  drawn = [1, 2, 3, 4].map(level => {
    ["data-molds", "data-props"]
      .map(name => tab.attribute(css("[data-level='{level}'] .elevation"), name) else "")
      .join(" ")
  })

  expect drawn == ["removed free", "removed held", "held held", "planned planned"]
  expect tab.count(css("svg .molds")) == 1 and tab.count(css("svg .props")) == 3
}

// The chart runs from Feb 18 to Mar 19, which is 30 days. This gives the hours since March began.
fn hours_spanned(tab: BrowserTab, selector: Str) -> (Int, Int) {
  lane = tab.bounding_box(css("[data-level='1'] .lane"))
  box = tab.bounding_box(css(selector))
  ends = [box.x, box.x + box.width].map(
    x => ((x - lane.x) / lane.width * 30.0 * 24.0).round().to_int_clamped(0, 999)
  )
  (ends[0] - 11 * 24, ends[1] - 11 * 24)
}

test "bars run from the pour to the release, and are solid only as far as now" {
  tab = open_job(small_job())
  tab.resize(1500, 900)
  expect hours_spanned(tab, "[data-level='3'] .bar.molds") == (-17, 2 * 24 + 19)
  expect hours_spanned(tab, "[data-level='3'] .bar.molds .past") == (-17, 9)
  expect hours_spanned(tab, "[data-level='3'] .bar.props") == (-17, 8 * 24 + 7)
  expect hours_spanned(tab, "[data-level='4'] .bar.molds") == (5 * 24 + 7, 8 * 24 + 7)
  expect tab.count(css("[data-level='4'] .past")) == 0
  expect tab.attribute(css("[data-level='2'] .bar.props"), "data-kind") == "floors"
}

test "a floor isn't drawn in its molds or on its props after they've come out" {
  var job = small_job()
  job.tower.floors[0].molds_off = at(-8, 7)
  job.tower.floors[1].props_out = at(-1, 7)
  tab = open_job(job)
  tab.resize(1500, 900)
  expect hours_spanned(tab, "[data-level='1'] .bar.molds") == (-9 * 24 + 7, -8 * 24 + 7)
  expect hours_spanned(tab, "[data-level='2'] .bar.props") == (-5 * 24 + 7, -24 + 7)
}

// Level 2 was poured at hour -113. Its molds were free at -41, and its props are projected for 67.
test "a bar ends at its removal or its release, whichever is first, and is solid until then" {
  (stage, release) = each((Stage.molds, -41), (Stage.props, 67))
  removal = each(-100, -41, 9)
  var job = small_job()
  diary.record_removal(edit job.tower.floors[1], stage, at(0, removal), at(0, 9))
  tab = open_job(job)
  tab.resize(1500, 900)
  for part in ["", ".past"] {
    expect hours_spanned(tab, "[data-level='2'] .bar.{stage.name} {part}")
      == (-113, min(removal, release))
  }
}

test "the marks for now, the plan, the molds' route, the gap and the cold are in their places" {
  tab = open_job(small_job())
  tab.resize(1500, 900)
  expect hours_spanned(tab, ".now").0 == 9
  expect hours_spanned(tab, "rect.gap") == (-12, 0)
  expect hours_spanned(tab, "[data-level='4'] .route") == (3 * 24 + 7, 5 * 24 + 7)
  (left, right) = hours_spanned(tab, "[data-level='5'] .plan")
  expect left + right == 2 * (7 * 24 + 7)

  // This spell comes too late to move any date, so the chart keeps its scale.
  tab.type("For", "1")
  tab.type("From", "17")
  expect hours_spanned(tab, ".band") == (17 * 24, 18 * 24)
}

test "a tall tower is shown a part at a time" {
  var job = small_job()
  job.set_floor_count(20)
  tab = open_job(job)
  expect tab.texts(css(".story text")).first() == "14" and tab.is_disabled("Lower floors")
  expect tab.is_visible("Showing 14 of 20 floors")
  tab.click("Higher floors")
  expect tab.texts(css(".story text")).first() == "20" and tab.is_disabled("Higher floors")
  expect tab.texts(css(".story text")).last() == "7"
}
