// Each floor is judged by its own type, in a tower that's opened with its types in place.
import json
import test_tabs { BrowserTab, css, open_tab }
import ../rules/job { Job }
import ../steps { download_copy, hold, open_job, panel, upload_copy }
import ../typed_site { statuses, type_names, typed_job, typical_statuses }

with test_tabs

fn expect_typical_answers(tab: BrowserTab) {
  expect statuses(tab) == typical_statuses
  expect hold(tab, 3) == "Props held by Level 5 / Projected Fri Mar 5"
  expect panel(tab, 5, ".pour") == ["Pour projected Tue Mar 2"]
  expect panel(tab, 6, ".pour") == ["Pour projected Sun Mar 7"]
  expect tab.count(css(".notice")) == 0
}

test "types that no floor has change nothing" { expect_typical_answers(open_job(typed_job())) }

// The tower as the page wrote it before there were types.
fn saved_before_types() -> Text {
  concat([
    `{"name":"Typed Tower","first_level":1,"tower":{"rules":{`,
    `"molds":[{"clauses":[{"warmth":720}]}],"props":[{"clauses":[{"age":168}]}],`,
    `"props_beneath":2,"method":{"datum":0.0,"max_hours_apart":2}},"floors":[`,
    `{"poured":30037380,"molds_off":30043140,"props_out":30057540,`,
    `"tests":[],"sensor":{"readings":[]}},`,
    `{"poured":30044580,"molds_off":30050340,"tests":[],"sensor":{"readings":[]}},`,
    `{"poured":30051780,"molds_off":30057540,"tests":[],"sensor":{"readings":[]}},`,
    `{"poured":30058980,"tests":[],"sensor":{"readings":[]}},`,
    `{"tests":[],"sensor":{"readings":[]}},{"tests":[],"sensor":{"readings":[]}}],`,
    `"site_log":`,
    json.encode(typed_job().tower.site_log),
    `},"plan":{"first_pour":20859,"cycle_days":5,"setup_days":2,"mold_sets":2,"workweek":"seven"},`,
    `"forecast":{"days":[],"usual":10.0},"is_example":false}`,
  ]).utf8_lossy()
}

test "a tower or a copy from before there were types opens as Typical, with the same answers" {
  tab = open_tab("/")
  if each(true, false) {
    tab.store(:unsent, "job", saved_before_types())
    tab.reload()
  } else {
    upload_copy(tab, saved_before_types())
  }

  expect_typical_answers(tab)
  expect json.decode<Job>(download_copy(tab)).tower.types == typed_job().tower.types[..1]
  tab.click("Conditions")
  expect type_names(tab) == ["Typical"]
}

test "a floor's panel lists just the floors above that need its props" {
  tab = open_job(typed_job("Transfer", levels: [6]))
  expect panel(tab, 2, "[data-kind=floors] b")
    == ["Its own molds are free", "Level 3 can stand", "Level 4 can stand", "Level 6 can stand"]
}

// Winter earns 8 °C·h an hour, and nothing on a day at 1 °C. Typical would earn 1 on such a day.
test "a cold spell costs a floor what its own datum says" {
  tab = open_job(typed_job("Winter", levels: [4]))
  expect panel(tab, 4, "[data-stage=molds] .due") == ["Projected Sat Mar 6, 1:00 AM"]
  tab.click("What if it turns cold?")
  expect panel(tab, 4, "[data-stage=molds] .due") == ["Projected Sat Mar 13, 1:00 AM"]
}
