import ./conditions { Condition }
import ./drawn_sites { drawn_site }
import ./example { example }
import ./fixtures { each_of, hour, log_of, monday, tested }
import ./tower { FloorType }

test "a tower grows and shrinks at the top, but keeps the floors that are poured" {
  var job = example(hour(0), 0)
  poured = job.tower.floors[..6].map(it => it)
  expect job.set_floor_count(5) fails AlreadyPoured { count: 6 }
  job.set_floor_count(6)
  job.set_floor_count(7)
  expect job.tower.floors == poured + [Floor { type_index: 0 }]
}

test "a job reads back as it was saved" {
  job = example(hour(0), 0)
  expect json.decode<Job>(json.encode(job)) == job
}

test "the example could have been entered by hand, at any hour of the week" {
  now = hour(each(0..24) * 7)
  job = example(now, each(-480, 330))
  expect open_copy(json.encode(job), now) == job
}

test "a copy isn't opened if a floor was poured above one that wasn't" {
  var job = example(hour(0), 0)
  job.tower.floors[each(7, 11)].poured = hour(-1)
  expect open_copy(json.encode(job), hour(0)) fails BadCopy.not_a_tower
}

// Readings that went back in time would earn the same hours twice.
test "a copy isn't opened if its readings are out of order" {
  job = example(hour(0), 0)
  text = json.encode(job).replace("{hour(-2)},", "{hour(each(-3, -4))},")
  expect open_copy(text, hour(0)) fails BadCopy.not_a_tower
}

test "a copy isn't opened if molds came off a floor that wasn't poured" {
  var job = example(hour(0), 0)
  job.tower.floors[6].molds_off = hour(-1)
  expect open_copy(json.encode(job), hour(0)) fails BadCopy.not_a_tower
}

test "any tower that the diary has made opens as it was saved" (seed: u32) {
  site = drawn_site(seed)
  job = Job { ..new_job("Drawn", 1, 1, site.plan.first_pour), tower: site.tower }
  expect open_copy(json.encode(job), site.now) == job
}

test "floors that are added on top take the old top floor's type" {
  var job = new_job("Tower", 3, 1, 20_000)
  job.tower.types.push(FloorType { name: "Winter", rules: Rules {} })
  job.tower.floors[2].type_index = 1
  job.set_floor_count(5)
  expect job.tower.floors.map(it => it.type_index) == [0, 0, 1, 1, 1]
}

test "a refusal to lower the tower names just the floors of another type than the new top's" {
  var job = new_job("Tower", 5, 1, 20_000)
  job.tower.types.push(FloorType { name: "Winter", rules: Rules {} })
  for index in [1, 3] { job.tower.floors[index].type_index = 1 }
  expect job.set_floor_count(2) fails OtherTypes { floors: [2, 4] }
  expect job.set_floor_count(3) fails OtherTypes { floors: [3] }
}

test "a floor whose pour is erased is planned by the present cycle again" {
  var job = new_job("Tower", 3, 1, monday)
  for index in 0..2 {
    diary.record_pour(edit job.tower, index, hour(index), hour(1))
  }

  job.set_pace(2, :seven)
  expect job.planned_days() == [monday, monday + 7, monday + 9]
  diary.record_pour(edit job.tower, 1, hour(2), hour(2))
  expect job.planned_days() == [monday, monday + 7, monday + 9]
  diary.erase_pour(edit job.tower, 1)
  expect job.planned_days() == [monday, monday + 2, monday + 4]
}

test "the longest plan from the last day that can be entered is kept too" {
  var job = new_job("Tower", max_floors, 1, 84_006)
  job.set_pace(60, :five)
  for index in 0..max_floors {
    diary.record_pour(edit job.tower, index, hour(index), hour(200))
  }

  days = job.planned_days()
  job.set_pace(1, :seven)
  expect open_copy(json.encode(job), hour(200)).planned_days() == days
}

test "a copy from before days were kept has the same planned days" {
  text = concat([
    `{"name":"Old","first_level":1,"tower":{"stet_version":2,"types":[{"name":"Typical",`,
    `"rules":{"molds":[],"props":[],"props_beneath":2,"datum":0.0}}],"floors":[`,
    `{"type_index":0,"poured":29983680,"tests":[],"sensor":{"readings":[]}},`,
    `{"type_index":0,"tests":[],"sensor":{"readings":[]}},`,
    `{"type_index":0,"moved_to":20834,"tests":[],"sensor":{"readings":[]}}],`,
    `"site_log":{"readings":[]},"max_hours_apart":2},"plan":{"first_pour":20820,`,
    `"cycle_days":5,"setup_days":3,"mold_sets":2,"workweek":"five"},`,
    `"forecast":{"days":[],"usual":10.0},"is_example":false}`,
  ])

  // The first pour and the moved one are on Saturdays.
  expect open_copy(text.utf8_lossy(), hour(0)).planned_days() == [monday, monday + 7, monday + 14]
}

test "a copy from before there were types keeps every setting and record" {
  text = concat([
    `{"name":"Old","first_level":3,"tower":{"rules":{"molds":[{"clauses":[{"age":48}]}],`,
    `"props":[{"clauses":[{"strength":[25.0,1440]},{"warmth":900}]}],"props_beneath":3,`,
    `"method":{"datum":-10.0,"max_hours_apart":12}},"floors":[{"poured":29983680,`,
    `"molds_off":29983740,"props_out":29983800,"tests":[{"at":29983860,"strength":27.0}],`,
    `"sensor":{"readings":[{"at":29983920,"celsius":4.0}]}},`,
    `{"moved_to":20830,"tests":[],"sensor":{"readings":[]}}],`,
    `"site_log":{"readings":[{"at":29983980,"celsius":5.0}]}},"plan":{"first_pour":20822,`,
    `"cycle_days":4,"setup_days":2,"mold_sets":1,"workweek":"seven"},`,
    `"forecast":{"days":[],"usual":10.0},"is_example":false}`,
  ])

  rules = Rules {
    molds: each_of([:age(48)]),
    props: [Condition { clauses: [:strength(25, 1440), :warmth(900)] }],
    props_beneath: 3,
    datum: -10,
  }

  poured = Floor {
    type_index: 0,
    poured: hour(0),
    molds_off: hour(1),
    props_out: hour(2),
    tests: [tested(3, 27)],
    sensor: log_of([(4, 4)]),
  }

  expect open_copy(text.utf8_lossy(), hour(5)).tower == Tower {
    types: [FloorType { name: "Typical", rules }],
    floors: [poured, Floor { type_index: 0, moved_to: 20_830 }],
    site_log: log_of([(5, 5)]),
    max_hours_apart: 12,
  }
}

// A copy of a tower with one floor, which has these fields.
fn copy_with(names: [Text], floor: Str = `"type_index":0`) -> Text {
  types = names.map(name => "\{\"name\":{json.quote(name)},\"rules\":\{}}").join(",")
  json.encode(new_job("Tower", 1, 1, 20_000))
    .replace(`"type_index":0`, floor)
    .replace("\{\"name\":\"Typical\",\"rules\":{json.encode(Rules {})}}", types)
}

fn numbered(count: Size) -> List<Text> { List.filled_by(count, i => "Type {i}") }

test "a copy opens with up to 20 types, whose names have up to 40 characters" {
  names = each(numbered(20), ["é".repeat(40), "A"], ["resume", "résumé"])
  expect open_copy(copy_with(names), hour(0)).tower.types.map(it => it.name) == names
}

test "a copy isn't opened if its types break the rules" {
  names = each(numbered(0), numbered(21), [""], [" "], ["a".repeat(41)], ["Été", "B", " éTÉ"])
  expect open_copy(copy_with(names), hour(0)) fails BadCopy.not_a_tower
}

test "a copy isn't opened if a floor's type is missing" {
  expect open_copy(copy_with(numbered(2), floor: `"type_index":1`), hour(0)).tower.types.size == 2
  floor = each(`"type_index":2`, `"type_index":-1`, `"type_index":null`, `"poured":null`)
  expect open_copy(copy_with(numbered(2), floor: floor), hour(0)) fails BadCopy.not_a_tower
}
