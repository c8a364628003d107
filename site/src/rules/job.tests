import ./drawn_sites { drawn_site }
import ./example { example }
import ./fixtures { hour }

test "a tower grows and shrinks at the top, but keeps the floors that are poured" {
  var job = example(hour(0), 0)
  poured = job.tower.floors[..6].map(it => it)
  expect job.set_floor_count(5) fails AlreadyPoured { count: 6 }
  job.set_floor_count(6)
  job.set_floor_count(7)
  expect job.tower.floors == poured + [Floor {}]
}

test "a job reads back as it was saved" {
  job = example(hour(0), 0)
  expect json.decode<Job>(json.encode(job)) == job
}

test "the example could have been entered by hand, at any hour of the week" {
  now = hour(each(0..24) * 7)
  job = example(now, each(-480, 330))
  expect open_copy(json.encode(job), now) == job
}

test "a copy isn't opened if a floor was poured above one that wasn't" {
  var job = example(hour(0), 0)
  job.tower.floors[each(7, 11)].poured = hour(-1)
  expect open_copy(json.encode(job), hour(0)) fails BadCopy.not_a_tower
}

// Readings that went back in time would earn the same hours twice.
test "a copy isn't opened if its readings are out of order" {
  job = example(hour(0), 0)
  text = json.encode(job).replace("{hour(-2)},", "{hour(each(-3, -4))},")
  expect open_copy(text, hour(0)) fails BadCopy.not_a_tower
}

test "a copy isn't opened if molds came off a floor that wasn't poured" {
  var job = example(hour(0), 0)
  job.tower.floors[6].molds_off = hour(-1)
  expect open_copy(json.encode(job), hour(0)) fails BadCopy.not_a_tower
}

test "any tower that the diary has made opens as it was saved" (seed: u32) {
  site = drawn_site(seed)
  job = Job { ..new_job("Drawn", 1, 1, site.plan.first_pour), tower: site.tower }
  expect open_copy(json.encode(job), site.now) == job
}
