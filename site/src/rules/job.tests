import ./example { example }
import ./fixtures { hour }

test "a tower grows and shrinks at the top, but keeps the floors that are poured" {
  var job = example(hour(0), 0)
  poured = job.tower.floors[..6].map(it => it)
  expect job.set_floor_count(5) fails AlreadyPoured { count: 6 }
  job.set_floor_count(6)
  job.set_floor_count(7)
  expect job.tower.floors == poured + [Floor {}]
}

test "a job reads back as it was saved" {
  job = example(hour(0), 0)
  expect json.decode<Job>(json.encode(job)) == job
}
