import ./fixtures { hour }

test "the example tells the same story at any hour of the week" {
  now = hour(each(0..24) * 7)
  utc_offset = each(-480, 330)
  job = example(now, utc_offset)
  weather = Weather { calendar: Calendar { utc_offset, workweek: :six }, forecast: job.forecast }
  outlooks = project(job.tower, job.plan, weather, now)

  expect outlooks.count(it => it.molds.outlook.is_met()) == 4
  expect outlooks.count(it => it.props.outlook.is_met()) == 2
  expect outlooks[4].molds.cause == :clause(:warmth(1500))
  expect outlooks[6].pour.wait == :molds_of(4)
  expect job.tower.floors.all(floor => floor.tests.all(it => it.at <= now))
}
