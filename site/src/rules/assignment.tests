import ./drawn_sites { Site, drawn_site }
import ./job { new_job }

fn job_of(site: Site) -> Job {
  Job { ..new_job("Drawn", 1, -2, site.plan.first_pour), tower: site.tower, plan: site.plan }
}

// The statuses as the page works them out, in the site's own weather.
fn shown(site: Site, tower: Tower, stage: Stage) -> List<Status> {
  outlooks = project(tower, site.plan, site.cold_weather(), site.now)
  List.filled_by(outlooks.size, i => status(tower.floors[i], outlooks[i], stage))
}

test "the list has just the changes that the page then shows" (seed: u32, picks: (u8, u8, u8)) {
  site = drawn_site(seed)
  var job = job_of(site)
  (one, other) = (Int(picks.0) % job.tower.floors.size, Int(picks.1) % job.tower.floors.size)
  assignment = Assignment {
    type_index: Int(picks.2) % job.tower.types.size,
    from_level: min(one, other) - 2,
    to_level: max(one, other) - 2,
  }

  listed = preview(job, assignment, site.now)
  accept(edit job, assignment, listed, site.now)

  var made = List<Change>()
  for stage in Stage.all {
    after = shown(site, job.tower, stage)
    for index, before in shown(site, site.tower, stage) {
      if before != after[index] {
        made.push(Change { index, stage, before, after: after[index] })
      }
    }
  }

  expect listed == made.sorted_by(it => it.index)
  expect listed.all(it => it.stage == :props or min(one, other) <= it.index <= max(one, other))
}

test "a range at the ends of the numbers is refused" {
  job = new_job("Tower", 3, each(-20, 200), 20_000)
  (least, most) = (Int.min_value(), Int.max_value())
  for (from_level, to_level) in [(least, most), (least, least), (most, most)] {
    expect preview(job, Assignment { type_index: 0, from_level, to_level }, 0) fails Refusal.outside
  }
}
