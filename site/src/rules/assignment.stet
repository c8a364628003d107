// Giving a type to a range of levels, and what that would change.
import ./calendar { Calendar }
import ./conditions { Stage }
import ./floor_types { are_records_kept }
import ./job { Job }
import ./projection { project }
import ./status { Status, status, status_by_records }
import ./tower { Tower }
import ./weather { Weather }

// The range has both of its ends in it.
pub data Assignment { type_index: Size, from_level: Int, to_level: Int }

pub data Change { index: Size, stage: Stage, before: Status, after: Status }

pub type Refusal = backward | outside | out_of_date

spec fn is_in_tower(job: Job, assignment: Assignment) -> Bool {
  job.first_level <= assignment.from_level <= assignment.to_level
    and assignment.to_level < job.first_level + job.tower.floors.size
}

// Whether just the levels in the range have been given the type, and all else is as it was.
spec fn is_assigned(job: Job, assignment: Assignment, after: Tower) -> Bool {
  after.types == job.tower.types
    and are_records_kept(job.tower, after)
    and every i, floor in job.tower.floors {
      is_in_range = assignment.from_level <= job.first_level + i <= assignment.to_level
      after.floors[i].type_index
        == if is_in_range { assignment.type_index } else { floor.type_index }
    }
}

// Whether this is a real difference between two towers, on a floor that's been poured.
spec fn is_made(change: Change, before: Tower, after: Tower, now: Int) -> Bool {
  before.floors.get(change.index)?.poured is not none
    and change.before == status_by_records(before, change.index, change.stage, now)
    and change.after == status_by_records(after, change.index, change.stage, now)
    and change.before != change.after
}

fn assigned(job: Job, assignment: Assignment) -> Tower {
  require assignment.type_index < job.tower.types.size
  claim succeeds == is_in_tower(job, assignment)
  claim if succeeds { is_assigned(job, assignment, result) }

  Assignment { type_index, from_level, to_level } = assignment
  if from_level > to_level { fail Refusal.backward }
  if from_level < job.first_level or to_level >= job.first_level + job.tower.floors.size {
    fail Refusal.outside
  }

  var tower = copy job.tower
  for index in from_level - job.first_level..=to_level - job.first_level {
    tower.floors[index].type_index = type_index
  }

  tower
}

// The status of each floor's molds and props. It doesn't depend on the calendar, so any will do.
fn statuses(job: Job, tower: Tower, now: Int) -> List<(Status, Status)> {
  claim result.size == tower.floors.size
  claim every i, (molds, props) in result {
    molds == status_by_records(tower, i, :molds, now)
      and props == status_by_records(tower, i, :props, now)
  }

  weather = Weather {
    calendar: Calendar { utc_offset: 0, workweek: :seven },
    forecast: job.forecast,
  }

  outlooks = project(tower, job.plan, weather, now)
  List.filled_by(outlooks.size, i => {
    (status(tower.floors[i], outlooks[i], :molds), status(tower.floors[i], outlooks[i], :props))
  })
}

fn changes_to(job: Job, tower: Tower, now: Int) -> List<Change> {
  require tower.floors.size == job.tower.floors.size
  claim every change: Change { result.has(change) == is_made(change, job.tower, tower, now) }

  before = statuses(job, job.tower, now)
  after = statuses(job, tower, now)
  var changes = List<Change>()
  for index, floor in job.tower.floors {
    invariant every change: Change {
      changes.has(change) == (change.index < index and is_made(change, job.tower, tower, now))
    }

    if floor.poured is none { continue }
    (was, will_be) = (before[index], after[index])
    if was.0 != will_be.0 {
      changes.push(Change { index, stage: :molds, before: was.0, after: will_be.0 })
    }

    if was.1 != will_be.1 {
      changes.push(Change { index, stage: :props, before: was.1, after: will_be.1 })
    }
  }

  changes
}

// What the form lists, from the bottom up.
pub fn preview(job: Job, assignment: Assignment, now: Int) -> List<Change> {
  require assignment.type_index < job.tower.types.size
  claim succeeds == is_in_tower(job, assignment)

  // Whatever is given to other floors, a floor's molds are judged as they were.
  claim if succeeds {
    every change in result {
      change.stage == :props
        or assignment.from_level <= job.first_level + change.index <= assignment.to_level
    }
  }

  changes_to(job, assigned(job, assignment), now)
}

// Since the changes were listed, a minute may have passed or another tab may have saved. So this is
// refused unless they're still just the ones that it would make.
pub fn accept(edit job: Job, assignment: Assignment, listed: [Change], now: Int) {
  require assignment.type_index < job.tower.types.size
  claim if preview(old job, assignment, now) returns changes { succeeds == (changes == listed) }
  claim if fails { identical(job, old job) } else { is_in_tower(old job, assignment) }
  claim identical(job, Job { ..old job, tower: job.tower })
  claim if succeeds { is_assigned(old job, assignment, job.tower) }
  claim if succeeds {
    every change: Change {
      listed.has(change) == is_made(change, old job.tower, job.tower, now)
    }
  }

  tower = assigned(job, assignment)
  if changes_to(job, tower, now) != listed { fail Refusal.out_of_date }
  job.tower = tower
}
