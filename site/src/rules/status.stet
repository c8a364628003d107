// What the page says of a floor's molds or props today.
import ./conditions { Stage }
import ./evidence { are_props_free, can_stand }
import ./projection { FloorOutlook }
import ./tower { Floor, Tower }

// Something that's `missing` has been taken away, though the records say that it's still needed.
// Once it no longer is, it was removed `early`.
pub table Status | label: Str {
  planned        | "Not poured"
  held           | "Held"
  free           | "Free"
  removed        | "Removed"
  early          | "Removed early"
  missing        | "Out too soon"
}

// Whether it has gone and is no longer needed.
pub fn Status.is_done(self) -> Bool { self is :removed | :early }

pub fn status(floor: Floor, outlook: FloorOutlook, stage: Stage) -> Status {
  spec is_met = (if stage == :molds { outlook.molds } else { outlook.props }).outlook is :met(_)
  spec is_gone = (if stage == :molds { floor.molds_off } else { floor.props_out }) is not none
  claim (result == :free) == (is_met and not is_gone)
  claim (result == :missing) == (is_gone and not is_met)
  claim (result is :removed | :early) == (is_gone and is_met)

  release = outlook.release(stage).outlook
  is_free = release.is_met()
  if floor.removed(stage) is some(at) {
    return if release.was_met_by(at) { :removed } else if is_free { :early } else { :missing }
  }

  if is_free { :free } else if floor.poured is none { :planned } else { :held }
}

spec fn is_free_at(tower: Tower, index: Int, stage: Stage, time: Int) -> Bool {
  if stage == :molds {
    can_stand(tower, tower.floors[index], time)
  } else {
    are_props_free(tower, index, time)
  }
}

// The status that the records give, with no plan or weather.
pub spec fn status_by_records(tower: Tower, index: Int, stage: Stage, now: Int) -> Status {
  floor = tower.floors[index]
  is_free = is_free_at(tower, index, stage, now)
  if (if stage == :molds { floor.molds_off } else { floor.props_out }) is some(at) {
    if is_free_at(tower, index, stage, min(at, now)) { return :removed }
    return if is_free { :early } else { :missing }
  }

  if is_free { :free } else if floor.poured is none { :planned } else { :held }
}

// A floor with its place in the tower and its outlook, which is all that a view needs to show it.
pub data Story { key index: Size, floor: Floor, outlook: FloorOutlook }

pub fn Story.status(self, stage: Stage) -> Status { status(@floor, @outlook, stage) }

pub fn Story.minutes_early(self, stage: Stage) -> Int? {
  claim (result is not none) == (@status(stage) == :early)

  @outlook.release(stage).outlook.minutes_early(try @floor.removed(stage))
}

// The stage that matters most now: one that's out too soon, or else the first that's still in
// place.
pub fn Story.current_stage(self) -> Stage {
  if @status(:props) == :missing or @status(:molds).is_done() { :props } else { :molds }
}
