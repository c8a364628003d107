// What the page says of a floor's molds or props today.
import ./conditions { Stage }
import ./projection { FloorOutlook }
import ./tower { Floor }

// Something that's `missing` has been taken away, though the records say that it's still needed.
pub table Status | label: Str {
  planned        | "Not poured"
  held           | "Held"
  free           | "Free"
  removed        | "Removed"
  missing        | "Out too soon"
}

pub fn status(floor: Floor, outlook: FloorOutlook, stage: Stage) -> Status {
  spec is_met = (if stage == :molds { outlook.molds } else { outlook.props }).outlook is :met(_)
  spec is_gone = (if stage == :molds { floor.molds_off } else { floor.props_out }) is not none
  claim (result == :free) == (is_met and not is_gone)
  claim (result == :missing) == (is_gone and not is_met)

  is_free = outlook.release(stage).outlook.is_met()
  if floor.removed(stage) is not none {
    return if is_free { :removed } else { :missing }
  }

  if is_free { :free } else if floor.poured is none { :planned } else { :held }
}

// A floor with its place in the tower and its outlook, which is all that a view needs to show it.
pub data Story { key index: Size, floor: Floor, outlook: FloorOutlook }

pub fn Story.status(self, stage: Stage) -> Status { status(@floor, @outlook, stage) }

// The stage that matters most now: one that's out too soon, or else the first that's still in
// place.
pub fn Story.current_stage(self) -> Stage {
  if @status(:props) == :missing or @status(:molds) == :removed { :props } else { :molds }
}
