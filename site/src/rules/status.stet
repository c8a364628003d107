// What the page says of a floor's molds or props today.
import ./conditions { Stage }
import ./evidence { are_props_free, can_stand }
import ./pours { Plan }
import ./projection { FloorOutlook, project }
import ./tower { Floor, Tower }
import ./weather { Weather }

// Something that's `missing` has been taken away, though the records say that it's still needed.
pub table Status | label: Str {
  planned        | "Not poured"
  held           | "Held"
  free           | "Free"
  removed        | "Removed"
  missing        | "Out too soon"
}

pub fn status(floor: Floor, outlook: FloorOutlook, stage: Stage) -> Status {
  spec is_met = (if stage == :molds { outlook.molds } else { outlook.props }).outlook is :met(_)
  spec is_gone = (if stage == :molds { floor.molds_off } else { floor.props_out }) is not none
  claim (result == :free) == (is_met and not is_gone)
  claim (result == :missing) == (is_gone and not is_met)

  is_free = outlook.release(stage).outlook.is_met()
  if floor.removed(stage) is not none {
    return if is_free { :removed } else { :missing }
  }

  if is_free { :free } else if floor.poured is none { :planned } else { :held }
}

// Molds and props are shown as removed in good order exactly if, by the records as they stand, they
// were free at the minute that they came off.
pub proof fn good_order_means_free_at_the_time(
  tower: Tower,
  plan: Plan,
  weather: Weather,
  now: Int,
  index: Size,
) {
  require index < tower.floors.size

  spec floor = tower.floors[index]
  spec outlook = project(tower, plan, weather, now)[index]
  claim if floor.molds_off is some(at) and at <= now {
    (status(floor, outlook, :molds) == :removed) == can_stand(tower, floor, at)
  }

  claim if floor.props_out is some(at) and at <= now {
    (status(floor, outlook, :props) == :removed) == are_props_free(tower, index, at)
  }
}

// A floor with its place in the tower and its outlook, which is all that a view needs to show it.
pub data Story { key index: Size, floor: Floor, outlook: FloorOutlook }

pub fn Story.status(self, stage: Stage) -> Status { status(@floor, @outlook, stage) }

// The stage that matters most now: one that's out too soon, or else the first that's still in
// place.
pub fn Story.current_stage(self) -> Stage {
  if @status(:props) == :missing or @status(:molds) == :removed { :props } else { :molds }
}
