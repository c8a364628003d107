// Finds the props that a floor needs for its pour, but that have been taken out.
import ./conditions { max_prop_floors }
import ./evidence { needs_props_of }
import ./tower { Tower }

// The floors whose props those are. There are none once the floor has been poured.
pub fn missing_props(tower: Tower, index: Size) -> List<Size> {
  require index < tower.floors.size
  claim every below in 0..tower.floors.size {
    result.has(below)
      == (tower.floors[index].poured is none
        and needs_props_of(tower, index, below)
        and tower.floors[below].props_out is not none)
  }

  var found = List<Size>()
  if tower.floors[index].poured is not none { return found }
  for below in max(0, index - max_prop_floors)..index {
    invariant every i in 0..tower.floors.size {
      found.has(i)
        == (i < below and needs_props_of(tower, index, i) and tower.floors[i].props_out is not none)
    }

    if tower.leans_on(index, below) and tower.floors[below].props_out is not none {
      found.push(below)
    }
  }

  found
}
