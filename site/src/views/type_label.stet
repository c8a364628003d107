// The name of a floor's type, if the tower has more than one.
import ../board
import ../rules/tower { Floor }
import ../store

pub view TypeLabel(floor: Floor) {
  if board.has_several_types {
    <span class="type-name">{store.job.tower.type_of(floor).name}</span>
  }
}
