// Which floor type the conditions are for, and which levels have it.
import ../board
import ../store
import ../words

pub view TypeBar() {
  floors = store.job.tower.floors_of(board.shown_type)

  <section class="card stack" aria-label="Floor types">
    <div class="row">
      <label>
        "Floor type"
        <select name="floor-type" value={board.shown_type} on.change={board.show_type(value)}>
          for index, floor_type in store.job.tower.types key index {
            <option value={index}>{floor_type.name}</option>
          }
        </select>
      </label>
    </div>
    <div class="row">
      <p class="type-levels">
        if floors.is_empty() { "On no floors" } else { "On {words.levels(floors)}" }
      </p>
    </div>
  </section>
}
