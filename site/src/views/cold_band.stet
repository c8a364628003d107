// The cold spell's place on the timeline, which can be dragged.
import icons { Icon }
import page
import ../board
import ../cold_spell
import ./scale { Scale }

// Where the pointer was and when the spell started, as the drag began.
data Grip { x: F64, starts_in: Int, pixels_per_day: F64 }

// The chart has to keep its scale between on.grab and on.release, or the band would slip away from
// the pointer as the dates moved.
pub view ColdBand(scale: Scale, on.grab, on.release) {
  var grip: Grip? = none

  fn grab(x: F64) {
    timeline = page.rect("#timeline") else return
    @grip = Grip {
      x,
      starts_in: cold_spell.starts_in,
      pixels_per_day: timeline.width / F64(scale.days),
    }

    on.grab()
  }

  fn follow(x: F64) {
    held = @grip else return
    days = ((x - held.x) / held.pixels_per_day).round().to_int_clamped(-9999, 9999)
    last_shown = scale.first_day + scale.days - 1 - board.calendar_today
    cold_spell.set_start(min(held.starts_in + days, last_shown))
  }

  fn let_go() {
    @grip = none
    on.release()
  }

  left = scale.percent(scale.calendar.midnight(board.spell.first_day))
  right = scale.percent(scale.calendar.midnight(board.spell.first_day + board.spell.days))

  <div
    class="band"
    hidden={not cold_spell.is_on or left == right}
    style.left="{left}%"
    style.width="{right - left}%"
  >
    <div
      class="handle"
      on.pointerdown={grab(event.client_x)}
      on.pointermove={follow(event.client_x)}
      on.pointerup={let_go()}
      on.pointercancel={let_go()}
    >
      <Icon name={icons.snowflake}/><Icon name={icons.move_horizontal}/>
    </div>
  </div>
}
