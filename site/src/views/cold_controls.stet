// The switch and the sliders for a cold spell, and what it would cost.
import icons { Icon }
import ../board
import ../cold_spell
import ../site_clock { day_text }
import ../words { days_text }

pub view ColdControls() {
  <section class="cold wintry" class.on={cold_spell.is_on} aria-label="Cold spell">
    <div class="question">
      <label>
        <input
          type="checkbox"
          role="switch"
          checked={cold_spell.is_on}
          on.change={cold_spell.switch(checked)}
        />
        <span><Icon name={icons.snowflake}/>"What if it turns cold?"</span>
      </label>
      <p class="cost" role="status">{cost()}</p>
    </div>
    <Slider
      name="From"
      shown={day_text(board.spell.first_day)}
      least={0}
      most={cold_spell.latest_start}
      amount={cold_spell.starts_in}
      on.slide={cold_spell.set_start(value)}
    />
    <Slider
      name="For"
      shown={days_text(cold_spell.days)}
      least={1}
      most={cold_spell.longest_days}
      amount={cold_spell.days}
      on.slide={cold_spell.set_days(value)}
    />
    <Slider
      name="At"
      shown="{cold_spell.degrees} °C"
      least={-15}
      most={15}
      amount={cold_spell.degrees}
      on.slide={cold_spell.set_degrees(value)}
    />
  </section>
}

fn cost() -> Text {
  top = board.stories.size - 1
  if board.usual_outlooks[top].pour.at is none {
    return "The top floor has no date yet, even without it."
  }

  top_delay =
    board.cold_delay(top, it => it.pour.at) else return "The top floor would have no date."
  pours = board.stories.count(story => board.cold_delay(story.index, it => it.pour.at) != 0)
  molds = board.stories.count(story => board.does_cold_keep_molds(story))
  if pours == 0 and molds == 0 { return "It would delay no molds and no pours." }
  if pours == 0 {
    return "It would keep {molds.with_noun("floor", "floors")} in molds longer, but delay no pours."
  }

  delayed = "It would delay {pours.with_noun("pour", "pours")}"
  if top_delay == 0 { return "{delayed}, but not the top floor's." }
  "{delayed}, and the top floor's by {days_text(top_delay)}."
}

view Slider(name: Str, shown: Str, least: Int, most: Int, amount: Int, on.slide: Int) {
  <label class="slider">
    <span>"{name} " <b>{shown}</b></span>
    <input
      type="range"
      aria-label={name}
      aria-valuetext={shown}
      min={least}
      max={most}
      value={amount}
      on.input={on.slide(value)}
    />
  </label>
}
