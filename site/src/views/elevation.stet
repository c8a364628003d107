// The drawing of the tower as it stands today, a floor at a time. No forecast changes it.
import ../rules/status { Story }
import ../words

pub view StoryDrawing(story: Story) {
  molds = story.status(:molds)
  props = story.status(:props)

  // The drawing stretches to the height of its row, and the level's number doesn't.
  <svg
    class="elevation stretched"
    aria-hidden="true"
    data-molds={molds.name}
    data-props={props.name}
  >
    <svg viewBox="0 0 132 36" preserveAspectRatio="none">
      <path class="crane" d="M5 0V36M13 0V36M5 0L13 9L5 18L13 27L5 36"/>
      if story.floor.poured is none {
        <rect class="outline" x="44.5" y="0.5" width="83" height="36"/>
      } else {
        if props.is_done() { <path class="glass" d="M52 6H120V36H52Z"/> }
        <path class="concrete" d="M42 0H130V6H126V36H120V6H52V36H46V6H42Z"/>
        if not props.is_done() {
          <path
            class="props"
            d="M61 6V36M74 6V36M86 6V36M98 6V36M111 6V36M58 35H64M71 35H77M83 35H89M95 35H101M108 35H114"
          />
        }
        if not molds.is_done() { <path class="molds" d="M39 0H42V6H130V0H133V11H39Z"/> }
      }
    </svg>
    <text x="27" y="50%" dy="5">{words.level_number(story.index)}</text>
  </svg>
}

pub view CraneTop() {
  <svg class="elevation" viewBox="0 0 132 36" aria-hidden="true">
    <path
      class="crane"
      d="M5 36V17L9 3L13 17V36M5 36L13 27L5 18M0 17H124L120 12H0M9 3L80 12M14 17L20 12L26 17L32 12L38 17L44 12L50 17L56 12L62 17L68 12L74 17L80 12L86 17L92 12L98 17L104 12L110 17L116 12"
    />
    <path class="cable" d="M86 17V27q4 2 0 5q-3 1 -3 -2"/>
  </svg>
}
