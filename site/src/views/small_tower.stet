// The tower without its timeline, which shows the effect of a change as it's made.
import ../board
import ./elevation { CraneTop, StoryDrawing }
import ./hold { Hold }
import ./type_label { TypeLabel }
import ../words

pub view SmallTower() {
  <aside class="card small-tower" aria-label="The tower">
    <CraneTop/>
    <div class="stories">
      for story in board.working_part.reversed() {
        <div class="story" data-level={words.level_number(story.index)}>
          <StoryDrawing story={story}/>
          <span class="sr-only">"{words.level(story.index)}: "</span>
          <span class="labels"><TypeLabel floor={story.floor}/><Hold story={story}/></span>
        </div>
      }
    </div>
    <div class="ground"></div>
  </aside>
}
