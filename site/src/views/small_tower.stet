// The tower without its timeline, which shows the effect of a change as it's made.
import ../board
import ./elevation { CraneTop, StoryDrawing }
import ./hold { Hold }
import ../words

pub view SmallTower() {
  <aside class="card small-tower" aria-label="The tower">
    <CraneTop/>
    for story in board.working_part.reversed() {
      <div class="story" data-level={words.level_number(story.index)}>
        <StoryDrawing story={story}/>
        <span class="sr-only">"{words.level(story.index)}: "</span>
        <Hold story={story}/>
      </div>
    }
    <div class="ground"></div>
  </aside>
}
