// Two short lines on what holds a floor up, and one on anything that was removed early.
import ../board
import ../cold_spell
import ../rules/conditions { Stage }
import ../rules/status { Story }
import ../words

pub view Hold(story: Story) {
  stage = story.current_stage()
  status = story.status(stage)
  release = story.outlook.release(stage)
  title = words.stage_title(stage)
  delay = board.cold_delay(story.index, it => it.release(stage).outlook.time())
  early = Stage.all.filter(it => story.status(it) == :early)

  <span class="hold" data-status={status.name} data-kind={words.kind_of(release.cause).name}>
    match status {
      :removed | :early => {
        <b>"Finished"</b>
        if early.is_empty() {
          <small>"Molds waited on {words.cause_name(story.outlook.molds.cause)}"</small>
        }
      }
      :free => {
        <b>"{title} free"</b>
        <small>{words.outlook_text(release.outlook)}</small>
      }
      :missing => {
        <b>"{title} out too soon"</b>
        <small>"Still held by {words.cause_name(release.cause)}"</small>
      }
      :planned if story.outlook.pour.at is none => {
        <b>"Waits for the floors below"</b>
        <small>"No date"</small>
      }
      :held | :planned => {
        <b>
          if status == :held { "{title} held by " } else { "Molds will wait on " }
          <em>{words.cause_name(release.cause)}</em>
        </b>
        <small>
          {words.outlook_text(release.outlook)}
          if cold_spell.is_on and delay is some(days) and days > 0 { " " <mark>"+{days} d"</mark> }
        </small>
      }
    }
    if not early.is_empty() {
      <small class="early">
        "{if early is [only] { words.stage_title(only) } else { "Molds and props" }} removed early"
      </small>
    }
  </span>
}
