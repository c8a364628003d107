// Warns that a floor that's still to come needs props that are recorded as out.
import ../rules/missing_props { missing_props }
import ../store
import ../words

pub view PourWarning(index: Size) {
  live missing = missing_props(store.job.tower, index)

  if not @missing.is_empty() {
    <strong class="pour-warning">
      "Needs the props of {words.levels(@missing)}, which are out."
    </strong>
  }
}
