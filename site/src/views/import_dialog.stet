// Takes readings from a file or from pasted text, and says what it found before it adds any.
import uploads
import ../rules/heading_zone { TimeZone, offset_text }
import ../rules/import_draft { Answers }
import ../rules/log_file { Import }
import ../rules/sheet { Column, Sheet }
import ../rules/temperature_log { Reading }
import ../rules/units { Unit }
import ../site_clock { time_text }
import ./form_dialog { FormDialog }

data Chosen { name: Text, text: Text }

pub view ImportDialog(title: Str, on.add: List<Reading>, on.close) {
  var pasted = ""
  var file: Chosen? = none
  var picked: Size? = none
  var chosen_unit: Unit? = none
  var problem: Text? = none

  live text: Text = @file?.text else @pasted
  live laid_out = Sheet(@text)
  live answers = Answers { picked: @picked, unit: @chosen_unit }
  live draft =
    import_draft.draft(@laid_out, @answers, site_clock.now, at => site_clock.from_local(at))

  action open(files: List<File>) {
    restart if running

    first = files.first() else return
    bytes = await Files.read_bytes(first) else {
      @problem = "That file couldn't be read."
      return
    }

    // Older loggers write the degree sign, and every other, as one byte.
    contents: Text = bytes.utf8() else Text.from_latin1(bytes)
    @file = Chosen { name: Files.name(first), text: contents }
    notice_new_text()
  }

  // What was said of one text says nothing about the next.
  fn notice_new_text() { (@picked, @chosen_unit, @problem) = (none, none, none) }

  fn add() {
    match @draft.found {
      _ if @text.is_blank() => @problem = "Paste some readings, or choose a file."
      none if @draft.must_pick and @draft.column is none =>
        @problem = "Pick the column that has the temperature."
      none => @problem = "Say whether these are in °C or °F."
      some(ready) if ready.readings.is_empty() => @problem = "There are no readings to add."
      some(ready) => on.add(ready.readings)
    }
  }

  <FormDialog
    title={title}
    accept="Add readings"
    problem={@problem}
    on.accept={add()}
    on.close={on.close()}
  >
    <uploads.DropZone class="stack" on.files={open(value)}>
      if @file is some(chosen) {
        <p class="row">
          <b>{chosen.name}</b>
          <button
            type="button"
            class="link"
            on.click={
              @file = none
              notice_new_text()
            }
          >
            "Paste instead"
          </button>
        </p>
      } else {
        <textarea
          aria-label="Readings"
          placeholder="2027-01-08 06:00, 7.5\n2027-01-08 07:00, 7.9"
          value={edit @pasted}
          on.input={notice_new_text()}
        ></textarea>
      }
      <small class="muted">
        "Each line has a date, written year first, a 24-hour time, and a temperature. Times are this device's unless they have an offset, or their heading names UTC or GMT."
      </small>
      <div class="row">
        <uploads.FileButton accept=".csv,.txt,.tsv" multiple={false} on.files={open(value)}>
          "Choose a file"
        </uploads.FileButton>
        <div class="segmented end" role="group" aria-label="Unit">
          for choice in Unit.all {
            <button
              type="button"
              aria-pressed={@draft.unit == choice}
              disabled={@draft.heading_unit is some(named) and named != choice}
              on.click={(@chosen_unit, @problem) = (choice, none)}
            >
              {choice.label}
            </button>
          }
        </div>
      </div>
    </uploads.DropZone>
    if @draft.can_pick {
      <label>
        "Which column is the temperature?"
        <select value={@draft.column?.position} on.change={(@picked, @problem) = (value, none)}>
          if @draft.must_pick { <option value="">"Pick a column"</option> }
          for choice in @draft.choices {
            <option value={choice.position}>{column_name(choice, @draft.choices)}</option>
          }
        </select>
      </label>
    }
    if @draft.found is some(preview) and not @text.is_blank() {
      <Preview
        found={preview}
        time_zone={@laid_out.time_zone}
        column={
          if @draft.column is some(column)
              and (@draft.choices.size > 1 or not column.heading.text.is_empty()) {
            column_name(column, @draft.choices)
          } else {
            none
          }
        }
      />
    }
  </FormDialog>
}

// A column goes by its heading, unless it has none or shares it with another.
fn column_name(column: Column, choices: [Column]) -> Text {
  start = column.first_number.map(number => ", starting with {number}") else ""
  place = "Column {column.position + 1}{start}"
  heading = column.heading.text
  if heading.is_empty() { return place }
  is_shared = choices.count(other => other.heading.text == heading) > 1
  if is_shared { "{heading}: {place}" } else { heading }
}

view Preview(found: Import, time_zone: TimeZone, column: Text?) {
  temperatures = found.readings.map(it => it.celsius)

  <ul class="preview" role="status">
    if column is some(name) { <li>"Reading the temperature from " <b>{name}</b> "."</li> }
    match time_zone {
      :device => {}
      :ahead(minutes) => <li>
        "Times with no offset of their own are in "
        <b>{offset_text(minutes)}</b>
        ", as their heading says."
      </li>
      :unclear => <li class="danger">
        "The offset in the time's heading couldn't be read. Write it as in UTC+05:30."
      </li>
    }
    if found.readings.first() is some(first) and found.readings.last() is some(last) {
      <li>
        "{found.readings.size.with_noun("reading", "readings")}, from {time_text(first.at)} to {time_text(last.at)}."
      </li>
      <li>
        "The coldest is {temperatures.min() else first.celsius} °C, and the warmest {temperatures.max() else first.celsius} °C."
      </li>
    } else {
      <li>"No readings were found."</li>
    }
    if found.in_future > 0 {
      <li class="danger">
        "Left out: {found.in_future.with_noun("line", "lines")} from the future. A forecast isn't a reading."
      </li>
    }
    if found.below_other_headings > 0 {
      <li class="danger">
        "Left out: {found.below_other_headings.with_noun("line", "lines")} below other headings or notes. Import that part by itself."
      </li>
    }
    if found.mismatched > 0 {
      <li class="danger">
        "Left out: {found.mismatched.with_noun("line that doesn't", "lines that don't")} match the headings."
      </li>
    }
    if found.unreadable > 0 {
      <li class="danger">
        "Left out: {found.unreadable.with_noun("line", "lines")} that couldn't be read."
      </li>
    }
  </ul>
}
