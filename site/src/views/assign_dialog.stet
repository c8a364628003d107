// The form for giving a type to some levels, which first lists what that would change.
import ../rules/assignment { Assignment, Change, Refusal, accept, preview }
import ../site_clock
import ../store { OutOfDate }
import ../words
import ./floor_panel { StatusBadge }
import ./form_dialog { FormDialog }

// With no last level, it's for the first alone.
fn assignment_of(type_index: Size, from: Str, to: Str) -> Assignment? {
  from_level = try from.trim().to_int()
  to_level = if to.is_blank() { from_level } else { try to.trim().to_int() }
  Assignment { type_index, from_level, to_level }
}

fn changes_of(assignment: Assignment?) -> List<Change>? {
  preview(store.job, try assignment, site_clock.now) catch _ { none }
}

fn refusal_text(refusal: Refusal) -> Text {
  match refusal {
    :backward => "That range is backward. Put the lower level first."
    :outside =>
      "The tower runs from {words.level(0)} to {words.level(store.job.tower.floors.size - 1)}."
    :out_of_date => "The list has just changed, so nothing was done. Check it again."
  }
}

pub view AssignDialog(type_index: Size, name: Str, on.close) {
  var from = ""
  var to = ""
  var problem: Text? = none

  live assignment = assignment_of(type_index, @from, @to)
  live changes = changes_of(@assignment)

  task forget_problem {
    restart on @assignment
    @problem = none
  }

  fn give() {
    wanted = @assignment else {
      @problem = "Enter the levels as whole numbers."
      return
    }

    listed = @changes else []
    store.change((job, now) => accept(edit job, wanted, listed, now)) catch refusal {
      match refusal {
        Refusal(reason) => @problem = refusal_text(reason)
        OutOfDate(_) => {
          store.warn_out_of_date()
          on.close()
        }
      }

      return
    }

    on.close()
  }

  <FormDialog
    title="Give {name} to levels"
    accept="Give"
    problem={@problem}
    on.accept={give()}
    on.close={on.close()}
  >
    <div class="pair">
      <label>"From level" <input name="from-level" autofocus value={edit @from}/></label>
      <label>
        "To level"
        <input name="to-level" value={edit @to}/>
        <small>"Leave it blank for one level."</small>
      </label>
    </div>
    <div class="changes" role="status"><Changes changes={@changes}/></div>
  </FormDialog>
}

view Changes(changes: List<Change>?) {
  match changes {
    none => <p class="muted">"Enter levels that the tower has, to see what would change."</p>
    some([]) => <p>"Nothing would change in the status of any poured floor's molds or props."</p>
    some(listed) => {
      <p>"This would change:"</p>
      <ul>
        for i, change in listed key i {
          <li>
            <b>"{words.level(change.index)}'s {change.stage.name}"</b>
            " from "
            <StatusBadge status={change.before}/>
            " to "
            <StatusBadge status={change.after}/>
          </li>
        }
      </ul>
    }
  }
}
