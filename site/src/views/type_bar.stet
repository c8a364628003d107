// Which floor type the conditions are for, which levels have it, and the buttons that change types.
import icons { Icon }
import widgets/toasts
import ../board
import ../rules/floor_types { TypeInUse, TypeRefusal, add_type, delete_type, rename_type }
import ../store { OutOfDate }
import ../words
import ./assign_dialog { AssignDialog }
import ./form_dialog { FormDialog }

type Form = add | rename | assign

pub view TypeBar() {
  var form: Form? = none

  live name = store.job.tower.types[board.shown_type].name
  live floors = store.job.tower.floors_of(board.shown_type)

  // If another tab takes the type away, its form mustn't change the one that shows instead.
  task close_when_gone {
    restart on @name
    @form = none
  }

  <section class="card stack" aria-label="Floor types">
    <div class="row">
      <label class="picker">
        "Floor type"
        <select name="floor-type" value={board.shown_type} on.change={board.show_type(value)}>
          for index, floor_type in store.job.tower.types key index {
            <option value={index}>{floor_type.name}</option>
          }
        </select>
      </label>
      <div class="row end">
        <button class="ghost small" on.click={@form = :add}>
          <Icon name={icons.plus}/>"New type"
        </button>
        <button class="ghost small" aria-label="Rename {@name}" on.click={@form = :rename}>
          <Icon name={icons.pencil}/>"Rename"
        </button>
        // The second click of a double click would delete the type that shows next.
        <button
          class="ghost small"
          aria-label="Delete {@name}"
          on.click={if event.click_count < 2 { delete_shown(@name) }}
        >
          <Icon name={icons.x}/>"Delete"
        </button>
      </div>
    </div>
    <div class="row">
      <p class="type-levels">
        if @floors.is_empty() { "On no floors" } else { "On {words.levels(@floors)}" }
      </p>
      <button class="small" on.click={@form = :assign}>"Give to levels"</button>
    </div>
  </section>
  if @form == :assign {
    <AssignDialog type_index={board.shown_type} name={@name} on.close={@form = none}/>
  } else if @form is some(open) {
    <NameDialog shown_name={@name} is_new={open == :add} on.close={@form = none}/>
  }
}

fn delete_shown(name: Text) {
  index = board.shown_type
  store.change((job, _) => delete_type(edit job.tower, index)) catch refusal {
    match refusal {
      TypeInUse(in_use) => toasts.show(
        "{name} can't be deleted while it's on {words.levels(in_use.floors)}.",
        kind: :warning,
      )
      OutOfDate(_) => store.warn_out_of_date()
    }

    return
  }

  toasts.show("Deleted {name}. Undo brings it back.")
}

view NameDialog(shown_name: Str, is_new: Bool, on.close) {
  var name: Text = if is_new { "" } else { shown_name }
  var problem: Text? = none

  fn save() {
    (index, typed, adds) = (board.shown_type, @name, is_new)
    store.change((job, _) => {
      if adds {
        add_type(edit job.tower, index, typed)
      } else {
        rename_type(edit job.tower, index, typed)
      }
    }) catch refusal {
      match refusal {
        TypeRefusal(reason) => @problem = reason.message
        OutOfDate(_) => {
          store.warn_out_of_date()
          on.close()
        }
      }

      return
    }

    board.show_type(if adds { store.job.tower.types.size - 1 } else { index })
    on.close()
  }

  <FormDialog
    title={if is_new { "New floor type" } else { "Rename {shown_name}" }}
    accept={if is_new { "Add" } else { "Rename" }}
    problem={@problem}
    on.accept={save()}
    on.close={on.close()}
  >
    <label>"Type's name" <input autofocus value={edit @name}/></label>
    if is_new {
      <p class="muted">"It starts as a copy of {shown_name}, on no floors."</p>
    }
  </FormDialog>
}
