// The form that adds a car, or renames one.
import router
import widgets/dialog
import ../depot
import ../rules/book { NameRefusal }
import ../rules/wheels { Layout }

pub view AddCarDialog(on.close) {
  var name = ""
  var layout = Layout.four_axles
  var refusal: NameRefusal? = none

  fn add() {
    id = depot.add_car(@name, @layout) catch refused {
      @refusal = refused
      return
    }

    router.push("/cars/{id}")
  }

  <dialog.Dialog aria-label="Add a car" on.close={on.close()}>
    <form on.submit={add()}>
      <h2>"Add a car"</h2>
      <NameField name={edit @name} refusal={edit @refusal}/>
      <label>
        "Axles"
        <select value={edit @layout}>
          for each in Layout.all { <option value={each.name}>{each.label}</option> }
        </select>
      </label>
      <footer>
        <button type="button" on.click={on.close()}>"Cancel"</button>
        <button class="primary">"Add"</button>
      </footer>
    </form>
  </dialog.Dialog>
}

pub view RenameDialog(id: Int, old_name: Str, on.close) {
  var name: Text = old_name
  var refusal: NameRefusal? = none

  fn rename() {
    depot.rename_car(id, @name) catch refused {
      @refusal = refused
      return
    }

    on.close()
  }

  <dialog.Dialog aria-label="Rename {old_name}" on.close={on.close()}>
    <form on.submit={rename()}>
      <h2>"Rename {old_name}"</h2>
      <NameField name={edit @name} refusal={edit @refusal}/>
      <footer>
        <button type="button" on.click={on.close()}>"Cancel"</button>
        <button class="primary">"Save"</button>
      </footer>
    </form>
  </dialog.Dialog>
}

view NameField(edit name: Text, edit refusal: NameRefusal?) {
  <label>
    "Name or number"
    <input autofocus autocomplete="off" value={edit @name} on.input={@refusal = none}/>
  </label>
  if @refusal is some(reason) { <p class="alert danger" role="alert">{explain(reason)}</p> }
}

table explain(refusal: NameRefusal) -> Str {
  :blank => "Give the car a name or a number."
  :taken => "Another car already has that name."
}
