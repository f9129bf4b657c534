// The form that adds a spare, or corrects one.
import widgets/dialog
import ../depot
import ../rules/book { NameRefusal, SpareHasChanged }
import ../rules/sheet { Cells, SpareSheet, UnreadableSpare }
import ../rules/spares { Side, Spare }
import ../rules/wear { Measure }

// `seen` is the spare that's being corrected, if any.
pub view SpareDialog(seen: Spare?, on.close) {
  var draft = seen.map(SpareSheet.of) else SpareSheet {}
  var problem: Text? = none
  live doubts = @draft.doubts(depot.limits)
  live title: Text = if seen is some(spare) {
    "Correct the spare {spare.serial}"
  } else {
    "Add a spare"
  }

  fn save() {
    depot.save_spare(@draft.spare(), seen) catch refusal {
      @problem = match refusal {
        UnreadableSpare(cell) =>
          "Enter the {cell.side.name} {cell.measure.name} in mm, with at most one decimal place."
        NameRefusal(:blank) => "Give the spare a serial."
        NameRefusal(:taken) => "Another spare already has that serial."
        SpareHasChanged(_) => "This spare has been changed or removed in another tab. Cancel, and look at the store again."
      }

      if refusal is UnreadableSpare(cell) {
        Window.focus("spare-{cell.side.name}-{cell.measure.name}")
      }

      return
    }

    on.close()
  }

  <dialog.Dialog aria-label={@title} on.close={on.close()}>
    <form on.submit={save()} on.input={@problem = none}>
      <h2>{@title}</h2>
      <label>"Serial" <input autofocus autocomplete="off" value={edit @draft.serial}/></label>
      <SideFields side={:left} cells={edit @draft.left}/>
      <SideFields side={:right} cells={edit @draft.right}/>
      for side in @doubts {
        <p class="alert warning">
          "Check the {side.name} wheel: far outside the sizes that this depot's wheels have."
        </p>
      }
      if @problem is some(message) { <p class="alert danger" role="alert">{message}</p> }
      <footer>
        <button type="button" on.click={on.close()}>"Cancel"</button>
        <button class="primary">
          if @doubts.is_empty() { "Save" } else { "Save anyway" }
        </button>
      </footer>
    </form>
  </dialog.Dialog>
}

view SideFields(side: Side, edit cells: Cells) {
  <div class="sizes">
    <SizeField side={side} measure={:diameter} text={edit @cells.diameter}/>
    <SizeField side={side} measure={:flange} text={edit @cells.flange}/>
  </div>
}

view SizeField(side: Side, measure: Measure, edit text: Text) {
  <label>
    "{side.label} {measure.name}"
    <input
      id="spare-{side.name}-{measure.name}"
      inputmode="decimal"
      autocomplete="off"
      placeholder="mm"
      aria-invalid={not @text.is_blank() and sheet.read_size(@text) is none}
      value={edit @text}
    />
  </label>
}
