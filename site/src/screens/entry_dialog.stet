// The form for an inspection or a lathe visit, whether it's new or being corrected.
import router
import widgets/dialog
import ../depot
import ../rules/book { FittingRefusal, NoSuchCar }
import ../rules/cars { Car, Entry, EntryRefusal, Kind }
import ../rules/sheet { Cells, Doubt, Problem, Sheet }
import ../rules/wear { Measure }
import ../rules/wheels { Reading, Wheel, wheel_name }
import ../words
import ./confirmation { confirm_saved }

// The sizes that a lathe plan would leave. They include the wear that's forecast up to its day, so
// they can only be copied into a sheet for that day. Its spares suit a sheet for any day.
pub data Planned { day: Int, sizes: List<Reading>, spares: List<Text> }

pub data Opening { sheet: Sheet, replacing: Entry? = none, planned: Planned? = none }

pub view EntryDialog(car: Car, opening: Opening, on.close) {
  var draft = opening.sheet
  var problem: Text? = none
  var begun_for = car.name
  live is_changed = @draft != opening.sheet
  live previous: Entry? = @draft.previous(car, opening.replacing?.id())
  live doubts = @draft.doubts(@previous, depot.limits)
  live is_before_a_cut = @draft.counts_as_before_a_cut(car, opening.replacing?.id())
  live has_warning = @is_before_a_cut or not @doubts.is_empty() or car.name != @begun_for

  task guard_the_typing {
    run while @is_changed

    await router.ask_before_leaving("Leave without saving these measurements?")
  }

  action cancel() {
    skip if running

    if @is_changed
        and not await dialog.confirm(
          "Discard these measurements?",
          accept: "Discard",
          decline: "Keep typing",
        ) {
      return
    }

    await on.close()
  }

  fn save() {
    depot.save_entry(
      car.id,
      @draft.entry(depot.date),
      opening.replacing,
      @draft.fitted(),
    ) catch refusal {
      @problem = match refusal {
        Problem(found) => explain(found)
        EntryRefusal(:already_there) =>
          "This car already has one {@draft.kind.noun} on that day. You can correct it in the log."
        EntryRefusal(:has_changed) => "This entry has been changed or deleted in another tab. Cancel, and look at the log again."
        FittingRefusal(:named_twice(serial)) => "{serial} is named on more than one axle."
        FittingRefusal(:has_left(serial)) => "{serial} is no longer in the store."
        else => "This car has been changed in another tab."
      }

      if refusal is Problem(:unreadable(wheel, measure)) { Window.focus(cell_id(wheel, measure)) }
      return
    }

    confirm_saved("The {@draft.kind.noun} is in the book.")
    on.close()
  }

  <dialog.AlertDialog class="entry" aria-label="Measurements for {car.name}" on.close={cancel()}>
    <form on.submit={save()} on.input={@problem = none}>
      <h2>"Measurements for {car.name}"</h2>
      <Occasion draft={edit @draft}/>
      if @draft.kind == :lathe and opening.planned is some(planned) {
        <FillFromPlan planned={planned} draft={edit @draft}/>
      }
      <div class="cells">
        for wheel in car.layout.wheels() {
          <WheelFields
            wheel={wheel}
            cells={edit @draft.cells[wheel]}
            last={@previous?.readings.get(wheel)}
          />
        }
      </div>
      if @draft.kind == :lathe and opening.replacing is none {
        <SpareFields serials={edit @draft.spares}/>
      }
      if @is_before_a_cut {
        <p class="alert warning">
          "This car has a lathe visit on that day. These sizes count as before the cut, and won't change the forecast. Sizes found after the cut belong in the visit's entry, which you can correct in the log."
        </p>
      }
      <Doubts doubts={@doubts}/>
      if car.name != @begun_for {
        <p class="alert warning">
          "This sheet was begun for {@begun_for}, but another tab has put {car.name} in its place."
        </p>
      }
      if @problem is some(message) { <p class="alert danger" role="alert">{message}</p> }
      <footer>
        <button type="button" on.click={cancel()}>"Cancel"</button>
        <button class="primary">
          if @has_warning { "Save anyway" } else { "Save" }
        </button>
      </footer>
    </form>
  </dialog.AlertDialog>
}

view Occasion(edit draft: Sheet) {
  <div class="occasion">
    <label>
      "What happened"
      <select value={edit @draft.kind}>
        for kind in Kind.all { <option value={kind.name}>{kind.label}</option> }
      </select>
    </label>
    <label>"Date" <input type="date" value={edit @draft.date}/></label>
  </div>
  <p class="muted">
    match @draft.kind {
      :inspection => "Enter every wheel's diameter and flange thickness, in mm."
      :lathe => "Enter every wheel's sizes in mm as it left the lathe, whether it was cut, replaced or left alone."
    }
  </p>
}

view FillFromPlan(planned: Planned, edit draft: Sheet) {
  if @draft.date?.day_number() == planned.day {
    <button type="button" class="small" on.click={@draft.cells = planned.sizes.map(Cells.of)}>
      "Fill in the planned sizes"
    </button>
  } else {
    <p class="muted">
      "The plan is for {words.day(planned.day)}, so its sizes can't be filled in for this day."
    </p>
  }
}

view SpareFields(edit serials: List<Text>) {
  <div class="spares">
    for axle, serial in @serials key axle {
      <label>
        "Spare on axle {axle + 1}"
        <select value={edit @serials[axle]}>
          <option value="">"None"</option>
          for spare in depot.book.spares key spare.serial {
            <option value={spare.serial}>{spare.serial}</option>
          }
          if not serial.is_empty() and not depot.book.spares.any(spare => spare.serial == serial) {
            <option value={serial}>"{serial} (gone)"</option>
          }
        </select>
      </label>
    }
  </div>
}

view WheelFields(wheel: Wheel, edit cells: Cells, last: read Reading?) {
  <div class="wheel-fields">
    <b>{wheel_name(wheel)}</b>
    <SizeField wheel={wheel} measure={:diameter} text={edit @cells.diameter} last={last}/>
    <SizeField wheel={wheel} measure={:flange} text={edit @cells.flange} last={last}/>
  </div>
}

view SizeField(wheel: Wheel, measure: Measure, edit text: Text, last: read Reading?) {
  <label>
    <input
      id="size-{wheel}-{measure.name}"
      inputmode="decimal"
      autocomplete="off"
      autofocus={wheel == 0 and measure == :diameter}
      aria-label="{wheel_name(wheel)} {measure.name}"
      aria-invalid={not @text.is_blank() and sheet.read_size(@text) is none}
      value={edit @text}
    />
    <small>
      if last is some(reading) {
        "{if measure == :flange { "flange" } else { "⌀" }} was {measure.of(reading)}"
      } else {
        {measure.name}
      }
    </small>
  </label>
}

fn cell_id(wheel: Wheel, measure: Measure) -> Text { "size-{wheel}-{measure.name}" }

view Doubts(doubts: List<(Wheel, Doubt)>) {
  for doubt in Doubt.all {
    names = doubts.filter(((_, found)) => found == doubt).map(((wheel, _)) => wheel_name(wheel))
    if not names.is_empty() {
      <p class="alert warning">"Check {names.join(", ")}: {reason_for(doubt)}"</p>
    }
  }
}

table reason_for(doubt: Doubt) -> Str {
  :out_of_range => "far outside the sizes that this depot's wheels have."
  :has_grown    => "larger than last time. If the car has been on the lathe, record that visit first."
  :has_dropped  => "smaller than wear would explain. If the car has been on the lathe, record that visit first."
}

fn explain(problem: Problem) -> Text {
  match problem {
    :no_date => "Enter the date of the measurements."
    :in_the_future => "That date is in the future. Today is {words.day(depot.today)}."
    :unreadable(wheel, measure) =>
      "Enter the {measure.name} of {wheel_name(wheel)} in mm, with at most one decimal place."
  }
}
