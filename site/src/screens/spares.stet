// The store of spare wheelsets.
import fields
import icons { Icon }
import time { Date }
import extra/data_table { DataTable, column }
import ../depot
import ../rules/fitting { Taker }
import ../rules/fleet
import ../rules/spares { Spare }
import ../rules/wheels { Length }
import ../words
import ./confirmation { confirm_saved }
import ./example_note { ExampleNote }
import ./frame { Frame }
import ./spare_dialog { SpareDialog }

pub view SparesScreen() at "/spares" in Frame {
  var is_adding = false
  var correcting: Spare? = none

  <title>"Spares · Wheel Wear Book"</title>
  <header>
    <hgroup>
      <h1>"Spares"</h1>
      <p>"The wheelsets in the store, which a plan can fit in place of new ones."</p>
    </hgroup>
    <button class="primary" on.click={@is_adding = true}>
      <Icon name={icons.plus}/>"Add a spare"
    </button>
  </header>
  if depot.book.spares.is_empty() {
    <div class="empty">
      <h2>"There are no spares in the store"</h2>
      <p>"Until there are, each wheelset that's replaced gets a new one."</p>
    </div>
  } else {
    <ExampleNote/>
    <SpareTable spares={depot.book.spares} on.correct={@correcting = value}/>
  }
  if @is_adding { <SpareDialog seen={none} on.close={@is_adding = false}/> }
  if @correcting is some(seen) { <SpareDialog seen={seen} on.close={@correcting = none}/> }
}

data Row {
  position: Int,
  serial: Text,
  is_example: Bool,
  left_diameter: Length,
  left_flange: Length,
  right_diameter: Length,
  right_flange: Length,
  car_id: Int?,
  car: Text,
  day: Date?,
}

pub Row is fields.Fields

fn row_of(position: Int, spare: Spare, taker: read Taker?) -> Row {
  Row {
    position,
    serial: spare.serial,
    is_example: spare.is_example,
    left_diameter: spare.left.diameter,
    left_flange: spare.left.flange,
    right_diameter: spare.right.diameter,
    right_flange: spare.right.flange,
    car_id: taker?.id,
    car: taker?.name else "",
    day: taker.map(car => Date.from_day_number(car.day)),
  }
}

view SpareTable(spares: List<Spare>, on.correct: Spare) {
  live stock = fleet.stock_for(depot.book, depot.today, none)
  live rows =
    List.filled_by(spares.size, at => row_of(at, spares[at], @stock.taken.get(spares[at].serial)))
  live columns = [
    column("serial", "Serial"),
    column("left_diameter", "Left ⌀"),
    column("left_flange", "Left flange"),
    column("right_diameter", "Right ⌀"),
    column("right_flange", "Right flange"),
    column("car", "Suggested for"),
    column("day", "Day"),
    data_table.actions_column("Changes", width: 96),
  ]
  live table = data_table.table(@rows, row => row.serial, @columns)

  fn remove(serial: Str) {
    depot.remove_spare(serial)
    confirm_saved("{serial} is removed. Undo brings it back.", kind: :info)
  }

  <DataTable table={@table} label="Spares">
    view cell(row, field) {
      match field {
        "serial" => <span>
          "{row.serial} "
          if row.is_example { <span class="badge">"Example"</span> }
        </span>
        "car" => if row.car_id is some(id) { <a href="/cars/{id}?tab=plan">{row.car}</a> }
        "day" => if row.day is some(day) { {words.day(day.day_number())} }
        "actions" => <span class="entry-buttons">
          <button
            class="ghost icon small"
            aria-label="Correct {row.serial}"
            data-tip="Correct"
            on.click={on.correct(spares[row.position])}
          >
            <Icon name={icons.pencil}/>
          </button>
          <button
            class="ghost icon small"
            aria-label="Remove {row.serial}"
            data-tip="Remove"
            on.click={remove(row.serial)}
          >
            <Icon name={icons.trash_2}/>
          </button>
        </span>
        else => "{@table.cell_text(row, field)}"
      }
    }
  </DataTable>
}
