// What could go on one replaced axle, and what each choice would do to the whole plan.
import fields
import extra/data_table { column }
import ../depot
import ../rules/fitting { Alternative, Obstacle, Pick, Stock }
import ../rules/forecast { Condition }
import ../rules/life
import ../rules/misfits { Misfit }
import ../rules/orders { Order }
import ../rules/plans
import ../rules/wheels { wheel_name }
import ../words

// A new wheelset has no serial, and a spare that can't be fitted has a reason in place of figures.
data Row {
  serial: Text?,
  reason: Text? = none,
  metal: Text = "",
  life_lost: Text = "",
  due_again: Text = "",
}

pub Row is fields.Fields

pub view AxleChoices(condition: Condition, order: Order, stock: Stock, axle: Int, on.pick: Pick) {
  live found = fitting.alternatives(depot.limits, condition, order, stock.spares, axle)
  live rows = @found.ranked.map(choice => row_of(choice, condition, order.day))
    + @found.misfits.map(((spare, misfit)) => Row { serial: spare.serial, reason: explain(misfit) })
  live columns = [
    column("serial", "Choices for axle {axle + 1}", sortable: false, cell_class: "wrap"),
    column("metal", "Metal cut, mm", sortable: false, numeric: true),
    column("life_lost", "Months of life lost", sortable: false, numeric: true),
    column("due_again", "Due again after", sortable: false),
    data_table.actions_column("Pick", width: 120),
  ]
  live table =
    data_table.table(@rows, row => row.serial.map(serial => "spare {serial}") else "new", @columns)

  <div class="screen-only">
    <data_table.Table table={@table} label="Choices for axle {axle + 1}">
      view cell(row, field) {
        match field {
          "serial" => <Name row={row} stock={stock}/>
          "actions" => <PickButton
            row={row}
            axle={axle}
            is_chosen={order.spares.get(axle)?.serial == row.serial}
            on.pick={on.pick(value)}
          />
          else => "{@table.cell_text(row, field)}"
        }
      }
    </data_table.Table>
    if @table.page_count > 1 { <data_table.Footer table={@table}/> }
  </div>
}

view Name(row: Row, stock: Stock) {
  <span class="two-lines">
    "{row.serial else "A new wheelset"} "
    if row.serial is some(serial) and stock.taken.get(serial) is some(taker) {
      <small>"Suggested for {taker.name} on {words.day(taker.day)} "</small>
    }
    if row.reason is some(reason) { <small>{reason}</small> }
  </span>
}

view PickButton(row: Row, axle: Int, is_chosen: Bool, on.pick: Pick) {
  <button
    class="small"
    aria-label="Fit {row.serial else "a new wheelset"} on axle {axle + 1}"
    aria-pressed={is_chosen}
    disabled={row.reason is not none}
    on.click={on.pick(if row.serial is some(serial) { :spare(serial) } else { :new })}
  >
    if is_chosen { "In the plan" } else { "Fit" }
  </button>
}

fn row_of(choice: Alternative, condition: Condition, day: Int) -> Row {
  cost = life.total_cost(depot.limits, condition, choice.steps)
  after = plans.condition_after(condition, day, choice.steps)
  Row {
    serial: choice.spare?.serial,
    metal: "{plans.metal(choice.steps)}",
    life_lost: cost.map(it => "{it.total()}") else "?",
    due_again: words.due_again(after, after.next_due(depot.limits)),
  }
}

fn explain(obstacle: Obstacle) -> Text {
  match obstacle {
    :too_small(misfit) => explain_size(misfit)
    :stuck(wheel) => "Can't be fitted: the lightest cut to match would leave {wheel_name(wheel)} at or below the scrap size."
    :near_scrap(wheel) => "Can't be fitted: the lightest cut to match would leave {wheel_name(wheel)} within {forecast.soon_days} days of the scrap size."
  }
}

fn explain_size(misfit: Misfit) -> Text {
  wheel = wheel_name(misfit.wheel)
  state: Text = if misfit.is_below_scrap { "below" } else { "within {forecast.soon_days} days of" }
  if misfit.cut == 0 {
    return "Can't be fitted: {wheel} would be {state} the scrap size."
  }

  "Can't be fitted: its own cut of {misfit.cut} mm would leave {wheel} {state} the scrap size."
}
