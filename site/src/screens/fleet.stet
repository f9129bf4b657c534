// The first screen, which says which cars need the lathe next.
import fields
import icons { Icon }
import time { Date }
import extra/data_table { DataTable, column }
import ../depot
import ../rules/fleet { Summary }
import ../rules/forecast
import ../rules/life { Months }
import ../words
import ../drawings/diary { Diary }
import ./car_dialog { AddCarDialog }
import ./example_note { ExampleNote }
import ./frame { Frame }

pub view Fleet() at "/" in Frame {
  var is_adding = false
  live cars = fleet.summaries(depot.book, depot.today)

  <title>"Wheel Wear Book"</title>
  <header>
    <hgroup>
      <h1>"Fleet"</h1>
      <p>
        "When each car next needs the wheel lathe, and what one worn wheel will cost its partners."
      </p>
    </hgroup>
    <button class="primary" on.click={@is_adding = true}>
      <Icon name={icons.plus}/>"Add a car"
    </button>
  </header>
  if @cars.is_empty() {
    <div class="empty">
      <h2>"There are no cars in the book yet"</h2>
      <p>"Add a car, and record its wheels at each inspection."</p>
    </div>
    <ExampleNote/>
  } else {
    <Totals totals={fleet.totals(@cars, depot.today)} car_count={@cars.size}/>
    <Diary slots={fleet.diary(@cars, depot.date)}/>
    <ExampleNote/>
    <CarTable cars={@cars}/>
  }
  if @is_adding { <AddCarDialog on.close={@is_adding = false}/> }
}

view Totals(totals: fleet.Totals, car_count: Int) {
  <dl class="stats">
    <div><dt>"Cars"</dt><dd>"{car_count}"</dd></div>
    <div><dt>"Due now"</dt><dd class.danger={totals.overdue > 0}>"{totals.overdue}"</dd></div>
    <div><dt>"Due in the next {forecast.soon_days} days"</dt><dd>"{totals.soon}"</dd></div>
    <div>
      <dt>"Wheelsets to replace within a year"</dt>
      <dd>"{totals.wheelsets}"</dd>
      <dd>"{totals.new_wheelsets} must be new"</dd>
    </div>
  </dl>
}

data Row {
  id: Int,
  name: Text,
  // The State column sorts by `urgency`, and is searched by the words in `state`.
  urgency: forecast.Urgency,
  state: Text,
  due: Date?,
  cause: Text,
  work: Text,
  life_lost: Months?,
  measured_on: Date?,
}

pub Row is fields.Fields

fn row_of(car: Summary) -> Row {
  Row {
    id: car.id,
    name: car.name,
    urgency: car.urgency,
    state: car.urgency.label,
    due: car.due.map(due => Date.from_day_number(due.day)),
    cause: car.due.map(due => words.cause(due.cause, car.layout)) else "",
    work: if car.due is none { "" } else { words.work(car.steps) },
    life_lost: car.life_lost,
    measured_on: car.measured_on,
  }
}

view CarTable(cars: List<Summary>) {
  live columns = [
    column("name", "Car"),
    column("urgency", "State", cell_class: "card-top", searchable: false, also_shows: ["state"]),
    column("due", "Lathe due"),
    column("cause", "Why, and the work", sortable: false, cell_class: "wrap", also_shows: ["work"]),
    column("life_lost", "Life it costs"),
    column("measured_on", "Last measured"),
  ]
  live table = data_table.table(cars.map(row_of), row => "{row.id}", @columns)

  <DataTable table={@table} label="Cars">
    view cell(row, field) {
      match field {
        "name" => <a class="row-link" href="/cars/{row.id}">{row.name}</a>
        "urgency" => <span class="status {words.tone(row.urgency)}">{row.state}</span>
        "due" => if row.due is some(due) {
          <span class="two-lines">
            "{words.day(due.day_number())} "
            <small>{words.from_today(due.day_number(), depot.today)}</small>
          </span>
        }
        "cause" => <span class="two-lines">"{row.cause} " <small>{row.work}</small></span>
        "life_lost" => if row.life_lost is some(months) { "{months} wheel-months" }
        "measured_on" => if row.measured_on is some(day) { {words.day(day.day_number())} }
        else => "{@table.cell_text(row, field)}"
      }
    }
  </DataTable>
}
