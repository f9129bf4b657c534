// A car's wheels as they were last measured, and how each is wearing.
import fields
import time { Date }
import extra/data_table { column }
import ../depot
import ../drawings/profile { Profile }
import ../drawings/undercarriage { Disc, Undercarriage }
import ../drawings/wear_chart { WearChart }
import ../rules/cars { Car }
import ../rules/forecast { Condition, Due }
import ../rules/history
import ../rules/runs { Run }
import ../rules/wear { FlangeBasis, Measure, Rate }
import ../rules/wheels { Length, Wheel, wheel_name }
import ../words

pub view WearTab(car: Car, condition: Condition) {
  var picked: Wheel? = none
  live dues = condition.dues(depot.limits)
  live chosen: Wheel = @picked else (@dues.first()?.cause.main_wheel() else 0)

  <div class="panel">
    <Undercarriage layout={car.layout}>
      view wheel(wheel) {
        size = condition.wheels[wheel].size
        <button
          class="wheel"
          aria-label="Wheel {wheel_name(wheel)}"
          aria-pressed={wheel == @chosen}
          data-urgency={
            forecast.urgency_of(first_due(@dues, wheel), condition.has_rates, depot.today).name
          }
          on.click={@picked = wheel}
        >
          <Disc wheel={wheel} limits={depot.limits} diameter={size.diameter}/>
          <span><b>"⌀ {size.diameter} "</b><small>"flange {size.flange}"</small></span>
        </button>
      }
      view axle(left) {
        difference = condition.wheels[left].size.diameter - condition.wheels[left + 1].size.diameter
        <span class="axle-tag">"Δ {difference.abs()}"</span>
      }
    </Undercarriage>
    <CloseUp wheel={@chosen} flange={condition.wheels[@chosen].size.flange}/>
    <ul class="legend">
      <li data-key="steel">"Metal left above scrap size"</li>
      <li data-key="soon">"Due soon"</li>
      <li data-key="overdue">"Due now"</li>
      <li class="muted">
        "In mm, as measured on {words.day(condition.day)}. Δ is the difference on an axle."
      </li>
    </ul>
  </div>
  <Charts car={car} condition={condition} wheel={@chosen}/>
  <WheelTable condition={condition} dues={@dues}/>
}

fn first_due(dues: [Due], wheel: Wheel) -> Due? {
  dues.first_where(due => due.cause.involves(wheel))
}

view CloseUp(wheel: Wheel, flange: Length) {
  <figure class="close-up">
    <Profile flange={flange} limits={depot.limits}/>
    <figcaption>
      <b>"The flange of {wheel_name(wheel)} "</b>
      <small>
        "This rim guides the wheel along the rail. The dotted line is its full shape. Pick any wheel to see its wear."
      </small>
    </figcaption>
  </figure>
}

view Charts(car: Car, condition: Condition, wheel: Wheel) {
  <div class="columns">
    for measure in Measure.all {
      title = "{measure.label} of {wheel_name(wheel)}, mm"
      <figure class="chart">
        <h2>{title}</h2>
        <WearChart
          history={history.history_of(car, condition, depot.limits, wheel, measure, depot.today)}
          label={title}
          limit_name={if measure == :flange { "thinnest allowed" } else { "scrap size" }}
          today={depot.today}
        />
      </figure>
    }
  </div>
  <p class="muted basis">
    "Dots are measurements, gray lines are the other wheels, and dashes are the forecast. {basis(car)}"
    {recent_note(car, condition)}
  </p>
}

fn basis(car: Car) -> Text {
  runs = wear.evidence(car)
  if runs.is_empty() { return "" }
  if runs.flange == runs.diameter { return "Its rates are fitted to {source(car, runs.flange)}." }
  "Its flange rates are fitted to {source(car, runs.flange)}. Its diameter rates are fitted to {source(car, runs.diameter)}."
}

fn recent_note(car: Car, condition: Condition) -> Text {
  run = wear.evidence(car).recent else return ""
  wheels = car.layout.wheels().filter(wheel => condition.wheels[wheel].wear.flange_basis == :recent)
  if wheels.is_empty() { return "" }
  since = words.day(car.entries[run.first].day())
  " Flanges that have thinned faster since {since} go by that recent rate: {wheels.map(wheel_name).join(", ")}."
}

fn source(car: Car, runs: [Run]) -> Text {
  count = runs.sum(run => run.entry_count())
  from = words.day(car.entries[runs[0].first].day())
  to = words.day(car.entries[runs[runs.size - 1].last].day())
  gaps = if runs.size > 1 { ", leaving out the steps that the lathe made" } else { "" }
  "{count} sets of measurements from {from} to {to}{gaps}"
}

data Row {
  wheel: Text,
  diameter: Length,
  diameter_rate: Rate?,
  flange: Length,
  flange_rate: Rate?,
  flange_basis: FlangeBasis,
  due: Date?,
  cause: Text,
}

pub Row is fields.Fields

fn row_of(condition: Condition, wheel: Wheel, due: Due?) -> Row {
  state = condition.wheels[wheel]
  Row {
    wheel: wheel_name(wheel),
    diameter: state.size.diameter,
    diameter_rate: if condition.has_rates { state.wear.diameter } else { none },
    flange: state.size.flange,
    flange_rate: if condition.has_rates { state.wear.flange } else { none },
    flange_basis: state.wear.flange_basis,
    due: due.map(it => Date.from_day_number(it.day)),
    cause: due.map(it => words.cause(it.cause, condition.layout)) else "",
  }
}

table explain(basis: FlangeBasis) -> Str? {
  :fitted  => none
  :assumed => "The fitted rate is below the least flange wear in Limits."
  :recent  => "It has thinned faster than its fitted rate between the last two entries."
}

view WheelTable(condition: Condition, dues: List<Due>) {
  live rows =
    condition.layout.wheels().map(wheel => row_of(condition, wheel, first_due(dues, wheel)))
  live columns = [
    column("wheel", "Wheel"),
    column("diameter", "Diameter"),
    column("diameter_rate", "Loses a year"),
    column("flange", "Flange"),
    column("flange_rate", "Thins a year"),
    column("due", "At a limit on"),
    column("cause", "Which limit", sortable: false),
  ]
  live table = data_table.table(@rows, row => row.wheel, @columns)

  <data_table.Table table={@table} label="Wheels">
    view cell(row, field) {
      if field == "due" and row.due is some(due) {
        {words.day(due.day_number())}
      } else if field == "flange_rate" and explain(row.flange_basis) is some(tip) {
        <span>
          "{@table.cell_text(row, field)} "
          <small class="muted" data-tip={tip}>{row.flange_basis.name}</small>
        </span>
      } else {
        "{@table.cell_text(row, field)}"
      }
    }
  </data_table.Table>
}
