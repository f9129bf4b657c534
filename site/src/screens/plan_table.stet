// The work order, with a row for each wheel.
import fields
import extra/data_table { column }
import ../depot
import ../rules/forecast { Condition }
import ../rules/plans { Months, Step }
import ../rules/wheels { Layout, Length, Mm, wheel_name }

data Row {
  wheel: Text,
  work: Text,
  before: Length,
  cut: Mm?,
  after: Length,
  flange: Text,
  life_lost: Months?,
}

pub Row is fields.Fields

pub view PlanTable(condition: Condition, steps: List<Step>) {
  live rows = steps.map(step => Row {
    wheel: wheel_name(step.wheel),
    work: work_on(step, condition.layout),
    before: step.before.diameter,
    cut: if step.is_replaced { none } else { step.cut() },
    after: step.after.diameter,
    flange: "{step.before.flange} → {step.after.flange}",
    life_lost: step.cost(depot.limits, condition.wheels[step.wheel].wear)?.total(),
  })

  live columns = [
    column("wheel", "Wheel"),
    column("work", "Work", sortable: false, cell_class: "wrap"),
    column("before", "⌀ before"),
    column("cut", "Cut"),
    column("after", "⌀ after"),
    column("flange", "Flange", numeric: true),
    column("life_lost", "Months of life lost"),
  ]
  live table = data_table.table(@rows, row => row.wheel, @columns)

  <data_table.Table table={@table} label="Work order"/>
}

fn work_on(step: Step, layout: Layout) -> Text {
  some(leader) = step.follows else {
    if step.is_replaced { return "Replace with a new wheel" }
    return if step.own_cut > 0 { "Reshape" } else { "Leave as it is" }
  }

  partner = "to match {wheel_name(leader)} on its {layout.tie(step.wheel, leader).name}"
  if step.is_replaced { return "Replace, with a wheel sized {partner}" }
  if step.own_cut > 0 {
    "Reshape, and cut {step.forced_cut} more {partner}"
  } else {
    "Cut {partner}"
  }
}
