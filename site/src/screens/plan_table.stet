// The work order, with a row for each wheel.
import fields
import extra/data_table { column }
import ../depot
import ../rules/forecast { Condition }
import ../rules/life { Months }
import ../rules/plans { Step }
import ../rules/wheels { Layout, Length, Mm, wheel_name }

data Row {
  wheel: Text,
  work: Text,
  old_wheel: Text,
  before: Length,
  cut: Mm,
  after: Length,
  flange: Text,
  life_lost: Months?,
}

pub Row is fields.Fields

pub view PlanTable(condition: Condition, steps: List<Step>) {
  live rows = steps.map(step => Row {
    wheel: wheel_name(step.wheel),
    work: work_on(step, condition.layout),
    old_wheel: if step.is_replaced() {
      "Old wheel: ⌀ {step.before.diameter}, flange {step.before.flange}"
    } else {
      ""
    },
    before: step.start.diameter,
    cut: step.cut(),
    after: step.after.diameter,
    flange: "{step.start.flange} → {step.after.flange}",
    life_lost: life.cost_of(step, depot.limits, condition.wheels[step.wheel].wear)?.total(),
  })

  live columns = [
    column("wheel", "Wheel"),
    column("work", "Work", sortable: false, cell_class: "wrap", also_shows: ["old_wheel"]),
    column("before", "⌀ before"),
    column("cut", "Cut"),
    column("after", "⌀ after"),
    column("flange", "Flange", numeric: true),
    column("life_lost", "Months of life lost"),
  ]
  live table = data_table.table(@rows, row => row.wheel, @columns)

  <data_table.Table table={@table} label="Work order">
    view cell(row, field) {
      if field == "work" and not row.old_wheel.is_empty() {
        <span class="two-lines">"{row.work} " <small>{row.old_wheel}</small></span>
      } else {
        "{@table.cell_text(row, field)}"
      }
    }
  </data_table.Table>
}

fn work_on(step: Step, layout: Layout) -> Text {
  replacement = step.spare.map(serial => "spare {serial}") else "a new wheel"
  some(leader) = step.follows else {
    if not step.is_replaced() {
      return if step.own_cut > 0 { "Reshape" } else { "Leave as it is" }
    }

    return "Replace with {replacement}{if step.own_cut > 0 { ", and reshape" } else { "" }}"
  }

  partner = "to match {wheel_name(leader)} on its {layout.tie(step.wheel, leader).name}"
  depth: Text = if step.is_deepened { ", deepened to the lightest cut" } else { "" }
  match (step.is_replaced(), step.own_cut > 0) {
    (true, true) => "Replace with {replacement}, reshape, and cut {step.forced_cut} more {partner}"
    (true, false) => "Replace with {replacement}, and cut {partner}{depth}"
    (false, true) => "Reshape, and cut {step.forced_cut} more {partner}"
    (false, false) => "Cut {partner}{depth}"
  }
}
