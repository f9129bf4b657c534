// The next lathe visit. Any wheel can be put on the lathe, to see what that does to the others.
import icons { Icon }
import ../depot
import ../drawings/undercarriage { Disc, Undercarriage }
import ../rules/choices { Choices }
import ../rules/fitting
import ../rules/fleet
import ../rules/forecast { Condition }
import ../rules/orders { Reason }
import ../rules/plans { Step }
import ../rules/wheels { Wheel, axle_of, wheel_name }
import ./entry_dialog { Planned }
import ./plan_controls { PlanControls }
import ./plan_outcome { PlanOutcome }
import ./plan_table { PlanTable }

pub view PlanTab(car_id: Int, condition: Condition, edit choices: Choices, on.record: Planned) {
  live stock = fleet.stock_for(depot.book, depot.today, car_id)
  live bare_order = @choices.order(depot.limits, condition, depot.today)
  live order = fitting.with_spares(depot.limits, condition, @bare_order, @stock, @choices.picks)
  live steps = plans.steps_for(depot.limits, condition, @order)

  <div class="panel screen-only">
    <Undercarriage layout={condition.layout}>
      view wheel(wheel) {
        is_chosen = @order.jobs[wheel].reshape
        <PlannedWheel
          step={@steps[wheel]}
          is_chosen={is_chosen}
          on.toggle={@choices.reshape[wheel] = not is_chosen}
        />
      }
      view axle(left) {
        <ReplaceSwitch
          left={left}
          reason={@steps[left].reason}
          on.choose={@choices.replace_axle[axle_of(left)] = value}
        />
      }
    </Undercarriage>
    <PlanControls condition={condition} order={@order} choices={edit @choices}/>
    <ul class="legend">
      <li data-key="own">"Cut for its own sake"</li>
      <li data-key="forced">"Cut to match a partner"</li>
      <li data-key="replaced">"Replaced"</li>
      <li class="muted">"Press a wheel to reshape it, or to leave it be."</li>
    </ul>
  </div>
  <PlanOutcome
    condition={condition}
    order={@order}
    stock={@stock}
    steps={@steps}
    on.reshape={@choices.reshape[value] = true}
    on.pick={@choices.pick(value.0, value.1)}
  />
  <PlanTable condition={condition} steps={@steps}/>
  <div class="row screen-only">
    <button on.click={on.record(planned(@order.day, @steps))}>
      <Icon name={icons.clipboard_check}/>"Record the lathe visit"
    </button>
    <button class="ghost" on.click={Window.print()}>
      <Icon name={icons.printer}/>"Print this plan"
    </button>
  </div>
}

fn planned(day: Int, steps: [Step]) -> Planned {
  spares = steps.filter(step => step.wheel % 2 == 0).map(step => Text(step.spare else ""))
  Planned { day, sizes: steps.map(step => step.after), spares }
}

view PlannedWheel(step: Step, is_chosen: Bool, on.toggle) {
  <button
    class="wheel"
    class.replaced={step.is_replaced()}
    aria-label="Reshape {wheel_name(step.wheel)}"
    aria-pressed={is_chosen}
    on.click={on.toggle()}
  >
    <Disc
      wheel={step.wheel}
      limits={depot.limits}
      diameter={step.after.diameter}
      own_cut={step.own_cut}
      forced_cut={step.forced_cut}
    />
    <span>
      <b>
        if step.is_replaced() {
          "replace "
        } else if step.cut() > 0 {
          "−{step.cut()} "
        } else {
          "no cut "
        }
      </b>
      <small>"⌀ {step.after.diameter}"</small>
    </span>
  </button>
}

// A wheelset that can't take its cut has to go, so there's nothing to choose.
view ReplaceSwitch(left: Wheel, reason: Reason?, on.choose: Bool) {
  live is_forced = reason?.is_forced else false

  <label class="axle-tag" data-tip={if @is_forced { "Too little is left to make this cut." }}>
    <input
      type="checkbox"
      aria-label="Replace wheelset {axle_of(left) + 1}"
      checked={reason is not none}
      disabled={@is_forced}
      on.change={on.choose(checked)}
    />
    "Replace"
  </label>
}
