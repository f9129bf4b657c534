// The sliders beside a plan.
import icons { Icon }
import ../depot
import ../rules/choices { Choices }
import ../rules/forecast { Condition }
import ../rules/orders { Order }
import ../rules/wear { days_in_a_year }
import ../rules/wheels { Wheel, wheel_name }
import ../words

const deepest_damage = 40

pub view PlanControls(condition: Condition, order: Order, edit choices: Choices) {
  live earliest = forecast.earliest_day(condition, depot.today)
  live latest = forecast.suggested_day(depot.limits, condition, depot.today) + days_in_a_year

  <div class="controls">
    <div class="control">
      <span>"On the lathe" <b>" {words.day(order.day)}"</b></span>
      <input
        type="range"
        aria-label="Days until the visit"
        aria-valuetext={words.day(order.day)}
        min={@earliest - depot.today}
        max={@latest - depot.today}
        value={order.day - depot.today}
        on.input={@choices.day = depot.today + value}
      />
    </div>
    <div class="control">
      <span>"Restore flanges to" <b>" {order.flange} mm"</b></span>
      <input
        type="range"
        aria-label="Restore flanges to"
        min="{depot.limits.thinnest_flange}"
        max="{depot.limits.full_flange}"
        step="0.1"
        value={order.flange}
        on.input={@choices.flange = value}
      />
      <small>"A thinner flange needs a lighter cut, but is due again sooner."</small>
    </div>
    <DamageControl condition={condition} order={order} choices={edit @choices}/>
    <button class="small" disabled={@choices == Choices {}} on.click={@choices = Choices {}}>
      <Icon name={icons.rotate_ccw}/>"Back to the suggested plan"
    </button>
  </div>
}

view DamageControl(condition: Condition, order: Order, edit choices: Choices) {
  var wheel: Wheel = 0

  <div class="control">
    <span>
      "Cut out damage on "
      <select aria-label="Damaged wheel" value={edit @wheel}>
        for each in condition.layout.wheels() { <option value="{each}">{wheel_name(each)}</option> }
      </select>
      <b>" {order.jobs[@wheel].damage} mm"</b>
    </span>
    <input
      type="range"
      aria-label="Diameter lost to damage"
      min="0"
      max={deepest_damage}
      step="0.5"
      value={order.jobs[@wheel].damage}
      on.input={@choices.damage[@wheel] = value}
    />
    <small>"For a flat or a crack. Drag it, and watch the partners follow."</small>
  </div>
}
