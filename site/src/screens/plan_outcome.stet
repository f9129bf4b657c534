// What a plan comes to: the life that it costs, the differences that it leaves, and what's next.
import icons { Icon }
import ../depot
import ../drawings/cascade { Cascade }
import ../rules/fitting { Pick, Stock }
import ../rules/forecast { Condition }
import ../rules/life { Months }
import ../rules/orders { Order, Reason }
import ../rules/plans { Step }
import ../rules/wheels { Layout, Tie, Wheel, axle_of, wheel_name }
import ../words
import ./plan_choices { AxleChoices }

pub view PlanOutcome(
  condition: Condition,
  order: Order,
  stock: Stock,
  steps: List<Step>,
  on.reshape: Wheel,
  on.pick: (Int, Pick),
) {
  live cost = life.total_cost(depot.limits, condition, steps)

  <h2 class="work">
    "{words.work(steps)} " <small>"for a visit on {words.day(order.day)}"</small>
  </h2>
  <p class="muted">{sizes_note(condition, order.day)}</p>
  if condition.next_due(depot.limits) is some(due) and order.day > max(due.day, depot.today) {
    <p class="alert danger">
      "That's {words.span(order.day - due.day)} after the car reaches a limit."
    </p>
  }
  for step in steps if step.wheel % 2 == 0 key step.wheel {
    reason = step.reason else continue
    <Replacement step={step} reason={reason}/>
    axle = axle_of(step.wheel)
    <AxleChoices
      condition={condition}
      order={order}
      stock={stock}
      axle={axle}
      on.pick={on.pick((axle, value))}
    />
  }
  <dl class="stats">
    <Loss label="Life lost to reshaping" months={@cost?.own}/>
    <Loss label="Life lost to matching partners" months={@cost?.forced}/>
    if steps.any(step => step.is_replaced()) {
      <Loss label="Life lost to sizing replacements" months={@cost?.sizing}/>
      <Loss label="Life left in replaced wheels" months={@cost?.discarded}/>
    }
    <NextVisit
      after={plans.condition_after(condition, order.day, steps)}
      order={order}
      steps={steps}
      on.reshape={on.reshape(value)}
    />
  </dl>
  <div class="outcome">
    <div class="bars" data-layout={condition.layout.name}>
      <Cascade steps={steps} layout={condition.layout} limits={depot.limits}/>
    </div>
    <Differences steps={steps} layout={condition.layout}/>
  </div>
}

fn sizes_note(condition: Condition, day: Int) -> Text {
  if day == condition.day or not condition.has_rates {
    return "Sizes are as measured on {words.day(condition.day)}."
  }

  "Sizes are estimates, {words.span(day - condition.day)} on from the last measurements."
}

table explain(reason: Reason) -> Text {
  :asked       => "is replaced"
  :near_scrap  => "is replaced, as the lightest cut to match would leave a wheel within {forecast.soon_days} days of the scrap size"
  :too_small   => "has to go, as it would leave the lathe below the scrap size"
  :unmatchable => "has to go, as the lightest cut to match would leave a wheel at or below the scrap size"
}

view Replacement(step: Step, reason: Reason) {
  <p class="replacement">
    <b>"Wheelset {axle_of(step.wheel) + 1}"</b>
    " {explain(reason)}. "
    if step.spare is some(serial) {
      "Fit the spare {serial}."
    } else if step.follows is none {
      "A new one fits."
    } else {
      "To suit the rest of the car, a new one is turned down to {step.after.diameter} mm."
    }
  </p>
}

view Loss(label: Str, months: Months?) {
  <div>
    <dt>{label}</dt>
    if months is some(count) {
      <dd>"{count}"</dd>
      <dd>"wheel-months"</dd>
    } else {
      <dd>"?"</dd>
      <dd>"A wheel has no wear rate yet"</dd>
    }
  </div>
}

view NextVisit(after: Condition, order: Order, steps: List<Step>, on.reshape: Wheel) {
  <div class="next-visit">
    <dt>"Due again after"</dt>
    if after.next_due(depot.limits) is some(due) {
      <dd class.danger={due.day - after.day <= forecast.soon_days}>
        {words.due_again(after, due)}
      </dd>
      <dd>
        "{words.cause(due.cause, after.layout)} "
        if due.cause is :thin_flange(wheel)
            and not order.jobs[wheel].reshape
            and steps[wheel].after.flange < order.flange {
          <button class="link" on.click={on.reshape(wheel)}>
            "Reshape {wheel_name(wheel)} too"
          </button>
        }
      </dd>
    } else {
      <dd>{words.due_again(after, none)}</dd>
    }
  </div>
}

view Differences(steps: List<Step>, layout: Layout) {
  <div class="differences">
    <h3>"Largest differences in diameter"</h3>
    <ul class="list">
      for tie in Tie.all {
        before =
          layout.largest_difference(tie, steps.map(step => step.before.diameter)) else continue
        after = layout.largest_difference(tie, steps.map(step => step.after.diameter)) else continue
        limit = depot.limits.off_lathe.of_tie(tie)
        <li>
          <div>"On one {tie.name} " <small>"at most {limit} mm off the lathe"</small></div>
          <span class="change">
            <span class.danger={before > limit}>" {before}"</span>
            " → "
            <b>"{after}"</b>
            if after <= limit { <Icon name={icons.circle_check} class="success"/> }
          </span>
        </li>
      }
    </ul>
    <small class="muted">
      "A wheel's life is the time it would take to use up that much diameter, counting both tread wear and the cuts that keep its flange in shape."
    </small>
  </div>
}
