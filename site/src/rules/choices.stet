// What someone has changed about the suggested plan. Whatever they haven't touched goes on
// following the suggestion, so moving the day brings in the wheels that are due by then.
import ./fitting { Pick, Stock }
import ./forecast { Condition }
import ./limits { Limits }
import ./near_scrap
import ./plans { Job, Order }
import ./wheels { Layout, Length, Wheel, axle_of }

pub data Choices {
  day: Int? = none,
  flange: Length? = none,
  reshape: Map<Wheel, Bool> = Map(),
  replace_axle: Map<Int, Bool> = Map(),
  damage: Map<Wheel, Length> = Map(),
  picks: Map<Int, Pick> = Map(),
}

pub fn Choices.order(self, limits: Limits, condition: Condition, today: Int) -> Order {
  // Cuts to match change no job, except to replace a small wheel whose box hasn't been touched.
  claim near_scrap.only_gives_up_small_wheels(
    limits,
    condition,
    @own_order(limits, condition, today),
    result,
    @decided(condition.layout),
  )

  near_scrap.with_replacements(
    limits,
    condition,
    @own_order(limits, condition, today),
    @decided(condition.layout),
  )
}

// The wheels whose Replace box has been ticked or cleared.
fn Choices.decided(self, layout: Layout) -> List<Wheel> {
  claim every wheel in 0..layout.wheel_count() { result.has(wheel) == @replace_axle.has(wheel / 2) }

  layout.wheels().filter(wheel => @replace_axle.has(axle_of(wheel)))
}

// What each wheel needs for its own sake.
fn Choices.own_order(self, limits: Limits, condition: Condition, today: Int) -> Order {
  claim result.day >= today and result.day >= condition.day
  claim limits.thinnest_flange <= result.flange <= limits.full_flange

  // Each wheel's job is what was chosen for it or its axle, and otherwise what's suggested.
  claim result.jobs.size == condition.wheels.size
  claim every wheel, job in result.jobs {
    usual = plans.suggested_jobs(limits, condition, result.day)[wheel]
    job.reshape == (@reshape.get(wheel) else usual.reshape)
      and job.replace == plans.asked_if(
        @replace_axle.get(wheel / 2) else result.wears_out_soon(limits, condition, wheel)
      )
      and job.damage == (@damage.get(wheel) else 0)
  }

  day = max(
    @day else plans.suggested_day(limits, condition, today),
    plans.earliest_day(condition, today),
  )
  suggested = plans.suggested_jobs(limits, condition, day)
  cuts = condition.layout.wheels().map(wheel => Job {
    reshape: @reshape.get(wheel) else suggested[wheel].reshape,
    damage: @damage.get(wheel) else 0,
  })

  flange = (@flange else limits.full_flange).clamp(limits.thinnest_flange, limits.full_flange)

  // Whether a wheel is worth keeping depends on the cut that's been chosen for it.
  order = Order { day, flange, jobs: cuts }
  jobs = condition.layout.wheels().map(wheel => Job {
    ..cuts[wheel],
    replace: plans.asked_if(
      @replace_axle.get(axle_of(wheel)) else order.wears_out_soon(limits, condition, wheel)
    ),
  })

  Order { day, flange, jobs }
}

// An earlier pick of the same spare may be lying idle on another axle, and mustn't take it back.
pub fn Choices.pick(edit self, axle: Int, pick: Pick) {
  if pick != :new { @picks.retain((_, earlier) => earlier != pick) }
  @picks[axle] = pick
}

// The work that the fleet lists for a car is the plan that its own screen opens with.
pub proof fn starts_as_suggested(limits: Limits, condition: Condition, today: Int, stock: Stock) {
  claim if Choices {}.order(limits, condition, today) returns order
      and fitting.with_spares(limits, condition, order, stock, Choices {}.picks) returns filled
      and plans.steps_for(limits, condition, filled) returns shown
      and plans.suggested_steps(limits, condition, today, stock) returns listed {
    shown == listed
  }

  if Choices {}.own_order(limits, condition, today) returns order {
    prove identical(order.jobs, plans.suggested_jobs(limits, condition, order.day))
    prove Choices {}.decided(condition.layout).is_empty()
  }
}
