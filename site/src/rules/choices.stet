// Makes the order for a visit, from what's suggested and what staff have changed. Whatever they
// haven't touched goes on following the suggestion, so moving the day brings in the wheels that are
// due by then.
import ./fitting { Pick }
import ./forecast { Condition, WheelState }
import ./limits { Limits }
import ./near_scrap
import ./orders { Job, Order, Reason }
import ./wheels { Layout, Length, Mm, Wheel, axle_of }

pub data Choices {
  day: Int? = none,
  flange: Length? = none,
  reshape: Map<Wheel, Bool> = Map(),
  replace_axle: Map<Int, Bool> = Map(),
  damage: Map<Wheel, Length> = Map(),
  picks: Map<Int, Pick> = Map(),
}

pub fn Choices.order(self, limits: Limits, condition: Condition, today: Int) -> Order {
  // Cuts to match change no job, except to replace a small wheel whose box hasn't been touched.
  claim near_scrap.only_gives_up_small_wheels(
    limits,
    condition,
    @own_order(limits, condition, today),
    result,
    @decided(condition.layout),
  )

  near_scrap.with_replacements(
    limits,
    condition,
    @own_order(limits, condition, today),
    @decided(condition.layout),
  )
}

// The wheels whose Replace box has been ticked or cleared.
fn Choices.decided(self, layout: Layout) -> List<Wheel> {
  claim every wheel in 0..layout.wheel_count() { result.has(wheel) == @replace_axle.has(wheel / 2) }

  layout.wheels().filter(wheel => @replace_axle.has(axle_of(wheel)))
}

// What each wheel needs for its own sake. The suggestion deals with each one that would otherwise
// bring the car back soon after the visit.
pub fn Choices.own_order(self, limits: Limits, condition: Condition, today: Int) -> Order {
  claim result.day >= today and result.day >= condition.day
  claim limits.thinnest_flange <= result.flange <= limits.full_flange

  // Each wheel's job is what was chosen for it or its axle. Otherwise it asks for a cut or a
  // replacement just where the wheel's own limit is within 90 days.
  claim result.jobs.size == condition.wheels.size
  claim every wheel, job in result.jobs {
    is_thin = condition.has_reached(limits, :thin_flange(wheel), result.day - condition.day + 90)
    goes = @replace_axle.get(wheel / 2) else wears_out_soon(limits, condition, result, wheel)
    job.reshape == (@reshape.get(wheel) else is_thin)
      and (if goes { job.replace == Reason.asked } else { job.replace is none })
      and job.damage == (@damage.get(wheel) else 0)
  }

  // So a wheel that the suggestion keeps isn't at the scrap size, and doesn't need cutting down to
  // just that.
  claim every wheel, job in result.jobs {
    size = condition.sizes_on(result.day)[wheel]
    left = size.diameter - limits.scrap_diameter
    @replace_axle.has(wheel / 2)
      or job.replace is not none
      or (left > 0
        and (result.is_met(wheel, limits, size, left - 0.1)
          or not result.is_met(wheel, limits, size, left)))
  }

  day = max(
    @day else forecast.suggested_day(limits, condition, today),
    forecast.earliest_day(condition, today),
  )
  flange = (@flange else limits.full_flange).clamp(limits.thinnest_flange, limits.full_flange)
  soon = condition.sizes_on(day + forecast.soon_days)
  cuts = condition.layout.wheels().map(wheel => Job {
    reshape: @reshape.get(wheel) else (soon[wheel].flange <= limits.thinnest_flange),
    damage: @damage.get(wheel) else 0,
  })

  // Whether a wheel is worth keeping depends on the cut that's been chosen for it.
  order = Order { day, flange, jobs: cuts }
  jobs = condition.layout.wheels().map(wheel => {
    goes = @replace_axle.get(axle_of(wheel)) else wears_out_soon(limits, condition, order, wheel)
    Job { ..cuts[wheel], replace: orders.asked_if(goes) }
  })

  Order { day, flange, jobs }
}

// Whether a wheel would be down to the scrap size within 90 days of the visit, by wear alone or
// with the cut that its job needs. A cut that it can't take isn't counted, since that leaves no
// choice to suggest: `steps_for` replaces the wheel whatever is asked.
fn wears_out_soon(limits: Limits, condition: Condition, order: Order, wheel: Wheel) -> Bool {
  require wheel < order.jobs.size and wheel < condition.wheels.size
  spec before = condition.sizes_on(order.day)[wheel]
  spec left_in_90_days =
    tenths_left(limits, condition.wheels[wheel], order.day + 90 - condition.day)
  claim result
    == (left_in_90_days <= 0
      or (order.is_met(wheel, limits, before, before.diameter - limits.scrap_diameter)
        and not order.is_met(wheel, limits, before, Mm.units(left_in_90_days - 1))))

  size = condition.sizes_on(order.day)[wheel]
  needed = orders.cut_for(limits, size, order.jobs[wheel], order.flange)
  cut = if size.diameter - needed >= limits.scrap_diameter { needed } else { 0 }

  // This starts from the last measurement, as the wheel's due day does.
  measured = condition.wheels[wheel]
  forecast.is_near_scrap(
    limits,
    measured.size.diameter,
    measured.wear.diameter,
    cut,
    days_before: order.day - condition.day,
  )
}

// An earlier pick of the same spare may be lying idle on another axle, and mustn't take it back.
pub fn Choices.pick(edit self, axle: Int, pick: Pick) {
  if pick != :new { @picks.retain((_, earlier) => earlier != pick) }
  @picks[axle] = pick
}

// For claims: the tenths of a millimeter that a wheel has above the scrap size, some days after it
// was measured.
spec fn tenths_left(limits: Limits, wheel: WheelState, days: Int) -> Int {
  (wheel.size.diameter - limits.scrap_diameter).units
    - wheel.wear.diameter.units * max(days, 0) / 3650
}
