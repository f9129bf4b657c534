// A cut to match that's deepened to the lightest cut can leave a wheel within 90 days of the scrap
// size, which wastes the visit. This finds such wheels. A new wheel is never one of them, since
// there's nothing better to put in its place.
import ./forecast { Condition }
import ./lathe { Request }
import ./limits { Limits }
import ./orders { Job, Order }
import ./plans { Step }
import ./wheels { Layout, Wheel }

// Asks for their wheelsets to be replaced, one at a time, as each may free the rest. Staff have
// decided for themselves about the wheels that are `excused`.
pub fn with_replacements(
  limits: Limits,
  condition: Condition,
  order: Order,
  excused: [Wheel],
) -> Order {
  require order.jobs.size == condition.wheels.size
  proved require order.spares.is_empty()
  claim only_gives_up_small_wheels(limits, condition, order, result, excused)
  claim deepens_none_near_scrap(limits, condition, result, excused)

  var changed = copy order
  loop {
    decreases changed.jobs.count(job => job.replace is none)

    // Each pass changes one job, and only in that way.
    invariant only_gives_up_small_wheels(limits, condition, order, changed, excused)

    wheel = first_deepened_near_scrap(limits, condition, changed, excused) else return changed
    changed.jobs[wheel] = Job { ..changed.jobs[wheel], replace: :near_scrap }
  }
}

// The first such wheel that the order's spares are to blame for. One that staff have kept, though
// it gets such a cut among new wheelsets too, doesn't count against them.
pub fn caused_by_spares(limits: Limits, condition: Condition, order: Order) -> Wheel? {
  claim result is not none or spares_add_none(limits, condition, order)

  if first_deepened_near_scrap(limits, condition, order, []) is none { return none }
  var excused = List<Wheel>()
  bare = Order { ..order, spares: Map() }
  while first_deepened_near_scrap(limits, condition, bare, excused) is some(other) {
    invariant excused.is_empty()
      or first_deepened_near_scrap(limits, condition, bare, []) is not none

    excused.push(other)
  }

  first_deepened_near_scrap(limits, condition, order, excused)
}

// The next wheel to deal with, of those whose deepened cut leaves them near the scrap size.
fn first_deepened_near_scrap(
  limits: Limits,
  condition: Condition,
  order: Order,
  excused: [Wheel],
) -> Wheel? {
  require order.jobs.size == condition.wheels.size
  claim if result is some(wheel) {
    wheel < condition.wheels.size
      and not excused.has(wheel)
      and if order.spares.is_empty() {
        order.reason_asked(wheel) is none and is_small(limits, condition, order.day, wheel)
      }
  } else {
    every step in plans.steps_for(limits, condition, order) {
      excused.has(step.wheel) or not is_deepened_near_scrap(limits, condition, step)
    }
  }

  steps = plans.steps_for(limits, condition, order)
  at_risk = condition.layout.wheels()
    .filter(i => not excused.has(i) and is_at_risk(limits, condition, steps[i]))

  // A marked cut is just the lightest, so one that ends near the scrap size is on a wheel at risk.
  prove every i, step in steps {
    if is_deepened_near_scrap(limits, condition, step) and not excused.has(i) { at_risk.has(i) }
  }

  if at_risk.is_empty() { return none }
  deepened_wheels(limits, condition.layout, steps, at_risk).first_where(wheel => at_risk.has(wheel))
}

// The wheel isn't new, and the lightest cut would leave it within 90 days of the scrap size. This
// starts from the size that the plan shows, as "Due again after" does.
fn is_at_risk(limits: Limits, condition: Condition, step: Step) -> Bool {
  is_new = step.is_replaced() and step.spare is none
  rate = condition.wheels[step.wheel].wear.diameter
  not is_new and forecast.is_near_scrap(limits, step.start.diameter, rate, limits.lightest_cut)
}

// The wheels whose cuts to match are deepened, in the order that they should go. The steps don't
// mark one that its partner's cut then takes further, but it shows as a light cut when the wheels
// at risk are held back. A marked one doesn't show that way if a partner forces just the same cut.
fn deepened_wheels(limits: Limits, layout: Layout, steps: [Step], at_risk: [Wheel]) -> List<Wheel> {
  proved require steps.size == layout.wheel_count() and every step in steps {
    step.start.diameter - step.own_cut >= limits.scrap_diameter
      and (step.own_cut == 0 or step.own_cut >= limits.lightest_cut)
  }

  claim every wheel, step in steps { result.has(wheel) or not step.is_deepened }

  requests = steps.map(step => Request { diameter: step.start.diameter, cut: step.own_cut })
  marked = layout.wheels().filter(wheel => steps[wheel].is_deepened)
  lathe.light_cuts(limits, layout, requests, at_risk) + marked
}

// For claims: the wheel isn't new, and after its deepened cut it reaches the scrap size in 90 days.
pub spec fn is_deepened_near_scrap(limits: Limits, condition: Condition, step: Step) -> Bool {
  left = step.after.diameter - limits.scrap_diameter
  step.is_deepened
    and (not step.is_replaced() or step.spare is not none)
    and step.wheel < condition.wheels.size
    and left.units * 3650 <= condition.wheels[step.wheel].wear.diameter.units * 90
}

// For claims: each job is as it was, unless the lightest cut would leave its wheel within 90 days
// of the scrap size, and it's now to be replaced for that reason.
pub spec fn only_gives_up_small_wheels(
  limits: Limits,
  condition: Condition,
  before: Order,
  after: Order,
  excused: [Wheel],
) -> Bool {
  identical(after, Order { ..before, jobs: after.jobs })
    and after.jobs.size == before.jobs.size
    and after.jobs.size == condition.wheels.size
    and every i, job in after.jobs {
      job == before.jobs[i]
        or (job == Job { ..before.jobs[i], replace: :near_scrap }
          and not excused.has(i)
          and is_small(limits, condition, before.day, i))
    }
}

// For claims: the lightest cut would leave the wheel within 90 days of the scrap size.
spec fn is_small(limits: Limits, condition: Condition, day: Int, wheel: Int) -> Bool {
  require 0 <= wheel < condition.wheels.size

  size = condition.sizes_on(day).get(wheel) else return false
  left = size.diameter - limits.lightest_cut - limits.scrap_diameter
  left.units * 3650 <= condition.wheels[wheel].wear.diameter.units * 90
}

// For claims: if the order has no such wheel without its spares, it has none with them.
pub spec fn spares_add_none(limits: Limits, condition: Condition, order: Order) -> Bool {
  if deepens_none_near_scrap(limits, condition, Order { ..order, spares: Map() }, []) {
    deepens_none_near_scrap(limits, condition, order, [])
  }
}

// For claims: no wheel but those that are excused gets a deepened cut to near the scrap size.
pub spec fn deepens_none_near_scrap(
  limits: Limits,
  condition: Condition,
  order: Order,
  excused: [Wheel],
) -> Bool {
  first_deepened_near_scrap(limits, condition, order, excused) returns _
    and first_deepened_near_scrap(limits, condition, order, excused) is none
}
