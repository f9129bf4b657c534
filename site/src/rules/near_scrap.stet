// A cut to match that's deepened to the lightest cut can leave a wheel within 90 days of the scrap
// size, which wastes the visit. This finds such wheels. A new wheel is never one of them, since
// there's nothing better to put in its place.
import ./forecast { Condition }
import ./lathe { Request }
import ./limits { Limits }
import ./plans { Job, Order, Step }
import ./wheels { Wheel }

// Asks for their wheelsets to be replaced, one at a time, as each may free the rest. Staff have
// decided for themselves about the wheels that are `excused`.
pub fn with_replacements(
  limits: Limits,
  condition: Condition,
  order: Order,
  excused: [Wheel],
) -> Order {
  require order.jobs.size == condition.wheels.size
  proved require order.spares.is_empty()
  claim only_gives_up_small_wheels(limits, condition, order, result, excused)
  claim has_none(limits, condition, result, excused)

  var changed = copy order
  loop {
    decreases changed.jobs.count(job => job.replace is none)

    // Each pass changes one job, and only in that way.
    invariant only_gives_up_small_wheels(limits, condition, order, changed, excused)

    wheel = first_wheel(limits, condition, changed, excused) else return changed
    changed.jobs[wheel] = Job { ..changed.jobs[wheel], replace: :near_scrap }
  }
}

// For claims: each job is as it was, unless the lightest cut would leave its wheel within 90 days
// of the scrap size, and it's now to be replaced for that reason.
pub spec fn only_gives_up_small_wheels(
  limits: Limits,
  condition: Condition,
  before: Order,
  after: Order,
  excused: [Wheel],
) -> Bool {
  identical(after, Order { ..before, jobs: after.jobs })
    and after.jobs.size == before.jobs.size
    and after.jobs.size == condition.wheels.size
    and every i, job in after.jobs {
      job == before.jobs[i]
        or (job == Job { ..before.jobs[i], replace: :near_scrap }
          and not excused.has(i)
          and is_small(limits, condition, before.day, i))
    }
}

spec fn is_small(limits: Limits, condition: Condition, day: Int, wheel: Int) -> Bool {
  require 0 <= wheel < condition.wheels.size

  left = condition.sizes_on(day)[wheel].diameter - limits.lightest_cut - limits.scrap_diameter
  left.units * 3650 <= condition.wheels[wheel].wear.diameter.units * 90
}

// For claims: if the order has no such wheel without its spares, it has none with them.
pub spec fn spares_add_none(limits: Limits, condition: Condition, order: Order) -> Bool {
  if has_none(limits, condition, Order { ..order, spares: Map() }, []) {
    has_none(limits, condition, order, [])
  }
}

pub spec fn has_none(limits: Limits, condition: Condition, order: Order, excused: [Wheel]) -> Bool {
  first_wheel(limits, condition, order, excused) returns _
    and first_wheel(limits, condition, order, excused) is none
}

// The first such wheel that the order's spares are to blame for. One that staff have kept, though
// it gets such a cut among new wheelsets too, doesn't count against them.
pub fn caused_by_spares(limits: Limits, condition: Condition, order: Order) -> Wheel? {
  claim result is not none or spares_add_none(limits, condition, order)

  if first_wheel(limits, condition, order, []) is none { return none }
  var excused = List<Wheel>()
  bare = Order { ..order, spares: Map() }
  while first_wheel(limits, condition, bare, excused) is some(other) {
    invariant excused.is_empty() or first_wheel(limits, condition, bare, []) is not none

    excused.push(other)
  }

  first_wheel(limits, condition, order, excused)
}

fn first_wheel(limits: Limits, condition: Condition, order: Order, excused: [Wheel]) -> Wheel? {
  require order.jobs.size == condition.wheels.size
  claim if result is some(wheel) {
    wheel < condition.wheels.size
      and not excused.has(wheel)
      and if order.spares.is_empty() {
        order.reason_asked(wheel) is none and is_small(limits, condition, order.day, wheel)
      }
  } else {
    every step in plans.steps_for(limits, condition, order) {
      excused.has(step.wheel) or not step.is_deepened_near_scrap(limits, condition)
    }
  }

  steps = plans.steps_for(limits, condition, order)
  requests = steps.map(step => request_for(step, condition, excused))

  // They come in the same order as the wheels that are stuck at the scrap size itself.
  if lathe.stuck_wheel(limits, condition.layout, requests) is some(wheel)
      and requests[wheel].lacks_reserve(limits) {
    return wheel
  }

  // A deepened cut isn't stuck if another one happens to force just the same cut on its wheel.
  condition.layout.wheels()
    .first_where(i => steps[i].is_deepened and requests[i].lacks_reserve(limits))
}

fn request_for(step: Step, condition: Condition, excused: [Wheel]) -> Request {
  request = Request { diameter: step.start.diameter, cut: step.own_cut }
  if excused.has(step.wheel) or (step.is_replaced() and step.spare is none) { return request }
  rate = condition.wheels[step.wheel].wear.diameter
  Request {
    ..request,
    reserve: request.diameter - forecast.worn(request.diameter, rate, forecast.soon_days),
  }
}
