// Decides which spare, if any, goes on each axle that a plan replaces.
import ./forecast { Condition }
import ./limits { Limits }
import ./misfits { Misfit }
import ./near_scrap
import ./orders { Order }
import ./plans { Step }
import ./spares { Spare }
import ./wheels { Wheel }
import ./workpieces

// The car that a spare is suggested for, and the day of that car's plan.
pub data Taker { id: Int, name: Text, day: Int }

// The store as one car finds it. `taken` has the serials that the cars ahead of it have taken.
pub data Stock { spares: List<Spare> = [], taken: Map<Text, Taker> = Map() }

// What staff have chosen for an axle.
pub type Pick = new | spare(serial: Text)

// Settles the picks, and then suggests a choice for each other replaced axle, from the front.
pub fn with_spares(
  limits: Limits,
  condition: Condition,
  order: Order,
  stock: Stock,
  picks: Map<Int, Pick>,
) -> Order {
  claim identical(result, Order { ..order, spares: result.spares })
  claim are_all_different(result.spares)
  claim stock.allows(result.spares, picks)
  claim near_scrap.spares_add_none(limits, condition, result)

  axles = replaced_axles(limits, condition, order)
  var filled = Order { ..order, spares: settled(limits, condition, order, stock, picks, axles) }
  for axle in axles {
    invariant near_scrap.spares_add_none(limits, condition, filled)

    if filled.spares.has(axle) or picks.get(axle) == Pick.new { continue }
    if best_spare(limits, condition, filled, stock, axle) is some(spare) {
      filled = fitted_with(filled, axle, spare)
    }
  }

  filled
}

pub spec fn are_all_different(fitted: Map<Int, Spare>) -> Bool {
  every i, a in fitted {
    every j, b in fitted { i == j or a.serial != b.serial }
  }
}

// For claims: each spare is in the store, and is one that a car ahead has only if it was picked.
pub spec fn Stock.allows(self, fitted: Map<Int, Spare>, picks: Map<Int, Pick>) -> Bool {
  every axle, spare in fitted {
    @spares.has(spare)
      and (not @taken.has(spare.serial) or picks.get(axle) == Pick.spare(spare.serial))
  }
}

fn replaced_axles(limits: Limits, condition: Condition, order: Order) -> List<Int> {
  steps = plans.steps_for(limits, condition, order)
  List
    .filled_by(condition.layout.axle_count(), axle => axle)
    .filter(axle => steps[2 * axle].is_replaced())
}

// The picked spares that are still in the store and can be fitted.
fn settled(
  limits: Limits,
  condition: Condition,
  order: Order,
  stock: Stock,
  picks: Map<Int, Pick>,
  axles: [Int],
) -> Map<Int, Spare> {
  require order.jobs.size == condition.wheels.size
  claim are_all_different(result) and stock.allows(result, picks)
  claim near_scrap.spares_add_none(limits, condition, Order { ..order, spares: result })

  var picked = Order { ..order, spares: Map() }
  for axle in axles {
    invariant near_scrap.spares_add_none(limits, condition, picked)

    some(:spare(serial)) = picks.get(axle) else continue
    spare = stock.spares.first_where(spare => spare.serial == serial) else continue
    if obstacle(limits, condition, picked, axle, spare) is none
        and not is_elsewhere(picked.spares, axle, spare) {
      picked.spares[axle] = spare
    }
  }

  picked.spares
}

// Why a spare can't be fitted: it's too small in itself, or with it this wheel couldn't be matched,
// or the lightest cut to match would leave this wheel within 90 days of the scrap size.
pub type Obstacle = too_small(Misfit) | stuck(Wheel) | near_scrap(Wheel)

// This goes by the order's spares on the other axles.
fn obstacle(
  limits: Limits,
  condition: Condition,
  order: Order,
  axle: Int,
  spare: Spare,
) -> Obstacle? {
  claim if result is none {
    near_scrap.spares_add_none(limits, condition, fitted_with(order, axle, spare))
  }

  if misfits.misfit_of(limits, condition, order, axle, spare) is some(misfit) {
    return :too_small(misfit)
  }

  changed = fitted_with(order, axle, spare)
  if workpieces.stuck_wheel(limits, condition, changed) is some(wheel) { return :stuck(wheel) }
  :near_scrap(try near_scrap.caused_by_spares(limits, condition, changed))
}

fn fitted_with(order: Order, axle: Int, spare: Spare) -> Order {
  var changed = copy order
  changed.spares[axle] = spare
  changed
}

fn is_elsewhere(fitted: Map<Int, Spare>, axle: Int, spare: Spare) -> Bool {
  fitted.any((other_axle, other) => other_axle != axle and other.serial == spare.serial)
}

spec fn Stock.is_free(self, spare: Spare, fitted: Map<Int, Spare>, axle: Int) -> Bool {
  @spares.has(spare)
    and not @taken.has(spare.serial)
    and every other_axle, other in fitted { other_axle == axle or other.serial != spare.serial }
}

// This is none if a new wheelset is the best choice.
fn best_spare(
  limits: Limits,
  condition: Condition,
  order: Order,
  stock: Stock,
  axle: Int,
) -> Spare? {
  claim if result is some(spare) { stock.is_free(spare, order.spares, axle) }
  claim if result is some(spare) {
    near_scrap.spares_add_none(limits, condition, fitted_with(order, axle, spare))
  }

  var best: Spare? = none
  var best_rank = rank(none, steps_with(limits, condition, order, axle, none))
  for spare in stock.spares {
    if stock.taken.has(spare.serial) or is_elsewhere(order.spares, axle, spare) { continue }
    if misfits.misfit_of(limits, condition, order, axle, spare) is not none { continue }

    // The other obstacles take longer to find, so they're only sought for a spare that would win.
    its_rank = rank(spare, steps_with(limits, condition, order, axle, spare))
    if its_rank < best_rank and obstacle(limits, condition, order, axle, spare) is none {
      best = spare
      best_rank = its_rank
    }
  }

  best
}

// One choice for an axle, with the plan that it would give. No spare means a new wheelset.
pub data Alternative { spare: Spare?, steps: List<Step> }

pub data Alternatives { ranked: List<Alternative>, misfits: List<(Spare, Obstacle)> }

// Every choice for one axle, in the suggestion's order, with the other axles staying as they are.
pub fn alternatives(
  limits: Limits,
  condition: Condition,
  order: Order,
  store: [Spare],
  axle: Int,
) -> Alternatives {
  var ranked =
    [Alternative { spare: none, steps: steps_with(limits, condition, order, axle, none) }].list()
  var ruled_out = List<(Spare, Obstacle)>()
  for spare in store {
    if is_elsewhere(order.spares, axle, spare) { continue }
    if obstacle(limits, condition, order, axle, spare) is some(reason) {
      ruled_out.push((spare, reason))
    } else {
      ranked.push(Alternative { spare, steps: steps_with(limits, condition, order, axle, spare) })
    }
  }

  ranked.sort_by(choice => rank(choice.spare, choice.steps))
  Alternatives { ranked, misfits: ruled_out }
}

// Less metal comes first, then a spare before a new wheelset, and then the larger spare.
fn rank(choice: Spare?, steps: [Step]) -> (Int, Bool, Int) {
  smaller_wheel = choice.map(spare => min(spare.left.diameter, spare.right.diameter).units) else 0
  (plans.metal(steps).units, choice is none, -smaller_wheel)
}

// The plan with this choice on one axle, and the other axles as they are.
fn steps_with(
  limits: Limits,
  condition: Condition,
  order: Order,
  axle: Int,
  choice: Spare?,
) -> List<Step> {
  var changed = copy order
  if choice is some(spare) {
    changed.spares[axle] = spare
  } else {
    _ = changed.spares.swap_remove(axle)
  }

  plans.steps_for(limits, condition, changed)
}
