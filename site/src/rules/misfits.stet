// Whether a spare is large enough in itself to go on an axle. What it would do to the rest of the
// car is left to fitting.stet.
import ./forecast { Condition, WheelState }
import ./lathe { Cut }
import ./limits { Limits }
import ./orders { Order }
import ./spares { Spare }
import ./wheels { Reading, Wheel }

// Why a spare can't be fitted: the wheel that would go in this position is too small after `cut`.
pub data Misfit { wheel: Wheel, cut: Cut, is_below_scrap: Bool }

pub fn misfit_of(
  limits: Limits,
  condition: Condition,
  order: Order,
  axle: Int,
  spare: Spare,
) -> Misfit? {
  require 0 <= axle < condition.layout.axle_count()
  claim (result is none) == can_fit(limits, condition, order, axle, spare)

  if misfit_at(limits, condition, order, 2 * axle, spare.left) is some(misfit) { return misfit }
  misfit_at(limits, condition, order, 2 * axle + 1, spare.right)
}

fn misfit_at(
  limits: Limits,
  condition: Condition,
  order: Order,
  wheel: Wheel,
  size: Reading,
) -> Misfit? {
  cut = orders.readying_cut(limits, size, order.flange)
  rate = condition.wheels[wheel].wear.diameter
  if not forecast.is_near_scrap(limits, size.diameter, rate, cut) { return none }
  Misfit { wheel, cut, is_below_scrap: size.diameter - cut < limits.scrap_diameter }
}

// For claims: whether a spare's wheel can be readied, and still be above the scrap size after 90
// days in this position.
spec fn can_use(limits: Limits, order: Order, size: Reading, position: WheelState) -> Bool {
  wear_in_90_days = position.wear.diameter.units * 90 / 3650
  order.readies(
    limits,
    size,
    size.diameter.units - limits.scrap_diameter.units - wear_in_90_days - 1,
  )
}

pub spec fn can_fit(
  limits: Limits,
  condition: Condition,
  order: Order,
  axle: Int,
  spare: Spare,
) -> Bool {
  0 <= axle < condition.layout.axle_count()
    and can_use(limits, order, spare.left, condition.wheels[2 * axle])
    and can_use(limits, order, spare.right, condition.wheels[2 * axle + 1])
}
