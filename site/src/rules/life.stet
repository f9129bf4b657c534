// How much of its wheels' life a plan costs.
import ./forecast { Condition }
import ./limits { Limits }
import ./plans { Step }
import ./wear { Wear }
import ./wheels { Mm }

pub type Months = Decimal(1)

// The months of running that a step costs a wheel. `discarded` is what a replaced one had left, and
// `sizing` is all that's cut from its replacement.
pub data Cost { own: Months, forced: Months, sizing: Months, discarded: Months }

pub fn Cost.total(self) -> Months { @own + @forced + @sizing + @discarded }

// This is none if metal goes from a wheel that has no wear rate to turn it into time.
pub fn cost_of(step: Step, limits: Limits, wear: Wear) -> Cost? {
  if step.is_replaced() {
    return Cost {
      own: 0,
      forced: 0,
      sizing: try months_in(step.cut(), limits, wear),
      discarded: try months_in(max(step.before.diameter - limits.scrap_diameter, 0), limits, wear),
    }
  }

  Cost {
    own: try months_in(step.own_cut, limits, wear),
    forced: try months_in(step.forced_cut, limits, wear),
    sizing: 0,
    discarded: 0,
  }
}

pub fn total_cost(limits: Limits, condition: Condition, steps: [Step]) -> Cost? {
  var total = Cost { own: 0, forced: 0, sizing: 0, discarded: 0 }
  for step in steps {
    cost = try cost_of(step, limits, condition.wheels[step.wheel].wear)
    total.own += cost.own
    total.forced += cost.forced
    total.sizing += cost.sizing
    total.discarded += cost.discarded
  }

  total
}

// A wheel loses diameter in two ways: its tread wears, and the lathe makes good its flange.
fn months_in(metal: Mm, limits: Limits, wear: Wear) -> Months? {
  if metal == 0 { return 0 }
  thousandths_a_year = wear.diameter.units * 10 + wear.flange.units * limits.cut_ratio.units
  if thousandths_a_year == 0 { return none }
  Months.from_ratio(metal.units * 100 * 12, thousandths_a_year, :half_up)
}
