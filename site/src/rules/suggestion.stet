// The plan that a car gets if staff change nothing, which is the one that Fleet lists.
import ./choices { Choices }
import ./fitting { Stock }
import ./forecast { Condition }
import ./limits { Limits }
import ./near_scrap
import ./plans { Step, steps_for }

pub fn suggested_steps(
  limits: Limits,
  condition: Condition,
  today: Int,
  stock: Stock = Stock {},
) -> List<Step> {
  // No wheel is sent out at a size that would bring it straight back.
  claim every step in result {
    step.after.diameter > limits.scrap_diameter and step.after.flange > limits.thinnest_flange
  }

  // Nor does a deepened cut send one out for 90 days or less, unless it's new.
  claim every step in result {
    not near_scrap.is_deepened_near_scrap(limits, condition, step)
  }

  // No spare is suggested that a car ahead has taken.
  claim every step in result {
    if step.spare is some(serial) { not stock.taken.has(serial) }
  }

  order = Choices {}.order(limits, condition, today)
  filled = fitting.with_spares(limits, condition, order, stock, Map())
  prove near_scrap.deepens_none_near_scrap(limits, condition, filled, [])
  steps = steps_for(limits, condition, filled)
  prove every step in steps {
    not near_scrap.is_deepened_near_scrap(limits, condition, step)
  }

  prove every i, step in steps { step.is_replaced() or order.jobs[i].replace is none }
  prove every step in steps { step.start.diameter - step.own_cut > limits.scrap_diameter }
  steps
}

// Under limits that the form accepts, the plan for a car's due day cuts or replaces something.
pub proof fn due_day_has_work(limits: Limits, condition: Condition, today: Int, stock: Stock) {
  require limits.leave_room()

  claim if condition.next_due(limits) returns some(due)
      and due.day >= today
      and suggested_steps(limits, condition, today, stock) returns steps {
    any step in steps { step.is_replaced() or step.cut() > 0 }
  }

  if condition.next_due(limits) returns some(due)
      and due.day >= today
      and suggested_steps(limits, condition, today, stock) returns steps {
    match due.cause {
      :thin_flange(i) => { prove steps[i].is_replaced() or steps[i].cut() > 0 }
      // A wheel that's due at the scrap size is always replaced.
      :scrap_size(i) => { prove steps[i].is_replaced() }
      :mismatch(i, j) => {
        prove steps[i].is_replaced() or steps[j].is_replaced() or steps[i].cut() > 0
      }
    }
  }
}

// The work that the fleet lists for a car is the plan that its own screen opens with.
pub proof fn starts_as_suggested(limits: Limits, condition: Condition, today: Int, stock: Stock) {
  claim if Choices {}.order(limits, condition, today) returns order
      and fitting.with_spares(limits, condition, order, stock, Choices {}.picks) returns filled
      and steps_for(limits, condition, filled) returns shown
      and suggested_steps(limits, condition, today, stock) returns listed {
    shown == listed
  }
}
