// What the first screen says about each car, and about them all together.
import time { Date }
import ./book { Book }
import ./cars { Car }
import ./forecast { Due, Urgency }
import ./limits { Limits }
import ./plans { Months, Step }
import ./wheels { Layout, Wheel }
import ./wear

pub data Summary {
  key id: Int,
  name: Text,
  layout: Layout,
  measured_on: Date? = none,
  due: Due? = none,
  urgency: Urgency = :unknown,
  // The visit that's suggested for the day that it's due, and the life that costs.
  steps: List<Step> = [],
  life_lost: Months? = none,
}

// The most pressing car comes first.
pub fn summaries(book: Book, today: Int) -> List<Summary> {
  book.cars
    .map(car => summary_of(car, book.limits, today))
    .sorted_by(summary => summary.due?.day else Int.max_value())
}

pub fn summary_of(car: Car, limits: Limits, today: Int) -> Summary {
  // The due day that the fleet and the car's own screen show is the forecast's.
  claim result.id == car.id and result.due == forecast.condition_of(car, limits)?.next_due(limits)
  claim (result.urgency == :overdue) == (result.due is some(due) and due.day <= today)
  claim if result.due is not none and forecast.condition_of(car, limits) is some(condition) {
    result.steps == plans.suggested_steps(limits, condition, today)
  }

  blank = Summary { id: car.id, name: car.name, layout: car.layout }
  condition = forecast.condition_of(car, limits) else return blank
  due = condition.next_due(limits)
  steps = if due is none { [] } else { plans.suggested_steps(limits, condition, today) }

  Summary {
    ..blank,
    measured_on: Date.from_day_number(condition.day),
    due,
    urgency: forecast.urgency_of(due, condition.has_rates, today),
    steps,
    life_lost: if due is none { none } else { plans.total_cost(limits, condition, steps)?.total() },
  }
}

// However little wear the gauge has seen, a car with rates is due by the day that any flange would
// reach its limit at the least flange wear.
pub proof fn misses_no_thin_flange(car: Car, limits: Limits, today: Int, wheel: Wheel, days: Int) {
  require wheel < car.layout.wheel_count() and 0 <= days <= 20 * 365

  claim if summary_of(car, limits, today) returns summary
      and forecast.condition_of(car, limits) returns some(condition)
      and condition.has_rates
      and car.entries.last() is some(last) {
    left = last.readings[wheel].flange - limits.thinnest_flange
    limits.least_flange_wear.units * days < left.units * 365
      or (summary.due is some(due) and due.day <= last.day() + days)
  }

  if forecast.condition_of(car, limits) returns some(condition) and condition.has_rates {
    state = condition.wheels[wheel]
    prove state.wear.flange.units * days >= 10 * limits.least_flange_wear.units * days
    prove condition.has_reached(limits, :thin_flange(wheel), days)
      or limits.least_flange_wear.units * days
        < (state.size.flange - limits.thinnest_flange).units * 365
  }
}

pub data Totals { overdue: Int, soon: Int, wheelsets: Int }

// `wheelsets` counts the replacements at the visits that are due within a year.
pub fn totals(cars: [Summary], today: Int) -> Totals {
  within_a_year =
    cars.filter(car => car.due is some(due) and due.day <= today + wear.days_in_a_year)
  Totals {
    overdue: cars.count(car => car.urgency == :overdue),
    soon: cars.count(car => car.urgency == :soon),
    wheelsets: within_a_year.sum(car => plans.tally(car.steps).wheelsets),
  }
}

// One column of the lathe's diary. The first has no month, and holds the cars that are due now.
pub data Slot { month: Date?, cars: List<Summary> }

pub fn diary(cars: [Summary], today: Date) -> List<Slot> {
  var slots = [Slot { month: none, cars: cars.filter(car => car.urgency == :overdue) }].list()
  for ahead in 0..12 {
    month = today.with_day(1).plus_months(ahead) else break
    slots.push(Slot { month, cars: cars.filter(car => car.is_coming_in(month)) })
  }

  slots
}

fn Summary.is_coming_in(self, month: Date) -> Bool {
  @urgency != :overdue and @due is some(due) and Date.from_day_number(due.day).with_day(1) == month
}
