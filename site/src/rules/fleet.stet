// What the first screen says about each car, and about them all together.
import time { Date }
import ./book { Book }
import ./cars { Car }
import ./fitting { Stock, Taker }
import ./forecast { Condition, Due, Urgency }
import ./life { Months }
import ./limits { Limits }
import ./plans { Step }
import ./suggestion
import ./wear
import ./wheels { Layout, Wheel, mate_of }

pub data Summary {
  key id: Int,
  name: Text,
  layout: Layout,
  condition: Condition? = none,
  measured_on: Date? = none,
  due: Due? = none,
  urgency: Urgency = :unknown,
  // The visit that's suggested for the day that it's due, and the life that costs.
  steps: List<Step> = [],
  life_lost: Months? = none,
  // The wheelsets that leave that visit, and are at the scrap size within a year of today.
  worn_out: Int = 0,
}

// The most pressing car comes first, and has first call on the spares.
pub fn summaries(book: Book, today: Int) -> List<Summary> {
  // No spare is suggested for two cars.
  claim every later, b in result {
    every earlier in 0..later { result[earlier].shares_no_spare_with(b) }
  }

  unplanned = book.cars
    .map(car => summary_of(car, book.limits, today))
    .sorted_by(summary => summary.due?.day else Int.max_value())
  var stock = Stock { spares: book.spares }
  var cars = List<Summary>()
  for summary in unplanned {
    invariant every ahead in cars { ahead.has_taken_from(stock) }

    car = summary.planned(book.limits, today, stock)
    car.take_spares(edit stock, today)
    cars.push(car)
  }

  cars
}

spec fn Summary.shares_no_spare_with(self, other: Summary) -> Bool {
  every a in @steps {
    every b in other.steps { a.spare is none or a.spare != b.spare }
  }
}

spec fn Summary.has_taken_from(self, stock: Stock) -> Bool {
  every step in @steps {
    if step.spare is some(serial) { stock.taken.has(serial) }
  }
}

// The store as the car with this id finds it, or with no id, once every car has had its turn.
pub fn stock_for(book: Book, today: Int, id: Int?) -> Stock {
  var stock = Stock { spares: book.spares }
  if book.spares.is_empty() { return stock }
  for car in summaries(book, today) {
    if car.id == id { break }
    car.take_spares(edit stock, today)
  }

  stock
}

fn Summary.take_spares(self, edit stock: Stock, today: Int) {
  claim @due is none or @has_taken_from(stock)
  claim every serial, _ in old stock.taken { stock.taken.has(serial) }

  due = @due else return
  for step in @steps {
    serial = step.spare else continue
    stock.taken[serial] = Taker { id: @id, name: copy @name, day: max(due.day, today) }
  }
}

fn Summary.planned(self, limits: Limits, today: Int, stock: Stock) -> Summary {
  claim identical(result, Summary {
    ..self,
    steps: result.steps,
    life_lost: result.life_lost,
    worn_out: result.worn_out,
  })

  claim if @due is not none and @condition is some(condition) {
    result.steps == suggestion.suggested_steps(limits, condition, today, stock)
  } else {
    result.steps.is_empty()
  }

  if @due is some(due) and @condition is some(condition) {
    steps = suggestion.suggested_steps(limits, condition, today, stock)
    return Summary {
      ..self,
      steps,
      life_lost: life.total_cost(limits, condition, steps)?.total(),
      worn_out: worn_out_in_a_year(limits, condition, max(due.day, today), steps, today),
    }
  }

  Summary { ..self, steps: [], life_lost: none, worn_out: 0 }
}

// A wheel that the visit leaves alone keeps the forecast that the Wear tab has for it. Starting it
// again from its rounded size could put its scrap day off by a day or more.
fn worn_out_in_a_year(
  limits: Limits,
  condition: Condition,
  visit: Int,
  steps: [Step],
  today: Int,
) -> Int {
  last_day = today + wear.days_in_a_year
  if_left_alone = condition.sizes_on(last_day)
  if_worked_on = plans.condition_after(condition, visit, steps).sizes_on(last_day)
  is_scrap = steps.map(step => {
    sizes = if step.is_replaced() or step.cut() > 0 { if_worked_on } else { if_left_alone }
    sizes[step.wheel].diameter <= limits.scrap_diameter
  })

  steps.count(
    step => step.wheel % 2 == 0 and (is_scrap[step.wheel] or is_scrap[mate_of(step.wheel)])
  )
}

// This has no plan yet, since that depends on the spares that other cars take.
pub fn summary_of(car: Car, limits: Limits, today: Int) -> Summary {
  // The due day that the fleet and the car's own screen show is the forecast's.
  claim result.id == car.id and result.due == forecast.condition_of(car, limits)?.next_due(limits)
  claim (result.urgency == :overdue) == (result.due is some(due) and due.day <= today)
  claim result.condition == forecast.condition_of(car, limits)

  blank = Summary { id: car.id, name: car.name, layout: car.layout }
  condition = forecast.condition_of(car, limits) else return blank
  due = condition.next_due(limits)

  Summary {
    ..blank,
    condition,
    measured_on: Date.from_day_number(condition.day),
    due,
    urgency: forecast.urgency_of(due, condition.has_rates, today),
  }
}

// However little wear the gauge has seen, a car with rates is due by the day that any flange would
// reach its limit at the least flange wear.
pub proof fn misses_no_thin_flange(car: Car, limits: Limits, today: Int, wheel: Wheel, days: Int) {
  require wheel < car.layout.wheel_count() and 0 <= days <= 20 * 365

  claim if summary_of(car, limits, today) returns summary
      and forecast.condition_of(car, limits) returns some(condition)
      and condition.has_rates
      and car.entries.last() is some(last) {
    left = last.readings[wheel].flange - limits.thinnest_flange
    limits.least_flange_wear.units * days < left.units * 365
      or (summary.due is some(due) and due.day <= last.day() + days)
  }

  if forecast.condition_of(car, limits) returns some(condition) and condition.has_rates {
    state = condition.wheels[wheel]
    prove condition.has_reached(limits, :thin_flange(wheel), days)
      or limits.least_flange_wear.units * days
        < (state.size.flange - limits.thinnest_flange).units * 365
  }
}

pub data Totals { overdue: Int, soon: Int, wheelsets: Int, new_wheelsets: Int }

// `wheelsets` counts the replacements at the visits that are due within a year, and the wheelsets
// that wear out in the rest of that year. No spare is held for those.
pub fn totals(cars: [Summary], today: Int) -> Totals {
  within_a_year =
    cars.filter(car => car.due is some(due) and due.day <= today + wear.days_in_a_year)
  worn_out = within_a_year.sum(car => car.worn_out)
  Totals {
    overdue: cars.count(car => car.urgency == :overdue),
    soon: cars.count(car => car.urgency == :soon),
    wheelsets: worn_out + within_a_year.sum(car => plans.tally(car.steps).wheelsets),
    new_wheelsets: worn_out + within_a_year.sum(
      car => car.steps.count(step => step.is_replaced() and step.spare is none) / 2
    ),
  }
}

// One column of the lathe's diary. The first has no month, and holds the cars that are due now.
pub data Slot { month: Date?, cars: List<Summary> }

pub fn diary(cars: [Summary], today: Date) -> List<Slot> {
  var slots = [Slot { month: none, cars: cars.filter(car => car.urgency == :overdue) }].list()
  for ahead in 0..12 {
    month = today.with_day(1).plus_months(ahead) else break
    slots.push(Slot { month, cars: cars.filter(car => car.is_coming_in(month)) })
  }

  slots
}

fn Summary.is_coming_in(self, month: Date) -> Bool {
  @urgency != :overdue and @due is some(due) and Date.from_day_number(due.day).with_day(1) == month
}
