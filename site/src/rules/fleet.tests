import random
import ./cars { Entry, Kind }
import ./choices { Choices }
import ./helpers { date, spare_of }
import ./history
import ./limits { example_limits }
import ./spares { Spare }
import ./wear { Measure }
import ./wheels { Mm, Reading, Wheel }

fn due_on(day: Str, today: Str) -> Summary {
  due = Due { day: date(day).day_number(), cause: :thin_flange(0) }
  urgency = forecast.urgency_of(due, true, date(today).day_number())
  Summary { id: 1, name: day, layout: :two_axles, due, urgency }
}

test "the diary has each car once, up to the end of its twelfth month" {
  days = ["2027-01-05", "2027-01-31", "2027-02-01", "2027-02-28", "2027-12-31", "2028-01-01"]
  slots = diary(days.map(day => due_on(day, "2027-01-31")), date("2027-01-31"))
  expect slots.map(slot => slot.cars.size) == [2, 0, 2, 0, 0, 0, 0, 0, 0, 0, 0, 0, 1]
}

data Wild { day: u16, kind: Kind, readings: [Reading; 12] }

test "any record and any limits can be summed up, planned for and charted" (
  layout: Layout,
  given: List<Wild>,
  limits: Limits,
  store: [Spare; 3],
  today: u16,
  wheel: Wheel,
  measure: Measure,
) {
  var car = Car(1, "Wild", layout)
  for wild in given {
    entry = Entry {
      date: Date.from_day_number(wild.day),
      kind: wild.kind,
      readings: wild.readings[..layout.wheel_count()].list(),
    }

    car.add(entry) catch :already_there { continue }
  }

  _ = diary(
    summaries(Book { limits, cars: [car], spares: store.list() }, today),
    Date.from_day_number(today),
  )
  condition = forecast.condition_of(car, limits) else return
  steps = plans.steps_for(limits, condition, Choices {}.order(limits, condition, today))
  expect steps.all(step => step.after.flange >= step.before.flange or step.is_replaced())

  chart = history.history_of(car, condition, limits, wheel % layout.wheel_count(), measure, today)
  expect chart.readings.size == car.entries.size and chart.first_day < chart.last_day
  expect chart.fits.all(line => not chart.lathe_days.any(day => line.from.day < day <= line.to.day))
}

test "only the wheelsets that are needed within a year are counted" {
  size = Reading { diameter: 900, flange: 32 }
  replaced = Step {
    wheel: 0,
    before: size,
    start: size,
    after: size,
    reason: :asked,
    own_cut: 0,
    forced_cut: 0,
    follows: none,
  }

  cars = ["2026-12-01", "2028-01-31", "2028-02-01"].map(day => Summary {
    ..due_on(day, "2027-01-31"),
    steps: [replaced, replaced],
  })

  expect totals(cars, date("2027-01-31").day_number())
    == Totals { overdue: 1, soon: 0, wheelsets: 2, new_wheelsets: 2 }
}

// A car that's a few millimeters above the scrap size on day 0, with a year of wear behind it.
fn nearly_worn_out(id: Int, layout: Layout, edit chance: random.Rng) -> Car {
  (smallest, rate) = (8400 + chance.below(90), chance.below(90))
  now = layout.wheels().map(_ => Reading {
    diameter: Mm.units(smallest + chance.below(9)),
    flange: Mm.units(280 + chance.below(41)),
  })

  earlier =
    now.map(size => Reading { ..size, diameter: size.diameter + Mm.units(rate + chance.below(9)) })
  var car = Car(id, "Car {id}", layout)
  for (day, readings) in [(-365, earlier), (0, now)] {
    car.add(Entry { date: Date.from_day_number(day), kind: :inspection, readings }) catch _ {
      panic("the entries fit the car")
    }
  }

  car
}

// A plain model, which wears a car down a day at a time for a year, and makes its planned visit on
// the way. Returns the wheelsets that it uses, and how many of those are spares. Sizes are in
// 36,500ths of a millimeter.
fn wheelsets_used(car: Summary, today: Int) -> (Int, Int) {
  condition = car.condition else panic("the car has entries")
  var sizes = condition.wheels.map(wheel => wheel.size.diameter.units * 3650)
  var used = 0, spares = 0
  for day in 0..=today + 365 {
    if day > 0 {
      for i, wheel in condition.wheels { sizes[i] -= wheel.wear.diameter.units }
    }

    if car.due is some(due) and day == max(due.day, today) {
      for i, step in car.steps {
        if step.is_replaced() or step.cut() > 0 { sizes[i] = step.after.diameter.units * 3650 }
        if step.is_replaced() and i % 2 == 0 { used += 1 }
        if step.spare is not none and i % 2 == 0 { spares += 1 }
      }
    }
  }

  for left in 0..sizes.size by 2 {
    if min(sizes[left], sizes[left + 1]) <= 8400 * 3650 { used += 1 }
  }

  (used, spares)
}

test "the wheelsets that are counted are those that the fleet uses up in a year" (
  layouts: [Layout; 3],
  today: u8,
  seed: u64,
) {
  var chance = random.new(seed)
  book = Book {
    limits: example_limits,
    cars: List.filled_by(3, at => nearly_worn_out(at, layouts[at], edit chance)),
    spares: List.filled_by(3, at => spare_of("S{at}", Mm.units(8410 + chance.below(80)), 32)),
  }

  cars = summaries(book, today)
  used = cars.map(car => wheelsets_used(car, today))
  counted = totals(cars, today)
  expect counted.wheelsets == used.sum(((all, _)) => all)
  expect counted.new_wheelsets == used.sum(((all, spares)) => all - spares)
}
