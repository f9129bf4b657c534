import ./cars { Entry, Kind }
import ./choices { Choices }
import ./helpers { date }
import ./history
import ./spares { Spare }
import ./wear { Measure }
import ./wheels { Reading, Wheel }

fn due_on(day: Str, today: Str) -> Summary {
  due = Due { day: date(day).day_number(), cause: :thin_flange(0) }
  urgency = forecast.urgency_of(due, true, date(today).day_number())
  Summary { id: 1, name: day, layout: :two_axles, due, urgency }
}

test "the diary has each car once, up to the end of its twelfth month" {
  days = ["2027-01-05", "2027-01-31", "2027-02-01", "2027-02-28", "2027-12-31", "2028-01-01"]
  slots = diary(days.map(day => due_on(day, "2027-01-31")), date("2027-01-31"))
  expect slots.map(slot => slot.cars.size) == [2, 0, 2, 0, 0, 0, 0, 0, 0, 0, 0, 0, 1]
}

data Wild { day: u16, kind: Kind, readings: [Reading; 12] }

test "any record and any limits can be summed up, planned for and charted" (
  layout: Layout,
  given: List<Wild>,
  limits: Limits,
  store: [Spare; 3],
  today: u16,
  wheel: Wheel,
  measure: Measure,
) {
  var car = Car(1, "Wild", layout)
  for wild in given {
    entry = Entry {
      date: Date.from_day_number(wild.day),
      kind: wild.kind,
      readings: wild.readings[..layout.wheel_count()].list(),
    }

    car.add(entry) catch :already_there { continue }
  }

  _ = diary(
    summaries(Book { limits, cars: [car], spares: store.list() }, today),
    Date.from_day_number(today),
  )
  condition = forecast.condition_of(car, limits) else return
  steps = plans.steps_for(limits, condition, Choices {}.order(limits, condition, today))
  expect steps.all(step => step.after.flange >= step.before.flange or step.is_replaced)

  chart = history.history_of(car, condition, limits, wheel % layout.wheel_count(), measure, today)
  expect chart.readings.size == car.entries.size and chart.first_day < chart.last_day
  expect chart.fits.all(line => not chart.lathe_days.any(day => line.from.day < day <= line.to.day))
}

test "only the wheelsets that are needed within a year are counted" {
  size = Reading { diameter: 900, flange: 32 }
  replaced = Step {
    wheel: 0,
    before: size,
    start: size,
    after: size,
    is_replaced: true,
    own_cut: 0,
    forced_cut: 0,
    follows: none,
  }

  cars = ["2026-12-01", "2028-01-31", "2028-02-01"].map(day => Summary {
    ..due_on(day, "2027-01-31"),
    steps: [replaced, replaced],
  })

  expect totals(cars, date("2027-01-31").day_number())
    == Totals { overdue: 1, soon: 0, wheelsets: 2, new_wheelsets: 2 }
}
