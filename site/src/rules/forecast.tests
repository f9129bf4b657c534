import ./helpers { car_with, date, uniform }
import ./limits { example_limits }

fn wheel(
  diameter: Length,
  flange: Length,
  tread_rate: Rate = 0,
  flange_rate: Rate = 0,
) -> WheelState {
  WheelState {
    size: Reading { diameter, flange },
    wear: Wear { flange: flange_rate, diameter: tread_rate },
  }
}

// On day 0, a car has one odd wheel, 2L, and three that are 900 mm across and don't wear.
fn due_with(odd: WheelState) -> Due? {
  plain = wheel(900, 32)
  Condition {
    day: 0,
    layout: :two_axles,
    wheels: [plain, plain, odd, plain],
    has_rates: true,
  }.next_due(example_limits)
}

expect due_with(wheel(900, 32)) is none
expect due_with(wheel(900, 28, flange_rate: 4)) == Due { day: 183, cause: :thin_flange(2) }
expect due_with(wheel(900, 26)) == Due { day: 0, cause: :thin_flange(2) }
expect due_with(wheel(900, 32, flange_rate: 0.29)) is none
expect due_with(wheel(899, 32, tread_rate: 5)) == Due { day: 73, cause: :mismatch(3, 2) }
expect due_with(wheel(898, 32)) is none
expect due_with(wheel(897.9, 32)) == Due { day: 0, cause: :mismatch(3, 2) }

// A wheel that starts larger has to wear past its mate before they're too far apart.
expect due_with(wheel(901, 32, tread_rate: 5)) == Due { day: 219, cause: :mismatch(3, 2) }

test "the forecast starts from the last entry, at the fitted rates" {
  car = car_with([
    uniform("2025-01-01", :inspection, 850, 32),
    uniform("2026-01-01", :inspection, 844, 31),
  ])
  condition = condition_of(car) else panic("it has entries")
  expect condition.sizes_on(date("2026-03-15").day_number())[0]
    == Reading { diameter: 842.8, flange: 30.8 }
  expect condition.sizes_on(0)[0] == Reading { diameter: 844, flange: 31 }
  expect condition.next_due(example_limits)
    == Due { day: date("2026-09-02").day_number(), cause: :scrap_size(0) }
}

test "urgency changes on the day itself, and 90 days before" {
  days = [-1, 0, 1, 90, 91]
  expect days.map(day => urgency_of(Due { day, cause: :thin_flange(0) }, true, 0))
    == [:overdue, :overdue, :soon, :soon, :fine]
  expect urgency_of(none, false, 0) == :unknown and urgency_of(none, true, 0) == :fine
}

type Small = Int where 0 <= it <= 20
data Sample { lost: Small, flange_left: Small, tread_rate: Small, flange_rate: Small }

test "the car is within every limit on each day before it's due" (samples: [Sample; 4]) {
  wheels = samples.map(
    sample => wheel(
      843 - Mm.units(sample.lost),
      26 + Mm.units(sample.flange_left + 1),
      tread_rate: Rate.units(sample.tread_rate * 37),
      flange_rate: Rate.units(sample.flange_rate * 23),
    )
  )
  condition = Condition { day: 0, layout: :two_axles, wheels, has_rates: true }
  for day in 0..min(condition.next_due(example_limits)?.day else 400, 400) {
    sizes = condition.sizes_on(day)
    expect sizes.all(size => size.flange > 26 and size.diameter > 840)
    expect (sizes[0].diameter - sizes[1].diameter).abs() <= 2
    expect (sizes[2].diameter - sizes[3].diameter).abs() <= 2
  }
}
