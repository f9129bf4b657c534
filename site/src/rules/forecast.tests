import random
import ./helpers { car_with, condition_with, date, uniform, wheel_of }
import ./limits { example_limits }

// On day 0, a car has one odd wheel, 2L, and three that are 900 mm across and don't wear.
fn due_with(odd: WheelState) -> Due? {
  plain = wheel_of(900, 32)
  condition_with([plain, plain, odd, plain]).next_due(example_limits)
}

expect due_with(wheel_of(900, 32)) is none
expect due_with(wheel_of(900, 28, flange_rate: 4)) == Due { day: 183, cause: :thin_flange(2) }
expect due_with(wheel_of(900, 26)) == Due { day: 0, cause: :thin_flange(2) }
expect due_with(wheel_of(900, 32, flange_rate: 0.29)) is none
expect due_with(wheel_of(899, 32, tread_rate: 5)) == Due { day: 73, cause: :mismatch(3, 2) }
expect due_with(wheel_of(898, 32)) is none
expect due_with(wheel_of(897.9, 32)) == Due { day: 0, cause: :mismatch(3, 2) }

// A wheel that starts larger has to wear past its mate before they're too far apart.
expect due_with(wheel_of(901, 32, tread_rate: 5)) == Due { day: 219, cause: :mismatch(3, 2) }

test "the forecast starts from the last entry, at the fitted rates" {
  car = car_with([
    uniform("2025-01-01", :inspection, 850, 32),
    uniform("2026-01-01", :inspection, 844, 31),
  ])
  condition = condition_of(car, example_limits) else panic("it has entries")
  expect condition.sizes_on(date("2026-03-15").day_number())[0]
    == Reading { diameter: 842.8, flange: 30.8 }
  expect condition.sizes_on(0)[0] == Reading { diameter: 844, flange: 31 }
  expect condition.next_due(example_limits)
    == Due { day: date("2026-09-02").day_number(), cause: :scrap_size(0) }
}

test "urgency changes on the day itself, and 90 days before" {
  days = [-1, 0, 1, 90, 91]
  expect days.map(day => urgency_of(Due { day, cause: :thin_flange(0) }, true, 0))
    == [:overdue, :overdue, :soon, :soon, :fine]
  expect urgency_of(none, false, 0) == :unknown and urgency_of(none, true, 0) == :fine
}

type Small = Int where 0 <= it <= 20
data Sample { lost: Small, flange_left: Small, tread_rate: Small, flange_rate: Small }

test "the car is within every limit on each day before it's due" (samples: [Sample; 4]) {
  wheels = samples.map(
    sample => wheel_of(
      843 - Mm.units(sample.lost),
      26 + Mm.units(sample.flange_left + 1),
      tread_rate: Rate.units(sample.tread_rate * 37),
      flange_rate: Rate.units(sample.flange_rate * 23),
    )
  )
  condition = condition_with(wheels)
  for day in 0..min(condition.next_due(example_limits)?.day else 400, 400) {
    sizes = condition.sizes_on(day)
    expect sizes.all(size => size.flange > 26 and size.diameter > 840)
    expect (sizes[0].diameter - sizes[1].diameter).abs() <= 2
    expect (sizes[2].diameter - sizes[3].diameter).abs() <= 2
  }
}

// Both wheels of one axle lose 5 mm a year from 900 mm, and the others don't wear.
fn due_with_axle(layout: Layout, axle: Int) -> Due? {
  wheels =
    layout.wheels().map(i => wheel_of(900, 32, tread_rate: if i / 2 == axle { 5 } else { 0 }))
  condition_with(wheels, day: 100).next_due(example_limits)
}

// A bogie's 8 mm take 584 days, and a car's 16 mm take twice that.
test due_with_axle {
  :two_axles, 1  => Due { day: 1268, cause: :mismatch(0, 2) }
  :four_axles, 1 => Due { day: 684, cause: :mismatch(0, 2) }
  :four_axles, 2 => Due { day: 684, cause: :mismatch(6, 4) }
  :six_axles, 2  => Due { day: 684, cause: :mismatch(0, 4) }
  :six_axles, 3  => Due { day: 684, cause: :mismatch(8, 6) }
}

test "a limit that's exactly 20 years off is due, and one that's further isn't" {
  expect due_with(wheel_of(900, 32, flange_rate: 0.3))?.day == 7300
  expect due_with(wheel_of(900, 32.1, flange_rate: 0.3)) is none
}

test "of two limits on one day, the graver is named" {
  wheels = [wheel_of(843, 32), wheel_of(840, 26), wheel_of(841, 32), wheel_of(841, 32)]
  condition = condition_with(wheels)
  expect condition.dues(example_limits).map(due => due.cause)
    == [:scrap_size(1), :thin_flange(1), :mismatch(0, 1)]
  expect condition.next_due(example_limits)?.cause == :scrap_size(1)
}

// A plain model, which looks at every limit on one day. Sizes are in 36,500ths of a millimeter.
fn limits_reached(wheels: [WheelState], limits: Limits, days: Int) -> List<Cause> {
  var reached = List<Cause>()
  half = wheels.size / 2
  diameters = wheels.map(it => it.size.diameter.units * 3650 - it.wear.diameter.units * days)
  for i, one in wheels {
    flange = one.size.flange.units * 3650 - one.wear.flange.units * days
    if flange <= limits.thinnest_flange.units * 3650 { reached.push(:thin_flange(i)) }
    if diameters[i] <= limits.scrap_diameter.units * 3650 { reached.push(:scrap_size(i)) }
    for j, other in wheels {
      var allowed = limits.in_service.car
      if i / half == j / half { allowed = limits.in_service.bogie }
      if i / 2 == j / 2 { allowed = limits.in_service.axle }
      over = diameters[i] - diameters[j] - allowed.units * 3650
      if over > 0 or (over == 0 and other.wear.diameter > one.wear.diameter) {
        reached.push(:mismatch(i, j))
      }
    }
  }

  reached
}

// Each bogie, axle and wheel adds some wear of its own, so that any kind of limit can come first.
fn drifting_car(layout: Layout, seed: u64) -> Condition {
  var chance = random.new(seed)
  by_bogie = List.filled_by(2, _ => chance.below(12_000))
  by_axle = List.filled_by(6, _ => chance.below(3000))
  wheels = layout.wheels().map(
    i => wheel_of(
      880 + Mm.units(chance.below(10)),
      28 + Mm.units(chance.below(40)),
      tread_rate: Rate.units(
        2000 + by_bogie[2 * i / layout.wheel_count()] + by_axle[i / 2] + chance.below(700)
      ),
      flange_rate: Rate.units(chance.below(900)),
    )
  )

  condition_with(wheels, day: 20_000)
}

test "a car of any layout is due on the first day that a walk through the calendar finds a limit" {
  layout = each(Layout.all)
  var kinds_seen = Set<Text>()
  for seed in 0..150 {
    condition = drifting_car(layout, u64(seed))
    var days = 0
    while limits_reached(condition.wheels, example_limits, days).is_empty() { days += 1 }

    due = condition.next_due(example_limits) else panic("these wheels wear fast")
    expect due.day == 20_000 + days
    expect limits_reached(condition.wheels, example_limits, days).has(due.cause)
    kinds_seen.add(match due.cause {
      :thin_flange(_) => "flange"
      :scrap_size(_) => "scrap"
      :mismatch(a, b) => layout.tie(a, b).name
    })
  }

  // Every kind of limit came first for some car. A bogie with one axle has no limit of its own.
  expect kinds_seen.size == if layout == :two_axles { 4 } else { 5 }
}
