import ./cars { Entry }
import ./helpers { car_with, uniform, with_least_wear }
import ./stories { Gap, Gaps, Story, Stretch, is_best_rate, length_of, lived }
import ./wheels { Layout }

// The dates are multiples of 73 days apart, which is a fifth of a year.
const earlier_run = [
  uniform("2025-01-01", :inspection, 900, 30),
  uniform("2025-03-15", :inspection, 899, 29.6),
  uniform("2025-05-27", :inspection, 898, 29.2),
]

// The first wheel's wear, at a depot that has no least flange wear.
fn wear_after(entries: [Entry]) -> Wear? {
  car = car_with(entries)
  runs = evidence(car)
  if runs.is_empty() { none } else { wear_of(car, runs, 0, 0) }
}

// A flange's rate by the fit alone, whether or not a faster one takes its place.
fn fitted_flange(car: Car, wheel: Wheel = 0) -> Rate {
  rate_of(car, evidence(car).flange, wheel, :flange)
}

expect wear_after(earlier_run) == Wear { flange: 2, diameter: 5 }

test "there's no rate until one run covers four weeks" {
  first = uniform("2025-01-01", :inspection, 900, 30)
  expect wear_after([]) is none
  expect wear_after([first, uniform("2025-01-28", :inspection, 899, 29)]) is none
  expect wear_after([first, uniform("2025-01-29", :inspection, 899, 29)])
    == Wear { flange: 13.04, diameter: 13.04 }
  expect wear_after([first, uniform("2026-01-01", :lathe, 880, 30)]) is none
}

test "every reading counts, and not just the two ends" {
  // About its average, the days are -1.5, -0.5, 0.5 and 1.5 fifths, so the slope is 4/5 mm a fifth.
  expect wear_after([
    uniform("2025-01-01", :inspection, 900, 30),
    uniform("2025-03-15", :inspection, 900, 30),
    uniform("2025-05-27", :inspection, 898, 30.1),
    uniform("2025-08-08", :inspection, 898, 30.1),
  ]) == Wear { flange: 0, diameter: 4 }
}

test "a young run leans on earlier ones, and then takes over" {
  var entries = earlier_run.list()
  entries.push(uniform("2025-08-08", :lathe, 880, 32))
  expect wear_after(entries) == Wear { flange: 2, diameter: 5 }

  // The earlier run has four times the variation in days: (4 × 5 + 10) / 5 and (4 × 2 + 5) / 5.
  // But the flange is wearing faster than that fit, so it goes by its 73 days since the visit.
  entries.push(uniform("2025-10-20", :inspection, 878, 31))
  expect fitted_flange(car_with(entries)) == 2.6
  expect wear_after(entries) == Wear { flange: 5, diameter: 6, flange_basis: :recent }

  // After 146 days it has taken over for the flange. For the diameter, the two runs weigh the same.
  entries.push(uniform("2026-01-01", :inspection, 876, 30))
  expect wear_after(entries) == Wear { flange: 5, diameter: 7.5 }

  entries.push(uniform("2026-03-15", :inspection, 874, 29))
  expect wear_after(entries) == Wear { flange: 5, diameter: 10 }
}

test "three entries take over for flanges once they cover 60 days, and not a day sooner" {
  runs_used = ["2025-10-06", "2025-10-07"].map(
    day => evidence(
      car_with(
        earlier_run.list() + [
          uniform("2025-08-08", :lathe, 880, 32),
          uniform("2025-09-08", :inspection, 879, 31.5),
          uniform(day, :inspection, 878, 31),
        ]
      )
    ).flange.size
  )

  expect runs_used == [2, 1]
}

test "they take over for diameters once they cover 180 days" {
  rates = ["2026-09-02", "2026-09-03"].map(visit => wear_after([
    uniform("2025-01-01", :inspection, 920, 32),
    uniform("2026-01-01", :inspection, 916, 30),
    uniform(visit, :lathe, 900, 32),
    uniform("2026-12-01", :inspection, 898, 31.5),
    uniform("2027-03-01", :inspection, 896, 31),
  ]))

  expect rates == [Wear { flange: 2.03, diameter: 8.11 }, Wear { flange: 2.04, diameter: 4.81 }]
}

type Depth = Length where it <= 100

test "the depth of a cut makes no difference to a rate" (cut: Depth, gain: Depth) {
  var entries = earlier_run.list()
  entries.push(uniform("2025-05-28", :lathe, 898 - cut, 29 + gain))
  entries.push(uniform("2025-08-09", :inspection, 896 - cut, 28 + gain))
  expect fitted_flange(car_with(entries)) == 2.6
  expect wear_after(entries) == Wear { flange: 5, diameter: 6, flange_basis: :recent }
}

test "nor does it tip a rate that's halfway between two hundredths" {
  // A tenth in 100 days is 0.365 mm a year.
  rates = List.filled_by(20, deeper => {
    size = 880 - Mm.units(deeper)
    wear_after([
      uniform("2024-06-01", :inspection, 900, 30),
      uniform("2025-01-01", :lathe, size, 32),
      uniform("2025-04-11", :inspection, size - 0.1, 32),
    ])?.diameter
  })

  expect rates[0] is some(0.36 | 0.37) and rates.all(rate => rate == rates[0])
}

// What follows checks the rates of generated cars against a plain model.

// The present stretch stands alone once it has three entries over this many days.
fn stretches_used(stretches: [List<Entry>], days: Int) -> List<List<Entry>> {
  present = stretches[stretches.size - 1]
  if present.size >= 3 and length_of(present) >= days { return [present] }
  stretches.filter(stretch => length_of(stretch) >= 28)
}

fn check_rates(layout: Layout, story: Story, seed: u64, least: Length) {
  (car, stretches) = lived(layout, story, seed)
  (for_flanges, for_diameters) = (stretches_used(stretches, 60), stretches_used(stretches, 180))
  condition = with_least_wear(car, 0)
  expect condition.has_rates == not for_flanges.is_empty()
  expect condition.has_rates == not for_diameters.is_empty()
  present = stretches[stretches.size - 1]
  for wheel, state in condition.wheels {
    // Two entries that are 60 days apart give a flange its rate, if that's the faster.
    usual = fitted_flange(car, wheel)
    expect is_best_rate(usual, for_flanges, wheel, :flange)
    if state.wear.flange_basis == :recent {
      expect present.size == 2 and length_of(present) >= 60 and state.wear.flange > usual
      expect is_best_rate(state.wear.flange, [present], wheel, :flange)
    } else {
      expect state.wear.flange == usual and state.wear.flange_basis == :fitted
    }

    expect is_best_rate(state.wear.diameter, for_diameters, wheel, :diameter)
  }

  // A least flange wear takes the place of each lower flange rate, and changes nothing else.
  for wheel, state in with_least_wear(car, least).wheels {
    var expected = copy condition.wheels[wheel]
    is_tied =
      expected.wear.flange_basis == :recent and expected.wear.flange.units == 10 * least.units
    if condition.has_rates and (expected.wear.flange.units < 10 * least.units or is_tied) {
      expected.wear.flange = Rate.units(10 * least.units)
      expected.wear.flange_basis = :assumed
    }

    expect state == expected
  }
}

// These cars' flanges lose a few millimeters a year, so this can be above their rates or below.
type LeastWear = Length where it <= 10

test "each wheel's rates come from its own readings, within the stretches between visits" (
  layout: Layout,
  story: Story,
  seed: u64,
  least: LeastWear,
) {
  check_rates(layout, story, seed, least)
}

// A generated story seldom ends with a few months that follow a longer stretch.
test "the present stretch takes over each measure on its own day, and no sooner" {
  earlier = Stretch { gaps: [90, 90, 90, 30], is_inspected_at_visit: false }
  steps = each(1..=4)
  for days in steps..=min(90 * steps, 200) {
    var gaps = List.filled_by(steps, step => Gap((days + step) / steps))
    gaps.push(1)
    present = Stretch { gaps, is_inspected_at_visit: days % 2 == 0 }
    check_rates(:two_axles, [earlier, present], u64(days), 4)
  }
}

test "no flange is forecast to thin more slowly than it has in a present stretch of 60 days" (
  layout: Layout,
  story: Story,
  present: Gaps,
  seed: u64,
) {
  last = Stretch { gaps: present, is_inspected_at_visit: false }
  (car, stretches) = lived(layout, story.first_items(4).list() + [last], seed)
  seen = stretches[stretches.size - 1]
  if length_of(seen) < 60 { return }

  // With no past at all, the car has only the present stretch to go by.
  var young = Car(1, "Test car", layout)
  for entry in seen { young.add(entry) }
  for wheel, state in with_least_wear(car, 0).wheels {
    expect state.wear.flange >= with_least_wear(young, 0).wheels[wheel].wear.flange
  }
}
