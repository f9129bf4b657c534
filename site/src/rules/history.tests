// Checks the rates and the charts against a plain model, on cars of every layout with several lathe
// visits and with wheels that all differ. The model is given the stretches that the record was made
// from, so it uses none of the code that finds runs or fits lines.
import random
import time { Date }
import ./cars { Entry, Kind }
import ./helpers { car_with, date, uniform }
import ./limits { example_limits }
import ./wheels { Layout, Length, Mm, Reading }

// The days from each entry to the next. The last leads to the lathe visit that ends the stretch.
type Gap = Int where 1 <= it <= 90
type Gaps = List<Gap> where 1 <= it.size <= 5
data Stretch { gaps: Gaps, is_inspected_at_visit: Bool }
type Story = List<Stretch> where 1 <= it.size <= 5

// Returns the car, and the entries of each stretch.
fn lived(layout: Layout, story: Story, seed: u64) -> (Car, List<List<Entry>>) {
  var chance = random.new(seed), day = 20_000
  var entries = List<Entry>(), stretches = List<List<Entry>>()
  var sizes = layout.wheels().map(_ => Reading { diameter: 1000, flange: 40 })
  for number, stretch in story {
    // No wheel grows at a visit, so only its entry tells the code that there was one.
    if stretch.is_inspected_at_visit and number > 0 {
      entries.push(entry_on(day, :inspection, smaller(sizes, 60, edit chance)))
    }

    sizes = smaller(sizes, 60, edit chance)
    start = entries.size
    for at, gap in stretch.gaps {
      entries.push(entry_on(day, if at == 0 and number > 0 { :lathe } else { :inspection }, sizes))
      sizes = smaller(sizes, 12, edit chance)
      day += gap
    }

    stretches.push(entries[start..].list())
  }

  var car = Car(1, "Test car", layout)
  for entry in entries.reversed() {
    car.add(entry) catch _ { panic("the entries fit the car") }
  }

  (car, stretches)
}

fn entry_on(day: Int, kind: Kind, readings: List<Reading>) -> Entry {
  Entry { date: Date.from_day_number(day), kind, readings }
}

// A gauge's error can make a wheel seem a tenth larger.
fn smaller(sizes: [Reading], most_tenths: Int, edit chance: random.Rng) -> List<Reading> {
  sizes.map(size => Reading {
    diameter: size.diameter - Mm.units(chance.below(most_tenths) - 1),
    flange: size.flange - Mm.units(chance.below(most_tenths / 3) - 1),
  })
}

fn length_of(stretch: [Entry]) -> Int { stretch[stretch.size - 1].day() - stretch[0].day() }

fn size_in(entry: Entry, wheel: Wheel, measure: Measure) -> Mm {
  match measure {
    :flange => entry.readings[wheel].flange
    :diameter => entry.readings[wheel].diameter
  }
}

// Least squares in whole numbers, as a weighted average of the slopes between every two entries of
// a stretch. The rate has to be the nearest hundredth to that.
fn is_best_rate(rate: Rate, stretches: [List<Entry>], wheel: Wheel, measure: Measure) -> Bool {
  var lost = 0, spread = 0
  for stretch in stretches {
    weight = 60 / stretch.size
    for a in stretch {
      for b in stretch {
        days = b.day() - a.day()
        lost += weight * days * (size_in(a, wheel, measure) - size_in(b, wheel, measure)).units
        spread += weight * days * days
      }
    }
  }

  if lost <= 0 { rate == 0 } else { 2 * (rate.units * spread - lost * 3650).abs() <= spread }
}

// The present stretch stands alone once it has three entries over this many days.
fn stretches_used(stretches: [List<Entry>], days: Int) -> List<List<Entry>> {
  present = stretches[stretches.size - 1]
  if present.size >= 3 and length_of(present) >= days { return [present] }
  stretches.filter(stretch => length_of(stretch) >= 28)
}

fn with_least_wear(car: Car, least_flange_wear: Length) -> Condition {
  forecast.condition_of(car, Limits { ..example_limits, least_flange_wear })
    else panic("the car has entries")
}

fn check_rates(layout: Layout, story: Story, seed: u64, least: Length) {
  (car, stretches) = lived(layout, story, seed)
  (for_flanges, for_diameters) = (stretches_used(stretches, 60), stretches_used(stretches, 180))
  condition = with_least_wear(car, 0)
  expect condition.has_rates == not for_flanges.is_empty()
  expect condition.has_rates == not for_diameters.is_empty()
  present = stretches[stretches.size - 1]
  for wheel, state in condition.wheels {
    // Two entries that are 60 days apart give a flange its rate, if that's the faster.
    usual = wear.wear_of(car, wear.evidence(car), wheel).flange
    expect is_best_rate(usual, for_flanges, wheel, :flange)
    if state.flange_basis == :recent {
      expect present.size == 2 and length_of(present) >= 60 and state.wear.flange > usual
      expect is_best_rate(state.wear.flange, [present], wheel, :flange)
    } else {
      expect state.wear.flange == usual and state.flange_basis == :fitted
    }

    expect is_best_rate(state.wear.diameter, for_diameters, wheel, :diameter)
  }

  // A least flange wear takes the place of each lower flange rate, and changes nothing else.
  for wheel, state in with_least_wear(car, least).wheels {
    var expected = copy condition.wheels[wheel]
    is_tied = expected.flange_basis == :recent and expected.wear.flange.units == 10 * least.units
    if condition.has_rates and (expected.wear.flange.units < 10 * least.units or is_tied) {
      expected.wear.flange = Rate.units(10 * least.units)
      expected.flange_basis = :assumed
    }

    expect state == expected
  }
}

// These cars' flanges lose a few millimeters a year, so this can be above their rates or below.
type LeastWear = Length where it <= 10

test "each wheel's rates come from its own readings, within the stretches between visits" (
  layout: Layout,
  story: Story,
  seed: u64,
  least: LeastWear,
) {
  check_rates(layout, story, seed, least)
}

// A generated story seldom ends with a few months that follow a longer stretch.
test "the present stretch takes over each measure on its own day, and no sooner" {
  earlier = Stretch { gaps: [90, 90, 90, 30], is_inspected_at_visit: false }
  steps = each(1..=4)
  for days in steps..=min(90 * steps, 200) {
    var gaps = List.filled_by(steps, step => Gap((days + step) / steps))
    gaps.push(1)
    present = Stretch { gaps, is_inspected_at_visit: days % 2 == 0 }
    check_rates(:two_axles, [earlier, present], u64(days), 4)
  }
}

test "no flange is forecast to thin more slowly than it has in a present stretch of 60 days" (
  layout: Layout,
  story: Story,
  present: Gaps,
  seed: u64,
) {
  last = Stretch { gaps: present, is_inspected_at_visit: false }
  (car, stretches) = lived(layout, story.first_items(4).list() + [last], seed)
  seen = stretches[stretches.size - 1]
  if length_of(seen) < 60 { return }

  // With no past at all, the car has only the present stretch to go by.
  var young = Car(1, "Test car", layout)
  for entry in seen { young.add(entry) }
  for wheel, state in with_least_wear(car, 0).wheels {
    expect state.wear.flange >= with_least_wear(young, 0).wheels[wheel].wear.flange
  }
}

fn points_in(entries: [Entry], wheel: Wheel, measure: Measure) -> List<Point> {
  entries.map(entry => Point { day: entry.day(), size: F64(size_in(entry, wheel, measure)) })
}

test "a chart has every reading, and the best line through each stretch of four weeks or more" (
  layout: Layout,
  story: Story,
  seed: u64,
  picked: Wheel,
  measure: Measure,
) {
  (car, stretches) = lived(layout, story, seed)
  wheel: Wheel = picked % layout.wheel_count()
  condition = forecast.condition_of(car, example_limits) else panic("the car has entries")
  chart = history_of(car, condition, example_limits, wheel, measure, condition.day)
  expect chart.readings == points_in(car.entries, wheel, measure)
  expect chart.lathe_days == stretches[1..].map(stretch => stretch[0].day())

  long = stretches.filter(stretch => length_of(stretch) >= 28)
  expect chart.fits.size == long.size
  for i, line in chart.fits {
    dots = points_in(long[i], wheel, measure)
    expect (line.from.day, line.to.day) == (dots[0].day, dots[dots.size - 1].day)
    expect is_best_rate(line.rate, long[i..i + 1], wheel, measure)

    // The line falls at its rate, and has as much of the readings above it as below.
    daily = (line.from.size - line.to.size) / F64(line.to.day - line.from.day)
    expect (daily * 365.0 - F64(line.rate)).abs() < 1e-6
    above = dots.sum(dot => dot.size - line.from.size + daily * F64(dot.day - line.from.day))
    expect above.abs() < 1e-6
  }

  // A gray line with only one point isn't seen.
  joined = stretches.filter(stretch => stretch.size > 1)
  expect chart.partners.filter(line => line.size > 1)
    == layout.wheels()
      .filter(other => other != wheel)
      .flat_map(other => joined.map(stretch => points_in(stretch, other, measure)))
}

test "a forecast runs from the last reading at its own measure's rate, to the limit or the edge" {
  // The tread has 73 days left at 5 mm a year, and the chart goes on for 182 more.
  car = car_with([
    uniform("2025-01-01", :inspection, 846, 32),
    uniform("2026-01-01", :inspection, 841, 30),
  ])
  condition = forecast.condition_of(car, example_limits) else panic("the car has entries")
  today = date("2026-01-01").day_number()
  for (measure, limit, days, end) in [
    (Measure.diameter, 840.0, 73, "841.00 to 840.00"),
    (Measure.flange, 26.0, 255, "30.00 to 28.60"),
  ] {
    chart = history_of(car, condition, example_limits, 2, measure, today)
    line = chart.ahead else panic("the wheel has rates")
    expect chart.limit == limit and (line.from.day, line.to.day) == (today, today + days)
    expect "{line.from.size.to_fixed(2)} to {line.to.size.to_fixed(2)}" == end
  }
}

test "a chart forecasts at the least flange wear, but its fitted line stays as measured" {
  car = car_with([
    uniform("2025-01-01", :inspection, 900, 26.3),
    uniform("2026-01-01", :inspection, 900, 26.2),
  ])
  today = date("2026-01-01").day_number()
  chart = history_of(car, with_least_wear(car, 1), example_limits, 0, :flange, today)
  expect chart.fits.map(line => line.rate) == [0.1]
  expect chart.ahead?.rate == 1 and chart.ahead?.to.day == today + 73
}
