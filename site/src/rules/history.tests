// Checks the charts against a plain model, on generated cars and on some that are worked out by
// hand.
import ./cars { Entry }
import ./helpers { car_with, date, uniform, with_least_wear }
import ./limits { example_limits }
import ./stories { Story, is_best_rate, length_of, lived, size_in }
import ./wheels { Layout }

fn points_in(entries: [Entry], wheel: Wheel, measure: Measure) -> List<Point> {
  entries.map(entry => Point { day: entry.day(), size: F64(size_in(entry, wheel, measure)) })
}

test "a chart has every reading, and the best line through each stretch of four weeks or more" (
  layout: Layout,
  story: Story,
  seed: u64,
  picked: Wheel,
  measure: Measure,
) {
  (car, stretches) = lived(layout, story, seed)
  wheel: Wheel = picked % layout.wheel_count()
  condition = forecast.condition_of(car, example_limits) else panic("the car has entries")
  chart = history_of(car, condition, example_limits, wheel, measure, condition.day)
  expect chart.readings == points_in(car.entries, wheel, measure)
  expect chart.lathe_days == stretches[1..].map(stretch => stretch[0].day())

  long = stretches.filter(stretch => length_of(stretch) >= 28)
  expect chart.fits.size == long.size
  for i, line in chart.fits {
    dots = points_in(long[i], wheel, measure)
    expect (line.from.day, line.to.day) == (dots[0].day, dots[dots.size - 1].day)
    expect is_best_rate(line.rate, long[i..i + 1], wheel, measure)

    // The line falls at its rate, and has as much of the readings above it as below.
    daily = (line.from.size - line.to.size) / F64(line.to.day - line.from.day)
    expect (daily * 365.0 - F64(line.rate)).abs() < 1e-6
    above = dots.sum(dot => dot.size - line.from.size + daily * F64(dot.day - line.from.day))
    expect above.abs() < 1e-6
  }

  // A gray line with only one point isn't seen.
  joined = stretches.filter(stretch => stretch.size > 1)
  expect chart.partners.filter(line => line.size > 1)
    == layout.wheels()
      .filter(other => other != wheel)
      .flat_map(other => joined.map(stretch => points_in(stretch, other, measure)))
}

test "a forecast runs from the last reading at its own measure's rate, to the limit or the edge" {
  // The tread has 73 days left at 5 mm a year, and the chart goes on for 182 more.
  car = car_with([
    uniform("2025-01-01", :inspection, 846, 32),
    uniform("2026-01-01", :inspection, 841, 30),
  ])
  condition = forecast.condition_of(car, example_limits) else panic("the car has entries")
  today = date("2026-01-01").day_number()
  for (measure, limit, days, end) in [
    (Measure.diameter, 840.0, 73, "841.00 to 840.00"),
    (Measure.flange, 26.0, 255, "30.00 to 28.60"),
  ] {
    chart = history_of(car, condition, example_limits, 2, measure, today)
    line = chart.ahead else panic("the wheel has rates")
    expect chart.limit == limit and (line.from.day, line.to.day) == (today, today + days)
    expect "{line.from.size.to_fixed(2)} to {line.to.size.to_fixed(2)}" == end
  }
}

test "a chart forecasts at the least flange wear, but its fitted line stays as measured" {
  car = car_with([
    uniform("2025-01-01", :inspection, 900, 26.3),
    uniform("2026-01-01", :inspection, 900, 26.2),
  ])
  today = date("2026-01-01").day_number()
  chart = history_of(car, with_least_wear(car, 1), example_limits, 0, :flange, today)
  expect chart.fits.map(line => line.rate) == [0.1]
  expect chart.ahead?.rate == 1 and chart.ahead?.to.day == today + 73
}
