import ./helpers { steady, steady_car }
import ./life
import ./limits { example_limits }
import ./wheels { Length, Reading }

test "a suggested visit reshapes the wheel that's due, at the sizes expected that day" {
  // The first flange has half a year left, in which each wheel loses 2.5 mm across.
  steps = suggested_steps(example_limits, steady_car(900, [27, 30, 30, 30]), 0)
  expect steps[0].before == Reading { diameter: 897.5, flange: 26 }
  expect steps.map(step => step.own_cut) == [15, 0, 0, 0]
  expect steps.map(step => step.forced_cut) == [0, 14.5, 5, 5]
  expect steps.map(step => step.after.flange) == [32, 32, 31, 31]
  expect steps.map(step => life.cost_of(step, example_limits, steady)?.total()) == [18, 17.4, 6, 6]
}

test "a wheel that's due within 90 days of the visit is reshaped with it" {
  jobs = Choices { day: 0 }.order(example_limits, steady_car(900, [26, 26.4, 26.5, 30]), 0).jobs
  expect jobs.map(job => job.reshape) == [true, true, false, false]
}

test "wheels that wear down to the scrap size are replaced, though their flanges are good" {
  steps = suggested_steps(example_limits, steady_car(841, [32, 32, 32, 32]), 0)
  expect steps.all(
    step => step.is_replaced() and step.before.diameter == 840 and step.after.diameter == 920
  )
}

test "a wheel that its cut would leave at or near the scrap size is replaced instead" {
  // The first flange needs a cut of 15 mm, and a tread loses 1.23 mm in 90 days.
  for (diameter, first_after) in [(Length(855), Length(865)), (856.2, 866.2), (856.3, 841.3)] {
    steps = suggested_steps(example_limits, steady_car(diameter, [26, 32, 32, 32]), 0)
    expect steps[0].after.diameter == first_after
  }
}
