import ./helpers { condition_with, steady, steady_car, wheel_of, with_first }
import ./limits { example_limits }
import ./orders { Job, Order }
import ./plans { steps_for }

test "a wheel that's already below the scrap size has no life left to lose" {
  steps = with_first(steady_car(835, [32; 4]), Job {})
  expect steps[0].is_replaced() and cost_of(steps[0], example_limits, steady)?.total() == 0
}

test "each wheel's cut is costed at its own rate" {
  // The wheels use 1 to 8 mm a year. The last loses 12 mm, its mate 11.5, the rest of its bogie 8,
  // and the front bogie 2.
  car = condition_with(
    List.filled_by(8, i => wheel_of(900, 32, tread_rate: wear.Rate.units(100 * (i + 1))))
  )
  jobs = List.filled(7, Job {}) + [Job { damage: 12 }]
  steps = steps_for(example_limits, car, Order { day: 0, flange: 32, jobs })

  // The forced cuts cost 24, 12, 8, 6, 19.2, 16 and 19.7 months.
  expect total_cost(example_limits, car, steps)
    == Cost { own: 18, forced: 104.9, sizing: 0, discarded: 0 }
}

test "a cut has no cost in months without a wear rate" {
  steps = with_first(steady_car(900, [30, 30, 30, 30]), Job { damage: 1 })
  expect steps.map(step => cost_of(step, example_limits, Wear {})?.total()) == [none, none, 0, 0]
}
