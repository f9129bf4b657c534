import ./helpers { order_with, steady, steady_car, uneven_spare, with_first }
import ./life { Cost }
import ./limits { example_limits }
import ./orders { Job }

test "a thinner flange can save a wheelset" {
  car = steady_car(850, [26, 30, 30, 30])
  full = with_first(car, Job { reshape: true })
  expect full.map(step => step.is_replaced()) == [true, true, false, false]
  expect full[0].after == Reading { diameter: 860, flange: 32 }
  expect life.cost_of(full[0], example_limits, steady)
    == Cost { own: 0, forced: 0, sizing: 72, discarded: 12 }

  thinner = with_first(car, Job { reshape: true }, flange: 30)
  expect thinner[0].after == Reading { diameter: 840, flange: 30 }
}

test "a wheel that's reshaped and then cut to match is counted once" {
  jobs = [Job { damage: 15 }, Job { damage: 1 }, Job {}, Job { replace: :asked }]
  order = Order { day: 0, flange: 32, jobs }
  steps = steps_for(example_limits, steady_car(900, [32; 4]), order)
  expect steps[1].forced_cut == 12.5
  expect tally(steps) == Tally { reshaped: 2, forced: 0, wheelsets: 1 }

  // Asking for one wheel to go is asking for its mate too.
  expect List.filled_by(4, wheel => order.reason_asked(wheel)) == [none, none, :asked, :asked]
}

test "a spare's thin flange is reshaped, and then it's matched like any wheel" {
  spare = uneven_spare("S1", 890, 891, right_flange: 30)
  steps = steps_for(example_limits, steady_car(900, [30; 4]), order_with(spare))
  expect steps.map(step => step.spare) == ["S1", "S1", none, none]
  expect steps.map(step => step.own_cut) == [0, 5, 0, 0]
  expect steps.map(step => step.after.diameter) == [886.5, 886, 896, 896]
  expect tally(steps) == Tally { reshaped: 0, forced: 2, wheelsets: 1 }
  expect life.cost_of(steps[1], example_limits, steady)
    == Cost { own: 0, forced: 0, sizing: 6, discarded: 72 }
}
