import ./helpers { order_with, spare_of, steady_car }
import ./limits { example_limits }
import ./plans { steps_for }

test "a spare can't be fitted if its own cut leaves it below the scrap size or within 90 days" {
  // A flange of 28 mm needs a cut of 10, and a tread loses 1.23 mm in 90 days.
  car = steady_car(850, [30; 4])
  cases: List<(Spare, Bool?)> = [
    (spare_of("S1", 849.9, 28), true),
    (spare_of("S1", 850, 28), false),
    (spare_of("S1", 851.2, 28), false),
    (spare_of("S1", 851.3, 28), none),
    (spare_of("S1", 841.2, 32), false),
    (spare_of("S1", 841.3, 32), none),
  ]
  for (spare, is_below_scrap) in cases {
    order = order_with(spare)
    expect misfit_of(example_limits, car, order, 0, spare)?.is_below_scrap == is_below_scrap
    expect (steps_for(example_limits, car, order)[0].spare == "S1") == (is_below_scrap is none)
  }
}
