import ./helpers {
  condition_with, spare_of, steady, steady_car, steady_wheel, uneven_spare, wheel_of,
}
import ./limits { example_limits }

fn with_first(condition: Condition, job: Job, flange: Length = 32) -> List<Step> {
  steps_for(example_limits, condition, Order {
    day: 0,
    flange,
    jobs: [job, Job {}, Job {}, Job {}],
  })
}

test "a reshaping takes the lightest cut or the damage, if either is deeper" {
  car = steady_car(900, [31.9, 32, 32, 32])
  expect with_first(car, Job { reshape: true })[0].own_cut == 2
  expect with_first(car, Job { reshape: true, damage: 7 })[0].own_cut == 7
}

test "a cut for damage is at least the lightest cut, and is the wheel's own" {
  for (damage, cut) in [(Length(0), Mm(0)), (0.5, 2), (2, 2), (2.5, 2.5)] {
    steps = with_first(steady_car(900, [30; 4]), Job { damage })
    expect steps.map(step => step.own_cut) == [cut, 0, 0, 0]
  }
}

test "light damage costs a wheelset that can't take the lightest cut" {
  expect with_first(steady_car(841.9, [30; 4]), Job { damage: 0.5 }).map(step => step.is_replaced())
    == [true, true, false, false]
}

// The plan for a car with four axles and these diameters, where only the last wheel has a job.
fn long_plan(diameters: [Length], last: Job = Job {}, lightest_cut: Length = 2) -> List<Step> {
  car = condition_with(diameters.map(diameter => steady_wheel(diameter, 30)))
  steps_for(Limits { ..example_limits, lightest_cut }, car, Order {
    day: 0,
    flange: 32,
    jobs: List.filled(7, Job {}) + [last],
  })
}

fn diameters_after(steps: [Step]) -> List<Length> { steps.map(step => step.after.diameter) }

test "a cut may end at the scrap size, and a tenth more calls for a wheelset" {
  expect diameters_after(long_plan([850; 8], Job { damage: 10 }))
    == [850, 850, 850, 850, 844, 844, 840.5, 840]

  steps = long_plan([850; 8], Job { damage: 10.1 })
  expect diameters_after(steps) == [850, 850, 850, 850, 850, 850, 854, 854]
  expect steps.map(step => step.is_replaced())
    == [false, false, false, false, false, false, true, true]
}

test "a car that's worn below the scrap size gets new wheels" {
  expect diameters_after(long_plan([839.9; 8])) == List.filled(8, Length(920))
}

test "a wheelset goes if the lightest cut to match would leave a wheel at or below the scrap size" {
  // In the last two, it's the deepened cut on the left wheel that forces one on the right.
  cases: List<([Length; 2], List<Length>)> = [
    ([841.9, 841.4], [841.9, 841.4]),
    ([841.9, 841.3], [847, 847]),
    ([842.6, 842], [847, 847]),
    ([842.7, 842.1], [840.6, 840.1]),
  ]
  for (before, after) in cases {
    steps = long_plan(before.list() + [843; 6])
    expect diameters_after(steps) == after + [843; 6]
    expect steps.all(step => (step.reason == Reason.unmatchable) == (step.after.diameter == 847))
  }
}

test "a wheelset that's only dragged down by one that has to go is kept" {
  // Cutting 2L to 840.1 would leave both 2R and the first axle too large, with no room for a cut.
  steps = long_plan([844.3, 844.3, 845.1, 844.5, 850, 850, 850, 850], lightest_cut: 5)
  expect diameters_after(steps) == [844.3, 844.3, 848.3, 848.3, 850, 850, 850, 850]
  expect tally(steps) == Tally { reshaped: 0, forced: 0, wheelsets: 1 }
}

test "it's the wheelset that can't take the cut that goes, and not the one that it has to match" {
  steps = long_plan([841, 841, 845.5, 845.5, 850, 850, 850, 850], lightest_cut: 6)
  expect diameters_after(steps) == [841, 841, 845, 845, 850, 850, 850, 850]
  expect steps.filter(step => step.is_replaced()).map(step => step.wheel) == [2, 3]
}

test "every wheelset goes if the lightest cut would scrap a new one that needs sizing" {
  steps = long_plan([900; 8], Job { replace: :asked }, lightest_cut: 80)
  expect diameters_after(steps) == List.filled(8, Length(920))
  expect diameters_after(long_plan([900; 8], lightest_cut: 9999.9)) == List.filled(8, Length(900))
}

test "a thinner flange can save a wheelset" {
  car = steady_car(850, [26, 30, 30, 30])
  full = with_first(car, Job { reshape: true })
  expect full.map(step => step.is_replaced()) == [true, true, false, false]
  expect full[0].after == Reading { diameter: 860, flange: 32 }
  expect full[0].cost(example_limits, steady)
    == Cost { own: 0, forced: 0, sizing: 72, discarded: 12 }

  thinner = with_first(car, Job { reshape: true }, flange: 30)
  expect thinner[0].after == Reading { diameter: 840, flange: 30 }
}

test "a wheel that's smaller than its cut is replaced, even where the scrap size is nothing" {
  // The first flange needs a cut of 15 mm.
  order = Order { day: 0, flange: 32, jobs: [Job { reshape: true }, Job {}, Job {}, Job {}] }
  steps = steps_for(
    Limits { ..example_limits, scrap_diameter: 0 },
    steady_car(10, [26, 32, 32, 32]),
    order,
  )
  expect steps.map(step => step.is_replaced()) == [true, true, false, false]
}

test "a wheel that's reshaped and then cut to match is counted once" {
  jobs = [Job { damage: 15 }, Job { damage: 1 }, Job {}, Job { replace: :asked }]
  order = Order { day: 0, flange: 32, jobs }
  steps = steps_for(example_limits, steady_car(900, [32; 4]), order)
  expect steps[1].forced_cut == 12.5
  expect tally(steps) == Tally { reshaped: 2, forced: 0, wheelsets: 1 }

  // Asking for one wheel to go is asking for its mate too.
  expect List.filled_by(4, wheel => order.reason_asked(wheel)) == [none, none, :asked, :asked]
}

test "a wheel that's already below the scrap size has no life left to lose" {
  steps = with_first(steady_car(835, [32; 4]), Job {})
  expect steps[0].is_replaced() and steps[0].cost(example_limits, steady)?.total() == 0
}

test "each wheel's cut is costed at its own rate" {
  // The wheels use 1 to 8 mm a year. The last loses 12 mm, its mate 11.5, the rest of its bogie 8,
  // and the front bogie 2.
  car = condition_with(
    List.filled_by(8, i => wheel_of(900, 32, tread_rate: wear.Rate.units(100 * (i + 1))))
  )
  jobs = List.filled(7, Job {}) + [Job { damage: 12 }]
  steps = steps_for(example_limits, car, Order { day: 0, flange: 32, jobs })

  // The forced cuts cost 24, 12, 8, 6, 19.2, 16 and 19.7 months.
  expect total_cost(example_limits, car, steps)
    == Cost { own: 18, forced: 104.9, sizing: 0, discarded: 0 }
}

test "a cut has no cost in months without a wear rate" {
  steps = with_first(steady_car(900, [30, 30, 30, 30]), Job { damage: 1 })
  expect steps.map(step => step.cost(example_limits, Wear {})?.total()) == [none, none, 0, 0]
}

// The first wheelset goes, with a job that mustn't pass to the spare.
fn order_with(spare: Spare) -> Order {
  jobs = [Job { reshape: true, replace: :asked, damage: 7 }, Job {}, Job {}, Job {}]
  var order = Order { day: 0, flange: 32, jobs }
  order.spares[0] = spare
  order
}

test "a spare's thin flange is reshaped, and then it's matched like any wheel" {
  spare = uneven_spare("S1", 890, 891, right_flange: 30)
  steps = steps_for(example_limits, steady_car(900, [30; 4]), order_with(spare))
  expect steps.map(step => step.spare) == ["S1", "S1", none, none]
  expect steps.map(step => step.own_cut) == [0, 5, 0, 0]
  expect steps.map(step => step.after.diameter) == [886.5, 886, 896, 896]
  expect tally(steps) == Tally { reshaped: 0, forced: 2, wheelsets: 1 }
  expect steps[1].cost(example_limits, steady)
    == Cost { own: 0, forced: 0, sizing: 6, discarded: 72 }
}

test "a spare can't be fitted if its own cut leaves it below the scrap size or within 90 days" {
  // A flange of 28 mm needs a cut of 10, and a tread loses 1.23 mm in 90 days.
  car = steady_car(850, [30; 4])
  cases: List<(Spare, Bool?)> = [
    (spare_of("S1", 849.9, 28), true),
    (spare_of("S1", 850, 28), false),
    (spare_of("S1", 851.2, 28), false),
    (spare_of("S1", 851.3, 28), none),
    (spare_of("S1", 841.2, 32), false),
    (spare_of("S1", 841.3, 32), none),
  ]
  for (spare, is_below_scrap) in cases {
    order = order_with(spare)
    expect order.misfit(example_limits, car, 0, spare)?.is_below_scrap == is_below_scrap
    expect (steps_for(example_limits, car, order)[0].spare == "S1") == (is_below_scrap is none)
  }
}

type Thickness = Length where 20 <= it <= 32

test "a reshaped flange is as thick as was asked" (
  worn: Thickness,
  wanted: Thickness,
  ratio: limits.CutRatio,
) {
  depot = Limits { ..example_limits, cut_ratio: ratio }
  cut = reshaping_cut(depot, Reading { diameter: 900, flange: worn }, wanted)
  expect flange_after(depot, worn, cut) >= wanted
}
