// Which wheelsets go, as a plan's steps show it.
import ./helpers { condition_with, steady_car, steady_wheel, with_first }
import ./limits { example_limits }
import ./orders { Job }
import ./plans { Step, Tally, steps_for, tally }

test "light damage costs a wheelset that can't take the lightest cut" {
  expect with_first(steady_car(841.9, [30; 4]), Job { damage: 0.5 }).map(step => step.is_replaced())
    == [true, true, false, false]
}

// The plan for a car with four axles and these diameters, where only the last wheel has a job.
fn long_plan(diameters: [Length], last: Job = Job {}, lightest_cut: Length = 2) -> List<Step> {
  car = condition_with(diameters.map(diameter => steady_wheel(diameter, 30)))
  steps_for(Limits { ..example_limits, lightest_cut }, car, Order {
    day: 0,
    flange: 32,
    jobs: List.filled(7, Job {}) + [last],
  })
}

fn diameters_after(steps: [Step]) -> List<Length> { steps.map(step => step.after.diameter) }

test "a cut may end at the scrap size, and a tenth more calls for a wheelset" {
  expect diameters_after(long_plan([850; 8], Job { damage: 10 }))
    == [850, 850, 850, 850, 844, 844, 840.5, 840]

  steps = long_plan([850; 8], Job { damage: 10.1 })
  expect diameters_after(steps) == [850, 850, 850, 850, 850, 850, 854, 854]
  expect steps.map(step => step.is_replaced())
    == [false, false, false, false, false, false, true, true]
}

test "a car that's worn below the scrap size gets new wheels" {
  expect diameters_after(long_plan([839.9; 8])) == List.filled(8, Length(920))
}

test "a wheelset goes if the lightest cut to match would leave a wheel at or below the scrap size" {
  // In the last two, it's the deepened cut on the left wheel that forces one on the right.
  cases: List<([Length; 2], List<Length>)> = [
    ([841.9, 841.4], [841.9, 841.4]),
    ([841.9, 841.3], [847, 847]),
    ([842.6, 842], [847, 847]),
    ([842.7, 842.1], [840.6, 840.1]),
  ]
  for (before, after) in cases {
    steps = long_plan(before.list() + [843; 6])
    expect diameters_after(steps) == after + [843; 6]
    expect steps.all(step => (step.reason == Reason.unmatchable) == (step.after.diameter == 847))
  }
}

test "a wheelset that's only dragged down by one that has to go is kept" {
  // Cutting 2L to 840.1 would leave both 2R and the first axle too large, with no room for a cut.
  steps = long_plan([844.3, 844.3, 845.1, 844.5, 850, 850, 850, 850], lightest_cut: 5)
  expect diameters_after(steps) == [844.3, 844.3, 848.3, 848.3, 850, 850, 850, 850]
  expect tally(steps) == Tally { reshaped: 0, forced: 0, wheelsets: 1 }
}

test "it's the wheelset that can't take the cut that goes, and not the one that it has to match" {
  steps = long_plan([841, 841, 845.5, 845.5, 850, 850, 850, 850], lightest_cut: 6)
  expect diameters_after(steps) == [841, 841, 845, 845, 850, 850, 850, 850]
  expect steps.filter(step => step.is_replaced()).map(step => step.wheel) == [2, 3]
}

test "every wheelset goes if the lightest cut would scrap a new one that needs sizing" {
  steps = long_plan([900; 8], Job { replace: :asked }, lightest_cut: 80)
  expect diameters_after(steps) == List.filled(8, Length(920))
  expect diameters_after(long_plan([900; 8], lightest_cut: 9999.9)) == List.filled(8, Length(900))
}

test "a wheel that's smaller than its cut is replaced, even where the scrap size is nothing" {
  // The first flange needs a cut of 15 mm.
  order = Order { day: 0, flange: 32, jobs: [Job { reshape: true }, Job {}, Job {}, Job {}] }
  steps = steps_for(
    Limits { ..example_limits, scrap_diameter: 0 },
    steady_car(10, [26, 32, 32, 32]),
    order,
  )
  expect steps.map(step => step.is_replaced()) == [true, true, false, false]
}
