import ./helpers { steady_car, with_first }
import ./limits { example_limits }

test "a reshaping takes the lightest cut or the damage, if either is deeper" {
  car = steady_car(900, [31.9, 32, 32, 32])
  expect with_first(car, Job { reshape: true })[0].own_cut == 2
  expect with_first(car, Job { reshape: true, damage: 7 })[0].own_cut == 7
}

test "a cut for damage is at least the lightest cut, and is the wheel's own" {
  for (damage, cut) in [(Length(0), Mm(0)), (0.5, 2), (2, 2), (2.5, 2.5)] {
    steps = with_first(steady_car(900, [30; 4]), Job { damage })
    expect steps.map(step => step.own_cut) == [cut, 0, 0, 0]
  }
}

type Thickness = Length where 20 <= it <= 32

test "a reshaped flange is as thick as was asked" (
  worn: Thickness,
  wanted: Thickness,
  ratio: limits.CutRatio,
) {
  depot = Limits { ..example_limits, cut_ratio: ratio }
  cut = reshaping_cut(depot, Reading { diameter: 900, flange: worn }, wanted)
  expect flange_after(depot, worn, cut) >= wanted
}
