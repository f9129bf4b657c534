import random
import ./choices { Choices }
import ./fitting { Pick, Stock }
import ./helpers { condition_with, spare_of, uneven_spare, wheel_of }
import ./limits { example_limits }
import ./suggestion
import ./wear { Rate }
import ./wheels { Layout, Length, Mm }

// At 4 mm a year, a wheel of 840.9 mm is within 90 days of the scrap size.
fn car_of(diameters: [Length], rates: [Rate] = [4; 8]) -> Condition {
  condition_with(List.filled_by(8, i => wheel_of(diameters[i], 32, tread_rate: rates[i])))
}

// What goes on each axle at a visit today. `boxes` are those that staff have ticked or cleared.
fn plan(
  car: Condition,
  lightest_cut: Length = 2,
  boxes: [(Int, Bool)] = [],
  stock: Stock = Stock {},
  picks: Map<Int, Pick> = Map(),
) -> Text {
  depot = Limits { ..example_limits, lightest_cut }
  order = Choices { day: 0, replace_axle: Map.of(boxes, box => box) }.order(depot, car, 0)
  plans.steps_for(depot, car, fitting.with_spares(depot, car, order, stock, picks))
    .filter(step => step.wheel % 2 == 0)
    .map(step => Text(step.spare else (if step.is_replaced() { "new" } else { "kept" })))
    .join(" ")
}

test "wheelsets go one at a time, starting with the one that's most closely tied to its partner" {
  // The first axle would be cut to 840.8 for 2R's sake, but it's 2L that can't match 2R.
  car = car_of([845.8, 845.8, 845.6, 841.5, 850, 850, 850, 850])
  expect plan(car, lightest_cut: 5) == "kept new kept kept"

  // If staff keep an axle that drags the first one down too far, the first goes in its place.
  dragging = car_of([845.5, 845.5, 846.2, 845.6, 850, 850, 850, 850])
  expect plan(dragging, lightest_cut: 5) == "kept new kept kept"
  expect plan(dragging, lightest_cut: 5, boxes: [(1, false)]) == "new kept kept kept"

  expect plan(car_of([842.7, 842.1, 845, 845, 845, 845, 842.1, 842.7])) == "new kept kept new"
}

test "a wheelset is kept after all if it was only stuck for the sake of one that goes" {
  // Cutting 2R to 840.1 would leave the first axle too large, and too small for the lightest cut.
  car = car_of([844.5, 844.5, 845.7, 845.1, 850, 850, 850, 850])
  expect plan(car, lightest_cut: 5) == "kept new kept kept"
  expect plan(car, lightest_cut: 5, boxes: [(1, false)]) == "new kept kept kept"
}

test "a deepened cut counts though its partner's then takes the wheel further" {
  // 1L is deepened to 841.5, which 1R's cut makes 841.4. It loses 1.48 mm in 90 days, or 1.50.
  sizes: List<Length> = [843.5, 842.9, 845, 845, 845, 845, 845, 845]
  expect plan(car_of(sizes, [6, 1, 4, 4, 4, 4, 4, 4])) == "kept kept kept kept"
  expect plan(car_of(sizes, [6.09, 1, 4, 4, 4, 4, 4, 4])) == "new kept kept kept"
}

test "a deepened cut counts though its partner's would force just the same" {
  // 1L and 1R are both deepened to match the second axle, to 843.1 and 842.6.
  sizes: List<Length> = [845.1, 844.6, 840.5, 840.5, 845, 845, 845, 845]
  expect plan(car_of(sizes, [13, 0, 0, 0, 0, 0, 0, 0])) == "new kept kept kept"
}

test "a new wheelset may be deepened to near the scrap size" {
  expect plan(car_of([843; 8]), lightest_cut: 79.5, boxes: [(0, true)]) == "new kept kept kept"
}

test "a spare isn't fitted if it would cause such a cut on another wheel, even if it's picked" {
  // Small would have the second axle cut to 840.9.
  car = car_of([850, 850, 845.9, 845.9, 850, 850, 850, 850])
  picks = Map.of([0], axle => (axle, Pick.spare("Small")))
  for (diameter, first) in [(Length(841.8), "new"), (841.9, "Small")] {
    stock = Stock { spares: [spare_of("Small", diameter, 32)] }
    for boxes in [[(0, true)].list(), [(0, true), (1, false)].list()] {
      expect plan(car, lightest_cut: 5, boxes: boxes, stock: stock, picks: picks)
        == "{first} kept kept kept"
    }
  }
}

test "a cut that staff have chosen to keep isn't held against a spare" {
  car = car_of([842.7, 842.1, 845, 845, 845, 845, 845, 845])
  stock = Stock { spares: [spare_of("S1", 846, 32)] }
  expect plan(car, boxes: [(0, false), (3, true)], stock: stock) == "kept kept kept S1"
}

// The lightest cut of a generated depot, in tenths of a millimeter.
type Tenths = Int where 0 <= it <= 70

// A car and a store whose wheels are a little above the lightest cut from the scrap size, and wear
// at up to 12 mm a year. The two wheels of an axle are often just too far apart.
fn worn_down(layout: Layout, lightest_cut: Length, seed: u64) -> (Condition, Stock) {
  var chance = random.new(seed), sizes = List<Length>()
  for _ in 0..layout.axle_count() + 3 {
    margin = lightest_cut.units + chance.below(70)
    for _ in 0..2 { sizes.push(Mm.units(8400 + margin + chance.below(10))) }
  }

  wheels =
    layout.wheels().map(i => wheel_of(sizes[6 + i], 32, tread_rate: Rate.units(chance.below(1200))))
  spares = List.filled_by(3, k => uneven_spare("S{k}", sizes[2 * k], sizes[2 * k + 1]))
  (condition_with(wheels), Stock { spares })
}

test "no wheel that a suggested plan gives a deepened cut is at the scrap size 90 days later" (
  layout: Layout,
  lightest: Tenths,
  seed: u64,
) {
  depot = Limits { ..example_limits, lightest_cut: Mm.units(lightest) }
  (car, stock) = worn_down(layout, depot.lightest_cut, seed)
  steps = suggestion.suggested_steps(depot, car, 0, stock)
  later = plans.condition_after(car, 0, steps).sizes_on(90)
  expect steps.all(step => not step.is_deepened or later[step.wheel].diameter > 840)
}

test "a plan only changes for such a cut, and clearing the boxes gives the plan as it was" (
  layout: Layout,
  lightest: Tenths,
  seed: u64,
) {
  depot = Limits { ..example_limits, lightest_cut: Mm.units(lightest) }
  (car, _) = worn_down(layout, depot.lightest_cut, seed)
  own = Choices { day: 0 }.own_order(depot, car, 0)
  steps = plans.steps_for(depot, car, own)
  later = plans.condition_after(car, 0, steps).sizes_on(90)
  if steps.all(step => step.forced_cut == 0 or later[step.wheel].diameter > 840) {
    expect Choices { day: 0 }.order(depot, car, 0) == own
  }

  boxes = Map.of(layout.wheels(), wheel => (wheel / 2, own.reason_asked(wheel) is not none))
  cleared = Choices { day: 0, replace_axle: boxes }.order(depot, car, 0)
  expect plans.steps_for(depot, car, cleared) == steps
}
