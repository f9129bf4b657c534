import ./forecast { WheelState }
import ./helpers { condition_with, four_spares, spare_of, uneven_spare, wheel_of }
import ./limits { example_limits }
import ./orders { Job }
import ./plans
import ./wear { Rate, Wear }
import ./wheels { Layout, Length, Mm, Reading }

// The first axle's spare and the plan's metal, when that axle of a car of this size is replaced.
fn suggestion(diameter: Length, spares: List<Spare>) -> (Text?, Mm) {
  car = condition_with([wheel_of(diameter, 30, tread_rate: 4, flange_rate: 2); 8])
  bare = Order {
    day: 0,
    flange: 32,
    jobs: List.filled_by(8, i => Job { replace: orders.asked_if(i < 2) }),
  }

  order = with_spares(example_limits, car, bare, Stock { spares }, Map())
  steps = plans.steps_for(example_limits, car, order)
  (steps[0].spare, plans.metal(steps))
}

test "the choice that takes the least metal is suggested, even if it's a new wheelset" {
  expect suggestion(860, four_spares()) == ("S1", 2.5)
  expect suggestion(900, [spare_of("S3", 880, 28)]) == (none, 32)
}

test "a tie goes to a spare, then to the one whose smaller wheel is larger, then to the first" {
  spares = [spare_of("T1", 860, 32), spare_of("T2", 863, 32), spare_of("T3", 863, 32)].list()
  expect suggestion(860, spares) == ("T2", 0)
  expect suggestion(860, [spare_of("T4", 920, 32)]) == ("T4", 112)

  expect suggestion(860, [uneven_spare("T5", 863.4, 862.9), spares[1]]) == ("T2", 0)
}

// The spare on each axle of a car at 845.5 mm, whose lightest cut of 6 mm is more than it can take.
fn fitted_to_small_car(
  replaced: Int,
  spares: List<Spare>,
  picks: Map<Int, Pick> = Map(),
) -> List<Text?> {
  depot = Limits { ..example_limits, lightest_cut: 6 }
  car = condition_with([wheel_of(845.5, 30); 8])
  bare = Order {
    day: 0,
    flange: 32,
    jobs: List.filled_by(8, i => Job { replace: orders.asked_if(i / 2 < replaced) }),
  }

  steps = plans.steps_for(depot, car, with_spares(depot, car, bare, Stock { spares }, picks))
  steps.filter(step => step.is_replaced() and step.wheel % 2 == 0).map(step => step.spare)
}

test "a spare that would cost another axle its wheelset isn't fitted, even if it's picked" {
  picks = Map.of([0], axle => (axle, Pick.spare("Small")))
  expect fitted_to_small_car(1, [spare_of("Small", 841.5, 32)]) == ["Small"]
  expect fitted_to_small_car(1, [spare_of("Small", 841.4, 32)]) == [none]
  expect fitted_to_small_car(
    1,
    [spare_of("Small", 841.4, 32), spare_of("Large", 849, 32)],
    picks: picks,
  ) == ["Large"]
}

test "of two picks that can't be matched with each other, the one in front stands" {
  spares = [spare_of("S0", 841, 32), spare_of("S1", 845.5, 32)].list()
  expect fitted_to_small_car(
    2,
    spares,
    picks: Map.of([0, 1], axle => (axle, Pick.spare("S{axle}"))),
  ) == ["S0", none]
}

// What follows is a plain model of the rules under the example limits, in tenths of a millimeter.
// Its sizes come in a few coarse grades, so that ties and spares that can't be fitted are common.
type Grade = Int where 0 <= it <= 7

data DrawnAxle { left: Grade, right: Grade, wear: Grade, is_replaced: Bool, pick: Grade? }
data DrawnSpare { left: Grade, right: Grade, is_thin: Bool, is_taken: Bool }
type DrawnStore = List<DrawnSpare> where it.size <= 8

fn tenths(grade: Grade) -> Int { [8600, 8630, 8505, 8800, 8520, 9200, 8606, 9150][grade] }

// A thin flange is 28 mm, and only the right wheel has one. It takes a cut of 10 mm.
fn DrawnSpare.readied(self) -> [Int; 2] {
  [tenths(@left), tenths(@right) - if @is_thin { 100 } else { 0 }]
}

// A right wheel wears `wear` mm a year, and a left one doesn't wear.
fn DrawnSpare.suits(self, axle: DrawnAxle) -> Bool {
  (@readied()[1] - 8400) * 365 > axle.wear * 10 * 90
}

// Cuts any wheel that's too large for another, by 2 mm in all at the least, until none is. Returns
// the sizes and the metal.
fn model_plan(axles: [DrawnAxle], store: [DrawnSpare], chosen: [Int?]) -> (List<Int>, Int) {
  var sizes = List<Int>(), starts = List<Int>()
  for at, axle in axles {
    if chosen[at] is some(k) {
      sizes.extend(store[k].readied())
      starts.extend([tenths(store[k].left), tenths(store[k].right)])
    } else {
      pair = if axle.is_replaced { [9200, 9200] } else { [tenths(axle.left), tenths(axle.right)] }
      sizes.extend(pair)
      starts.extend(pair)
    }
  }

  loop {
    total = sizes.sum()
    for a in 0..sizes.size {
      for b in 0..sizes.size {
        room = if a / 2 == b / 2 { 5 } else if a / axles.size == b / axles.size { 40 } else { 100 }
        if sizes[a] > sizes[b] + room { sizes[a] = min(sizes[b] + room, starts[a] - 20) }
      }
    }

    if sizes.sum() == total { return (sizes, starts.sum() - total) }
  }
}

// A pick of 5 stands for a new wheelset, and any other for that spare, which may have gone.
fn model_choices(axles: [DrawnAxle], store: [DrawnSpare]) -> List<Int?> {
  var chosen: List<Int?> = List.filled(axles.size, none), undecided = List<Int>()
  for at, axle in axles {
    if not axle.is_replaced or axle.pick == 5 { continue }
    if axle.pick is some(k) and k < store.size and store[k].suits(axle) and not chosen.has(k) {
      chosen[at] = k
    } else {
      undecided.push(at)
    }
  }

  for at in undecided {
    var tries = [(model_plan(axles, store, chosen).1, 0, store.size)].list()
    for k, spare in store {
      if spare.is_taken or chosen.has(k) or not spare.suits(axles[at]) { continue }
      var tried = copy chosen
      tried[at] = k
      smaller = min(tenths(spare.left), tenths(spare.right))
      tries.push((model_plan(axles, store, tried).1, -smaller, k))
    }

    best = tries.sorted()[0].2
    if best < store.size { chosen[at] = best }
  }

  chosen
}

fn diameter_of(grade: Grade) -> Length { Mm.units(tenths(grade)) }

test "the spares, sizes and metal of any plan agree with a plain model" (
  layout: Layout,
  drawn: [DrawnAxle; 6],
  store: DrawnStore,
) {
  axles = drawn[..layout.axle_count()]
  var wheels = List<WheelState>(), jobs = List<Job>(), picks = Map<Int, Pick>()
  for at, axle in axles {
    wheels.push(wheel_of(diameter_of(axle.left), 30))
    wheels.push(wheel_of(diameter_of(axle.right), 30, tread_rate: Rate.units(100 * axle.wear)))
    jobs.extend([Job { replace: orders.asked_if(axle.is_replaced) }, Job {}])
    if axle.pick is some(k) {
      picks[at] = if k == 5 { :new } else { :spare("S{k}") }
    }
  }

  var stock = Stock {}
  for k, spare in store {
    (left, right) = (diameter_of(spare.left), diameter_of(spare.right))
    stock.spares.push(
      uneven_spare("S{k}", left, right, right_flange: if spare.is_thin { 28 } else { 32 })
    )
    if spare.is_taken { stock.taken["S{k}"] = Taker { id: 1, name: "Ahead", day: 0 } }
  }

  car = condition_with(wheels)
  order = with_spares(example_limits, car, Order { day: 0, flange: 32, jobs }, stock, picks)
  steps = plans.steps_for(example_limits, car, order)
  chosen = model_choices(axles, store)
  expect steps.all(step => step.spare == chosen[step.wheel / 2].map(k => "S{k}"))
  expect (steps.map(step => step.after.diameter.units), plans.metal(steps).units)
    == model_plan(axles, store, chosen)
}

// Tenths of a millimeter. Sizes this far above the scrap size are often too small to be matched.
type Margin = Int where 0 <= it <= 70

fn above_scrap(margin: Margin) -> Length { Mm.units(8400 + margin) }

test "near the scrap size, a plan can be cut, and its spares go on without costing a wheelset" (
  layout: Layout,
  margins: [Margin; 12],
  store: [(Margin, Margin); 4],
  picked: [Grade; 6],
  lightest: Margin,
) {
  depot = Limits { ..example_limits, lightest_cut: Mm.units(lightest) }
  car = condition_with(layout.wheels().map(i => wheel_of(above_scrap(margins[i]), 32)))
  spares =
    List.filled_by(4, k => uneven_spare("S{k}", above_scrap(store[k].0), above_scrap(store[k].1)))
  picks = Map.of([0, 1, 2, 3, 4, 5], axle => (axle, Pick.spare("S{picked[axle]}")))

  bare = Order { day: 0, flange: 32, jobs: List.filled(layout.wheel_count(), Job {}) }
  order = with_spares(depot, car, bare, Stock { spares }, picks)
  without_store = plans.steps_for(depot, car, bare)
  for i, step in plans.steps_for(depot, car, order) {
    expect step.after.diameter >= 840 and (step.cut() == 0 or step.cut() >= depot.lightest_cut)
    expect step.is_replaced() == without_store[i].is_replaced()
    expect step.spare == order.spares.get(i / 2)?.serial
  }
}
