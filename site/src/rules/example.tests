test "the fit finds the rates that the example cars were made with, through their lathe visits" {
  for i, car in example_book(20_000).cars {
    condition = forecast.condition_of(car, example_limits) else panic("each car has entries")
    if not condition.has_rates { continue }
    (found, truth) = (condition.wheels[stories[i].odd_wheel].wear, stories[i].odd_wear)
    expect (found.flange.units - truth.flange.units).abs() < 50
    expect (found.diameter.units - truth.diameter.units).abs() < 50
  }
}

test "the example has a car at each urgency" {
  urgencies = example_book(20_000).cars.filter_map(car => {
    condition = try forecast.condition_of(car, example_limits)
    forecast.urgency_of(condition.next_due(example_limits), condition.has_rates, 20_000)
  })

  expect forecast.Urgency.all.all(urgency => urgencies.has(urgency))
}
