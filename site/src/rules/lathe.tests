import ./limits { example_limits }

// The example limits allow 0.5 mm on an axle, 4 on a bogie and 10 on a car, and scrap at 840.

fn car_of(diameters: [Length]) -> List<Request> { diameters.map(diameter => Request { diameter }) }

fn diameters_after(requests: [Request]) -> List<Length> {
  propose(example_limits, :four_axles, requests).map(outcome => outcome.diameter)
}

test "one deep cut spreads to the axle, the bogie and the car" {
  var requests = car_of([900; 8])
  requests[2].cut = 15
  expect diameters_after(requests) == [889, 889, 885, 885.5, 895, 895, 895, 895]
  expect propose(example_limits, :four_axles, requests).map(outcome => outcome.follows)
    == [2, 2, none, 2, 2, 2, 2, 2]
}

test "wheels that are exactly at the tolerance are left alone" {
  diameters: List<Length> = [890, 890.5, 894, 894, 900, 900, 900, 899.5]
  expect diameters_after(car_of(diameters)) == diameters
}

test "a cut to match is deepened only if the wheel's whole cut is less than the lightest" {
  cases: List<(Request, Length, Bool)> = [
    (Request { diameter: 900.5 }, 900.5, false),
    (Request { diameter: 901.5 }, 899.5, true),
    (Request { diameter: 902.4 }, 900.4, true),
    (Request { diameter: 902.5 }, 900.5, false),
    (Request { diameter: 905.9, cut: 5 }, 900.5, false),
  ]
  for (request, diameter, is_deepened) in cases {
    first = propose(example_limits, :two_axles, [request] + car_of([900; 3]))[0]
    expect (first.diameter, first.is_deepened) == (diameter, is_deepened)
  }
}

test "a deepened cut can overshoot its partner, which then cuts it further" {
  outcomes = propose(example_limits, :two_axles, car_of([900.6, 900, 900, 900]))
  expect outcomes[..3] == [
    Outcome { diameter: 898.5, follows: 1 },
    Outcome { diameter: 898, follows: 0, is_deepened: true },
    Outcome { diameter: 900 },
  ]
}

test "a deepened cut spreads to wheels that were within their limits" {
  expect diameters_after(car_of([900.6, 900, 903, 903, 909, 909, 908, 908]))
    == [898.5, 898, 901, 901, 907, 907, 908, 908]
}
