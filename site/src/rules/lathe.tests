import ./limits { example_limits }

// The example limits allow 0.5 mm on an axle, 4 on a bogie and 10 on a car, and scrap at 840.

fn car_of(diameters: [Length]) -> List<Request> { diameters.map(diameter => Request { diameter }) }

fn diameters_after(requests: [Request]) -> List<Length> {
  propose(example_limits, :four_axles, requests).map(outcome => outcome.diameter)
}

test "one deep cut spreads to the axle, the bogie and the car" {
  var requests = car_of([900; 8])
  requests[2].cut = 15
  expect diameters_after(requests) == [889, 889, 885, 885.5, 895, 895, 895, 895]
  expect propose(example_limits, :four_axles, requests).map(outcome => outcome.follows)
    == [2, 2, none, 2, 2, 2, 2, 2]
}

test "wheels that are exactly at the tolerance are left alone" {
  diameters: List<Length> = [890, 890.5, 894, 894, 900, 900, 900, 899.5]
  expect diameters_after(car_of(diameters)) == diameters
}
