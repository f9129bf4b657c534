// Builds small cars whose figures can be worked out by hand.
import time { Date }
import ./cars { Car, Entry, Kind }
import ./forecast { Condition, WheelState }
import ./limits { Limits, example_limits }
import ./orders { Job, Order }
import ./plans { Step }
import ./spares { Spare }
import ./wear { Rate, Wear }
import ./wheels { Layout, Length, Reading }

pub fn date(text: Str) -> Date { Date.parse(text) else panic("{text} isn't a date") }

// An entry for a car with two axles, whose four wheels are all alike.
pub fn uniform(day: Str, kind: Kind, diameter: Length, flange: Length) -> Entry {
  Entry { date: date(day), kind, readings: List.filled(4, Reading { diameter, flange }) }
}

pub fn car_with(entries: [Entry]) -> Car {
  var car = Car(1, "Test car", :two_axles)
  for entry in entries {
    car.add(entry) catch _ { panic("the entries don't fit the car") }
  }

  car
}

pub fn with_least_wear(car: Car, least_flange_wear: Length) -> Condition {
  forecast.condition_of(car, Limits { ..example_limits, least_flange_wear })
    else panic("the car has entries")
}

pub fn wheel_of(
  diameter: Length,
  flange: Length,
  tread_rate: Rate = 0,
  flange_rate: Rate = 0,
) -> WheelState {
  WheelState {
    size: Reading { diameter, flange },
    wear: Wear { flange: flange_rate, diameter: tread_rate },
  }
}

// A car that has rates, and whichever layout has this many wheels.
pub fn condition_with(wheels: [WheelState], day: Int = 0) -> Condition {
  layout = Layout.all.first_where(layout => layout.wheel_count() == wheels.size)
    else panic("no car has {wheels.size} wheels")
  Condition { day, layout, wheels: wheels.list(), has_rates: true }
}

// Such a wheel uses 5 mm of diameter a year on its tread, and 2.5 × 2 mm for its flange.
pub const steady = Wear { flange: 2, diameter: 5 }

pub fn steady_wheel(diameter: Length, flange: Length) -> WheelState {
  wheel_of(diameter, flange, tread_rate: steady.diameter, flange_rate: steady.flange)
}

// A car with two axles, whose wheels differ only in their flanges.
pub fn steady_car(diameter: Length, flanges: [Length]) -> Condition {
  condition_with(flanges.map(flange => steady_wheel(diameter, flange)))
}

// A spare whose two wheels are alike.
pub fn spare_of(serial: Str, diameter: Length, flange: Length) -> Spare {
  Spare { serial, left: Reading { diameter, flange }, right: Reading { diameter, flange } }
}

// A spare whose wheels differ in diameter, and have full flanges unless the right one's is given.
pub fn uneven_spare(serial: Str, left: Length, right: Length, right_flange: Length = 32) -> Spare {
  Spare { ..spare_of(serial, left, 32), right: Reading { diameter: right, flange: right_flange } }
}

pub fn four_spares() -> List<Spare> {
  [
    uneven_spare("S1", 866, 863),
    spare_of("S2", 850, 32),
    spare_of("S3", 880, 28),
    spare_of("S4", 850.5, 28),
  ]
}

// The plan for a car with two axles, where only the first wheel has a job.
pub fn with_first(condition: Condition, job: Job, flange: Length = 32) -> List<Step> {
  plans.steps_for(example_limits, condition, Order {
    day: 0,
    flange,
    jobs: [job, Job {}, Job {}, Job {}],
  })
}

// The first wheelset goes, with a job that mustn't pass to the spare.
pub fn order_with(spare: Spare) -> Order {
  jobs = [Job { reshape: true, replace: :asked, damage: 7 }, Job {}, Job {}, Job {}]
  var order = Order { day: 0, flange: 32, jobs }
  order.spares[0] = spare
  order
}
