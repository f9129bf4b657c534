// Builds small cars whose figures can be worked out by hand.
import time { Date }
import ./cars { Car, Entry, Kind }
import ./spares { Spare }
import ./wheels { Length, Reading }

pub fn date(text: Str) -> Date { Date.parse(text) else panic("{text} isn't a date") }

// An entry for a car with two axles, whose four wheels are all alike.
pub fn uniform(day: Str, kind: Kind, diameter: Length, flange: Length) -> Entry {
  Entry { date: date(day), kind, readings: List.filled(4, Reading { diameter, flange }) }
}

pub fn car_with(entries: [Entry]) -> Car {
  var car = Car(1, "Test car", :two_axles)
  for entry in entries {
    car.add(entry) catch _ { panic("the entries don't fit the car") }
  }

  car
}

// A spare whose two wheels are alike.
pub fn spare_of(serial: Str, diameter: Length, flange: Length) -> Spare {
  Spare { serial, left: Reading { diameter, flange }, right: Reading { diameter, flange } }
}

pub fn four_spares() -> List<Spare> {
  [
    Spare { ..spare_of("S1", 866, 32), right: Reading { diameter: 863, flange: 32 } },
    spare_of("S2", 850, 32),
    spare_of("S3", 880, 28),
    spare_of("S4", 850.5, 28),
  ]
}
