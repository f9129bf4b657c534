import json
import ./helpers { car_with, date, uniform }

test "entries are kept in order, however they arrive" {
  car = car_with([
    uniform("2026-03-01", :lathe, 890, 32),
    uniform("2026-05-01", :inspection, 889, 31),
    uniform("2026-03-01", :inspection, 900, 27),
    uniform("2026-01-01", :inspection, 901, 28),
  ])
  expect car.entries.map(entry => entry.readings[0].diameter) == [901, 900, 890, 889]
}

test "a second inspection on one day is refused, and so is one for another number of wheels" {
  var car = car_with([uniform("2026-03-01", :inspection, 900, 27)])
  expect car.add(uniform("2026-03-01", :inspection, 899, 27)) fails :already_there
  expect car.add(Entry {
    date: date("2026-04-01"),
    kind: :lathe,
    readings: [],
  }) fails :wrong_wheel_count
}

test "removing a day's inspection leaves its lathe visit" {
  var car =
    car_with([uniform("2026-03-01", :inspection, 900, 27), uniform("2026-03-01", :lathe, 890, 32)])
  car.remove(EntryId { date: date("2026-03-01"), kind: :inspection })
  expect car.entries.map(entry => entry.kind) == [:lathe]
}

test "a saved car whose entries are out of order isn't loaded" {
  car = car_with([
    uniform("2026-03-01", :inspection, 900, 27),
    uniform("2026-04-01", :lathe, 890, 32),
  ])
  expect json.try_decode<Car>(json.encode(car)) == car
  expect json.try_decode<Car>(json.encode(car).replace("2026-04", "2026-02")) is none
}

test "nor is one whose entries have too few wheels for its layout" {
  car = car_with([uniform("2026-03-01", :inspection, 900, 27)])
  expect json.try_decode<Car>(json.encode(car).replace("two_axles", "four_axles")) is none
}
