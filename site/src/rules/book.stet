// Everything that a depot has entered. This is the value that's saved. Its limits and cars have no
// defaults, so that some other JSON file can't be read as an empty book.
import json { Json }
import unicode
import ./cars { Car, Entry }
import ./limits { Limits, example_limits }
import ./spares { Spare }
import ./wheels { Layout }

// The spares are in the order that they were added. Older books were saved without any.
pub data Book { limits: Limits, cars: List<Car>, spares: List<Spare> = [] }
  where Set.of(cars.map(car => car.id)).size == cars.size, "two cars have the same id"

pub Book is Json

pub fn Book.new() -> Book { Book { limits: example_limits, cars: [] } }

pub type NameRefusal = blank | taken

pub fn Book.car(self, id: Int) -> read Car? { @cars.first_where(car => car.id == id) }

pub fn Book.entry_count(self) -> Int { @cars.sum(car => car.entries.size) }

pub fn Book.car_named(self, name: Str) -> read Car? {
  key = unicode.name_key(unicode.trim(name))
  @cars.first_where(car => unicode.name_key(car.name) == key)
}

// Returns the new car's id.
pub fn Book.add_car(edit self, name: Str, layout: Layout) -> Int {
  id = @next_id()
  @cars.push(Car(id, @checked_name(name, id), layout))
  id
}

pub fn Book.rename_car(edit self, id: Int, name: Str) {
  checked = @checked_name(name, id)
  @change_car(id, car => car.name = copy checked)
}

pub fn Book.remove_car(edit self, id: Int) { @cars.retain(car => car.id != id) }

pub type Named = car | spare
pub data BadName { of: Named, name: Text, refusal: NameRefusal }

// Holds every car and spare to the rule for a new one's name. That's asked of a backup, and isn't
// part of the type, since a book that's already saved has to open whatever its names are.
pub fn Book.check_names(self) {
  for car in @cars {
    _ = @checked_name(car.name, car.id) catch refusal {
      fail BadName { of: :car, name: unicode.trim(car.name), refusal }
    }
  }

  for at, spare in @spares {
    _ = @checked_serial(spare.serial, at) catch refusal {
      fail BadName { of: :spare, name: unicode.trim(spare.serial), refusal }
    }
  }
}

pub data NoSuchCar {}

// Leaves the book as it was if the change fails partway.
pub fn Book.change_car<E>(edit self, id: Int, change: fn(edit Car) fails E) fails E | NoSuchCar {
  // Examples are removed without a question, so no car that holds someone's work may pass for one.
  claim every at, car in @cars { not car.is_example or identical(car, (old @cars)[at]) }

  position = @cars.find_where(car => car.id == id) else fail NoSuchCar {}
  var car = copy @cars[position]
  change(edit car)
  car.is_example = false
  @cars[position] = car
}

// A backup can have any ids, so there may be none above the highest.
fn Book.next_id(self) -> Int {
  var id = (@cars.map(car => car.id).max() else 0).checked_add(1) else 1
  while @car(id) is not none { id += 1 }
  id
}

fn Book.checked_name(self, name: Str, id: Int) -> Text {
  trimmed = unicode.trim(name)
  if trimmed.is_empty() { fail NameRefusal.blank }
  if @car_named(trimmed) is some(other) and other.id != id { fail NameRefusal.taken }
  trimmed
}

pub fn Book.add_spare(edit self, spare: Spare) {
  serial = @checked_serial(spare.serial, @spares.size)
  @spares.push(Spare { ..spare, serial })
}

pub data SpareHasChanged {}

// `seen` is the spare as it was when someone began to correct it. It keeps its place in the store.
pub fn Book.correct_spare(edit self, seen: Spare, corrected: Spare) {
  // No spare is written over unless its corrector saw it, and none that's changed is an example.
  claim @spares.size == (old @spares).size
  claim every at, spare in @spares {
    spare == (old @spares)[at] or ((old @spares)[at] == seen and not spare.is_example)
  }

  position = @spares.find(seen) else fail SpareHasChanged {}
  serial = @checked_serial(corrected.serial, position)
  if (serial, corrected.left, corrected.right) != (seen.serial, seen.left, seen.right) {
    @spares[position] = Spare { ..corrected, serial, is_example: false }
  }
}

pub fn Book.remove_spare(edit self, serial: Str) { @spares.retain(spare => spare.serial != serial) }

pub type FittingRefusal = named_twice(serial: Text) | has_left(serial: Text)

// Adds an entry, and takes the spares that were fitted at it out of the store.
pub fn Book.record(edit self, id: Int, entry: Entry, fitted: [Text]) {
  claim if fails { identical(self, old self) }

  // No spare is still in the store once its fitting is saved, and no other spare goes.
  claim if succeeds {
    (every spare in @spares { not fitted.has(spare.serial) })
      and @spares == (old @spares).filter(spare => not fitted.has(spare.serial))
  }

  // Each one was in the store, and went on just one axle.
  claim if succeeds {
    every at, serial in fitted {
      not fitted[..at].has(serial) and any spare in old @spares { spare.serial == serial }
    }
  }

  for at, serial in fitted {
    if fitted[..at].has(serial) { fail FittingRefusal.named_twice(serial) }
    if not @spares.any(spare => spare.serial == serial) { fail FittingRefusal.has_left(serial) }
  }

  @change_car(id, car => car.add(entry))
  @spares.retain(spare => not fitted.has(spare.serial))
}

// `position` is where the spare that's to have this serial is in the store.
fn Book.checked_serial(self, serial: Str, position: Int) -> Text {
  trimmed = unicode.trim(serial)
  if trimmed.is_empty() { fail NameRefusal.blank }
  key = unicode.name_key(trimmed)
  holder = @spares.find_where(spare => unicode.name_key(spare.serial) == key)
  if holder is some(other) and other != position { fail NameRefusal.taken }
  trimmed
}

test "each car needs a name of its own" {
  var book = Book()
  first = book.add_car(" Coach 1 ", :four_axles)
  second = book.add_car("Coach 2", :two_axles)
  expect book.add_car("coach 1", :four_axles) fails NameRefusal.taken
  expect book.add_car("  ", :four_axles) fails NameRefusal.blank
  expect book.rename_car(second, "COACH 1") fails NameRefusal.taken
  book.rename_car(first, "COACH 1")
  expect book.cars.map(car => car.name) == ["COACH 1", "Coach 2"]
}

test "a car can be added to a backup that has the largest id" {
  var book = Book { limits: example_limits, cars: [Car(Int.max_value(), "Last", :two_axles)] }
  expect book.add_car("Next", :two_axles) == 1
}

test "a new car gets an id of its own, whatever ids the book has" (ids: Set<Int>) {
  var book = Book()
  for id in ids { book.cars.push(Car(id, "Car {id}", :two_axles)) }
  expect not ids.has(book.add_car("New", :two_axles))
}
