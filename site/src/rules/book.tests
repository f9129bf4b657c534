import ./helpers { four_spares, spare_of }

fn stocked() -> Book { Book { ..Book(), spares: four_spares() } }

fn serials(book: Book) -> List<Text> { book.spares.map(spare => spare.serial) }

test "a serial is taken just when a car's name would be, and a car may share it" {
  names: List<Text> = ["", "\u{a0}", "S1", " s1", "S 1", "Café", "cafe\u{301}"]
  var book = Book()
  for name in [each(names), each(names)] {
    _ = book.add_car(name, :two_axles) catch _ {
      expect book.add_spare(spare_of(name, 900, 32)) fails _
      continue
    }

    book.add_spare(spare_of(name, 900, 32))
  }

  expect serials(book) == book.cars.map(car => car.name)
}

test "a corrected spare keeps its place, and may keep its serial but not take another's" {
  var book = stocked()
  seen = four_spares()[1]
  expect book.correct_spare(seen, spare_of("s1", 851, 31)) fails NameRefusal.taken
  expect book.correct_spare(seen, spare_of("s3", 851, 31)) fails NameRefusal.taken
  book.correct_spare(seen, spare_of(" s2 ", 851, 31))
  expect serials(book) == ["S1", "s2", "S3", "S4"] and book.spares[1] == spare_of("s2", 851, 31)
  expect book.correct_spare(seen, spare_of("S2", 852, 30)) fails SpareHasChanged {}
}
