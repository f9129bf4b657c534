// A small depot for the page tests, whose figures can be worked out by hand. A test's clock starts
// on 1 March 2027, and the limits are the example ones.
import json
import test_tabs { BrowserTab, css, open_tab }
import time { Date }
import ./rules/book { Book }
import ./rules/cars { Entry, Kind }
import ./rules/helpers as samples { four_spares }
import ./rules/spares { Spare }
import ./rules/wheels { Layout, Length, Reading }

pub fn entry(day: Str, kind: Kind, diameters: [Length], flanges: [Length]) -> Entry {
  Entry {
    date: Date.parse(day) else panic("{day} isn't a date"),
    kind,
    readings: List.filled_by(diameters.size, i => Reading {
      diameter: diameters[i],
      flange: flanges[i],
    }),
  }
}

fn Book.add_wagon(edit self, name: Str, entries: [Entry], layout: Layout = :two_axles) {
  id = @add_car(name, layout)
  for each in entries { @change_car(id, car => car.add(each)) }
}

pub fn small_book() -> Book {
  var book = Book()

  // Every tread loses 5 mm a year. The flange of 1R loses 5 mm a year and the others 2, so on
  // 1 March it has 1 mm left, which is 73 days.
  book.add_wagon("Alder", [
    entry("2025-03-01", :inspection, [920; 4], [30; 4]),
    entry("2026-02-28", :inspection, [916; 4], [29, 26, 29, 29]),
    entry("2026-03-01", :lathe, [901, 901, 905, 905], [32; 4]),
    entry("2026-10-06", :inspection, [898, 898, 902, 902], [30.8, 29, 30.8, 30.8]),
    entry("2027-03-01", :inspection, [896, 896, 900, 900], [30, 27, 30, 30]),
  ])

  // The flange of 2L reached its limit ten days ago, with too little diameter left to restore it.
  book.add_wagon("Birch", [
    entry("2026-02-19", :inspection, [855; 4], [32, 32, 30, 32]),
    entry("2027-02-19", :inspection, [852; 4], [31, 31, 26, 31]),
  ])

  book.add_wagon("Cedar", [entry("2027-02-01", :inspection, [920; 4], [32; 4])])
  book.add_wagon("Damson", [])
  book
}

// Two longer cars, which were first measured a year ago. Their flanges lose 1 mm a year and their
// treads 2, except that the third axle of Elm and the rear bogie of Fir lose 6.
fn long_cars() -> Book {
  var book = Book()
  elm: List<Length> = [898, 898, 898, 898, 894, 894, 898, 898, 898, 898, 898, 898]
  book.add_wagon(
    "Elm",
    entries: [
      entry("2026-03-01", :inspection, [900; 12], [32; 12]),
      entry("2027-03-01", :inspection, elm, [31; 12]),
    ],
    layout: :six_axles,
  )
  book.add_wagon(
    "Fir",
    entries: [
      entry("2026-03-01", :inspection, [900; 8], [32; 8]),
      entry("2027-03-01", :inspection, [898, 898, 898, 898, 894, 894, 894, 894], [31; 8]),
    ],
    layout: :four_axles,
  )
  book
}

// Cars whose first wheelsets are too small for the cut that their flanges need. Their other wheels
// are 860 mm with flanges of 30, and every wheel loses 4 mm of diameter and 2 of flange a year.
pub table WornCar | label: Str | worn_wheels: Int | flange: Length {
  a               | "Car A"    | 2                | 26
  b               | "Car B"    | 4                | 26
  c               | "Car C"    | 2                | 26.5
}

pub fn worn_book(cars: [WornCar], spares: List<Spare> = four_spares()) -> Book {
  var book = Book { ..Book(), spares }
  for car in cars {
    diameters: List<Length> = List.filled_by(8, i => if i < car.worn_wheels { 852 } else { 860 })
    flanges: List<Length> =
      List.filled_by(8, i => if i < car.worn_wheels { car.flange } else { 30 })
    book.add_steady_car(car.label, diameters, flanges)
  }

  book
}

// A book whose only car has four axles, and these sizes today.
pub fn steady_book(diameters: [Length], flanges: [Length], spares: List<Spare> = []) -> Book {
  var book = Book { ..Book(), spares }
  book.add_steady_car("Car D", diameters, flanges)
  book
}

// Every wheel has lost 4 mm of diameter and 2 of flange in the last year.
fn Book.add_steady_car(edit self, name: Str, diameters: [Length], flanges: [Length]) {
  entries = [
    entry(
      "2026-03-01",
      :inspection,
      diameters.map(it => Length(it + 4)),
      flanges.map(it => Length(it + 2)),
    ),
    entry("2027-03-01", :inspection, diameters, flanges),
  ]
  @add_wagon(name, entries, layout: :four_axles) catch _ { panic("a car is there twice") }
}

// A book whose only car has two axles and these entries.
pub fn book_with(entries: [Entry]) -> Book {
  var book = Book()
  book.add_wagon("Gum", entries) catch _ { panic("the entries don't fit the car") }
  book
}

// The flange of 1L is 0.1 mm from its limit, and the gauge has seen no change in four weeks.
pub fn unchanged_readings() -> List<Entry> {
  ["2027-02-01", "2027-03-01"].map(day => entry(day, :inspection, [900; 4], [26.1, 30, 30, 30]))
}

// The same readings, as the page saved them before it had a least flange wear.
pub const older_book = `{"limits":{"new_diameter":920.0,"scrap_diameter":840.0,"full_flange":32.0,`
  + `"thinnest_flange":26.0,"cut_ratio":2.5,"lightest_cut":2.0,`
  + `"in_service":{"axle":2.0,"bogie":8.0,"car":16.0},`
  + `"off_lathe":{"axle":0.5,"bogie":4.0,"car":10.0}},`
  + `"cars":[{"id":1,"name":"Gum","layout":"two_axles","entries":[`
  + `{"date":"2027-02-01","kind":"inspection","readings":[`
  + `{"diameter":900.0,"flange":26.1},{"diameter":900.0,"flange":30.0},`
  + `{"diameter":900.0,"flange":30.0},{"diameter":900.0,"flange":30.0}]},`
  + `{"date":"2027-03-01","kind":"inspection","readings":[`
  + `{"diameter":900.0,"flange":26.1},{"diameter":900.0,"flange":30.0},`
  + `{"diameter":900.0,"flange":30.0},{"diameter":900.0,"flange":30.0}]}],"is_example":false}]}`

pub fn open_depot(address: Str) -> BrowserTab {
  open_book(small_book() catch _ { panic("the small book breaks a rule") }, address)
}

pub fn open_long_cars(address: Str) -> BrowserTab {
  open_book(long_cars() catch _ { panic("the long cars break a rule") }, address)
}

pub fn open_book(book: Book, address: Str) -> BrowserTab {
  tab = open_tab("/")
  tab.store(:local, "wheel-book", json.encode(book))
  tab.visit(address)
  tab
}

pub fn stored_book(tab: BrowserTab) -> Book {
  json.try_decode<Book>(tab.stored(:local, "wheel-book") else "") else panic("a book is saved")
}

// The text of each row in the table that has this label.
pub fn rows(tab: BrowserTab, label: Str) -> List<Text> {
  tab.texts(css("table[aria-label=\"{label}\"] tbody tr"))
}

// The diameters that the plan on the screen leaves, from the front.
pub fn sizes(tab: BrowserTab) -> Text { tab.texts(css(".bar .size")).join(" ") }

// Gives all four wheels the same sizes, in the form that's open.
pub fn fill_in(tab: BrowserTab, diameter: Str, flange: Str) {
  for wheel in ["1L", "1R", "2L", "2R"] {
    tab.type("{wheel} diameter", diameter)
    tab.type("{wheel} flange", flange)
  }
}
