// The page's state: the saved book, and today's date.
import locale
import storage
import time { Date }
import ./rules/cars { Entry, EntryId }
import ./rules/example

pub var date = local_date()
pub live today: Int = @date.day_number()

// A first visit gets the example fleet, with its dates counted back from the day of that visit.
var first_book = example.example_book(local_date().day_number())

live saved = storage.slot("wheel-book", @first_book)

pub live book = @saved.value
pub live limits = @book.limits

// `replacing` is the entry that this one corrects, if any.
pub fn save_entry(car_id: Int, entry: Entry, replacing: EntryId?) {
  @saved.change(book => book.change_car(car_id, car => {
    if replacing is some(id) { car.remove(id) }
    car.add(entry)
  }))
}

fn local_date() -> Date { locale.local_date(Clock.now()) else time.date(Clock.now()) }

// A depot's screen is often left on overnight.
task follow_the_date {
  loop {
    await sleep(1m)
    @date = local_date()
  }
}
