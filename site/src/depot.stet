// What the screens read, and the changes that they can make to the book.
import ./calendar { local_date }
import ./rules/book { Book, NoSuchCar }
import ./rules/cars { Entry, EntryId }
import ./rules/limits { Limits }
import ./rules/spares { Spare }
import ./rules/spreadsheet
import ./rules/wheels { Layout }
import ./saving { change }

pub var date = local_date()
pub live today: Int = @date.day_number()

pub live book = saving.book
pub live limits = @book.limits

pub fn set_limits(entered: Limits) { change(latest => latest.limits = copy entered) }

// Returns whether the backup will still be there after a reload.
pub fn restore(backup: Book) -> Bool {
  change(latest => latest = copy backup)
  saving.is_saved
}

pub fn add_spreadsheet(text: Str) {
  latest_date = @date
  change(latest => latest = spreadsheet.merged(latest, text, latest_date))
}

// Returns the new car's id.
pub fn add_car(name: Str, layout: Layout) -> Int {
  change(latest => _ = latest.add_car(name, layout))
  @book.car_named(name)?.id else panic("the car was just added")
}

pub fn rename_car(id: Int, name: Str) {
  change(latest => latest.rename_car(id, name)) catch NoSuchCar(_) {}
}

pub fn remove_car(id: Int) { change(latest => latest.remove_car(id)) }

pub fn remove_examples() {
  change(latest => {
    latest.cars.retain(car => not car.is_example)
    latest.spares.retain(spare => not spare.is_example)
  })
}

// `replacing` is the entry that this one corrects, if any. Only a new entry takes the spares that
// were `fitted` out of the store.
pub fn save_entry(car_id: Int, entry: Entry, replacing: Entry?, fitted: [Text]) {
  change(latest => {
    if replacing is some(seen) {
      latest.change_car(car_id, car => car.correct(seen, entry))
    } else {
      latest.record(car_id, entry, fitted)
    }
  })
}

// If another tab has just removed the whole car, the entry has gone with it.
pub fn remove_entry(car_id: Int, id: EntryId) {
  change(latest => latest.change_car(car_id, car => car.remove(id))) catch NoSuchCar(_) {}
}

// `replacing` is the spare that this one corrects, if any.
pub fn save_spare(spare: Spare, replacing: Spare?) {
  change(latest => {
    if replacing is some(seen) {
      latest.correct_spare(seen, spare)
    } else {
      latest.add_spare(spare)
    }
  })
}

pub fn remove_spare(serial: Str) { change(latest => latest.remove_spare(serial)) }

// A depot's screen is often left on overnight.
task follow_the_date {
  loop {
    await sleep(1m)
    @date = local_date()
  }
}
