// The page's state: the saved book, its earlier versions and today's date.
import json
import locale
import storage
import time { Date }
import extra/undo { History }
import ./rules/book { Book, NoSuchCar }
import ./rules/cars { Entry, EntryId }
import ./rules/example
import ./rules/limits { Limits }
import ./rules/spares { Spare }
import ./rules/spreadsheet
import ./rules/wheels { Layout }

const book_key = "wheel-book"

pub var date = local_date()
pub live today: Int = @date.day_number()

// A first visit gets the example fleet, with its dates counted back from the day of that visit.
var first_book = example.example_book(local_date().day_number())

var history = History<Book>.new(max_steps: 50)

// Undo would take another tab's work with it, so a change from outside ends the history.
live saved =
  storage.slot(book_key, @first_book, shows_notice: false, on.outside_change: @history.clear())

pub live book = @saved.value
pub live is_unreadable = @saved.is_unreadable
pub live has_save_failed = @saved.has_failed
pub live is_saved = not @is_unreadable and not @has_save_failed
pub live limits = @book.limits

pub live can_undo = @history.can_undo()
pub live can_redo = @history.can_redo()

// Every change goes through here, and is one step for Undo. One that fails changes nothing.
fn change<E>(make_change: pure fn(edit Book) fails E) fails E {
  save_if_discarded()
  before = @saved.change(latest => {
    var changed = copy latest
    make_change(edit changed)
    replace(edit latest, changed)
  })

  if before != @book { @history.record(before) }
}

// After a failed save, the slot takes an empty key for another tab's work, and `change` would go on
// failing. There's nothing there to lose, so this one save may use `set`.
fn save_if_discarded() {
  if @has_save_failed and Storage.get(:local, book_key) is none { @saved.set(@book) }
}

pub fn undo() {
  var earlier = copy @book
  if @history.undo(edit earlier) { go_to(earlier) }
}

pub fn redo() {
  var later = copy @book
  if @history.redo(edit later) { go_to(later) }
}

// A tab that was asleep, or couldn't save, may not have heard of another's change. So this uses
// `change`, which sees what's really saved, and never `set`, which would write over it.
fn go_to(version: Book) {
  save_if_discarded()
  shown = @book
  @saved.change(latest => if latest == shown { latest = copy version })
}

pub fn set_limits(entered: Limits) { change(latest => latest.limits = copy entered) }

pub fn restore(backup: Book) { change(latest => latest = copy backup) }

pub fn add_spreadsheet(text: Str) {
  latest_date = @date
  change(latest => latest = spreadsheet.merged(latest, text, latest_date))
}

// Returns the new car's id.
pub fn add_car(name: Str, layout: Layout) -> Int {
  change(latest => _ = latest.add_car(name, layout))
  @book.car_named(name)?.id else panic("the car was just added")
}

pub fn rename_car(id: Int, name: Str) {
  change(latest => latest.rename_car(id, name)) catch NoSuchCar(_) {}
}

pub fn remove_car(id: Int) { change(latest => latest.remove_car(id)) }

pub fn remove_examples() {
  change(latest => {
    latest.cars.retain(car => not car.is_example)
    latest.spares.retain(spare => not spare.is_example)
  })
}

// `replacing` is the entry that this one corrects, if any. Only a new entry takes the spares that
// were `fitted` out of the store.
pub fn save_entry(car_id: Int, entry: Entry, replacing: Entry?, fitted: [Text]) {
  change(latest => {
    if replacing is some(seen) {
      latest.change_car(car_id, car => car.correct(seen, entry))
    } else {
      latest.record(car_id, entry, fitted)
    }
  })
}

// If another tab has just removed the whole car, the entry has gone with it.
pub fn remove_entry(car_id: Int, id: EntryId) {
  change(latest => latest.change_car(car_id, car => car.remove(id))) catch NoSuchCar(_) {}
}

// `replacing` is the spare that this one corrects, if any.
pub fn save_spare(spare: Spare, replacing: Spare?) {
  change(latest => {
    if replacing is some(seen) {
      latest.correct_spare(seen, spare)
    } else {
      latest.add_spare(spare)
    }
  })
}

pub fn remove_spare(serial: Str) { change(latest => latest.remove_spare(serial)) }

// The text of each saved book that couldn't be read. The slot sets one aside when it saves over it.
pub fn unread_books() -> List<Text> { unread_keys().filter_map(key => Storage.get(:local, key)) }

// Only the texts that staff have `seen` go, whatever another tab has put there since.
pub fn discard_unread(seen: [Text]) {
  for key in unread_keys() {
    if Storage.get(:local, key) is some(text) and seen.has(text) {
      _ = Storage.set(:local, key, none)
    }
  }

  // There may now be room for the changes that couldn't be saved. A slot that still remembers the
  // old text would set it aside again.
  save_if_discarded()
  if @has_save_failed and not @is_unreadable {
    @saved.change(_ => {})
  }
}

fn unread_keys() -> List<Text> {
  Storage.keys(:local).filter(
    key => key.starts_with("{book_key}.unread") or (key == book_key and is_still_unreadable())
  )
}

// A tab that couldn't save doesn't hear that another has since put a sound book there.
fn is_still_unreadable() -> Bool {
  @is_unreadable and json.try_decode<Book>(Storage.get(:local, book_key) else "") is none
}

fn local_date() -> Date { locale.local_date(Clock.now()) else time.date(Clock.now()) }

// A depot's screen is often left on overnight.
task follow_the_date {
  loop {
    await sleep(1m)
    @date = local_date()
  }
}
