// Keeps the book in the browser, with its earlier versions for Undo, and recovers when that goes
// wrong. It can go wrong in two ways, or in both at once:
//
// - The saved text can't be read. The examples show in its place, and the next save sets it aside
//   under another key, where it stays until staff discard it.
// - A save fails, most often for want of room. The change still shows, and the next save has it.
import json
import storage
import extra/undo { History }
import ./calendar { local_date }
import ./rules/book { Book }
import ./rules/example

const book_key = "wheel-book"

// A first visit gets the example fleet, with its dates counted back from the day of that visit.
var first_book = example.example_book(local_date().day_number())

var history = History<Book>.new(max_steps: 50)

// Undo would take another tab's work with it, so a change from outside ends the history.
live slot =
  storage.slot(book_key, @first_book, shows_notice: false, on.outside_change: @history.clear())

pub live book = @slot.value
pub live is_unreadable = @slot.is_unreadable
pub live has_failed = @slot.has_failed

// The book that's showing is the one that a reload would bring back.
pub live is_saved = not @is_unreadable and not @has_failed

pub live can_undo = @history.can_undo()
pub live can_redo = @history.can_redo()

// Every change goes through here, and is one step for Undo. One that fails changes nothing.
pub fn change<E>(make_change: pure fn(edit Book) fails E) fails E {
  before = write(latest => {
    var changed = copy latest
    make_change(edit changed)
    replace(edit latest, changed)
  })

  if before != @book { @history.record(before) }
}

pub fn undo() {
  var earlier = copy @book
  if @history.undo(edit earlier) { go_to(earlier) }
}

pub fn redo() {
  var later = copy @book
  if @history.redo(edit later) { go_to(later) }
}

// A tab that was asleep, or couldn't save, may not have heard of another's change, which must stay.
fn go_to(version: Book) {
  shown = @book
  write(latest => if latest == shown { latest = copy version })
}

// This edits what's really saved, so it never writes over another tab's work.
fn write<R: Owned, E>(make_change: pure fn(edit Book) -> R fails E) -> R fails E {
  if is_locked_out() { retry() }
  @slot.change(make_change)
}

// After a failed save, the slot takes an empty key for another tab's work, and its `change` would
// go on failing.
fn is_locked_out() -> Bool { @has_failed and Storage.get(:local, book_key) is none }

// Tries again to save the changes that had no room.
fn retry() {
  if is_locked_out() {
    // There's nothing there to lose, so this one save may use `set`.
    @slot.set(@book)
  } else if @has_failed and not @is_unreadable {
    // The slot has no call just to save, but any change takes the unsaved ones with it. One that
    // still remembers an unreadable text has to wait, as it would set that aside again.
    @slot.change(_ => {})
  }
}

// This is only counted so that `unread_books` knows to look again.
var discard_count = 0

// The text of each saved book that couldn't be read. Storage can't be watched from a live value,
// and these may be large, so they're only read for a view that shows them.
pub helper unread_books() {
  pub var texts = unread_texts()

  task look_again {
    restart on @is_unreadable, @discard_count

    @texts = unread_texts()
  }
}

// Only the texts that staff have `seen` go, whatever another tab has put there since.
pub fn discard_unread(seen: [Text]) {
  for key in unread_keys() {
    if Storage.get(:local, key) is some(text) and seen.has(text) {
      _ = Storage.set(:local, key, none)
    }
  }

  retry()
  @discard_count += 1
}

fn unread_texts() -> List<Text> { unread_keys().filter_map(key => Storage.get(:local, key)) }

fn unread_keys() -> List<Text> {
  Storage.keys(:local).filter(key => {
    if key != book_key { return key.starts_with("{book_key}.unread") }

    // A tab that couldn't save doesn't hear that another has since put a sound book there.
    @is_unreadable and json.try_decode<Book>(Storage.get(:local, key) else "") is none
  })
}
