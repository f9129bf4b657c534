import json
import test_tabs { BrowserTab, css, open_blank_tab, open_tab, role }
import time { Date }
import ../helpers {
  book_with, fill_in, older_book, open_book, open_depot, rows, small_book, stored_book,
}
import ../rules/book { Book }
import ../rules/cars { Car, Entry }
import ../rules/helpers as samples { four_spares, spare_of }
import ../rules/wheels { Mm, Reading }

with test_tabs

fn drop(tab: BrowserTab, card: Str, text: Str) {
  tab.add_file("chosen", "text/plain", text.bytes)
  tab.drop_files(css(".{card}"), ["chosen"])
}

test "a backup moves the whole book to another browser" {
  here = open_depot("/files")
  here.click("Download a backup")
  backup = here.downloads()[0]
  expect backup.name == "wheel-book-2027-03-01.json"

  there = open_tab("/files", browser: "phone")
  drop(there, "backup", backup.text())
  there.click("Restore")
  here.click("Fleet")
  there.click("Fleet")
  expect rows(there, "Cars") == rows(here, "Cars")
}

test "a file that isn't a sound backup is refused" {
  tab = open_depot("/files")
  tab.click("Download a backup")
  good = tab.downloads()[0].text()
  for bad in [
    "",
    `{"name":"something else"}`,
    good[..200],
    good.replace("840.0", "940.0"),
    good.replace(`"id":2`, `"id":1`),
  ] {
    drop(tab, "backup", bad)
    expect tab.has_text(role(:alert), "isn't a backup") and tab.is_disabled("Undo")
  }
}

// This goes round "Add a car", as editing a backup by hand does.
fn book_of(names: [Str]) -> Book {
  var book = Book()
  for at, name in names { book.cars.push(Car(at + 1, name, :two_axles)) }
  book
}

test "a backup with a blank name, or two cars of one name, is refused and changes nothing" {
  tab = open_depot("/files")
  before = tab.stored(:local, "wheel-book")
  drop(tab, "backup", json.encode(book_of(["Car 1", " car 1"])))
  expect tab.texts(role(:alert))
    == ["That backup has more than one car named “car 1”. Nothing was changed."]

  drop(tab, "backup", json.encode(book_of([" "])))
  expect tab.texts(role(:alert))
    == ["That backup has a car whose name is blank. Nothing was changed."]
  expect not tab.is_visible(role(:button, "Restore")) and tab.is_disabled("Undo")
  expect tab.stored(:local, "wheel-book") == before
}

test "a backup is offered for restoring just if “Add a car” would have taken each of its names" {
  set_time_limit(120s)
  tab = open_depot("/files")
  names: List<Text> = [
    "",
    "\u{a0}\u{feff}",
    "Car 1",
    "\tCAR 1\u{a0}",
    "Car  1",
    "Café",
    "cafe\u{301}",
  ]
  for first in names {
    for last in names {
      cars: List<Str> = [first, "Between", last]
      var by_hand = Book()
      for name in cars {
        _ = by_hand.add_car(name, :two_axles) catch _ { break }
      }

      is_sound = by_hand.cars.size == cars.size
      drop(tab, "backup", json.encode(book_of(cars)))
      expect (tab.is_visible(role(:button, "Restore")), tab.count(role(:alert)) == 0)
        == (is_sound, is_sound)
      if is_sound { tab.click("Cancel") }
    }
  }
}

test "a book that's already saved with such names opens, and its cars can be renamed" {
  tab = open_book(book_of(["Car 1", " car 1", " "]), "/")
  expect tab.count(role(:alert)) == 0
  for id in [3, 2] {
    tab.press_in(css("table a[href='/cars/{id}']"), "enter")
    tab.click("More for this car")
    tab.click("Rename")
    tab.type("Name or number", "Car {id}")
    tab.click("Save")
    tab.click("Fleet")
  }

  expect tab.texts(css("table a")) == ["Car 1", "Car 2", "Car 3"]
}

test "a backup with a pair of equal limits is restored, and Limits points out that pair" {
  tab = open_tab("/files")
  drop(tab, "backup", older_book.replace(`"bogie":4.0`, `"bogie":8.0`))
  tab.click("Restore")
  tab.click("Limits")
  expect tab.value("On one bogie, off the lathe") == "8.0"
    and tab.value("Least flange wear") == "1.0"
  expect tab.texts(css(".warning")).map(text => text.cut('.').0)
    == ["“On one bogie, off the lathe” has to be less than “On one bogie, in service”"]
}

test "a backup brings back the spares in their order, and an older one leaves the store empty" {
  here = open_book(Book { ..Book(), spares: four_spares().reversed() }, "/files")
  here.click("Download a backup")

  there = open_tab("/files", browser: "phone")
  drop(there, "backup", here.downloads()[0].text())
  expect there.has_text(css("dialog"), "The backup has 0 cars and 4 spares.")
  there.click("Restore")
  expect stored_book(there).spares == four_spares().reversed()

  drop(there, "backup", older_book)
  there.click("Restore")
  expect stored_book(there).spares.is_empty()
}

test "a backup with a blank or repeated serial is refused and changes nothing" {
  tab = open_depot("/files")
  for (serial, fault) in [
    (" ", "a spare whose serial is blank"),
    (" s1", "more than one spare with the serial “s1”"),
    ("S4", "more than one spare with the serial “S4”"),
  ] {
    spares = four_spares() + [spare_of(serial, 900, 32)]
    drop(tab, "backup", json.encode(Book { ..Book(), spares }))
    expect tab.texts(role(:alert)) == ["That backup has {fault}. Nothing was changed."]
    expect not tab.is_visible(role(:button, "Restore")) and stored_book(tab) == small_book()
  }
}

test "a spreadsheet has no spares, and adding one leaves the store alone" {
  tab = open_book(Book { ..small_book(), spares: four_spares() }, "/files")
  tab.click("Download as CSV")
  text = tab.downloads()[0].text()
  expect not text.contains("S1")

  drop(tab, "spreadsheet", text.replace("Cedar", "Elm"))
  expect stored_book(tab).cars.size == 5 and stored_book(tab).spares == four_spares()
}

test "a spreadsheet adds what's new, or nothing if it has a fault" {
  tab = open_depot("/files")
  tab.click("Download as CSV")
  text = tab.downloads()[0].text()
  expect text.lines()[2] == "Alder,2025-03-01,inspection,1R,920.0,30.0"

  with_elm = text.replace("Cedar", "Elm")
  drop(tab, "spreadsheet", with_elm + "Oak,soon,lathe,1L,900,30\r\n")
  expect tab.texts(role(:alert))
    == ["Line 34: The date has to be written like 2027-03-01. Nothing was added."]
  expect tab.is_disabled("Undo")

  drop(tab, "spreadsheet", with_elm)
  expect tab.is_visible("Added 1 new entry.")
  tab.click("Fleet")
  expect rows(tab, "Cars")[4] == "Elm No forecast yet Feb 1, 2027"
}

test "a sudden drop that comes in by CSV is pointed out in the log" {
  tab = open_depot("/files")
  wheels = ["1L", "1R", "2L", "2R"].map(wheel => "Cedar,2027-03-01,inspection,{wheel},905,32\n")
  drop(tab, "spreadsheet", "car,date,entry,wheel,diameter,flange\n{wheels.join("")}")
  tab.visit("/cars/3?tab=log")
  expect rows(tab, "Log")[0].contains("Is a lathe visit missing?")
}

fn damaged_book() -> Text {
  json.encode(small_book()).replace("2027-02-01", "2027-02-31")
}

test "a saved book that can't be read can be downloaded, to be mended" {
  tab = open_depot("/files")
  expect not tab.is_visible("Download what couldn't be read")
  tab.store(:local, "wheel-book", damaged_book())
  tab.reload()
  tab.click("Download what couldn't be read")
  expect tab.downloads().map(file => file.text()) == [damaged_book()]
}

test "no book that couldn't be read is lost, however the page has been used since" {
  set_time_limit(120s)
  tab = open_tab("/")
  books = [damaged_book(), damaged_book()[..300]][..each(1, 2)].list()
  is_used_after = each(false, true)
  for at, text in books {
    tab.store(:local, "wheel-book", text)
    tab.visit("/")
    if is_used_after or at + 1 < books.size { tab.click("Remove the examples") }
  }

  tab.visit("/files")
  tab.click("Download what couldn't be read")
  expect tab.downloads().map(file => file.text()).sorted() == books.sorted()
}

// Each car has four axles, and 60 entries four weeks apart. The last is on 28 February 2026.
fn long_book(car_count: Int) -> Book {
  var book = Book()
  for id in 1..=car_count {
    var car = Car(id, "Car {id}", :four_axles)
    for at in 0..60 {
      size = Reading { diameter: 920 - Mm.units(3 * at), flange: 32 - Mm.units(at / 2) }
      date = Date.from_day_number(samples.date("2026-02-28").day_number() - 28 * (59 - at))
      car.add(Entry { date, kind: :inspection, readings: List.filled(8, size) }) catch _ {
        panic("the entries fit the car")
      }
    }

    book.cars.push(car)
  }

  book
}

fn open_unreadable(text: Str) -> BrowserTab {
  tab = open_blank_tab()
  tab.store(:local, "wheel-book", text)
  tab.visit("/files")
  tab
}

fn restore(tab: BrowserTab, backup: Str) {
  drop(tab, "backup", backup)
  tab.click("Restore")
}

fn discard(tab: BrowserTab, answer: Str = "Discard") {
  tab.click("Discard what couldn't be read")
  tab.click(answer)
}

// This fills Chromium's own storage, which holds the book once but not twice.
test "a large book that couldn't be read can be discarded, and its mended backup is then saved" {
  set_time_limit(240s)
  mended = json.encode(long_book(150))
  (before, after) = mended.cut_text("2026-02-28")
  damaged = "{before}2026-02-31{after else ""}"
  tab = open_unreadable(damaged)
  restore(tab, mended)
  expect not tab.is_visible("The backup is restored.")
  expect tab.has_text(css(".backup .alert"), "discard what couldn't be read")

  discard(tab, answer: "Cancel")
  tab.click("Download what couldn't be read")
  expect tab.downloads().size == 1 and tab.downloads()[0].text() == damaged

  discard(tab)
  restore(tab, mended)
  expect tab.is_visible("The backup is restored.")
  tab.reload()
  expect tab.count(role(:alert)) == 0 and not tab.is_visible("A book that couldn't be read")
  tab.click("Fleet")
  expect tab.texts(css(".stats dd"))[0] == "150"
}

test "a small backup is saved at once, and the old text can then be discarded by itself" {
  set_time_limit(120s)
  mended = json.encode(long_book(20))
  tab = open_unreadable(mended.replace("2026-02-28", "2026-02-31"))
  restore(tab, mended)
  expect tab.is_visible("The backup is restored.")
    and tab.is_visible("A book that couldn't be read")

  discard(tab)
  expect not tab.is_visible("A book that couldn't be read") and not tab.is_disabled("Undo")
  expect tab.stored_keys(:local) == ["wheel-book"] and stored_book(tab) == long_book(20)
}

table Work    | address: Str      | confirmation: Str {
  backup      | "/files"          | "The backup is restored."
  spreadsheet | "/files"          | "Added 1 new entry."
  limits      | "/limits"         | "The limits are saved."
  inspection  | "/cars/1"         | "The inspection is in the book."
  deletion    | "/cars/1?tab=log" | "The inspection is deleted. Undo brings it back."
  removal     | "/spares"         | "S1 is removed. Undo brings it back."
}

fn carry_out(tab: BrowserTab, work: Work) {
  match work {
    :backup => restore(tab, older_book)
    :deletion => tab.click("Delete the inspection of Feb 1, 2027")
    :removal => tab.click("Remove S1")
    :spreadsheet => {
      wheels = ["1L", "1R", "2L", "2R"].map(wheel => "Elm,2027-03-01,inspection,{wheel},905,32\n")
      drop(tab, "spreadsheet", "car,date,entry,wheel,diameter,flange\n{wheels.join("")}")
    }
    :limits => {
      tab.type("Scrap size", "830")
      tab.click("Save the limits")
    }
    :inspection => {
      tab.click("Record measurements")
      fill_in(tab, "919.6", "31.9")
      tab.click("Save")
    }
  }
}

test "work is confirmed just if it has reached the browser's storage" {
  set_time_limit(240s)
  work = each(Work.all)
  book = book_with([samples.uniform("2027-02-01", :inspection, 920, 32)])
  tab = open_book(Book { ..book, spares: four_spares() }, work.address)
  before = stored_book(tab)
  is_full = each(false, true)
  tab.set_storage_full(is_full)
  carry_out(tab, work)
  expect (stored_book(tab) == before) == is_full
  expect tab.is_visible(work.confirmation) == not is_full
}

test "discarding saves the restore that had no room, and takes its warning away" {
  tab = open_unreadable(damaged_book())
  tab.set_storage_full(true)
  restore(tab, older_book)
  expect tab.texts(css(".backup .alert")) == [
    "The backup wasn't saved, and will be gone after a reload. To make way for it, discard what couldn't be read, below.",
  ]

  tab.set_storage_full(false)
  discard(tab)
  expect tab.count(role(:alert)) == 0 and tab.stored_keys(:local) == ["wheel-book"]
  expect stored_book(tab).cars.map(car => car.name) == ["Gum"]
}

test "a restore that isn't saved doesn't point to discarding if there's nothing to discard" {
  tab = open_depot("/files")
  tab.set_storage_full(true)
  restore(tab, older_book)
  expect tab.texts(css(".backup .alert"))
    == ["The backup wasn't saved, and will be gone after a reload."]

  tab.set_storage_full(false)
  restore(tab, older_book)
  expect tab.count(role(:alert)) == 0 and stored_book(tab).cars.size == 1
}

test "discarding before a restore takes the notice away, and leaves nothing stored" {
  tab = open_unreadable(damaged_book())
  discard(tab)
  expect tab.count(role(:alert)) == 0 and tab.stored_keys(:local).is_empty()
  restore(tab, older_book)
  expect tab.stored_keys(:local) == ["wheel-book"]
}

test "a backup of the examples that are showing isn't called restored while the old text stays" {
  tab = open_unreadable(damaged_book())
  tab.click("Download a backup")
  restore(tab, tab.downloads()[0].text())
  expect tab.stored(:local, "wheel-book") == damaged_book()
  expect not tab.is_visible("The backup is restored.")
  expect tab.has_text(css(".backup .alert"), "discard what couldn't be read")
}

test "discarding loses nothing that another tab has stored meanwhile" {
  set_time_limit(120s)
  tab = open_unreadable(damaged_book())
  if each(false, true) {
    tab.set_storage_full(true)
    restore(tab, older_book)
    tab.set_storage_full(false)
  }

  theirs = each(json.encode(small_book()), Text(damaged_book()[..300]))
  tab.click("Discard what couldn't be read")
  tab.store(:local, "wheel-book.unread", damaged_book())
  tab.store(:local, "wheel-book", theirs, is_heard: each(false, true))
  tab.click("Discard")
  expect tab.stored_keys(:local).map(key => tab.stored(:local, key)) == [theirs]
}

test "a tab that couldn't save doesn't offer to discard the sound book that another has saved" {
  tab = open_unreadable(damaged_book())
  tab.set_storage_full(true)
  restore(tab, older_book)
  tab.set_storage_full(false)
  tab.store(:local, "wheel-book", json.encode(small_book()))
  tab.click("Fleet")
  tab.click("Files")
  expect not tab.is_visible("Discard what couldn't be read")
}

test "a restore is saved once another tab has discarded the text that was in its way" {
  tab = open_unreadable(damaged_book())
  tab.set_storage_full(true)
  restore(tab, older_book)
  tab.set_storage_full(false)
  tab.store(:local, "wheel-book", none)
  restore(tab, older_book)
  expect stored_book(tab).cars.size == 1 and tab.count(role(:alert)) == 0
  expect tab.stored_keys(:local) == ["wheel-book"]
}

test "discarding a text that was set aside earlier saves the changes that had no room" {
  tab = open_unreadable(damaged_book())
  restore(tab, older_book)
  tab.set_storage_full(true)
  restore(tab, json.encode(small_book()))
  tab.set_storage_full(false)
  discard(tab)
  expect tab.stored_keys(:local) == ["wheel-book"] and stored_book(tab) == small_book()
  expect tab.count(role(:alert)) == 0
}

test "one discard removes both a text that was set aside and the one that's in the book's place" {
  tab = open_unreadable(damaged_book())
  tab.click("Fleet")
  tab.click("Remove the examples")
  tab.store(:local, "wheel-book", damaged_book()[..300])
  tab.reload()
  tab.click("Files")
  tab.click("Download what couldn't be read")
  expect tab.downloads().size == 2 and tab.count(role(:alert)) == 1

  discard(tab)
  expect tab.count(role(:alert)) == 0 and not tab.is_visible("A book that couldn't be read")
  expect tab.stored_keys(:local).is_empty()
}

test "undoing a restore after a discard brings back the examples, and not the old text" {
  tab = open_unreadable(damaged_book())
  restore(tab, json.encode(small_book()))
  discard(tab)
  tab.click("Undo")
  for is_reloaded in [false, true] {
    if is_reloaded { tab.reload() }
    tab.click("Files")
    expect tab.count(role(:alert)) == 0 and not tab.is_visible("A book that couldn't be read")
    tab.click("Fleet")
    expect rows(tab, "Cars").size == 8
  }
}

test "a spreadsheet that adds nothing says so, though the saved book couldn't be read" {
  tab = open_unreadable(damaged_book())
  tab.click("Download as CSV")
  drop(tab, "spreadsheet", tab.downloads()[0].text())
  expect tab.is_visible("Added 0 new entries.")
  expect tab.stored(:local, "wheel-book") == damaged_book()
}
