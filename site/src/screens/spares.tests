import json
import test_tabs { BrowserTab, css, open_tab, role }
import ../helpers { older_book, open_book, rows, stored_book }
import ../rules/book { Book }
import ../rules/helpers as samples { four_spares, spare_of }

with test_tabs

fn open_store() -> BrowserTab {
  open_book(Book { ..Book(), spares: four_spares() }, "/spares")
}

fn serials(tab: BrowserTab) -> List<Text> { rows(tab, "Spares").map(row => Text(row.cut(' ').0)) }

fn type_serial(tab: BrowserTab, serial: Str) { tab.type(role(:field, "Serial"), serial) }

fn begin_spare(tab: BrowserTab, serial: Str, left_diameter: Str) {
  tab.click("Add a spare")
  type_serial(tab, serial)
  tab.type("Left diameter", left_diameter)
  tab.type("Left flange", "31")
  tab.type("Right diameter", "863")
  tab.type("Right flange", "29.5")
}

test "an older book has an empty store, and a spare that's added outlasts a reload" {
  tab = open_tab("/")
  tab.store(:local, "wheel-book", older_book)
  tab.click("Spares")
  expect tab.is_visible("There are no spares in the store")

  begin_spare(tab, " S1 ", "866,5")
  tab.click("Save")
  tab.reload()
  expect rows(tab, "Spares") == ["S1 866.5 31.0 863.0 29.5"]
}

test "a serial that's blank or taken is refused, and so is a size that a sheet would refuse" {
  tab = open_store()
  unreadable = "Enter the left diameter in mm, with at most one decimal place."
  for (serial, diameter, message) in [
    (" s1", "866", "Another spare already has that serial."),
    (" ", "866", "Give the spare a serial."),
    ("S5", "0", unreadable),
    ("S5", "850.25", unreadable),
  ] {
    begin_spare(tab, serial, diameter)
    tab.click("Save")
    expect tab.texts(role(:alert)) == [message] and stored_book(tab).spares == four_spares()
    expect tab.is_focused("Left diameter") == (message == unreadable)
    tab.click("Cancel")
  }
}

test "a likely slip in a spare's size is pointed out, and can still be saved" {
  tab = open_store()
  begin_spare(tab, "S5", "86.6")
  expect tab.texts(css("dialog .warning"))
    == ["Check the left wheel: far outside the sizes that this depot's wheels have."]
  tab.click("Save anyway")
  expect serials(tab) == ["S1", "S2", "S3", "S4", "S5"]
}

test "a spare can be corrected and removed, and Undo takes back each" {
  tab = open_store()
  tab.click("Correct S1")
  type_serial(tab, "S9")
  tab.type("Right flange", "30")
  tab.click("Save")
  expect rows(tab, "Spares")[0] == "S9 866.0 32.0 863.0 30.0"

  tab.click("Remove S2")
  expect serials(tab) == ["S9", "S3", "S4"]
  tab.click("Undo")
  expect serials(tab) == ["S9", "S2", "S3", "S4"]
  tab.click("Undo")
  expect stored_book(tab).spares == four_spares()
}

test "a correction doesn't write over another tab's, or bring back a spare that has gone" {
  tab = open_store()
  tab.click("Correct S1")
  tab.type("Left flange", "30")
  theirs = Book { ..Book(), spares: [spare_of(each("S1", "S2"), 870, 31)] }
  tab.store(:local, "wheel-book", json.encode(theirs), is_heard: each(true, false))
  tab.click("Save")
  expect tab.has_text(role(:alert), "changed or removed in another tab")
  expect stored_book(tab) == theirs
}

test "the example spares go with the examples, unless they've been changed" {
  tab = open_tab("/spares")
  expect serials(tab) == ["WS-1187", "WS-1240", "WS-0963", "WS-0871"]
  tab.click("Correct WS-1187")
  tab.click("Save")
  tab.click("Correct WS-0963")
  tab.type("Left flange", "31")
  tab.click("Save")
  begin_spare(tab, "S1", "866")
  tab.click("Save")
  expect tab.count(css("table .badge")) == 3

  tab.click("Remove the examples")
  expect serials(tab) == ["WS-0963", "S1"] and not tab.is_visible("Remove the examples")
}

test "example spares can still be removed once the example cars have gone" {
  spare = Spare { ..spare_of("S1", 866, 32), is_example: true }
  tab = open_book(Book { ..Book(), spares: [spare] }, "/")
  tab.click("Remove the examples")
  expect stored_book(tab) == Book()
}
