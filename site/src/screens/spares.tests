import json
import test_tabs { BrowserTab, css, open_tab, role, wait }
import ../helpers { older_book, open_book, rows, stored_book, worn_book }
import ../rules/book { Book }
import ../rules/helpers as samples { four_spares, spare_of }

with test_tabs

fn open_store() -> BrowserTab {
  open_book(Book { ..Book(), spares: four_spares() }, "/spares")
}

fn serials(tab: BrowserTab) -> List<Text> { rows(tab, "Spares").map(row => Text(row.cut(' ').0)) }

fn type_serial(tab: BrowserTab, serial: Str) { tab.type(role(:field, "Serial"), serial) }

fn begin_spare(tab: BrowserTab, serial: Str, left_diameter: Str) {
  tab.click("Add a spare")
  type_serial(tab, serial)
  tab.type("Left diameter", left_diameter)
  tab.type("Left flange", "31")
  tab.type("Right diameter", "863")
  tab.type("Right flange", "29.5")
}

test "an older book has an empty store, and a spare that's added outlasts a reload" {
  tab = open_tab("/")
  tab.store(:local, "wheel-book", older_book)
  tab.click("Spares")
  expect tab.is_visible("There are no spares in the store")

  begin_spare(tab, " S1 ", "866,5")
  tab.click("Save")
  tab.reload()
  expect rows(tab, "Spares") == ["S1 866.5 31.0 863.0 29.5"]
}

test "a serial that's blank or taken is refused, and so is a size that a sheet would refuse" {
  tab = open_store()
  unreadable = "Enter the left diameter in mm, with at most one decimal place."
  for (serial, diameter, message) in [
    (" s1", "866", "Another spare already has that serial."),
    (" ", "866", "Give the spare a serial."),
    ("S5", "0", unreadable),
    ("S5", "850.25", unreadable),
  ] {
    begin_spare(tab, serial, diameter)
    tab.click("Save")
    expect tab.texts(role(:alert)) == [message] and stored_book(tab).spares == four_spares()
    expect tab.is_focused("Left diameter") == (message == unreadable)
    tab.click("Cancel")
  }
}

test "a likely slip in a spare's size is pointed out, and can still be saved" {
  tab = open_store()
  begin_spare(tab, "S5", "86.6")
  expect tab.texts(css("dialog .warning"))
    == ["Check the left wheel: far outside the sizes that this depot's wheels have."]
  tab.click("Save anyway")
  expect serials(tab) == ["S1", "S2", "S3", "S4", "S5"]
}

test "a spare can be corrected and removed, and Undo takes back each" {
  tab = open_store()
  tab.click("Correct S1")
  type_serial(tab, "S9")
  tab.type("Right flange", "30")
  tab.click("Save")
  expect rows(tab, "Spares")[0] == "S9 866.0 32.0 863.0 30.0"

  tab.click("Remove S2")
  expect serials(tab) == ["S9", "S3", "S4"]
  tab.click("Undo")
  expect serials(tab) == ["S9", "S2", "S3", "S4"]
  tab.click("Undo")
  expect stored_book(tab).spares == four_spares()
}

test "a correction doesn't write over another tab's, or bring back a spare that has gone" {
  tab = open_store()
  tab.click("Correct S1")
  tab.type("Left flange", "30")
  theirs = Book { ..Book(), spares: [spare_of(each("S1", "S2"), 870, 31)] }
  tab.store(:local, "wheel-book", json.encode(theirs), is_heard: each(true, false))
  tab.click("Save")
  expect tab.has_text(role(:alert), "changed or removed in another tab")
  expect stored_book(tab) == theirs
}

test "the example spares go with the examples, unless they've been changed" {
  tab = open_tab("/spares")
  expect serials(tab) == ["WS-1187", "WS-1240", "WS-0963", "WS-0871"]
  tab.click("Correct WS-1187")
  tab.click("Save")
  tab.click("Correct WS-0963")
  tab.type("Left flange", "31")
  tab.click("Save")
  begin_spare(tab, "S1", "866")
  tab.click("Save")
  expect tab.count(css("table .badge")) == 3

  tab.click("Remove the examples")
  expect serials(tab) == ["WS-0963", "S1"] and not tab.is_visible("Remove the examples")
}

test "example spares can still be removed once the example cars have gone" {
  spare = Spare { ..spare_of("S1", 866, 32), is_example: true }
  tab = open_book(Book { ..Book(), spares: [spare] }, "/")
  tab.click("Remove the examples")
  expect stored_book(tab) == Book()
}

test "cars take spares in the fleet's order, and the store shows each one's car and day" {
  tab = open_book(worn_book([:c, :a]), "/spares")
  expect rows(tab, "Spares") == [
    "S1 866.0 32.0 863.0 32.0 Car A Mar 1, 2027",
    "S2 850.0 32.0 850.0 32.0 Car C Jun 1, 2027",
    "S3 880.0 28.0 880.0 28.0",
    "S4 850.5 28.0 850.5 28.0",
  ]

  tab.click("Car C")
  expect rows(tab, "Work order")[1..3] == [
    "1R Replace with spare S2 Old wheel: ⌀ 851.0, flange 26.0 850.0 0.0 850.0 32.0 → 32.0 14.7",
    "2L Cut to match 1L on its bogie 859.0 5.0 854.0 29.5 → 31.5 6.7",
  ]

  tab.click("Fleet")
  expect rows(tab, "Cars")[1].contains("Replace 1 wheelset, cut 2 to match 42.8 wheel-months")
  expect tab.texts(css(".stats dd"))[3..] == ["2", "0 must be new"]

  // An overdue car's plan is for today.
  wait(24h)
  tab.click("Spares")
  expect rows(tab, "Spares")[0].ends_with("Car A Mar 2, 2027")
}

test "a car that finds the store used up is suggested a new wheelset, which the fleet counts" {
  tab = open_book(worn_book([:c, :a], [four_spares()[0]]), "/")
  expect tab.texts(css(".stats dd"))[3..] == ["2", "1 must be new"]
  tab.visit("/cars/1?tab=plan")
  expect tab.has_text(css(".replacement"), "a new one is turned down to 863.0 mm")
}

test "a car in a book from before the store gets a new wheelset, and the fleet counts its sizing" {
  tab = open_tab("/")
  text = json.encode(worn_book([:a], [])).replace(`,"spares":[]`, "")
  expect not text.contains("spares")
  tab.store(:local, "wheel-book", text)
  expect rows(tab, "Cars")[0].contains("Replace 1 wheelset 181.4 wheel-months")
  expect tab.texts(css(".stats dd"))[3..] == ["1", "1 must be new"]

  tab.visit("/cars/1?tab=plan")
  expect tab.texts(css(".bar .cut")).join(" ").trim() == "−56.0 −56.0"
  expect rows(tab, "Work order")[0].ends_with("920.0 56.0 864.0 32.0 → 32.0 90.7")
  expect tab.texts(css(".stats dd:nth-of-type(1)")) == ["0.0", "0.0", "149.4", "32.0", "2.0 years"]
}
