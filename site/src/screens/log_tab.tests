import json
import test_tabs { css, open_tab, role }
import ../helpers { fill_in, open_depot, rows, small_book }
import ../rules/limits { example_limits }
import ../rules/sheet { Sheet }
import ../rules/wheels { Mm, Reading, Wheel }

with test_tabs

test "the log lists every entry, newest first" {
  expect rows(open_depot("/cars/1?tab=log"), "Log") == [
    "Mar 1, 2027 Inspection 896.0 on 1L 27.0 on 1R",
    "Oct 6, 2026 Inspection 898.0 on 1L 29.0 on 1R",
    "Mar 1, 2026 Lathe visit 901.0 on 1L 32.0 on 1L Wear is measured afresh from here.",
    "Feb 28, 2026 Inspection 916.0 on 1L 26.0 on 1R",
    "Mar 1, 2025 Inspection 920.0 on 1L 30.0 on 1L",
  ]
}

test "a correction replaces its entry, and one that's refused leaves the entry as it was" {
  tab = open_depot("/cars/1?tab=log")
  tab.click("Correct the inspection of Oct 6, 2026")
  tab.type("2R flange", "28.9")
  tab.type("Date", "2027-03-01")
  tab.click("Save")
  expect tab.count(role(:alert)) == 1 and rows(tab, "Log").size == 5

  tab.type("Date", "2026-10-07")
  tab.click("Save")
  expect rows(tab, "Log").size == 5
  expect rows(tab, "Log")[1] == "Oct 7, 2026 Inspection 898.0 on 1L 28.9 on 2R"
}

test "wear isn't measured across a lathe visit, even once that's been deleted" {
  tab = open_depot("/cars/1?tab=log")
  tab.click("Delete the lathe visit of Mar 1, 2026")
  expect rows(tab, "Log")[1].contains("Is a lathe visit missing?")

  // Runs of 364 days at 4.01 mm a year and of 146 days at 5 come to 4.15.
  tab.click("Wear")
  expect rows(tab, "Wheels")[0].starts_with("1L 896.0 4.15")
}

test "an inspection that's typed in late, for the day of a lathe visit, changes no rate" {
  tab = open_depot("/cars/1")
  (wheels, line_rates) = (rows(tab, "Wheels"), tab.texts(css(".rate")))

  // This diameter is from after the cut, and would steepen the run before it.
  tab.click("Record measurements")
  tab.type("Date", "2026-03-01")
  fill_in(tab, "901", "26")
  tab.click("Save anyway")
  expect rows(tab, "Wheels") == wheels and tab.texts(css(".rate")) == line_rates

  tab.click("Log")
  expect rows(tab, "Log")[3]
    .ends_with("Left out of the wear rates, as it's on the day of a lathe visit.")
}

test "a deletion can be undone and redone" {
  tab = open_depot("/cars/3?tab=log")
  expect tab.is_disabled("Undo") and tab.is_disabled("Redo")
  tab.click("Delete the inspection of Feb 1, 2027")
  expect tab.is_visible("Nothing has been measured yet")
  tab.click("Undo")
  expect rows(tab, "Log").size == 1
  tab.click("Redo")
  expect tab.is_visible("Nothing has been measured yet")
}

test "two tabs keep each other's changes, and neither can undo the other's" {
  first = open_depot("/cars/1?tab=log")
  second = open_tab("/cars/1?tab=log")
  first.click("Delete the inspection of Mar 1, 2025")
  second.click("Correct the inspection of Oct 6, 2026")
  first.click("Delete the inspection of Feb 28, 2026")
  second.type("1R flange", "29.1")
  second.click("Save")

  expect rows(first, "Log").size == 3 and rows(first, "Log")[1].ends_with("29.1 on 1R")
  expect first.is_disabled("Undo")
  second.click("Undo")
  expect rows(first, "Log").size == 3 and second.is_disabled("Undo")
}

test "Undo keeps what another tab saved while this one couldn't save" {
  first = open_depot("/cars/1?tab=log")
  first.set_storage_full(true)
  first.click("Delete the inspection of Mar 1, 2025")
  first.set_storage_full(false)

  second = open_tab("/cars/3")
  second.click("Record measurements")
  fill_in(second, "919.6", "31.5")
  second.click("Save")

  first.click("Undo")
  second.visit("/cars/3?tab=log")
  expect rows(second, "Log").size == 2
}

test "Undo keeps what another tab saved while this one was asleep" {
  tab = open_depot("/cars/1?tab=log")
  tab.click("Delete the inspection of Mar 1, 2025")
  tab.store(
    :local,
    "wheel-book",
    json.encode(small_book()).replace("Cedar", "Elm"),
    is_heard: false,
  )
  tab.click("Undo")
  expect tab.stored(:local, "wheel-book")?.contains("Elm") == true
}

test "a correction doesn't write over one that another tab made meanwhile" {
  first = open_depot("/cars/1?tab=log")
  second = open_tab("/cars/1?tab=log")
  first.click("Correct the inspection of Mar 1, 2027")
  second.click("Correct the inspection of Mar 1, 2027")
  first.type("2L flange", "25")
  first.click("Save")

  second.type("1L diameter", "895.9")
  second.click("Save")
  expect rows(first, "Log")[0] == "Mar 1, 2027 Inspection 896.0 on 1L 25.0 on 2L"
  expect second.has_text(role(:alert), "in another tab") and second.value("1L diameter") == "895.9"
}

type Tenths = Int where -60 <= it <= 60
type Days = Int where 1 <= it <= 100

test "the log asks about a missing visit just where the form would have" (
  wheel: Wheel,
  diameter_change: Tenths,
  flange_change: Tenths,
  days: Days,
) {
  size = Reading { diameter: 900, flange: 28 }
  before = Entry { date: Date.from_day_number(0), kind: :inspection, readings: [size; 12].list() }
  var after = Entry { ..before, date: Date.from_day_number(days) }
  after.readings[wheel].diameter += Mm.units(diameter_change)
  after.readings[wheel].flange += Mm.units(flange_change)

  is_doubted = not Sheet.of(after).doubts(before, example_limits).is_empty()
  expect note_on([before, after], 1).contains("Is a lathe visit missing?") == is_doubted
}
