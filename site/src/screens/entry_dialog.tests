import json
import test_tabs { BrowserTab, css, open_tab, role }
import ../helpers {
  book_with, entry, fill_in, open_book, open_depot, open_long_cars, rows, small_book, stored_book,
  worn_book,
}
import ../rules/book { Book }
import ../rules/cars { Kind }

with test_tabs

fn start_on_cedar() -> BrowserTab {
  tab = open_depot("/cars/3")
  tab.click("Record measurements")
  tab
}

test "a second inspection gives a car its forecast, which outlasts a reload" {
  tab = start_on_cedar()
  fill_in(tab, "919,6", "31.5")
  tab.click("Save")
  tab.reload()

  // Half a millimeter in 28 days is 6.52 a year, and the 5.5 that are left then take 308 days.
  expect rows(tab, "Wheels")[0] == "1L 919.6 5.21 31.5 6.52 Jan 3, 2028 Thin flange on 1L"
}

test "a half-filled sheet isn't saved, keeps its typing, and goes to the first gap" {
  tab = start_on_cedar()
  tab.type("1L diameter", "919")
  tab.click("Save")
  expect tab.texts(role(:alert))
    == ["Enter the flange of 1L in mm, with at most one decimal place."]
  expect tab.is_focused("1L flange") and tab.value("1L diameter") == "919"
}

test "a date that's missing, in the future or already used is refused" {
  tab = start_on_cedar()
  fill_in(tab, "920", "32")
  for (date, message) in [
    ("", "Enter the date of the measurements."),
    ("1027-03-01", "Enter the date of the measurements."),
    ("2027-03-02", "That date is in the future. Today is Mar 1, 2027."),
    (
      "2027-02-01",
      "This car already has one inspection on that day. You can correct it in the log.",
    ),
  ] {
    tab.type("Date", date)
    tab.click("Save")
    expect tab.texts(role(:alert)) == [message]
  }

  // The field itself turns down a year that's only half typed, before the form is sent.
  tab.type("Date", "0027-03-01")
  tab.click("Save")
  expect tab.count(css("dialog input[type=date]:invalid")) == 1
}

test "a likely slip is pointed out, and can still be saved" {
  tab = start_on_cedar()
  fill_in(tab, "920", "32")
  tab.type("1R diameter", "92")
  tab.type("2L flange", "33.5")
  tab.type("2R diameter", "910")
  expect tab.texts(css("dialog .warning")).map(text => text[..18])
    == ["Check 1R: far outs", "Check 2L: larger t", "Check 2R: smaller "]

  tab.type("What happened", "Lathe visit")
  expect tab.count(css("dialog .warning")) == 1
  tab.click("Save anyway")
  expect rows(tab, "Wheels")[1].starts_with("1R 92.0")
}

test "closing a sheet asks first, but only if something has been typed" {
  tab = start_on_cedar()
  tab.press("escape")
  expect not tab.is_visible("1L diameter")

  tab.click("Record measurements")
  tab.type("1L diameter", "919")
  tab.press("escape")
  tab.click("Keep typing")
  expect tab.value("1L diameter") == "919"

  tab.click("Cancel")
  tab.click("Discard")
  tab.click("Record measurements")
  expect tab.value("1L diameter") == ""
}

test "a plan can be recorded as a lathe visit, and its cut isn't taken for wear" {
  tab = open_depot("/cars/1?tab=plan")
  tab.type("Days until the visit", "0")
  tab.click("Record the lathe visit")
  tab.click("Fill in the planned sizes")
  tab.click("Save")
  expect tab.is_disabled("Back to the suggested plan")

  // The day's inspection no longer counts, which leaves runs of 364 days at 4.01 mm a year and 219
  // days at 5. Weighted by the squares of their lengths, those come to 4.27.
  tab.click("Wear")
  expect rows(tab, "Wheels")[1].starts_with("1R 883.5 4.27 32.0 4.27")
}

test "a plan for a later day can't be filled in as today's sizes" {
  tab = open_long_cars("/cars/2?tab=plan")
  tab.click("Record the lathe visit")
  expect not tab.is_visible("Fill in the planned sizes")
  expect tab.is_visible(
    "The plan is for Feb 28, 2030, so its sizes can't be filled in for this day."
  )
}

test "whatever day a plan is for, the form never fills in wear that hasn't happened" {
  set_time_limit(120s)

  // Fir's rear wheels were 894 mm today, and no plan cuts them.
  tab = open_long_cars("/cars/2?tab=plan")
  days = each(0, 7, 90, 1095, 1400)
  tab.type("Days until the visit", "{days}")
  tab.click("Record the lathe visit")
  if tab.is_visible("Fill in the planned sizes") { tab.click("Fill in the planned sizes") }
  expect tab.value("4R diameter") == if days == 0 { "894.0" } else { "" }
}

test "each field shows that wheel's size from the entry before the chosen date" {
  tab = open_depot("/cars/1")
  tab.click("Record measurements")
  tab.type("Date", "2026-12-01")
  expect tab.texts(css(".cells small"))[..6] == [
    "⌀ was 898.0", "flange was 30.8", "⌀ was 898.0", "flange was 29.0", "⌀ was 902.0",
    "flange was 30.8",
  ]
}

test "a sheet warns if another tab has put a different car in its place" {
  tab = start_on_cedar()
  fill_in(tab, "919.6", "31.5")
  expect tab.count(css("dialog .warning")) == 0

  tab.store(:local, "wheel-book", json.encode(small_book()).replace("Cedar", "Elm"))
  expect tab.texts(css("dialog .warning"))
    == ["This sheet was begun for Cedar, but another tab has put Elm in its place."]
  expect tab.value("1L diameter") == "919.6" and tab.is_visible("Save anyway")
}

const same_day_warning =
  "This car has a lathe visit on that day. These sizes count as before the cut, "
    + "and won't change the forecast. Sizes found after the cut belong in the visit's entry, "
    + "which you can correct in the log."

test "an inspection on the day of a lathe visit is told that it counts as before the cut" {
  book = book_with([
    entry("2027-01-01", :inspection, [910; 4], [28; 4]),
    entry("2027-02-28", :inspection, [909.4; 4], [27.7; 4]),
    entry("2027-03-01", :lathe, [898; 4], [32; 4]),
  ])
  tab = open_book(book, "/cars/1?tab=log")
  expect tab.has_text(css(".verdict"), "Due at the lathe on May 3, 2030")

  tab.click("Record measurements")
  fill_in(tab, "898", "32")
  tab.type("1R diameter", "895")
  tab.type("Date", "2027-02-27")
  expect not tab.is_visible(same_day_warning)
  tab.type("Date", "2027-03-01")
  expect tab.is_visible(same_day_warning)
  tab.click("Save anyway")
  expect rows(tab, "Log").size == 4
  expect tab.has_text(css(".verdict"), "Due at the lathe on May 3, 2030")

  tab.click("Correct the lathe visit of Mar 1, 2027")
  tab.type("1R diameter", "895")
  tab.click("Save")
  expect tab.has_text(css(".verdict"), "Due at the lathe on Mar 1, 2027, today.")
}

test "any sheet warns just when saving it would leave an inspection on the day of a visit" {
  set_time_limit(120s)

  // No size ever changes, so there's nothing else to warn of.
  logged = [
    ("2027-01-01", Kind.inspection),
    ("2027-01-20", :lathe),
    ("2027-02-01", :inspection),
    ("2027-02-01", :lathe),
  ].map(((day, kind)) => entry(day, kind, [900; 4], [30; 4]))
  tab = open_book(book_with(logged), "/cars/1?tab=log")

  // The other entries stay in the log. One past the last stands for a new sheet.
  opened = each(0..=logged.size)
  var others = copy logged
  if opened < logged.size {
    corrected = others.remove(opened)
    month = if corrected.date.month == 1 { "Jan" } else { "Feb" }
    tab.click("Correct the {corrected.kind.noun} of {month} {corrected.date.day}, 2027")
  } else {
    tab.click("Record measurements")
  }

  for kind in Kind.all {
    tab.type("What happened", kind.label)
    for day in ["2027-01-01", "2027-01-19", "2027-01-20", "2027-01-21", "2027-02-01", ""] {
      tab.type("Date", day)
      warns = kind == :inspection and others.any(it => it.kind == :lathe and "{it.date}" == day)
      expect tab.texts(css("dialog .warning")) == if warns { [same_day_warning].list() } else { [] }
      expect tab.texts(css("dialog button.primary")) == [if warns { "Save anyway" } else { "Save" }]
    }
  }
}

fn record_car_a() -> BrowserTab {
  tab = open_book(worn_book([:c, :a]), "/cars/2?tab=plan")
  tab.click("Record the lathe visit")
  tab.click("Fill in the planned sizes")
  tab
}

fn store(tab: BrowserTab) -> List<Text> { stored_book(tab).spares.map(spare => spare.serial) }

test "saving a visit takes the plan's spare out of the store, and one Undo takes back both" {
  tab = record_car_a()
  expect [1, 2, 3, 4].map(axle => tab.value("Spare on axle {axle}")) == ["S1", "", "", ""]
  tab.click("Save")
  expect store(tab) == ["S2", "S3", "S4"] and stored_book(tab).entry_count() == 5
  tab.click("Undo")
  expect stored_book(tab) == worn_book([:c, :a])
}

test "correcting or deleting a visit doesn't bring its spare back" {
  tab = record_car_a()
  tab.click("Save")
  tab.click("Log")
  tab.click("Correct the lathe visit of Mar 1, 2027")
  expect not tab.is_visible("Spare on axle 1")
  tab.type("1L diameter", "863.4")
  tab.click("Save")
  tab.click("Delete the lathe visit of Mar 1, 2027")
  expect store(tab) == ["S2", "S3", "S4"] and stored_book(tab).entry_count() == 4
}

test "a sheet that names a spare on two axles is refused" {
  tab = record_car_a()
  tab.type("Spare on axle 2", "S2")
  tab.type("Spare on axle 4", "S2")
  tab.click("Save")
  expect tab.texts(role(:alert)) == ["S2 is named on more than one axle."]
  expect stored_book(tab) == worn_book([:c, :a])
}

test "a sheet is refused if another tab has removed its spare, whether or not this one heard" {
  tab = record_car_a()
  var theirs = worn_book([:c, :a])
  theirs.remove_spare("S1")
  tab.store(:local, "wheel-book", json.encode(theirs), is_heard: each(true, false))
  tab.click("Save")
  expect tab.texts(role(:alert)) == ["S1 is no longer in the store."]
  expect stored_book(tab) == theirs and tab.value("Spare on axle 1") == "S1"

  tab.type("Spare on axle 1", "None")
  tab.click("Save")
  expect stored_book(tab).entry_count() == 5
}

test "of two tabs that fit one spare to different cars, only the first to save does" {
  first = record_car_a()
  second = open_tab("/cars/1?tab=plan")
  second.type("Days until the visit", "0")
  second.click("Replace wheelset 1")
  second.click("Fit S1 on axle 1")
  second.click("Record the lathe visit")
  second.click("Fill in the planned sizes")
  second.click("Save")
  first.click("Save")
  expect first.texts(role(:alert)) == ["S1 is no longer in the store."]
  expect stored_book(first).cars.map(car => car.entries.size) == [3, 2]
}

test "a sheet that isn't from a plan starts with no spares, and takes one only for a lathe visit" {
  tab = open_book(Book { ..small_book(), spares: worn_book([]).spares }, "/cars/4")
  tab.click("Record measurements")
  fill_in(tab, "850", "32")
  tab.type("What happened", "Lathe visit")
  expect tab.value("Spare on axle 2") == ""
  tab.type("Spare on axle 2", "S2")
  kind = each(Kind.all)
  tab.type("What happened", kind.label)
  expect tab.is_visible("Spare on axle 2") == (kind == :lathe)
  tab.click("Save")
  expect stored_book(tab).cars[3].entries.size == 1 and store(tab).has("S2") == (kind != :lathe)
}
