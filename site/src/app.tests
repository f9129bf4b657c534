// Tests of the page as a whole, on odd books and in bad conditions.
import json
import test_tabs { BrowserTab, css, open_tab, role, wait }
import time
import ./helpers { fill_in, open_depot, rows, small_book, stored_book }

with test_tabs

const addresses: List<Text> = [
  "/", "/cars/1", "/cars/1?tab=plan", "/cars/1?tab=log", "/spares", "/limits", "/files",
]

// The last of these days is just after a leap day.
test "the example in README.md gives the figures that it shows, on whatever day it's tried" {
  set_time_limit(120s)
  wait(24h * each(0, 306, 366))
  tab = open_tab("/")
  tab.click("Add a car")
  tab.type("Name or number", "Wagon 1")
  tab.type("Axles", "2 axles")
  tab.click("Add")

  tab.click("Record measurements")
  today = time.Date.parse(tab.value("Date")) else panic("the form starts with today's date")
  tab.type("Date", "{time.Date.from_day_number(today.day_number() - 70)}")
  fill_in(tab, "901", "31")
  tab.type("1L flange", "28")
  tab.click("Save")

  tab.click("Record measurements")
  fill_in(tab, "900", "30.6")
  tab.type("1L flange", "27")
  tab.click("Save")
  expect tab.texts(css(".verdict"))[0].ends_with(", in 71 days. Thin flange on 1L.")
  expect rows(tab, "Wheels")[0].starts_with("1L 900.0 5.21 27.0 5.21 ")

  tab.click("Lathe plan")
  expect rows(tab, "Work order") == [
    "1L Reshape 899.0 15.0 884.0 26.0 → 32.0 9.9",
    "1R Cut to match 1L on its axle 899.0 14.5 884.5 30.2 → 32.0 16.7",
    "2L Cut to match 1L on its car 899.0 5.0 894.0 30.2 → 32.0 5.7",
    "2R Cut to match 1L on its car 899.0 5.0 894.0 30.2 → 32.0 5.7",
  ]
}

test "clicking and typing at random never breaks the page" {
  set_time_limit(120s)
  open_depot(each("/", "/cars/1?tab=plan", "/cars/2?tab=log")).run_random_steps(60)
}

test "every screen fits a phone" {
  set_time_limit(120s)
  tab = open_tab("/")
  tab.resize(360, 740)
  for address in addresses + ["/cars/6", "/cars/6?tab=plan"] {
    tab.visit(address)
    expect not tab.overflows_horizontally(css("html"))
  }
}

test "an unknown address leads back to the fleet" {
  tab = open_tab("/nowhere")
  tab.click("Back to the fleet")
  expect tab.texts(css("h1")) == ["Fleet"]
}

test "when the browser can't save, the page says so and the work can still be downloaded" {
  tab = open_depot("/")
  tab.set_storage_full(true)
  tab.click("Add a car")
  tab.type("Name or number", "Elm")
  tab.click("Add")
  expect tab.has_text(role(:alert), "couldn't save")

  tab.click("Files")
  tab.click("Download a backup")
  expect tab.downloads()[0].text().contains("Elm")
}

test "the browser asks before it drops an inspection that it couldn't save" {
  tab = open_depot("/cars/3")
  tab.set_storage_full(true)
  tab.click("Record measurements")
  fill_in(tab, "919.6", "31.5")
  tab.click("Save")
  tab.reload()
  expect tab.browser_messages() == ["Leave site?"]
}

test "on any screen, a reload asks just while a change is unsaved, and links don't ask" {
  set_time_limit(120s)
  tab = open_depot("/cars/1?tab=log")
  tab.set_storage_full(true)
  tab.click("Delete the inspection of Mar 1, 2025")
  is_saved_since = each(false, true)
  if is_saved_since {
    tab.set_storage_full(false)
    tab.click("Undo")
  }

  screen = each("Fleet", "Limits", "Files")
  tab.click(screen)
  expect tab.texts(css("h1")) == [screen] and tab.browser_messages().is_empty()
  tab.reload()
  expect tab.browser_messages().size == if is_saved_since { 0 } else { 1 }
}

test "a form still asks about its typing while the book is unsaved" {
  tab = open_depot("/cars/1?tab=log")
  tab.set_storage_full(true)
  tab.click("Delete the inspection of Mar 1, 2025")
  tab.click("Limits")
  tab.type("Scrap size", "830")
  tab.set_allowed(:dialogs, false)
  if each(false, true) { tab.back() } else { tab.click("Fleet") }
  expect tab.browser_messages() == ["Leave without saving these limits?"]
  expect tab.value("Scrap size") == "830"

  tab.click("Discard changes")
  tab.back()
  expect tab.texts(css("h1")) == ["Alder"]
}

test "a book with a date too far off to forecast from isn't loaded" {
  tab = open_tab("/")
  tab.store(:local, "wheel-book", json.encode(small_book()).replace("2027-02-01", "9999-12-31"))
  tab.reload()
  expect tab.has_text(role(:alert), "couldn't be read")
}

test "an entry from the future, as a wrong clock would leave, is planned from" {
  tab = open_tab("/")
  tab.store(:local, "wheel-book", json.encode(small_book()).replace("2027-02-01", "2127-02-01"))
  tab.visit("/cars/3?tab=plan")
  expect tab.is_visible("Sizes are as measured on Feb 1, 2127.")
  tab.click("Wear")
  expect tab.count(css(".wear-chart circle")) == 2
}

type Elsewhere = heard | unheard | after_a_failed_save
type Press = save | undo | redo

fn press(tab: BrowserTab, button: Press) {
  if button == :save {
    tab.type("Lightest cut", "{(tab.value("Lightest cut").to_float() else 0.0) + 1.0}")
    tab.click("Save the limits")
    return
  }

  label = if button == :undo { "Undo" } else { "Redo" }
  if not tab.is_disabled(label) { tab.click(label) }
}

test "no two presses lose what another tab has saved, whether or not this one heard of it" {
  set_time_limit(120s)
  tab = open_depot("/limits")
  for button in [Press.save, :save, :save, :undo] { press(tab, button) }

  elsewhere = each(Elsewhere.all)
  if elsewhere == :after_a_failed_save {
    tab.set_storage_full(true)
    press(tab, :undo)
    tab.set_storage_full(false)
  }

  var theirs = stored_book(tab)
  _ = theirs.add_car("Elm", :two_axles)
  tab.store(:local, "wheel-book", json.encode(theirs), is_heard: elsewhere != :unheard)

  press(tab, each(Press.all))
  press(tab, each(Press.all))
  expect stored_book(tab).car_named("Elm") is not none
}
