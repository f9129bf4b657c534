import test_tabs { BrowserTab, css, open_tab, role }
import ../helpers { fill_in, open_depot, rows }

with test_tabs

fn add_car(tab: BrowserTab, name: Str) {
  tab.click("Add a car")
  tab.type("Name or number", name)
  tab.type("Axles", "6 axles, on two bogies")
  tab.click("Add")
}

test "a new car opens, with a field for each of its wheels' sizes" {
  tab = open_depot("/")
  add_car(tab, " Elm ")
  expect tab.texts(css("h1")) == ["Elm"] and tab.is_visible("Nothing has been measured yet")
  tab.click("Record measurements")
  expect tab.count(css(".cells input")) == 24
}

test "a name that's blank or taken is refused" {
  tab = open_depot("/")
  add_car(tab, "alder")
  expect tab.texts(role(:alert)) == ["Another car already has that name."]
  tab.type("Name or number", " ")
  tab.click("Add")
  expect tab.texts(role(:alert)) == ["Give the car a name or a number."]
}

test "a car can be renamed, and removed once that's confirmed" {
  tab = open_depot("/cars/1")
  tab.click("More for this car")
  tab.click("Rename")
  tab.type("Name or number", "Ash")
  tab.click("Save")
  expect tab.texts(css("h1")) == ["Ash"]

  for (answer, left) in [("Cancel", 4), ("Remove", 3)] {
    tab.visit("/cars/1")
    tab.click("More for this car")
    tab.click("Remove this car")
    tab.click(answer)
    tab.click("Fleet")
    expect rows(tab, "Cars").size == left
  }

  tab.click("Undo")
  expect rows(tab, "Cars")[1].starts_with("Ash Due soon")
}

test "removing the examples keeps the depot's own cars" {
  tab = open_tab("/")
  add_car(tab, "Elm")
  tab.click("Fleet")
  tab.click("Remove the examples")
  tab.reload()
  expect rows(tab, "Cars") == ["Elm No forecast yet"]
  expect not tab.is_visible("Remove the examples")
}

test "removing the examples keeps one that the depot has recorded measurements on" {
  tab = open_tab("/cars/7")
  tab.click("Record measurements")
  fill_in(tab, "880", "29")
  tab.click(css("dialog button.primary"))
  tab.click("Fleet")
  tab.click("Remove the examples")
  expect tab.texts(css("table a")) == ["Wagon 88"]
}

test "an empty book says how to begin" {
  tab = open_tab("/")
  tab.click("Remove the examples")
  expect tab.is_visible("There are no cars in the book yet")
}

test "a saved book that can't be read is reported" {
  tab = open_depot("/")
  expect tab.count(role(:alert)) == 0
  tab.store(:local, "wheel-book", "not a book")
  tab.reload()
  expect tab.has_text(role(:alert), "couldn't be read")
}
