import test_tabs { BrowserTab, css, open_tab, role, wait }
import ../helpers { open_book, open_depot, rows, steady_book }
import ../rules/helpers as samples { spare_of }
import ../rules/spares { Spare }
import ../rules/wheels { Length }

with test_tabs

test "the fleet is listed by when each car is due, with the work and its cost" {
  tab = open_depot("/")
  expect tab.texts(css(".stats dd")) == ["4", "1", "1", "1", "1 must be new"]

  // Alder's 1R loses 15 mm at 17.5 mm a year, which is 10.3 months. The others use 10 mm a year,
  // and lose 14.5, 9 and 9 mm, which is 39 months. Birch discards 12 mm each at 13 and 5.5 mm a
  // year, which is 37.3 months, and its new wheels lose 58 mm each, which is 53.5 and 126.5.
  expect rows(tab, "Cars") == [
    "Birch Due now Feb 19, 2027 10 days ago Thin flange on 2L Replace 1 wheelset 217.3 wheel-months Feb 19, 2027",
    "Alder Due soon May 13, 2027 in 73 days Thin flange on 1R Reshape 1 wheel, cut 3 to match 49.3 wheel-months Mar 1, 2027",
    "Cedar No forecast yet Feb 1, 2027",
    "Damson No forecast yet",
  ]
}

test "the diary has each car in the month that it's due" {
  tab = open_depot("/")
  expect tab.texts(css(".diary li")) == [
    "Now Birch Feb 19", "Mar 2027", "Apr", "May Alder May 13", "Jun", "Jul", "Aug", "Sep", "Oct",
    "Nov", "Dec", "Jan 2028", "Feb",
  ]
}

test "a page that's left on overnight moves to the new day" {
  tab = open_depot("/")
  wait(24h)
  expect tab.is_visible("in 72 days")
}

test "a first visit shows the example fleet" { expect rows(open_tab("/"), "Cars").size == 8 }

test "a crowded month in the diary counts the cars that it has no room for" {
  // Every example car but the newest is past this limit.
  tab = open_tab("/limits")
  tab.type("Thinnest flange", "31.5")
  tab.click("Save the limits")
  tab.click("Fleet")
  expect tab.count(css(".now .carriage")) == 4 and tab.is_visible("and 3 more")
}

// The wheelsets to order for a car whose treads lose 4 mm a year.
fn to_replace(first_axle: [Length], rest: Length, spares: List<Spare> = []) -> List<Text> {
  book = steady_book(first_axle.list() + [rest; 6], [30; 8], spares)
  open_book(book, "/").texts(css(".stats dd"))[3..].list()
}

test "wheelsets that leave a visit and reach the scrap size within the year are counted as new" {
  expect to_replace([841, 841], 843) == ["4", "4 must be new"]
  expect to_replace([841, 841], 843, [spare_of("S1", 846, 32)]) == ["4", "3 must be new"]
  expect to_replace([841, 841], 844.1) == ["1", "1 must be new"]
  expect to_replace([844.6, 842.5], 843) == ["4", "4 must be new"]
}

test "a wheelset that's left alone is counted if the Wear tab has it at scrap on the 365th day" {
  expect to_replace([841, 841], 844) == ["4", "4 must be new"]
}

test "a spare that's fitted and then wears out within the year is counted twice" {
  // It goes on in 92 days, and loses 2.99 mm in the other 273.
  expect to_replace([841, 841], 845, [spare_of("S1", 842.9, 32)]) == ["2", "1 must be new"]
  expect to_replace([841, 841], 845, [spare_of("S1", 843, 32)]) == ["1", "0 must be new"]
}

fn search(tab: BrowserTab, words: Str) -> List<Text> {
  tab.type(css("input[type=search]"), words)
  wait(1s)
  tab.texts(css("table a"))
}

test "each state is found by the words that its row shows" {
  tab = open_tab("/")
  expect search(tab, "Due now") == ["Motor 5512"]
  expect search(tab, "Due soon") == ["Coach 2041", "Wagon 88"]
  expect search(tab, "In good shape") == ["Loco 407", "Coach 2044", "Motor 5518", "Coach 2047"]
  expect search(tab, "No forecast yet") == ["Coach 2050"]
  for word in ["overdue", "fine", "unknown"] { expect search(tab, word) == [] }
}

test "sorting by State goes by urgency, and not by the alphabet" {
  tab = open_tab("/")
  tab.click(role(:button, "State"))
  states: List<Text> = [
    "Due now", "Due soon", "Due soon", "In good shape", "In good shape", "In good shape",
    "In good shape", "No forecast yet",
  ]
  expect tab.texts(css("table .status")) == states
  tab.click(role(:button, "State"))
  expect tab.texts(css("table .status")) == states.reversed()
}

test "a search for any state's words, or its name in the code, finds just the rows that show them" {
  tab = open_tab("/")
  (names, shown) = (tab.texts(css("table a")), rows(tab, "Cars").map(row => row.lower_ascii()))
  urgency = each(forecast.Urgency.all)
  for words in [urgency.label, urgency.name] {
    showing = List
      .filled_by(names.size, at => at)
      .filter(at => words.lower_ascii().words().list().all(word => shown[at].contains(word)))
    expect search(tab, words) == showing.map(at => names[at])
  }

  // The example fleet has a car in every state, so a search that finds nothing can't pass.
  expect not search(tab, urgency.label).is_empty()
}
