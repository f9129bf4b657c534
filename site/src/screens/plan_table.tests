// The lightest cut, as the work order and the figures round it show it.
import test_tabs { BrowserTab, css }
import ../helpers { open_book, rows, sizes, steady_book, worn_book }
import ../rules/book { Book }
import ../rules/helpers as samples { four_spares, spare_of }
import ../rules/limits { Limits, example_limits }

with test_tabs

// The first axle is due today, and its cut leaves room for 885 mm on the rear bogie.
fn car_d(rear: Length) -> Book {
  steady_book([890, 890, 890, 890, rear, rear, rear, rear], [26, 26, 30, 30, 30, 30, 30, 30])
}

fn plan_for_today(book: Book) -> BrowserTab {
  tab = open_book(book, "/cars/1?tab=plan")
  tab.type("Days until the visit", "0")
  tab
}

// The wheels whose rows speak of the lightest cut.
fn deepened(tab: BrowserTab) -> Text {
  rows(tab, "Work order")
    .filter(row => row.contains("lightest"))
    .map(row => Text(row[..2]))
    .join(" ")
}

// The life that's lost to reshaping and to matching partners.
fn losses(tab: BrowserTab) -> Text { tab.texts(css(".stats dd:nth-of-type(1)"))[..2].join(" ") }

test "a light cut to match is deepened in the work order, the drawings, the print and the sheet" {
  tab = plan_for_today(car_d(885.4))
  order = rows(tab, "Work order")
  expect [order[0], order[2], order[4]] == [
    "1L Reshape 890.0 15.0 875.0 26.0 → 32.0 20.0",
    "2L Cut to match 1L on its bogie 890.0 11.0 879.0 30.0 → 32.0 14.7",
    "3L Cut to match 1L on its car, deepened to the lightest cut 885.4 2.0 883.4 30.0 → 30.8 2.7",
  ]
  expect losses(tab) == "40.0 40.2"
  for drawn in [tab.texts(css(".wheel b")), tab.texts(css(".bar .cut"))] {
    expect drawn.join(" ") == "−15.0 −15.0 −11.0 −11.0 −2.0 −2.0 −2.0 −2.0"
  }

  // 3L has 4.8 mm of flange to lose, at 2 mm a year.
  expect tab.texts(css(".next-visit dd"))[0] == "2.4 years"

  tab.set_printing(true)
  expect deepened(tab) == "3L 3R 4L 4R"
  tab.set_printing(false)

  tab.click("Record the lathe visit")
  tab.click("Fill in the planned sizes")
  expect (tab.value("3L diameter"), tab.value("3L flange")) == ("883.4", "30.8")
}

test "only a cut of more than nothing and less than the lightest is deepened" {
  cases: List<(Length, Text)> = [
    (885, "3L Leave as it is 885.0 0.0 885.0"),
    (885.1, "3L Cut to match 1L on its car, deepened to the lightest cut 885.1 2.0 883.1"),
    (887, "3L Cut to match 1L on its car 887.0 2.0 885.0"),
    (887.1, "3L Cut to match 1L on its car 887.1 2.1 885.0"),
  ]
  for (rear, row) in cases {
    expect rows(plan_for_today(car_d(rear)), "Work order")[4].starts_with(row)
  }
}

test "the plan and Fleet go by the depot's lightest cut, and 0 deepens nothing" {
  cases: List<(Length, Text, Text)> = [
    (0, "on its car 885.4 0.4 885.0 30.0 → 30.1", "71.4"),
    (2, "lightest cut 885.4 2.0 883.4 30.0 → 30.8", "80.2"),
    (3, "lightest cut 885.4 3.0 882.4 30.0 → 31.2", "85.4"),
  ]
  for (lightest_cut, row, life_lost) in cases {
    tab = plan_for_today(Book { ..car_d(885.4), limits: Limits { ..example_limits, lightest_cut } })
    expect rows(tab, "Work order")[4..].all(text => text.contains(row))
    tab.click("Fleet")
    expect rows(tab, "Cars")[0].contains(" {life_lost} wheel-months")
  }
}

test "a wheel that's reshaped can still be cut a little more to match" {
  tab = plan_for_today(car_d(890.4))
  tab.click("Reshape 3L")
  tab.click("Reshape 3R")
  expect rows(tab, "Work order")[5..7] == [
    "3R Reshape, and cut 0.4 more to match 1L on its car 890.4 5.4 885.0 30.0 → 32.0 7.2",
    "4L Cut to match 1L on its car 890.4 5.4 885.0 30.0 → 32.0 7.2",
  ]
  expect deepened(tab) == ""
}

test "the extra metal is lost to matching, unless the cut is for damage" {
  tab = plan_for_today(steady_book([901.7, 900, 900, 900, 900, 900, 900, 900], [30; 8]))
  expect rows(tab, "Work order")[0].ends_with("the lightest cut 901.7 2.0 899.7 30.0 → 30.8 2.7")
  expect rows(tab, "Work order")[1..].all(row => row.contains("Leave as it is"))
  expect losses(tab) == "0.0 2.7"

  tab.type("Diameter lost to damage", "0.5")
  expect rows(tab, "Work order")[0] == "1L Reshape 901.7 2.0 899.7 30.0 → 30.8 2.7"
  expect losses(tab) == "2.7 0.0"
}

test "a new wheelset takes the lightest cut, as life lost to sizing" {
  tab = plan_for_today(steady_book([915; 8], [30; 8]))
  tab.click("Replace wheelset 1")
  expect rows(tab, "Work order")[0]
    == "1L Replace with a new wheel, and cut to match 2L on its bogie, deepened to the lightest cut Old wheel: ⌀ 915.0, flange 30.0 920.0 2.0 918.0 32.0 → 32.0 102.7"
  expect deepened(tab) == "1L 1R" and losses(tab) == "0.0 0.0"
  expect tab.texts(css(".stats > div"))[2] == "Life lost to sizing replacements 5.4 wheel-months"
}

test "spares are suggested and listed by their deeper cuts" {
  tab = plan_for_today(worn_book([:a], [spare_of("P", 864.3, 32), four_spares()[0]]))
  expect rows(tab, "Choices for axle 1") == [
    "S1 2.5 35.3 2.0 years In the plan",
    "P 4.0 37.4 2.0 years Fit",
    "A new wheelset 112.0 181.4 2.0 years Fit",
  ]

  tab.click("Fit P on axle 1")
  expect sizes(tab) == "862.3 862.3 860.0 860.0 860.0 860.0 860.0 860.0"
  expect deepened(tab) == "1L 1R"
}
