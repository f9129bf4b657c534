import json
import test_tabs { BrowserTab, css }
import ../helpers { open_book, rows, sizes, steady_book, worn_book }
import ../rules/helpers as samples { four_spares, uneven_spare }

with test_tabs

// The serial on each replaced axle, from the front, or "new".
fn fitted(tab: BrowserTab) -> List<Text> {
  tab.texts(css(".replacement"))
    .map(text => (text.cut_text("Fit the spare ").1 else "new").replace(".", ""))
}

test "an axle lists its choices by metal, and picking one changes the plan" {
  tab = open_book(worn_book([:a]), "/cars/1?tab=plan")
  expect rows(tab, "Choices for axle 1") == [
    "S1 2.5 35.3 2.0 years In the plan",
    "S2 12.0 48.0 2.0 years Fit",
    "S3 32.0 74.6 2.0 years Fit",
    "A new wheelset 112.0 181.4 2.0 years Fit",
    "S4 Can't be fitted: its own cut of 10.0 mm would leave 1L within 90 days of the scrap size. Fit",
  ]
  expect tab.is_disabled("Fit S4 on axle 1")
  expect sizes(tab) == "863.5 863.0 860.0 860.0 860.0 860.0 860.0 860.0"

  tab.click("Fit S2 on axle 1")
  expect sizes(tab) == "850.0 850.0 854.0 854.0 860.0 860.0 860.0 860.0"
  tab.click("Fit a new wheelset on axle 1")
  expect fitted(tab) == ["new"]
  tab.click("Back to the suggested plan")
  expect fitted(tab) == ["S1"]

  tab.click("Fit S3 on axle 1")
  tab.set_printing(true)
  expect not tab.is_visible("Fit S3 on axle 1")
  expect rows(tab, "Work order")[0]
    == "1L Replace with spare S3, reshape, and cut 6.0 more to match 2L on its bogie Old wheel: ⌀ 852.0, flange 26.0 880.0 16.0 864.0 28.0 → 32.0 37.3"
}

test "a thinner flange lets a small spare be picked, and the pick gives way once it can't be" {
  tab = open_book(worn_book([:a]), "/cars/1?tab=plan")
  tab.type("Restore flanges to", "31")
  tab.click("Fit S4 on axle 1")
  expect sizes(tab) == "843.0 843.0 847.0 847.0 853.0 853.0 853.0 853.0"
  expect rows(tab, "Work order")[0].ends_with("850.5 7.5 843.0 28.0 → 31.0 26.0")
  expect rows(tab, "Choices for axle 1")[3] == "S4 69.0 123.8 9 months In the plan"
  expect tab.texts(css(".next-visit dd")) == ["9 months", "1L at scrap size"]

  tab.type("Restore flanges to", "32")
  expect fitted(tab) == ["S1"]
}

test "a pick that another tab removes gives way to the suggestion" {
  tab = open_book(worn_book([:a]), "/cars/1?tab=plan")
  tab.click("Fit S3 on axle 1")
  tab.store(:local, "wheel-book", json.encode(worn_book([:a], four_spares()[..2].list())))
  expect fitted(tab) == ["S1"]
}

test "two axles get different spares, and neither lists the other's" {
  tab = open_book(worn_book([:b]), "/cars/1?tab=plan")
  expect fitted(tab) == ["S1", "S2"]
  expect sizes(tab) == "854.0 854.0 850.0 850.0 860.0 860.0 860.0 860.0"
  expect rows(tab, "Choices for axle 2").map(row => Text(row[..7]))
    == ["S2 21.0", "S3 28.5", "A new w", "S4 Can'"]

  tab.click("Fit S3 on axle 2")
  expect sizes(tab) == "863.5 863.0 867.0 867.0 860.0 860.0 860.0 860.0"
}

test "a spare that a car ahead has taken is marked, and can be picked" {
  tab = open_book(worn_book([:c, :a]), "/cars/1?tab=plan")
  expect fitted(tab) == ["S2"]
  expect rows(tab, "Choices for axle 1")[0]
    .starts_with("S1 Suggested for Car A on Mar 1, 2027 3.0 ")
  tab.click("Fit S1 on axle 1")
  expect fitted(tab) == ["S1"]
}

test "a pick on an axle that's kept after all doesn't hold its spare, or take it back later" {
  tab = open_book(worn_book([:a]), "/cars/1?tab=plan")
  for step in [
    "Replace wheelset 2", "Fit S3 on axle 2", "Replace wheelset 2", "Replace wheelset 3",
    "Fit S3 on axle 3", "Replace wheelset 2",
  ] {
    tab.click(step)
  }

  expect fitted(tab)[2] == "S3"
}

test "a spare that the lightest cut would scrap isn't suggested, and its row says why" {
  book = steady_book([844; 8], [26, 26, 30, 30, 30, 30, 30, 30], spares: [
    uneven_spare("U", 841.9, 841.3),
  ])
  tab = open_book(book, "/cars/1?tab=plan")
  expect fitted(tab) == ["new"] and tab.is_disabled("Fit U on axle 1")
  expect rows(tab, "Choices for axle 1")[1]
    == "U Can't be fitted: the lightest cut to match would leave 1L at or below the scrap size. Fit"
}

test "a spare that the lightest cut would leave within 90 days of the scrap size can't be fitted" {
  tab = open_book(worn_book([:a], [uneven_spare("S1", 842.7, 842.1)]), "/cars/1?tab=plan")
  expect fitted(tab) == ["new"] and tab.is_disabled("Fit S1 on axle 1")
  expect sizes(tab) == "864.0 864.0 860.0 860.0 860.0 860.0 860.0 860.0"
  expect rows(tab, "Choices for axle 1")[1]
    == "S1 Can't be fitted: the lightest cut to match would leave 1L within 90 days of the scrap size. Fit"

  tab.store(:local, "wheel-book", json.encode(worn_book([:a], [uneven_spare("S1", 843.6, 843)])))
  expect fitted(tab) == ["S1"] and sizes(tab).starts_with("841.5 841.0")
}
