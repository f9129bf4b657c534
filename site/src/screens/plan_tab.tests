import test_tabs { BrowserTab, css }
import ../helpers { open_depot, rows }

with test_tabs

fn cuts(tab: BrowserTab) -> List<Text> { tab.texts(css(".wheel b")) }

test "the suggested plan reshapes the wheel that's due, and says what that forces" {
  tab = open_depot("/cars/1")
  tab.click("Lathe plan")
  expect tab.is_visible("May 13, 2027")
  expect rows(tab, "Work order") == [
    "1L Cut to match 1R on its axle 895.0 14.5 880.5 29.6 → 32.0 17.4",
    "1R Reshape 895.0 15.0 880.0 26.0 → 32.0 10.3",
    "2L Cut to match 1R on its car 899.0 9.0 890.0 29.6 → 32.0 10.8",
    "2R Cut to match 1R on its car 899.0 9.0 890.0 29.6 → 32.0 10.8",
  ]
  expect cuts(tab) == ["−14.5", "−15.0", "−9.0", "−9.0"]
}

test "pressing a wheel takes it off the lathe, or puts it on" {
  tab = open_depot("/cars/1?tab=plan")
  tab.click("Reshape 1R")
  expect cuts(tab) == ["no cut", "no cut", "no cut", "no cut"]

  // 2L is 2.4 mm short of a full flange, and the other axle is already within 10 mm of 893.
  tab.click("Reshape 2L")
  expect cuts(tab) == ["no cut", "no cut", "−6.0", "−5.5"]

  tab.click("Reshape 1R")
  expect rows(tab, "Work order")[2]
    .starts_with("2L Reshape, and cut 3.0 more to match 1R on its car")
}

test "the day, the flange and damage each change the cuts, until they're put back" {
  tab = open_depot("/cars/1?tab=plan")
  tab.type("Days until the visit", "0")
  expect cuts(tab) == ["−12.0", "−12.5", "−6.5", "−6.5"]
  expect tab.is_visible("Sizes are as measured on Mar 1, 2027.")

  tab.type("Restore flanges to", "29")
  expect cuts(tab) == ["−4.5", "−5.0", "no cut", "no cut"]

  tab.type("Damaged wheel", "2R")
  tab.type("Diameter lost to damage", "30")
  expect cuts(tab) == ["−16.0", "−16.0", "−29.5", "−30.0"]

  tab.click("Wear")
  tab.click("Lathe plan")
  expect cuts(tab) == ["−16.0", "−16.0", "−29.5", "−30.0"]

  tab.click("Back to the suggested plan")
  expect cuts(tab) == ["−14.5", "−15.0", "−9.0", "−9.0"]
}

test "a wheel that can't take its cut is replaced with its mate, by a pair that fits the car" {
  tab = open_depot("/cars/2?tab=plan")
  expect rows(tab, "Work order")[1..] == [
    "1R Leave as it is 852.0 0.0 852.0 31.0 → 31.0 0.0",
    "2L Replace, with a wheel sized to match 1L on its car 852.0 862.0 25.9 → 32.0 11.1",
    "2R Replace, with a wheel sized to match 1L on its car 852.0 862.0 31.0 → 32.0 26.2",
  ]
  expect tab.is_checked("Replace wheelset 2") and tab.is_disabled("Replace wheelset 2")

  tab.click("Replace wheelset 1")
  expect tab.texts(css(".wheel small")) == ["⌀ 920.0", "⌀ 920.0", "⌀ 920.0", "⌀ 920.0"]
}
