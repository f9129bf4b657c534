import test_tabs { css, open_tab, role }
import ../helpers { book_with, entry, older_book, open_book, open_depot, rows }
import ../rules/book { Book }

with test_tabs

test "new limits change the forecast and the plan" {
  tab = open_depot("/limits")
  tab.type("Thinnest flange", "25")
  tab.type("Cut per mm of flange", "2")
  tab.type("On one car, off the lathe", "15.9")
  tab.click("Save the limits")
  expect tab.is_disabled("Save the limits")

  // 1R now lasts 146 days, and needs 7 × 2 mm. The other axle starts 4 mm larger.
  tab.visit("/cars/1?tab=plan")
  expect tab.has_text(css(".verdict"), "in 5 months") and tab.is_visible("Jul 25, 2027")
  expect tab.texts(css(".wheel b")) == ["−13.5", "−14.0", "−2.1", "−2.1"]
}

test "Limits says that the lightest cut covers every cut" {
  expect open_depot("/limits").screen().contains("The lightest cut covers every cut")
}

test "a lower scrap size saves a wheelset" {
  tab = open_depot("/limits")
  tab.type("Scrap size", "830")
  tab.click("Save the limits")
  tab.click("Fleet")
  expect rows(tab, "Cars")[0].contains("Reshape 1 wheel, cut 3 to match")
}

test "limits that make no sense are refused, with the field that's at fault" {
  tab = open_depot("/limits")
  for (field, text, fault) in [
    ("Scrap size", "920", "has to be less than “Diameter when new”"),
    ("Thinnest flange", "33", "has to be less than “Full flange”"),
    ("Lightest cut", "", "needs a number, with at most one decimal place"),
    ("Least flange wear", "-1", "needs a number, with at most one decimal place"),
    ("Least flange wear", "0.25", "needs a number, with at most one decimal place"),
    ("Least flange wear", "", "needs a number, with at most one decimal place"),
    ("Cut per mm of flange", "0", "has to be from 0.1 to 20"),
    ("On one bogie, in service", "17", "can't be more than “On one car, in service”"),
    ("On one axle, off the lathe", "2.1", "has to be less than “On one axle, in service”"),
  ] {
    tab.type(field, text)
    tab.click("Save the limits")
    expect tab.texts(role(:alert)) == ["“{field}” {fault}."] and tab.is_focused(field)
    tab.click("Discard changes")
  }
}

test "the form follows Undo" {
  tab = open_depot("/limits")
  tab.type("Scrap size", "830")
  tab.click("Save the limits")
  tab.click("Undo")
  expect tab.value("Scrap size") == "840.0"
}

test "an older book gets a least flange wear of 1.0, and keeps a 0 once that's entered" {
  tab = open_tab("/")
  tab.store(:local, "wheel-book", older_book)
  tab.visit("/limits")
  expect tab.count(role(:alert)) == 0 and tab.value("Least flange wear") == "1.0"
  expect tab.texts(css("label:has(#least_flange_wear)")) == ["Least flange wear mm a year"]
  tab.click("Fleet")
  expect rows(tab, "Cars")[0].starts_with("Gum Due soon Apr 7, 2027")

  tab.click("Limits")
  tab.type("Least flange wear", "0")
  tab.click("Save the limits")
  tab.reload()
  expect tab.value("Least flange wear") == "0.0"
}

test "an off-the-lathe limit that equals its limit for service is refused, and both are named" {
  tab = open_depot("/limits")
  for (tie, equal) in [("axle", "2"), ("bogie", "8"), ("car", "16")] {
    field = "On one {tie}, off the lathe"
    tab.type(field, equal)
    tab.click("Save the limits")
    expect tab.texts(role(:alert)) == ["“{field}” has to be less than “On one {tie}, in service”."]
    expect tab.is_focused(field) and tab.is_disabled("Undo")
    tab.click("Discard changes")
  }
}

// Its limits off the lathe are those for service, and its first axle has just reached its 2 mm.
fn book_with_equal_limits() -> Book {
  var book = book_with([
    entry("2026-03-01", :inspection, [904, 903, 904, 904], [31; 4]),
    entry("2027-03-01", :inspection, [900, 898, 900, 900], [30; 4]),
  ])
  book.limits.off_lathe = book.limits.in_service
  book
}

test "a book with equal limits opens as it was, and Limits points out each pair until it's mended" {
  tab = open_book(book_with_equal_limits(), "/")
  expect rows(tab, "Cars")[0].starts_with(
    "Gum Due now Mar 1, 2027 today 1L and 1R too far apart for one axle Nothing to cut"
  )

  tab.click("Limits")
  ties = ["axle", "bogie", "car"]
  expect ties.map(tie => tab.value("On one {tie}, off the lathe")) == ["2.0", "8.0", "16.0"]
  expect tab.texts(css(".warning")) == ties.map(
    tie => "“On one {tie}, off the lathe” has to be less than “On one {tie}, in service”. "
      + "While they're equal, a car that's due can be planned as “Nothing to cut”."
  )

  for (typed, is_taken) in [
    (["2", "4", "10"], false),
    (["0.5", "8", "10"], false),
    (["0.5", "4", "16"], false),
    (["1.9", "4", "10"], true),
  ] {
    for at, tie in ties { tab.type("On one {tie}, off the lathe", typed[at]) }
    tab.click("Save the limits")
    expect (tab.count(role(:alert)), tab.count(css(".warning")))
      == if is_taken { (0, 0) } else { (1, 3) }
  }

  tab.visit("/cars/1?tab=plan")
  expect tab.texts(css(".wheel b")) == ["−2.0", "no cut", "no cut", "no cut"]
}
