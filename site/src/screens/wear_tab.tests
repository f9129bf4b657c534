import test_tabs { BrowserTab, css, open_tab }
import ../rules/cars { Entry }
import ../rules/wheels { Length }
import ../helpers {
  book_with, entry, open_book, open_depot, open_long_cars, rows, unchanged_readings,
}

with test_tabs

test "a car says when it's due, and lists each wheel's sizes, rates and limit" {
  tab = open_depot("/")
  tab.click(css("table a", text: "Alder"))
  expect tab.texts(css(".verdict"))
    == ["Due at the lathe on May 13, 2027, in 73 days. Thin flange on 1R."]

  // The other flanges have two years left, which take in a leap day.
  expect rows(tab, "Wheels") == [
    "1L 896.0 5.00 30.0 2.00 Feb 28, 2029 Thin flange on 1L",
    "1R 896.0 5.00 27.0 5.00 May 13, 2027 Thin flange on 1R",
    "2L 900.0 5.00 30.0 2.00 Feb 28, 2029 Thin flange on 2L",
    "2R 900.0 5.00 30.0 2.00 Feb 28, 2029 Thin flange on 2R",
  ]
}

test "the drawing marks the wheel that's due, and shows its flange until another is picked" {
  tab = open_depot("/cars/1")
  expect tab.texts(css(".wheel[data-urgency=soon] span")) == ["⌀ 896.0 flange 27.0"]
  expect tab.attribute(css(".profile"), "aria-label") == "The flange is 27.0 mm thick"

  tab.click("Wheel 2L")
  expect tab.is_visible("The flange of 2L")
  expect tab.attribute(css(".profile"), "aria-label") == "The flange is 30.0 mm thick"

  // 900 mm is three quarters of the way from scrap to new, which are drawn at 21 and 46.
  expect tab.attribute(css(".wheel[aria-pressed=true] .tire"), "r") == "39.75"
}

test "a car with one inspection has sizes, and no rates or forecast" {
  tab = open_depot("/cars/3")
  expect tab.has_text(css(".verdict"), "No forecast yet.")
  expect rows(tab, "Wheels")[0] == "1L 920.0 32.0"
}

test "an address for a car that isn't there says so" {
  expect open_depot("/cars/99").is_visible("This car isn't in the book")
}

test "a chart fits a line on each side of the lathe visit, and runs the forecast to the limit" {
  tab = open_depot("/cars/1")
  chart = `svg[aria-label="Flange thickness of 1R, mm"]`
  expect tab.texts(css("{chart} .rate")) == ["4.01 a year", "5.00 a year"]
  expect tab.count(css("{chart} circle")) == 5

  // The chart is 470 wide for 985 days, and 218 high for 25 to 33 mm.
  expect tab.attribute(css("{chart} .lathe line"), "x1") == "214.2"
  expect tab.attribute(css("{chart} line.limit"), "y1") == "212.8"
  expect tab.attribute(css("{chart} .ahead"), "d") == "M388.3 185.5L423.2 212.8"
  expect tab.has_text(
    css(".basis"),
    "Its rates are fitted to 3 sets of measurements from Mar 1, 2026 to Mar 1, 2027.",
  )

  tab.click("Wheel 2R")
  expect tab.texts(css(".rate")) == ["1.00 a year", "2.00 a year", "4.01 a year", "5.00 a year"]
  expect tab.attribute(css(".chart:last-child circle:last-of-type"), "data-tip")
    == "900.0 mm on Mar 1, 2027"
}

test "the scrap size is drawn only on the chart of a wheel that's near it" {
  tab = open_depot("/cars/1")
  expect tab.texts(css("text.limit", showing: "scrap")) == []
  tab.visit("/cars/2")
  expect tab.texts(css("text.limit", showing: "scrap")) == ["scrap size"]
}

test "each axle shows the difference between its two wheels" {
  tab = open_depot("/cars/1?tab=log")
  tab.click("Correct the inspection of Mar 1, 2027")
  tab.type("1R diameter", "896.8")
  tab.click("Save")
  tab.click("Wear")
  expect tab.texts(css(".axle-tag")) == ["Δ 0.8", "Δ 0.0"]
}

test "a car with six axles has three on each bogie" {
  tab = open_tab("/cars/6")
  expect tab.texts(css(".bogie:last-child .disc text")) == ["4L", "4R", "5L", "5R", "6L", "6R"]
}

test "the flange is drawn to scale, beside its limit" {
  // A full flange of 32 mm is drawn from 30 to 108, and this one is 27 mm with a limit of 26.
  tab = open_depot("/cars/1")
  expect tab.attribute(css(".profile .gauge"), "d")?.contains("H95.8125") == true
  expect tab.attribute(css(".profile line.limit"), "x1") == "93.375"
}

test "the other three wheels each have a gray line on either side of the lathe visit" {
  tab = open_depot("/cars/1")
  expect tab.attribute(css(".chart:first-child .partners"), "d")?.bytes.count(c => c == 'M') == 6
}

test "a car can be due for the limit on a bogie, or on the whole car" {
  // The gaps are 4 mm now and grow by 4 mm a year, toward 8 on a bogie and 16 on a car.
  tab = open_long_cars("/cars/1")
  expect tab.texts(css(".verdict"))
    == ["Due at the lathe on Feb 29, 2028, in 12 months. 1L and 3L too far apart for one bogie."]

  // Each wheel's row has the first limit that it has a part in, as the larger wheel or the smaller.
  expect rows(tab, "Wheels")[3..7] == [
    "2R 898.0 2.00 31.0 1.00 Feb 29, 2028 2R and 3L too far apart for one bogie",
    "3L 894.0 6.00 31.0 1.00 Feb 29, 2028 1L and 3L too far apart for one bogie",
    "3R 894.0 6.00 31.0 1.00 Feb 29, 2028 1L and 3R too far apart for one bogie",
    "4L 898.0 2.00 31.0 1.00 Feb 28, 2030 4L and 3L too far apart for one car",
  ]

  tab.visit("/cars/2")
  expect tab.texts(css(".verdict"))
    == ["Due at the lathe on Feb 28, 2030, in 3.0 years. 1L and 3L too far apart for one car."]
}

test "a flange that's 0.1 mm from its limit is due soon, though it read the same twice" {
  tab = open_book(book_with(unchanged_readings()), "/cars/1")
  expect tab.texts(css(".verdict"))
    == ["Due at the lathe on Apr 7, 2027, in 37 days. Thin flange on 1L."]
  expect rows(tab, "Wheels") == [
    "1L 900.0 0.00 26.1 1.00 assumed Apr 7, 2027 Thin flange on 1L",
    "1R 900.0 0.00 30.0 1.00 assumed Feb 28, 2031 Thin flange on 1R",
    "2L 900.0 0.00 30.0 1.00 assumed Feb 28, 2031 Thin flange on 2L",
    "2R 900.0 0.00 30.0 1.00 assumed Feb 28, 2031 Thin flange on 2R",
  ]

  tab.click("Lathe plan")
  expect rows(tab, "Work order") == [
    "1L Reshape 900.0 15.0 885.0 26.0 → 32.0 72.0",
    "1R Cut to match 1L on its axle 900.0 14.5 885.5 29.9 → 32.0 69.6",
    "2L Cut to match 1L on its car 900.0 5.0 895.0 29.9 → 31.9 24.0",
    "2R Cut to match 1L on its car 900.0 5.0 895.0 29.9 → 31.9 24.0",
  ]

  tab.click("Fleet")
  expect rows(tab, "Cars")[0].starts_with("Gum Due soon")
}

test "the least flange wear can be lowered, or turned off" {
  (least, verdict, first_row) = each(
    (
      "0.5",
      "Due at the lathe on May 13, 2027",
      "1L 900.0 0.00 26.1 0.50 assumed May 13, 2027 Thin flange on 1L",
    ),
    ("0", "No lathe visit is in sight.", "1L 900.0 0.00 26.1 0.00"),
  )
  tab = open_book(book_with(unchanged_readings()), "/limits")
  tab.type("Least flange wear", least)
  tab.click("Save the limits")
  tab.visit("/cars/1")
  expect tab.has_text(css(".verdict"), verdict) and rows(tab, "Wheels")[0] == first_row
  expect tab.screen().contains("assumed") == (least != "0")
}

test "no wear is assumed for a car that has no rates" {
  tab = open_book(book_with(unchanged_readings()[1..]), "/cars/1")
  expect tab.has_text(css(".verdict"), "No forecast yet.")
  expect rows(tab, "Wheels")[0] == "1L 900.0 26.1"
}

// A year in which every tread loses 4 mm, and every flange 2.
fn steady_year() -> List<Entry> {
  [
    entry("2025-01-01", :inspection, [920; 4], [32; 4]),
    entry("2026-01-01", :inspection, [916; 4], [30; 4]),
  ]
}

test "a reading that's 0.2 mm out, 60 days after a visit, doesn't make a car due for a drift" {
  since = [
    entry("2026-12-31", :lathe, [900; 4], [32; 4]),
    entry("2027-01-30", :inspection, [899.7; 4], [31.8; 4]),
    entry("2027-03-01", :inspection, [899.6, 899.2, 899.4, 899.4], [31.6; 4]),
  ]
  tab = open_book(book_with(steady_year() + since), "/cars/1")
  expect tab.texts(css(".verdict"))
    == ["Due at the lathe on Jun 20, 2029, in 2.3 years. Thin flange on 1L."]
  expect rows(tab, "Wheels") == [
    "1L 899.6 3.96 31.6 2.43 Jun 20, 2029 Thin flange on 1L",
    "1R 899.2 4.02 31.6 2.43 Jun 20, 2029 Thin flange on 1R",
    "2L 899.4 3.99 31.6 2.43 Jun 20, 2029 Thin flange on 2L",
    "2R 899.4 3.99 31.6 2.43 Jun 20, 2029 Thin flange on 2R",
  ]
  expect tab.texts(css(".basis"))[0].ends_with(
    "Its flange rates are fitted to 3 sets of measurements from Dec 31, 2026 to Mar 1, 2027. "
      + "Its diameter rates are fitted to 5 sets of measurements from Jan 1, 2025 to Mar 1, 2027, "
      + "leaving out the steps that the lathe made."
  )
}

// Four years in which a flange loses 1.2 mm a year, then a lathe visit and today's inspection.
fn fast_flange(visit: Str, diameter: Length, flanges: [Length]) -> BrowserTab {
  entries = [
    entry("2022-03-01", :inspection, [920; 4], [32; 4]),
    entry("2026-03-01", :inspection, [904; 4], [27.2; 4]),
    entry(visit, :lathe, [892; 4], [32; 4]),
    entry("2027-03-01", :inspection, [diameter; 4], flanges),
  ]
  open_book(book_with(entries), "/cars/1")
}

// Each wheel's figure in one column of the table, which are counted from 1.
fn figures(tab: BrowserTab, column: Int) -> List<Text> {
  rows(tab, "Wheels").map(row => Text(row.words().list()[column - 1]))
}

test "a flange that has worn fast since its cut goes by that, and not by its earlier years" {
  // 1L has lost 5.2 mm in 181 days, and has 0.8 left.
  tab = fast_flange("2026-09-01", 890, [26.8, 31.7, 31.7, 31.7])
  expect figures(tab, 5) == ["10.49", "1.19", "1.19", "1.19"]
  expect figures(tab, 3) == ["4.00", "4.00", "4.00", "4.00"]
  expect tab.texts(css(".verdict"))
    == ["Due at the lathe on Mar 29, 2027, in 28 days. Thin flange on 1L."]

  tab.click("Fleet")
  expect rows(tab, "Cars")[0].starts_with("Gum Due soon Mar 29, 2027")
}

test "a fast flange shows once its run is 60 days long, and not a day sooner" {
  (visit, first_rate, due) =
    each(("2026-12-31", "6.08", "Dec 27, 2027"), ("2027-01-01", "1.21", "Apr 18, 2031"))
  tab = fast_flange(visit, 891.4, [31, 32, 32, 32])
  expect figures(tab, 5) == [first_rate, "1.20", "1.20", "1.20"]
  expect tab.has_text(css(".verdict"), "Due at the lathe on {due},")
}

test "the Wear tab says which flanges go by their recent rate, and the chart and the plan use it" {
  tab = fast_flange("2026-09-01", 890, [26.8, 31.7, 31.7, 31])
  expect rows(tab, "Wheels")[..2] == [
    "1L 890.0 4.00 26.8 10.49 recent Mar 29, 2027 Thin flange on 1L",
    "1R 890.0 4.00 31.7 1.19 Dec 14, 2031 Thin flange on 1R",
  ]
  expect tab.texts(css(".basis"))[0].ends_with(
    "the lathe made. Flanges that have thinned faster since Sep 1, 2026 go by that recent rate: 1L, 2R."
  )

  // The chart is 470 wide for 2,036 days, and 218 high for 24 to 34 mm. 1L has 28 days left.
  expect tab.attribute(css(".chart:first-child .ahead"), "d") == "M461.5 179L468 196.5"

  // A cut of 15 mm lasts 6.0 months, at 4 mm a year on the tread and 2.5 × 10.49 for the flange.
  tab.click("Lathe plan")
  expect rows(tab, "Work order")[0] == "1L Reshape 889.7 15.0 874.7 26.0 → 32.0 6.0"
}

test "with a third entry, a fast flange's rate is its fitted one, and isn't called recent" {
  entries = [
    entry("2022-03-01", :inspection, [920; 4], [32; 4]),
    entry("2026-03-01", :inspection, [904; 4], [27.2; 4]),
    entry("2026-09-01", :lathe, [892; 4], [32; 4]),
    entry("2026-12-01", :inspection, [891; 4], [29.4, 31.9, 31.9, 31.9]),
    entry("2027-03-01", :inspection, [890; 4], [26.8, 31.7, 31.7, 31.7]),
  ]
  tab = open_book(book_with(entries), "/cars/1")
  expect rows(tab, "Wheels")[0] == "1L 890.0 4.03 26.8 10.49 Mar 29, 2027 Thin flange on 1L"
  expect figures(tab, 3) == ["4.03", "4.03", "4.03", "4.03"]
  expect rows(tab, "Wheels")[1..].all(row => row.contains(" 31.7 1.00 assumed "))
  expect not tab.texts(css(".basis"))[0].contains("recent")
  expect tab.has_text(css(".verdict"), "Due at the lathe on Mar 29, 2027,")
}

test "a recent rate that's no faster than the least flange wear leaves the flange assumed" {
  entries = [
    entry("2022-03-01", :inspection, [920; 4], [32; 4]),
    entry("2026-02-01", :inspection, [904; 4], [32; 4]),
    entry("2026-03-01", :lathe, [892; 4], [32; 4]),
    entry("2027-03-01", :inspection, [888; 4], [31.1, 31, 30.9, 32]),
  ]
  tab = open_book(book_with(entries), "/cars/1")
  expect figures(tab, 5) == ["1.00", "1.00", "1.10", "1.00"]
  expect figures(tab, 6) == ["assumed", "assumed", "recent", "assumed"]
}
