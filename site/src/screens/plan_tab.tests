import test_tabs { BrowserTab, css, open_tab }
import ../helpers { open_book, open_depot, open_long_cars, rows, sizes, steady_book }
import ../rules/helpers as samples { spare_of }
import ../rules/spares { Spare }
import ../rules/wheels { Length }

with test_tabs

fn cuts(tab: BrowserTab) -> List<Text> { tab.texts(css(".wheel b")) }

test "the suggested plan reshapes the wheel that's due, and says what that forces" {
  tab = open_depot("/cars/1")
  tab.click("Lathe plan")
  expect tab.is_visible("May 13, 2027")
  expect rows(tab, "Work order") == [
    "1L Cut to match 1R on its axle 895.0 14.5 880.5 29.6 → 32.0 17.4",
    "1R Reshape 895.0 15.0 880.0 26.0 → 32.0 10.3",
    "2L Cut to match 1R on its car 899.0 9.0 890.0 29.6 → 32.0 10.8",
    "2R Cut to match 1R on its car 899.0 9.0 890.0 29.6 → 32.0 10.8",
  ]
  expect cuts(tab) == ["−14.5", "−15.0", "−9.0", "−9.0"]
}

test "pressing a wheel takes it off the lathe, or puts it on" {
  tab = open_depot("/cars/1?tab=plan")
  tab.click("Reshape 1R")
  expect cuts(tab) == ["no cut", "no cut", "no cut", "no cut"]

  // 2L is 2.4 mm short of a full flange, and the other axle is already within 10 mm of 893.
  tab.click("Reshape 2L")
  expect cuts(tab) == ["no cut", "no cut", "−6.0", "−5.5"]

  tab.click("Reshape 1R")
  expect rows(tab, "Work order")[2]
    .starts_with("2L Reshape, and cut 3.0 more to match 1R on its car")
}

test "the day, the flange and damage each change the cuts, until they're put back" {
  tab = open_depot("/cars/1?tab=plan")
  tab.type("Days until the visit", "0")
  expect cuts(tab) == ["−12.0", "−12.5", "−6.5", "−6.5"]
  expect tab.is_visible("Sizes are as measured on Mar 1, 2027.")

  tab.type("Restore flanges to", "29")
  expect cuts(tab) == ["−4.5", "−5.0", "no cut", "no cut"]

  tab.type("Damaged wheel", "2R")
  tab.type("Diameter lost to damage", "30")
  expect cuts(tab) == ["−16.0", "−16.0", "−29.5", "−30.0"]

  tab.click("Wear")
  tab.click("Lathe plan")
  expect cuts(tab) == ["−16.0", "−16.0", "−29.5", "−30.0"]

  tab.click("Back to the suggested plan")
  expect cuts(tab) == ["−14.5", "−15.0", "−9.0", "−9.0"]
}

test "a wheel that can't take its cut is replaced with its mate, by a pair that fits the car" {
  tab = open_depot("/cars/2?tab=plan")
  expect rows(tab, "Work order")[1..] == [
    "1R Leave as it is 852.0 0.0 852.0 31.0 → 31.0 0.0",
    "2L Replace with a new wheel, and cut to match 1L on its car Old wheel: ⌀ 852.0, flange 25.9 920.0 58.0 862.0 32.0 → 32.0 64.6",
    "2R Replace with a new wheel, and cut to match 1L on its car Old wheel: ⌀ 852.0, flange 31.0 920.0 58.0 862.0 32.0 → 32.0 152.7",
  ]
  expect tab.is_checked("Replace wheelset 2") and tab.is_disabled("Replace wheelset 2")

  expect tab.texts(css(".replacement")) == [
    "Wheelset 2 has to go, as it would leave the lathe below the scrap size. To suit the rest of the car, a new one is turned down to 862.0 mm.",
  ]

  tab.click("Replace wheelset 1")
  expect tab.texts(css(".replacement"))[0] == "Wheelset 1 is replaced. A new one fits."
  expect tab.texts(css(".wheel small")) == ["⌀ 920.0", "⌀ 920.0", "⌀ 920.0", "⌀ 920.0"]
}

test "a wheelset that's too small to be matched has to go, and the plan says why" {
  book = steady_book([841.9, 841.3, 844, 844, 844, 844, 844, 844], [30; 8])
  tab = open_book(book, "/cars/1?tab=plan")
  tab.type("Days until the visit", "0")
  expect tab.texts(css(".replacement")) == [
    "Wheelset 1 has to go, as the lightest cut to match would leave a wheel at or below the scrap size. To suit the rest of the car, a new one is turned down to 848.0 mm.",
  ]
  expect tab.is_checked("Replace wheelset 1") and tab.is_disabled("Replace wheelset 1")
}

test "a cut to the scrap size isn't suggested, but can be chosen, and a lighter one saves the wheels" {
  tab = open_depot("/limits")
  tab.type("Scrap size", "880")
  tab.click("Save the limits")
  tab.visit("/cars/1?tab=plan")
  expect cuts(tab) == ["replace", "replace", "no cut", "no cut"]

  tab.type("Restore flanges to", "30")
  expect cuts(tab) == ["−9.5", "−10.0", "−4.0", "−4.0"]

  tab.click("Back to the suggested plan")
  tab.click("Replace wheelset 1")
  expect cuts(tab) == ["−14.5", "−15.0", "−9.0", "−9.0"]
  expect tab.texts(css(".next-visit dd.danger")) == ["0 days"]
}

test "a plan adds up the life that it costs, and says when the car is due again" {
  tab = open_depot("/cars/1?tab=plan")
  expect tab.texts(css("h2.work"))
    == ["Reshape 1 wheel, cut 3 to match for a visit on May 13, 2027"]

  // 1R has 6 mm of flange to lose again, at 5 mm a year.
  expect tab.texts(css(".stats > div")) == [
    "Life lost to reshaping 10.3 wheel-months",
    "Life lost to matching partners 39.0 wheel-months",
    "Due again after 14 months Thin flange on 1R",
  ]
  expect tab.texts(css(".differences li")) == [
    "On one axle at most 0.5 mm off the lathe 0.0 → 0.5",
    "On one car at most 10.0 mm off the lathe 4.0 → 10.0",
  ]

  tab.visit("/cars/2?tab=plan")
  expect tab.texts(css(".stats > div"))[2..4] == [
    "Life lost to sizing replacements 180.0 wheel-months",
    "Life left in replaced wheels 37.3 wheel-months",
  ]
  expect tab.texts(css(".bar .cut")).join(" ").trim() == "−58.0 −58.0"
  expect tab.count(css(".arc[data-from='1L']")) == 2
}

test "the bars show what's kept and what's cut, with an arc to each follower" {
  tab = open_depot("/cars/1?tab=plan")
  expect tab.texts(css(".bar .name")) == ["1L", "1R", "2L", "2R"]
  expect tab.texts(css(".bar .cut")) == ["−14.5", "−15.0", "−9.0", "−9.0"]
  expect sizes(tab) == "880.5 880.0 890.0 890.0"
  expect tab.count(css(".arc")) == 3 and tab.count(css(".arc[data-from='1R']")) == 3

  // The 59 mm from scrap to the largest wheel are drawn from 270 up to 84.
  tops = ["own", "forced", "kept"].map(
    part => tab.attribute(css(".bar:nth-child(2) .{part}"), "y") else ""
  )
  expect tops == ["96.6", "143.9", "143.9"]
  expect tab.attribute(css(".bar:nth-child(3) .forced"), "y") == "84"
  expect tab.attribute(css(".bar:nth-child(3) .kept"), "y") == "112.4"
}

test "a plan that leaves a worn wheel says so, and offers to add it" {
  tab = open_depot("/cars/1?tab=plan")
  tab.click("Reshape 1R")
  expect tab.texts(css(".next-visit dd.danger")) == ["0 days"]
  tab.click("Reshape 1R too")
  expect cuts(tab)[1] == "−15.0"
}

test "a visit that's put off past the limit gets a warning" {
  tab = open_depot("/cars/1?tab=plan")
  expect tab.count(css(".alert.danger")) == 0
  tab.type("Days until the visit", "80")
  expect tab.texts(css(".alert.danger")) == ["That's 7 days after the car reaches a limit."]
}

test "a car with no rates gets its cuts, and no made-up cost" {
  tab = open_depot("/cars/3?tab=plan")
  tab.click("Reshape 1L")
  expect cuts(tab) == ["−2.0", "−2.0", "no cut", "no cut"]
  expect tab.texts(css(".stats dd:nth-of-type(1)")) == ["?", "?", "?"]
}

test "a wheel's rings tell its own cut from one that's forced" {
  // 895, 880.5 and 880 mm are drawn at these radii, between 21 for scrap and 46 for new.
  tab = open_depot("/cars/1?tab=plan")
  for (wheel, radii) in [
    ("1L", ["38.1875", "38.1875", "33.65625"]),
    ("1R", ["38.1875", "33.5", "33.5"]),
  ] {
    button = "[aria-label='Reshape {wheel}']"
    expect ["own", "forced", "tire"].map(
      ring => tab.attribute(css("{button} .{ring}"), "r") else ""
    ) == radii.map(radius => Text(radius))
  }
}

test "a printed plan has its date and its work order, without the controls" {
  tab = open_depot("/cars/1?tab=plan")
  expect tab.is_visible("Restore flanges to")
  tab.set_printing(true)
  expect not tab.is_visible("Restore flanges to")
  expect tab.is_visible("for a visit on May 13, 2027") and rows(tab, "Work order").size == 4
  expect tab.is_visible("Sizes are estimates, 73 days on from the last measurements.")
}

test "every printed plan says where its sizes come from" {
  set_time_limit(120s)
  (car, days, note) = each(
    (1, 0, "Sizes are as measured on Mar 1, 2027."),
    (2, 0, "Sizes are estimates, 10 days on from the last measurements."),
    (3, 30, "Sizes are as measured on Feb 1, 2027."),
  )
  tab = open_depot("/cars/{car}?tab=plan")
  tab.type("Days until the visit", "{days}")
  tab.set_printing(true)
  expect tab.is_visible(note)
}

test "on six axles, a worn axle forces cuts on its bogie, and damage reaches the whole car" {
  // In a year the third axle is at 888 mm, and the others are at 896.
  tab = open_long_cars("/cars/1?tab=plan")
  expect tab.texts(css(".wheel small")).map(size => Text(size.replace("⌀ ", ""))).join(" ")
    == "892.0 892.0 892.0 892.0 888.0 888.0 896.0 896.0 896.0 896.0 896.0 896.0"
  expect rows(tab, "Work order")[3]
    == "2R Cut to match 3L on its bogie 896.0 4.0 892.0 30.0 → 31.6 10.7"
  expect tab.texts(css(".differences li")) == [
    "On one axle at most 0.5 mm off the lathe 0.0 → 0.0",
    "On one bogie at most 4.0 mm off the lathe 8.0 → 4.0",
    "On one car at most 10.0 mm off the lathe 8.0 → 8.0",
  ]

  tab.type("Damaged wheel", "6R")
  tab.type("Diameter lost to damage", "20")
  expect cuts(tab).join(" ")
    == "−10.0 −10.0 −10.0 −10.0 −2.0 −2.0 −16.0 −16.0 −16.0 −16.0 −19.5 −20.0"
}

test "on four axles, the switch on an axle replaces just its two wheels" {
  // In three years the front bogie is at 892 mm, and the rear one is at 876.
  tab = open_long_cars("/cars/2?tab=plan")
  expect cuts(tab).join(" ") == "−6.0 −6.0 −6.0 −6.0 no cut no cut no cut no cut"

  tab.click("Replace wheelset 3")
  expect cuts(tab).join(" ") == "−6.0 −6.0 −6.0 −6.0 replace replace no cut no cut"
  expect rows(tab, "Work order")[4].starts_with(
    "3L Replace with a new wheel, and cut to match 4L on its bogie Old wheel: ⌀ 876.0, flange 28.0 920.0 40.0 880.0"
  )
}

test "on a phone, the labels under the bars are large enough to read, and clear of each other" {
  set_time_limit(120s)
  tab = open_tab("/")
  tab.resize(360, 740)
  for (car, wheels) in [(7, 4), (2, 8), (6, 12)] {
    tab.visit("/cars/{car}?tab=plan")
    var labels = [tab.bounding_box(css("text.scrap"))].list()
    for bar in 1..=wheels {
      for part in ["name", "size"] {
        labels.push(tab.bounding_box(css(".bar:nth-child({bar}) .{part}")))
      }
    }

    frame = tab.bounding_box(css(".bars"))
    for at, a in labels {
      expect a.height >= 13.0 and a.y + a.height <= frame.y + frame.height
      for b in labels[..at] {
        across = max(a.x - b.x - b.width, b.x - a.x - a.width)
        down = max(a.y - b.y - b.height, b.y - a.y - a.height)
        expect across >= 8.0 or down >= 0.0
      }
    }
  }
}

// The rear bogie is due today, and the first axle needs a light cut to match in itself.
fn uneven_car(left: Length, right: Length, spares: List<Spare> = []) -> BrowserTab {
  book = steady_book(
    [left, right, 845, 845, 865, 865, 865, 865],
    [30, 30, 30, 30, 26, 26, 26, 26],
    spares,
  )
  open_book(book, "/cars/1?tab=plan")
}

test "a wheelset is replaced if the lightest cut to match would leave it days from the scrap size" {
  tab = uneven_car(842.7, 842.1)
  expect sizes(tab) == "849.0 849.0 845.0 845.0 850.0 850.0 850.0 850.0"
  expect tab.texts(css(".next-visit dd"))[0] == "15 months"
  expect tab.texts(css(".replacement")) == [
    "Wheelset 1 is replaced, as the lightest cut to match would leave a wheel within 90 days of the scrap size. To suit the rest of the car, a new one is turned down to 849.0 mm.",
  ]

  tab.click("Replace wheelset 1")
  expect sizes(tab) == "840.6 840.1 843.0 843.0 850.0 850.0 850.0 850.0"
  expect tab.texts(css(".next-visit dd"))[0] == "10 days"

  tab.click("Fleet")
  expect rows(tab, "Cars")[0].contains("Replace 1 wheelset, reshape 4 wheels 275.8 wheel-months")
}

test "a wheelset that the lightest cut leaves more than 90 days from the scrap size is kept" {
  // A tread loses 0.99 mm in 90 days.
  expect sizes(uneven_car(843.5, 842.9)).starts_with("849.0 849.0 845.0 845.0")
  expect sizes(uneven_car(843.6, 843)).starts_with("841.5 841.0 845.0 845.0")
}

// Why each replaced wheelset goes, from the front.
fn reasons(tab: BrowserTab) -> List<Text> {
  tab.texts(css(".replacement")).map(text => Text(text.cut('.').0))
}

const near_scrap_reason = "Wheelset 1 is replaced, as the lightest cut to match would leave a wheel within 90 days of the scrap size"

test "each wheelset that goes has its own reason, which doesn't change with the others' boxes" {
  book =
    steady_book([842.7, 842.1, 845, 845, 850, 850, 841.9, 841.3], [30, 30, 30, 30, 26, 26, 30, 30])
  tab = open_book(book, "/cars/1?tab=plan")
  forced: List<Text> = [
    "Wheelset 3 has to go, as it would leave the lathe below the scrap size",
    "Wheelset 4 has to go, as the lightest cut to match would leave a wheel at or below the scrap size",
  ]
  suggested = "849.0 849.0 845.0 845.0 855.0 855.0 855.0 855.0"
  expect reasons(tab) == [Text(near_scrap_reason)] + forced and sizes(tab) == suggested
  expect [1, 2, 3, 4].filter(axle => tab.is_disabled("Replace wheelset {axle}")) == [3, 4]

  tab.click("Replace wheelset 2")
  expect reasons(tab) == [Text(near_scrap_reason), "Wheelset 2 is replaced"] + forced
  expect tab.texts(css(".replacement"))[1] == "Wheelset 2 is replaced. A new one fits."
  expect sizes(tab) == ["920.0"; 8].join(" ")

  tab.click("Back to the suggested plan")
  tab.click("Replace wheelset 1")
  tab.click("Replace wheelset 1")
  expect reasons(tab) == [Text("Wheelset 1 is replaced")] + forced and sizes(tab) == suggested
}

// A tread has lost 0.1 mm after 10 days, and 1.0 after 92. The next two tests
// differ in whether the days before the visit are rounded together with the 90 after it.
test "a wheel's own cut is judged by its wear from the last measurements to 90 days after the visit" {
  tab = open_book(
    steady_book([856, 856, 850, 850, 850, 850, 850, 850], [26, 26, 30, 30, 30, 30, 30, 30]),
    "/cars/1?tab=plan",
  )
  for days in [0, 1] {
    tab.type("Days until the visit", "{days}")
    expect sizes(tab) == "841.0 841.0 845.0 845.0 850.0 850.0 850.0 850.0" and reasons(tab) == []
  }

  tab.type("Days until the visit", "2")
  expect sizes(tab) == "854.0 854.0 850.0 850.0 850.0 850.0 850.0 850.0"
  expect reasons(tab) == ["Wheelset 1 is replaced"] and cuts(tab)[2..].all(cut => cut == "no cut")
}

test "a deepened cut is judged by 90 days' wear from the size that the wheel leaves with" {
  tab = uneven_car(843.6, 843)
  for days in [2, 9] {
    tab.type("Days until the visit", "{days}")
    expect sizes(tab).starts_with("841.5 841.0") and reasons(tab) == []
  }

  tab.type("Days until the visit", "10")
  expect sizes(tab).starts_with("848.9 848.9") and reasons(tab) == [near_scrap_reason]
}

test "such a wheelset gets a spare, which stays suggested for its car once the box is cleared" {
  tab = uneven_car(842.7, 842.1, spares: [spare_of("S1", 846, 32)])
  expect tab.texts(css(".replacement")) == ["{near_scrap_reason}. Fit the spare S1."]
  expect sizes(tab).starts_with("846.0 846.0")

  tab.click("Replace wheelset 1")
  expect reasons(tab) == []
  tab.click("Spares")
  expect rows(tab, "Spares") == ["S1 846.0 32.0 846.0 32.0 Car D Mar 1, 2027"]
  tab.click("Fleet")
  expect rows(tab, "Cars")[0].contains(" 86.4 wheel-months")
  expect tab.texts(css(".stats dd"))[3..] == ["1", "0 must be new"]
}
