import ./cars { Entry }
import ./helpers { car_with, uniform }

// The dates are multiples of 73 days apart, which is a fifth of a year.
const earlier_run = [
  uniform("2025-01-01", :inspection, 900, 30),
  uniform("2025-03-15", :inspection, 899, 29.6),
  uniform("2025-05-27", :inspection, 898, 29.2),
]

fn fitted(entries: [Entry]) -> Wear? {
  car = car_with(entries)
  runs = evidence(car)
  if runs.is_empty() { none } else { wear_of(car, runs, 0) }
}

expect fitted(earlier_run) == Wear { flange: 2, diameter: 5 }

test "there's no rate until one run covers four weeks" {
  first = uniform("2025-01-01", :inspection, 900, 30)
  expect fitted([]) is none
  expect fitted([first, uniform("2025-01-28", :inspection, 899, 29)]) is none
  expect fitted([first, uniform("2025-01-29", :inspection, 899, 29)])
    == Wear { flange: 13.04, diameter: 13.04 }
  expect fitted([first, uniform("2026-01-01", :lathe, 880, 30)]) is none
}

test "every reading counts, and not just the two ends" {
  // About its average, the days are -1.5, -0.5, 0.5 and 1.5 fifths, so the slope is 4/5 mm a fifth.
  expect fitted([
    uniform("2025-01-01", :inspection, 900, 30),
    uniform("2025-03-15", :inspection, 900, 30),
    uniform("2025-05-27", :inspection, 898, 30.1),
    uniform("2025-08-08", :inspection, 898, 30.1),
  ]) == Wear { flange: 0, diameter: 4 }
}

test "a young run leans on earlier ones, and then takes over" {
  var entries = earlier_run.list()
  entries.push(uniform("2025-08-08", :lathe, 880, 32))
  expect fitted(entries) == Wear { flange: 2, diameter: 5 }

  // The earlier run has four times the variation in days: (4 × 5 + 10) / 5 and (4 × 2 + 5) / 5.
  entries.push(uniform("2025-10-20", :inspection, 878, 31))
  expect fitted(entries) == Wear { flange: 2.6, diameter: 6 }

  // After 146 days it has taken over for the flange. For the diameter, the two runs weigh the same.
  entries.push(uniform("2026-01-01", :inspection, 876, 30))
  expect fitted(entries) == Wear { flange: 5, diameter: 7.5 }

  entries.push(uniform("2026-03-15", :inspection, 874, 29))
  expect fitted(entries) == Wear { flange: 5, diameter: 10 }
}

test "three entries take over for flanges once they cover 60 days, and not a day sooner" {
  runs_used = ["2025-10-06", "2025-10-07"].map(
    day => evidence(
      car_with(
        earlier_run.list() + [
          uniform("2025-08-08", :lathe, 880, 32),
          uniform("2025-09-08", :inspection, 879, 31.5),
          uniform(day, :inspection, 878, 31),
        ]
      )
    ).flange.size
  )

  expect runs_used == [2, 1]
}

test "they take over for diameters once they cover 180 days" {
  rates = ["2026-09-02", "2026-09-03"].map(visit => fitted([
    uniform("2025-01-01", :inspection, 920, 32),
    uniform("2026-01-01", :inspection, 916, 30),
    uniform(visit, :lathe, 900, 32),
    uniform("2026-12-01", :inspection, 898, 31.5),
    uniform("2027-03-01", :inspection, 896, 31),
  ]))

  expect rates == [Wear { flange: 2.03, diameter: 8.11 }, Wear { flange: 2.04, diameter: 4.81 }]
}

type Depth = Length where it <= 100

test "the depth of a cut makes no difference to a rate" (cut: Depth, gain: Depth) {
  var entries = earlier_run.list()
  entries.push(uniform("2025-05-28", :lathe, 898 - cut, 29 + gain))
  entries.push(uniform("2025-08-09", :inspection, 896 - cut, 28 + gain))
  expect fitted(entries) == Wear { flange: 2.6, diameter: 6 }
}

test "nor does it tip a rate that's halfway between two hundredths" {
  // A tenth in 100 days is 0.365 mm a year.
  rates = List.filled_by(20, deeper => {
    size = 880 - Mm.units(deeper)
    fitted([
      uniform("2024-06-01", :inspection, 900, 30),
      uniform("2025-01-01", :lathe, size, 32),
      uniform("2025-04-11", :inspection, size - 0.1, 32),
    ])?.diameter
  })

  expect rates[0] is some(0.36 | 0.37) and rates.all(rate => rate == rates[0])
}
