import ./helpers { car_with, uniform }

fn bounds(entries: [Entry]) -> List<(Int, Int)> {
  runs_of(car_with(entries)).map(run => (Int(run.first), Int(run.last)))
}

expect bounds([]) == []

test "a lathe visit starts a run, even one that changed nothing" {
  expect bounds([
    uniform("2026-01-01", :inspection, 900, 30),
    uniform("2026-02-01", :inspection, 899, 29),
    uniform("2026-03-01", :lathe, 899, 29),
    uniform("2026-04-01", :inspection, 898, 28),
    uniform("2026-05-01", :lathe, 880, 32),
  ]) == [(0, 1), (2, 3), (4, 4)]
}

test "an inspection on the day of a lathe visit is in neither of its runs" {
  expect bounds([
    uniform("2026-01-01", :inspection, 900, 30),
    uniform("2026-03-01", :inspection, 890, 30),
    uniform("2026-03-01", :lathe, 890, 30),
    uniform("2026-04-01", :inspection, 889, 29),
  ]) == [(0, 0), (1, 1), (2, 3)]
}

test "a visit that nobody wrote down starts a run, and a gauge's error doesn't" {
  first = uniform("2026-01-01", :inspection, 900, 28)
  expect bounds([first, uniform("2026-02-01", :inspection, 902.9, 29.4)]) == [(0, 1)]
  expect bounds([first, uniform("2026-02-01", :inspection, 890, 29.5)]) == [(0, 0), (1, 1)]
  expect bounds([first, uniform("2026-02-01", :inspection, 903, 28)]) == [(0, 0), (1, 1)]
}
