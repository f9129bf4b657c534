// Lemmas about runs. Most are steps toward `forecast.visits_change_no_rate`.
part of runs

proof fn joined_crosses_no_visit(car: Car, run: Run) {
  require run.last < car.entries.size
  require every at in run.first + 1..=run.last { is_joined(car.entries, at) }
  claim run.crosses_no_visit(car)

  car.is_in_order(car.entries.size)
}

// What the lathe did has no say in where the runs end.
pub proof fn same_runs(a: Car, b: Car) {
  require differ_only_at_visits(a, b)
  require runs_of(a) returns _ and runs_of(b) returns _
  claim runs_of(a) == runs_of(b)

  same_first_runs(a, b, runs_of(a).size)
}

proof fn same_first_runs(a: Car, b: Car, count: Size) {
  require differ_only_at_visits(a, b)
  require runs_of(a) returns _ and runs_of(b) returns _
  require count <= runs_of(a).size
  claim count <= runs_of(b).size and every i in 0..count { runs_of(a)[i] == runs_of(b)[i] }

  if count > 0 {
    same_first_runs(a, b, count - 1)
    (x, y) = (runs_of(a)[count - 1], runs_of(b)[count - 1])

    // If one run ended first, the entry after it would be joined in only one of the records.
    if x.last < y.last {
      prove runs_of(a)[count].first == x.last + 1
      joined_alike(a, b, x.last + 1)
    }

    if y.last < x.last { joined_alike(a, b, y.last + 1) }
  }
}

proof fn joined_alike(a: Car, b: Car, at: Size) {
  require differ_only_at_visits(a, b) and at < a.entries.size
  claim is_joined(a.entries, at) == is_joined(b.entries, at)

  a.is_in_order(a.entries.size)
  if at > 0 and a.entries[at].kind != :lathe and not shares_a_day(a.entries, at) {
    prove not is_a_lathe_day(a, a.entries[at].day())
  }
}

// Within a run, the steps from each entry to the next add up to the same change from its start.
pub proof fn same_moves(a: Car, b: Car, run: Run, at: Size, wheel: Wheel) {
  require differ_only_at_visits(a, b) and run.crosses_no_visit(a)
  require run.first <= at <= run.last and wheel < a.layout.wheel_count()
  claim moves_alike(a, b, run.first, at, wheel)

  if at > run.first {
    same_moves(a, b, run, at - 1, wheel)
    a.is_in_order(a.entries.size)
    prove not is_a_lathe_day(a, a.entries[at].day())
  }
}
