// Steps toward `forecast.visits_change_no_rate` and `history.fit_reads_only_its_run`.
part of wear

pub proof fn same_evidence(a: Car, b: Car) {
  require differ_only_at_visits(a, b)
  require evidence(a) returns _ and evidence(b) returns _
  claim evidence(a) == evidence(b)

  same_runs(a, b)
  filter_same(runs_of(a), run => is_long_enough(a, run), run => is_long_enough(b, run))
}

// A trend depends on nothing but its run's dates, and on how its wheel changes within the run.
pub proof fn same_trend(a: Car, b: Car, run: Run, wheel: Wheel, measure: Measure) {
  require a.layout == b.layout and wheel < a.layout.wheel_count()
  require run.crosses_no_visit(a) and run.crosses_no_visit(b)
  require every at in run.first..=run.last {
    a.entries[at].day() == b.entries[at].day() and moves_alike(a, b, run.first, at, wheel)
  }

  claim identical(trend_of(a, run, wheel, measure), trend_of(b, run, wheel, measure))

  prove identical(changes_in(a, run, wheel, measure), changes_in(b, run, wheel, measure))
}

proof fn same_rate(a: Car, b: Car, runs: [Run], wheel: Wheel, measure: Measure) {
  require differ_only_at_visits(a, b) and wheel < a.layout.wheel_count()
  require every run in runs { run.crosses_no_visit(a) and run.crosses_no_visit(b) }
  require rate_of(a, runs, wheel, measure) returns _ and rate_of(b, runs, wheel, measure) returns _
  claim rate_of(a, runs, wheel, measure) == rate_of(b, runs, wheel, measure)

  prove every run in runs {
    identical(trend_of(a, run, wheel, measure), trend_of(b, run, wheel, measure))
  } by {
    prove every at in run.first..=run.last { moves_alike(a, b, run.first, at, wheel) } by {
      same_moves(a, b, run, at, wheel)
    }

    same_trend(a, b, run, wheel, measure)
  }
}

pub proof fn same_wear(a: Car, b: Car, runs: Evidence, wheel: Wheel, least: Length) {
  require differ_only_at_visits(a, b) and wheel < a.layout.wheel_count()
  require runs.crosses_no_visit(a) and runs.crosses_no_visit(b)
  require wear_of(a, runs, wheel, least) returns _ and wear_of(b, runs, wheel, least) returns _
  claim wear_of(a, runs, wheel, least) == wear_of(b, runs, wheel, least)

  if runs.is_empty() { return }

  // The argument is the same for each rate.
  same_rate(a, b, runs.flange, wheel, :flange)
  same_rate(a, b, runs.diameter, wheel, :diameter)

  // The recent rate is a fit like the others, to one run.
  if runs.recent is some(run) { same_rate(a, b, [run], wheel, :flange) }
}
