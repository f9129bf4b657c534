// Fits straight lines to a wheel's measurements, by least squares, to find how fast it wears.
import ./cars { Car }
import ./runs { Run, differ_only_at_visits, moves_alike, runs_of, same_moves, same_runs }
import ./wheels { Length, Mm, Reading, Wheel }

part proofs/wear

pub const days_in_a_year = 365

// Over less time than this, a gauge's error would swamp the wear.
pub const shortest_run_days = 28

// With this much to go on, the present run says more about a car than its earlier ones do. A fast
// flange has to show early. Diameters wait longer, since a gauge's error on one wheel would pass
// for a drift from its partners.
const trusted_flange_days = 60
const trusted_diameter_days = 180
const trusted_run_entries = 3

// Millimeters a year.
pub type Rate = Decimal(2) where it >= 0

pub table Measure | label: Str {
  flange          | "Flange thickness"
  diameter        | "Diameter"
}

pub fn Measure.of(self, reading: Reading) -> Length {
  if self == :flange { reading.flange } else { reading.diameter }
}

// Where a flange's rate comes from: the fit to its runs, the depot's least flange wear, which is
// assumed, or the recent run alone.
pub type FlangeBasis = fitted | assumed | recent

pub data Wear { flange: Rate = 0, diameter: Rate = 0, flange_basis: FlangeBasis = :fitted }

// The runs that each of a car's rates come from. There are none if it has too short a record.
// `recent` is the present run, if it's long enough to show a fast flange but has just two entries.
pub data Evidence { flange: List<Run>, diameter: List<Run>, recent: Run? }

pub fn Evidence.is_empty(self) -> Bool { @flange.is_empty() }

pub spec fn Evidence.crosses_no_visit(self, car: Car) -> Bool {
  (every run in @flange { run.crosses_no_visit(car) })
    and (every run in @diameter { run.crosses_no_visit(car) })
    and if @recent is some(run) { run.crosses_no_visit(car) }
}

pub fn evidence(car: Car) -> Evidence {
  claim result.crosses_no_visit(car)
  claim result.flange.is_empty() == result.diameter.is_empty()
  claim result.is_empty() == every run in runs_of(car) {
    car.entries[run.last].day() - car.entries[run.first].day() < 28
  }

  runs = runs_of(car)
  Evidence {
    flange: runs_to_fit(car, runs, trusted_flange_days),
    diameter: runs_to_fit(car, runs, trusted_diameter_days),
    recent: recent_run(car, runs),
  }
}

fn recent_run(car: Car, runs: [Run]) -> Run? {
  present = try runs.last()
  is_sparse = present.entry_count() < trusted_run_entries
  if is_sparse and days_of(car, present) >= trusted_flange_days { present } else { none }
}

fn runs_to_fit(car: Car, runs: [Run], trusted_days: Int) -> List<Run> {
  if runs.last() is some(present) and is_trusted(car, present, trusted_days) { return [present] }
  runs.filter(run => is_long_enough(car, run))
}

pub fn is_long_enough(car: Car, run: Run) -> Bool { days_of(car, run) >= shortest_run_days }

fn is_trusted(car: Car, run: Run, trusted_days: Int) -> Bool {
  run.entry_count() >= trusted_run_entries and days_of(car, run) >= trusted_days
}

fn days_of(car: Car, run: Run) -> Int { car.entries[run.last].day() - car.entries[run.first].day() }

// The rates that a wheel is forecast by. A car with too short a record is taken not to wear.
pub fn wear_of(car: Car, runs: Evidence, wheel: Wheel, least_flange_wear: Length) -> Wear {
  proved require runs.crosses_no_visit(car)

  if runs.is_empty() { return Wear {} }
  diameter = rate_of(car, runs.diameter, wheel, :diameter)
  fitted = rate_of(car, runs.flange, wheel, :flange)
  assumed = Rate.units(10 * least_flange_wear.units)

  // A flange takes the fastest of its three rates. In a tie, the fitted one wins, and then the
  // assumed.
  if runs.recent is some(run) {
    recent = rate_of(car, [run], wheel, :flange)
    if recent > max(fitted, assumed) {
      return Wear { flange: recent, diameter, flange_basis: :recent }
    }
  }

  if assumed > fitted {
    return Wear { flange: assumed, diameter, flange_basis: :assumed }
  }

  Wear { flange: fitted, diameter, flange_basis: :fitted }
}

// The runs share one slope, but each is measured from its own average. So the step that the lathe
// makes between two runs can't get into the rate.
fn rate_of(car: Car, runs: [Run], wheel: Wheel, measure: Measure) -> Rate {
  proved require every run in runs { run.crosses_no_visit(car) }

  shared_rate(trends_of(car, runs, wheel, measure))
}

// For claims: if the present run covers 60 days, this rate is no slower than the flange's own line
// through that run, however many entries it has.
pub spec fn keeps_up_with_the_present(car: Car, wheel: Wheel, rate: Rate) -> Bool {
  if runs_of(car).last() is some(present)
      and car.entries[present.last].day() - car.entries[present.first].day() >= 60
      and rate_of(car, [present], wheel, :flange) returns seen {
    rate >= seen
  }
}

fn trends_of(car: Car, runs: [Run], wheel: Wheel, measure: Measure) -> List<Trend> {
  proved require every run in runs { run.crosses_no_visit(car) }
  claim result.size == runs.size
  claim every i, trend in result { identical(trend, trend_of(car, runs[i], wheel, measure)) }

  runs.map(run => trend_of(car, run, wheel, measure))
}

fn shared_rate(trends: [Trend]) -> Rate {
  rate_from(trends.sum(trend => trend.covariation), trends.sum(trend => trend.variation))
}

// How far an entry is from the first of its run. A fit sees only these exact differences, so even
// its rounding can't depend on what size the lathe left the wheel.
data Change { days: Int, size: Mm }

fn changes_in(car: Car, run: Run, wheel: Wheel, measure: Measure) -> List<Change> {
  require wheel < car.layout.wheel_count()
  proved require run.crosses_no_visit(car)
  claim never panics

  first = car.entries[run.first]
  (first_day, first_size) = (first.day(), measure.of(first.readings[wheel]))
  car.entries[run.first..run.last + 1].map(entry => Change {
    days: entry.day() - first_day,
    size: measure.of(entry.readings[wheel]) - first_size,
  })
}

// The best line through one run's changes. It passes through their average.
pub type Trend { mean_days: F64, mean_size: F64, variation: F64, covariation: F64 }

pub fn trend_of(car: Car, run: Run, wheel: Wheel, measure: Measure) -> Trend {
  require wheel < car.layout.wheel_count()
  proved require run.crosses_no_visit(car)
  claim never panics

  best_line(changes_in(car, run, wheel, measure))
}

fn best_line(changes: [Change]) -> Trend {
  points = changes.map(change => (F64(change.days), F64(change.size)))
  mean_days = points.sum(((days, _)) => days) / F64(points.size)
  mean_size = points.sum(((_, size)) => size) / F64(points.size)

  Trend {
    mean_days,
    mean_size,
    variation: points.sum(((days, _)) => (days - mean_days) * (days - mean_days)),
    covariation: points.sum(((days, size)) => (days - mean_days) * (size - mean_size)),
  }
}

pub fn Trend.rate(self) -> Rate { rate_from(@covariation, @variation) }

// How far the line is above the run's first reading, this many days later.
pub fn Trend.change_after(self, days: Int) -> F64 {
  @mean_size - F64(@rate()) * (F64(days) - @mean_days) / F64(days_in_a_year)
}

// A line that rises is a gauge's error, and counts as no wear.
fn rate_from(covariation: F64, variation: F64) -> Rate {
  if covariation >= 0.0 { return 0 }
  per_year = -covariation / variation * F64(days_in_a_year)
  Rate.units((per_year * 100.0).round().to_int() else panic("sizes and days are bounded"))
}
