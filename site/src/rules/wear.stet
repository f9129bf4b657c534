// Fits straight lines to a wheel's measurements, by least squares, to find how fast it wears.
import ./cars { Car }
import ./runs { Run, runs_of }
import ./wheels { Length, Reading, Wheel }

pub const days_in_a_year = 365

// Over less time than this, a gauge's error would swamp the wear.
pub const shortest_run_days = 28

// With this much to go on, the present run says more about a car than its earlier ones do.
const trusted_run_days = 60
const trusted_run_entries = 3

// Millimeters a year.
pub type Rate = Decimal(2) where it >= 0

pub table Measure | label: Str {
  flange          | "Flange thickness"
  diameter        | "Diameter"
}

pub fn Measure.of(self, reading: Reading) -> Length {
  if self == :flange { reading.flange } else { reading.diameter }
}

pub data Wear { flange: Rate = 0, diameter: Rate = 0 }

// The runs that a car's rates come from. There are none if it has too short a record.
pub fn evidence(car: Car) -> List<Run> {
  runs = runs_of(car)
  if runs.last() is some(present) and is_trusted(car, present) { return [present] }
  runs.filter(run => is_long_enough(car, run))
}

pub fn is_long_enough(car: Car, run: Run) -> Bool { days_of(car, run) >= shortest_run_days }

fn is_trusted(car: Car, run: Run) -> Bool {
  run.entry_count() >= trusted_run_entries and days_of(car, run) >= trusted_run_days
}

fn days_of(car: Car, run: Run) -> Int { car.entries[run.last].day() - car.entries[run.first].day() }

pub fn wear_of(car: Car, runs: [Run], wheel: Wheel) -> Wear {
  Wear {
    flange: rate_of(car, runs, wheel, :flange),
    diameter: rate_of(car, runs, wheel, :diameter),
  }
}

// The runs share one slope, but each is measured from its own average. So the step that the lathe
// makes between two runs can't get into the rate.
fn rate_of(car: Car, runs: [Run], wheel: Wheel, measure: Measure) -> Rate {
  trends = runs.map(run => trend_of(car, run, wheel, measure))
  rate_from(trends.sum(trend => trend.covariation), trends.sum(trend => trend.variation))
}

// The best line through one run. It passes through the average day and the average size.
pub type Trend { mean_day: F64, mean_size: F64, variation: F64, covariation: F64 }

pub fn trend_of(car: Car, run: Run, wheel: Wheel, measure: Measure) -> Trend {
  points = car.entries[run.first..run.last + 1].map(
    entry => (F64(entry.day()), F64(measure.of(entry.readings[wheel])))
  )
  mean_day = points.sum(((day, _)) => day) / F64(points.size)
  mean_size = points.sum(((_, size)) => size) / F64(points.size)

  Trend {
    mean_day,
    mean_size,
    variation: points.sum(((day, _)) => (day - mean_day) * (day - mean_day)),
    covariation: points.sum(((day, size)) => (day - mean_day) * (size - mean_size)),
  }
}

pub fn Trend.rate(self) -> Rate { rate_from(@covariation, @variation) }

pub fn Trend.size_on(self, day: Int) -> F64 {
  @mean_size - F64(@rate()) * (F64(day) - @mean_day) / F64(days_in_a_year)
}

// A line that rises is a gauge's error, and counts as no wear.
fn rate_from(covariation: F64, variation: F64) -> Rate {
  if covariation >= 0.0 { return 0 }
  per_year = -covariation / variation * F64(days_in_a_year)
  Rate.units((per_year * 100.0).round().to_int() else panic("sizes and days are bounded"))
}
