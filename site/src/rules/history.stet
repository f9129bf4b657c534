// What a chart of one wheel shows, in days and millimeters.
import ./cars { Car }
import ./forecast { Condition }
import ./limits { Limits }
import ./runs { Run, runs_of }
import ./wear { Measure, Rate, days_in_a_year }
import ./wheels { Wheel }

// A chart runs on for half a year after the car is due, and at most this far past today.
const most_days_ahead = 3 * days_in_a_year

pub data Point { day: Int, size: F64 }
pub data Line { from: Point, to: Point, rate: Rate }

pub data History {
  first_day: Int,
  last_day: Int,
  low: F64,
  high: F64,
  // This is none if the limit is so far below that showing it would flatten the wear.
  limit: F64?,
  readings: List<Point>,
  // One line for each run that's long enough to fit. None of them crosses a lathe visit.
  fits: List<Line>,
  ahead: Line?,
  lathe_days: List<Int>,
  // The other wheels' readings, with a list for each of their runs.
  partners: List<List<Point>>,
}

// For claims. A line may start from a lathe visit's sizes, but may not end on its day.
spec fn has_visit_between(car: Car, from: Point, to: Point) -> Bool {
  any visit in car.entries { visit.kind == :lathe and from.day < visit.day() <= to.day }
}

pub fn history_of(
  car: Car,
  condition: Condition,
  limits: Limits,
  wheel: Wheel,
  measure: Measure,
  today: Int,
) -> History {
  // No fitted line, and no gray line of another wheel, is drawn across a lathe visit.
  claim every line in result.fits { not has_visit_between(car, line.from, line.to) }
  claim every line in result.partners {
    every a in line {
      every b in line { not has_visit_between(car, a, b) }
    }
  }

  // Each fitted line is that of one run, and there are as many as there are runs of four weeks.
  claim result.fits.size == runs_of(car).count(run => wear.is_long_enough(car, run))
  claim every line in result.fits {
    any run in runs_of(car) { identical(line, fit(car, run, wheel, measure)) }
  }

  runs = runs_of(car)
  limit = F64(if measure == :flange { limits.thinnest_flange } else { limits.scrap_diameter })
  last_day = last_day_shown(condition, limits, today)
  ahead = line_ahead(condition, wheel, measure, limit, last_day)
  (low, high) = size_range(car, measure, ahead)
  last_quarter = F64(limits.new_diameter - limits.scrap_diameter) / 4.0
  shows_limit = measure == :flange or low - limit <= max(high - low, last_quarter)

  History {
    first_day: car.entries[0].day(),
    last_day,
    low: if shows_limit { min(low, limit) } else { low },
    high: if shows_limit { max(high, limit) } else { high },
    limit: if shows_limit { limit } else { none },
    readings: runs.flat_map(run => points(car, run, wheel, measure)),
    fits: runs
      .filter(run => wear.is_long_enough(car, run))
      .map(run => fit(car, run, wheel, measure)),
    ahead,
    lathe_days: car.entries.filter(entry => entry.kind == :lathe).map(entry => entry.day()),
    partners: car.layout.wheels()
      .filter(other => other != wheel)
      .flat_map(other => runs.map(run => points(car, run, other, measure))),
  }
}

fn last_day_shown(condition: Condition, limits: Limits, today: Int) -> Int {
  due = forecast.suggested_day(limits, condition, today)
  max(min(due, today + most_days_ahead), condition.day) + days_in_a_year / 2
}

fn points(car: Car, run: Run, wheel: Wheel, measure: Measure) -> List<Point> {
  proved require run.crosses_no_visit(car)
  claim result.size == run.entry_count()
  claim every a in result {
    every b in result { not has_visit_between(car, a, b) }
  }

  proof car.is_in_order(car.entries.size)
  car.entries[run.first..run.last + 1].map(entry => Point {
    day: entry.day(),
    size: F64(measure.of(entry.readings[wheel])),
  })
}

fn fit(car: Car, run: Run, wheel: Wheel, measure: Measure) -> Line {
  proved require run.crosses_no_visit(car)

  trend = wear.trend_of(car, run, wheel, measure)
  (first, last) = (car.entries[run.first].day(), car.entries[run.last].day())
  start = F64(measure.of(car.entries[run.first].readings[wheel]))
  Line {
    from: Point { day: first, size: start + trend.change_after(0) },
    to: Point { day: last, size: start + trend.change_after(last - first) },
    rate: trend.rate(),
  }
}

// Nothing outside a run can move its line, or change the rate that's written under it.
pub proof fn fit_reads_only_its_run(a: Car, b: Car, run: Run, wheel: Wheel, measure: Measure) {
  require a.layout == b.layout and wheel < a.layout.wheel_count()
  require run.crosses_no_visit(a) and run.crosses_no_visit(b)
  require every at in run.first..=run.last { identical(a.entries[at], b.entries[at]) }
  claim if fit(a, run, wheel, measure) returns x and fit(b, run, wheel, measure) returns y {
    identical(x, y)
  }

  // The line is its run's trend, raised to the run's first reading.
  wear.same_trend(a, b, run, wheel, measure)
}

// The forecast runs from the last reading to the limit, or to the chart's edge if that's sooner.
fn line_ahead(
  condition: Condition,
  wheel: Wheel,
  measure: Measure,
  limit: F64,
  last_day: Int,
) -> Line? {
  state = condition.wheels[wheel]
  size = F64(measure.of(state.size))
  if not condition.has_rates or size <= limit { return none }

  rate = if measure == :flange { state.wear.flange } else { state.wear.diameter }
  daily = F64(rate) / F64(days_in_a_year)
  room = last_day - condition.day
  days = if rate == 0 { room } else { ((size - limit) / daily).round().to_int_clamped(0, room) }
  Line {
    from: Point { day: condition.day, size },
    to: Point { day: condition.day + days, size: size - daily * F64(days) },
    rate,
  }
}

fn size_range(car: Car, measure: Measure, ahead: Line?) -> (F64, F64) {
  sizes = car.entries.flat_map(entry => entry.readings.map(reading => measure.of(reading)))
  low = F64(sizes.min() else panic("the car has an entry"))
  high = F64(sizes.max() else panic("the car has an entry"))
  (min(low, ahead?.to.size else low), high)
}
