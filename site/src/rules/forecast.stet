// Carries a car's last measurements forward at its wear rates, to find when it reaches a limit.
// Days are counted as `Date.day_number` counts them.
import ./cars { Car }
import ./limits { Limits }
import ./wear { Rate, Wear, days_in_a_year, evidence, wear_of }
import ./wheels { Layout, Length, Mm, Reading, Wheel }

// No fit says anything useful about a day that's further off than this.
pub const horizon_years = 20
const horizon_days = horizon_years * days_in_a_year

// Rates are in hundredths a year and sizes in tenths, so this many rate-days wear off one tenth.
const rate_days_per_tenth = 10 * days_in_a_year

pub data WheelState { size: Reading, wear: Wear }

// A car's wheels on one day, and how fast each is wearing.
pub data Condition { day: Int, layout: Layout, wheels: List<WheelState>, has_rates: Bool }
  where wheels.size == layout.wheel_count()

// The car as it was last measured. Until it has rates, it's taken not to wear.
pub fn condition_of(car: Car) -> Condition? {
  latest = try car.entries.last()
  runs = evidence(car)
  wheels = List.filled_by(latest.readings.size, wheel => WheelState {
    size: latest.readings[wheel],
    wear: wear_of(car, runs, wheel),
  })

  Condition { day: latest.day(), layout: car.layout, wheels, has_rates: not runs.is_empty() }
}

// The sizes that are expected on a later day. An earlier one gets the sizes as they are.
pub fn Condition.sizes_on(self, day: Int) -> List<Reading> {
  claim result.size == @wheels.size
  claim every i, size in result {
    size.diameter <= @wheels[i].size.diameter and size.flange <= @wheels[i].size.flange
  }

  days = max(day - @day, 0)
  @wheels.map(wheel => Reading {
    diameter: worn(wheel.size.diameter, wheel.wear.diameter, days),
    flange: worn(wheel.size.flange, wheel.wear.flange, days),
  })
}

fn worn(size: Length, rate: Rate, days: Int) -> Length {
  require days >= 0

  Mm.units(max(size.units - rate.units * days / rate_days_per_tenth, 0))
}

// The number of days until `gap` has worn away, or none if that's beyond the horizon.
fn days_to_wear(gap: Mm, rate: Rate) -> Int? {
  // It's neither a day late nor a day early.
  claim if result is some(days) {
    0 <= days <= horizon_days
      and rate.units * days >= gap.units * rate_days_per_tenth
      and (days == 0 or rate.units * (days - 1) < gap.units * rate_days_per_tenth)
  } else {
    rate.units * horizon_days < gap.units * rate_days_per_tenth
  }

  if gap <= 0 { return 0 }
  if rate == 0 { return none }
  days = (gap.units * rate_days_per_tenth).ceil_div(rate.units)
  if days <= horizon_days { days } else { none }
}

pub type Cause = thin_flange(Wheel) | scrap_size(Wheel) | mismatch(larger: Wheel, smaller: Wheel)

pub data Due { day: Int, cause: Cause }

// Of two wheels that have drifted apart, this is the one that has worn smaller.
pub fn Cause.main_wheel(self) -> Wheel {
  match self {
    :thin_flange(wheel) | :scrap_size(wheel) | :mismatch(_, wheel) => wheel
  }
}

pub fn Cause.involves(self, wheel: Wheel) -> Bool {
  match self {
    :thin_flange(other) | :scrap_size(other) => other == wheel
    :mismatch(larger, smaller) => larger == wheel or smaller == wheel
  }
}

// Every limit that the car will reach, soonest first. One that it had already reached is due on
// the day that it was measured.
pub fn Condition.dues(self, limits: Limits) -> List<Due> {
  var dues = List<Due>()
  for cause in @possible_causes() {
    if @days_until(cause, limits) is some(days) { dues.push(Due { day: @day + days, cause }) }
  }

  dues.sorted_by(due => due.day)
}

pub fn Condition.next_due(self, limits: Limits) -> Due? { @dues(limits).min_by(due => due.day) }

// A tie between two causes goes to the graver one, which is listed first.
fn Condition.possible_causes(self) -> List<Cause> {
  wheels = @layout.wheels()
  wheels.map(wheel => Cause.scrap_size(wheel))
    + wheels.map(wheel => Cause.thin_flange(wheel))
    + wheels.flat_map(a => wheels.filter(b => b != a).map(b => Cause.mismatch(a, b)))
}

fn Condition.days_until(self, cause: Cause, limits: Limits) -> Int? {
  match cause {
    :thin_flange(i) =>
      days_to_wear(@wheels[i].size.flange - limits.thinnest_flange, @wheels[i].wear.flange)
    :scrap_size(i) =>
      days_to_wear(@wheels[i].size.diameter - limits.scrap_diameter, @wheels[i].wear.diameter)
    :mismatch(i, j) =>
      days_to_drift(@wheels[i], @wheels[j], limits.in_service.of_tie(@layout.tie(i, j)))
  }
}

// Two wheels may sit exactly at their tolerance for as long as they aren't drifting apart.
fn days_to_drift(larger: WheelState, smaller: WheelState, tolerance: Length) -> Int? {
  room = tolerance - (larger.size.diameter - smaller.size.diameter)
  if room < 0 { return 0 }
  if smaller.wear.diameter <= larger.wear.diameter { return none }
  days_to_wear(room, smaller.wear.diameter - larger.wear.diameter)
}

// How soon the lathe is needed.
pub table Urgency | label: Str {
  overdue         | "Due now"
  soon            | "Due soon"
  fine            | "In good shape"
  unknown         | "No forecast yet"
}

pub const soon_days = 90

pub fn urgency_of(due: Due?, has_rates: Bool, today: Int) -> Urgency {
  some(next) = due else return if has_rates { :fine } else { :unknown }
  if next.day <= today { return :overdue }
  if next.day <= today + soon_days { :soon } else { :fine }
}
