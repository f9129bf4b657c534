// Carries a car's last measurements forward at its wear rates, to find when it reaches a limit.
// Days are counted as `Date.day_number` counts them.
import ./cars { Car }
import ./limits { Limits }
import ./runs { differ_only_at_visits }
import ./wear { Rate, Wear, days_in_a_year, evidence, same_evidence, same_wear, wear_of }
import ./wheels { Layout, Length, Mm, Reading, Wheel, share_a_bogie, share_an_axle }

// No fit says anything useful about a day that's further off than this.
pub const horizon_years = 20
const horizon_days = horizon_years * days_in_a_year

// Rates are in hundredths a year and sizes in tenths, so this many rate-days wear off one tenth.
const rate_days_per_tenth = 10 * days_in_a_year

pub data WheelState { size: Reading, wear: Wear }

// A car's wheels on one day, and how fast each is wearing.
pub data Condition { day: Int, layout: Layout, wheels: List<WheelState>, has_rates: Bool }
  where wheels.size == layout.wheel_count()

// The car as it was last measured. Until it has rates, it's taken not to wear.
pub fn condition_of(car: Car, limits: Limits) -> Condition? {
  claim (result is none) == car.entries.is_empty()
  claim if result is some(condition) and car.entries.last() is some(last) {
    condition.day == last.day()
      and condition.layout == car.layout
      and every i, wheel in condition.wheels { wheel.size == last.readings[i] }
  }

  // Once a car has rates, no flange thins more slowly than the least flange wear. Only a flange
  // that's taken to thin at just that rate is called assumed.
  claim if result is some(condition) {
    every wheel in condition.wheels {
      above_least = wheel.wear.flange.units - 10 * limits.least_flange_wear.units
      (above_least >= 0 or not condition.has_rates)
        and (wheel.wear.flange_basis != :assumed or (condition.has_rates and above_least == 0))
    }
  }

  // Earlier years never hide a flange that has been wearing faster for 60 days of the present run.
  claim if result is some(condition) {
    every i, wheel in condition.wheels { wear.keeps_up_with_the_present(car, i, wheel.wear.flange) }
  }

  latest = try car.entries.last()
  runs = evidence(car)
  wheels = List.filled_by(latest.readings.size, wheel => WheelState {
    size: latest.readings[wheel],
    wear: wear_of(car, runs, wheel, limits.least_flange_wear),
  })

  Condition { day: latest.day(), layout: car.layout, wheels, has_rates: not runs.is_empty() }
}

// Wear is never measured across a lathe visit: whatever the lathe did, no wheel's rates change.
pub proof fn visits_change_no_rate(a: Car, b: Car, limits: Limits) {
  require differ_only_at_visits(a, b)
  claim if condition_of(a, limits) returns some(x) and condition_of(b, limits) returns some(y) {
    x.has_rates == y.has_rates and every i, wheel in x.wheels { wheel.wear == y.wheels[i].wear }
  }

  if condition_of(a, limits) returns some(x) and condition_of(b, limits) returns some(y) {
    same_evidence(a, b)
    prove every i, wheel in x.wheels { wheel.wear == y.wheels[i].wear } by {
      same_wear(a, b, evidence(a), i, limits.least_flange_wear)
    }
  }
}

// The sizes that are expected on a later day. An earlier one gets the sizes as they are.
pub fn Condition.sizes_on(self, day: Int) -> List<Reading> {
  claim result.size == @wheels.size
  claim every i, size in result {
    size.diameter <= @wheels[i].size.diameter and size.flange <= @wheels[i].size.flange
  }

  claim every i, size in result {
    (wheel, elapsed) = (@wheels[i], max(day - @day, 0))
    is_rounded_from(size.diameter, exact_size(wheel.size.diameter, wheel.wear.diameter, elapsed))
      and is_rounded_from(size.flange, exact_size(wheel.size.flange, wheel.wear.flange, elapsed))
  }

  days = max(day - @day, 0)
  @wheels.map(wheel => Reading {
    diameter: worn(wheel.size.diameter, wheel.wear.diameter, days),
    flange: worn(wheel.size.flange, wheel.wear.flange, days),
  })
}

fn worn(size: Length, rate: Rate, days: Int) -> Length {
  require days >= 0

  Mm.units(max(size.units - rate.units * days / rate_days_per_tenth, 0))
}

// The number of days until `gap` has worn away, or none if that's beyond the horizon.
fn days_to_wear(gap: Mm, rate: Rate) -> Int? {
  // It's neither a day late nor a day early.
  claim if result is some(days) {
    0 <= days <= horizon_days
      and rate.units * days >= gap.units * rate_days_per_tenth
      and (days == 0 or rate.units * (days - 1) < gap.units * rate_days_per_tenth)
  } else {
    rate.units * horizon_days < gap.units * rate_days_per_tenth
  }

  if gap <= 0 { return 0 }
  if rate == 0 { return none }
  days = (gap.units * rate_days_per_tenth).ceil_div(rate.units)
  if days <= horizon_days { days } else { none }
}

pub type Cause = thin_flange(Wheel) | scrap_size(Wheel) | mismatch(larger: Wheel, smaller: Wheel)

pub data Due { day: Int, cause: Cause }

// Of two wheels that have drifted apart, this is the one that has worn smaller.
pub fn Cause.main_wheel(self) -> Wheel {
  match self {
    :thin_flange(wheel) | :scrap_size(wheel) | :mismatch(_, wheel) => wheel
  }
}

pub fn Cause.involves(self, wheel: Wheel) -> Bool {
  match self {
    :thin_flange(other) | :scrap_size(other) => other == wheel
    :mismatch(larger, smaller) => larger == wheel or smaller == wheel
  }
}

// For claims: a size on a later day, on its straight line and with no rounding. The unit is the
// wear of one day at 0.01 mm a year, so a tenth of a millimeter is 3,650 of them.
spec fn exact_size(size: Mm, rate: Rate, days: Int) -> Int { size.units * 3650 - rate.units * days }

// For claims: a size is shown rounded up to a tenth, and never as less than nothing.
spec fn is_rounded_from(shown: Length, exact: Int) -> Bool {
  if exact <= 0 { shown == 0 } else { exact <= shown.units * 3650 < exact + 3650 }
}

// For claims: whether the car is at or past this limit, some days after it was measured. Two wheels
// that are exactly at their tolerance only count if they're drifting further apart.
pub spec fn Condition.has_reached(self, limits: Limits, cause: Cause, days: Int) -> Bool {
  match cause {
    :thin_flange(i) => i < @wheels.size
      and exact_size(@wheels[i].size.flange, @wheels[i].wear.flange, days)
        <= limits.thinnest_flange.units * 3650
    :scrap_size(i) => i < @wheels.size
      and exact_size(@wheels[i].size.diameter, @wheels[i].wear.diameter, days)
        <= limits.scrap_diameter.units * 3650
    :mismatch(i, j) =>
      i < @wheels.size and j < @wheels.size and @are_too_far_apart(limits, i, j, days)
  }
}

spec fn Condition.are_too_far_apart(self, limits: Limits, i: Wheel, j: Wheel, days: Int) -> Bool {
  require i < @wheels.size and j < @wheels.size

  (a, b) = (@wheels[i], @wheels[j])
  tolerance = if share_an_axle(i, j) {
    limits.in_service.axle
  } else if share_a_bogie(@layout, i, j) {
    limits.in_service.bogie
  } else {
    limits.in_service.car
  }

  excess = exact_size(a.size.diameter, a.wear.diameter, days)
    - exact_size(b.size.diameter, b.wear.diameter, days)
    - tolerance.units * 3650
  excess > 0 or (excess == 0 and b.wear.diameter > a.wear.diameter)
}

// For claims: the limit is reached after this many days, within 20 years, and on no earlier day.
spec fn Condition.first_reaches(self, limits: Limits, cause: Cause, days: Int) -> Bool {
  0 <= days <= 20 * 365
    and @has_reached(limits, cause, days)
    and every earlier in 0..days { not @has_reached(limits, cause, earlier) }
}

// Every limit that the car will reach, soonest first. One that it had already reached is due on
// the day that it was measured.
pub fn Condition.dues(self, limits: Limits) -> List<Due> {
  claim every due in result { @first_reaches(limits, due.cause, due.day - @day) }
  claim every cause: Cause {
    every days in 0..=20 * 365 {
      if @has_reached(limits, cause, days) {
        any due in result { due.cause == cause and due.day <= @day + days }
      }
    }
  }

  claim every at in 1..result.size { result[at - 1].day <= result[at].day }

  causes = @possible_causes()
  var dues = List<Due>()
  for at, cause in causes {
    invariant every due in dues { @first_reaches(limits, due.cause, due.day - @day) }
    invariant every k in 0..at {
      every days in 0..=20 * 365 {
        if @has_reached(limits, causes[k], days) {
          any due in dues { due.cause == causes[k] and due.day <= @day + days }
        }
      }
    }

    if @days_until(cause, limits) is some(days) { dues.push(Due { day: @day + days, cause }) }
  }

  prove every cause: Cause {
    every days in 0..=20 * 365 {
      if @has_reached(limits, cause, days) { causes.has(cause) }
    }
  } by {
    match cause {
      :thin_flange(i) => { prove i >= @wheels.size or causes.has(:thin_flange(i)) }
      :scrap_size(i) => { prove i >= @wheels.size or causes.has(:scrap_size(i)) }
      :mismatch(i, j) => {
        prove i >= @wheels.size or j >= @wheels.size or i == j or causes.has(:mismatch(i, j))
      }
    }
  }

  dues.sorted_by(due => due.day)
}

pub fn Condition.next_due(self, limits: Limits) -> Due? {
  // On the day that it's due, the car reaches the limit that's named.
  claim if result is some(due) { @first_reaches(limits, due.cause, due.day - @day) }

  // It reaches no limit of any kind before then, or within 20 years if it's never due.
  claim every cause: Cause {
    every days in 0..=20 * 365 {
      if @has_reached(limits, cause, days) { result is some(due) and due.day <= @day + days }
    }
  }

  @dues(limits).min_by(due => due.day)
}

// The page never expects a car to be outside a limit on a day when it isn't yet due. This goes by
// the rounded sizes that people see.
pub proof fn Condition.is_fit_until_due(self, limits: Limits, day: Int) {
  require @day <= day <= @day + 20 * 365

  claim if @next_due(limits) returns next and @sizes_on(day) returns sizes {
    (next is some(due) and due.day <= day) or every i, a in sizes {
      a.flange > limits.thinnest_flange
        and a.diameter > limits.scrap_diameter
        and every j, b in sizes {
          limits.in_service.allow(@layout, i, j, a.diameter - b.diameter)
        }
    }
  }

  prove every i in 0..@wheels.size {
    if @next_due(limits) returns next {
      (next is some(due) and due.day <= day)
        or (not @has_reached(limits, :thin_flange(i), day - @day)
          and not @has_reached(limits, :scrap_size(i), day - @day)
          and every j in 0..@wheels.size { not @has_reached(limits, :mismatch(i, j), day - @day) })
    }
  }
}

// A tie between two causes goes to the graver one, which is listed first.
fn Condition.possible_causes(self) -> List<Cause> {
  claim every i in 0..@wheels.size { result.has(:scrap_size(i)) and result.has(:thin_flange(i)) }
  claim every i in 0..@wheels.size {
    every j in 0..@wheels.size { i == j or result.has(:mismatch(i, j)) }
  }

  wheels = @layout.wheels()
  scraps = wheels.map(wheel => Cause.scrap_size(wheel))
  flanges = wheels.map(wheel => Cause.thin_flange(wheel))
  pairs = wheels.flat_map(a => wheels.filter(b => b != a).map(b => Cause.mismatch(a, b)))
  prove every a in wheels {
    every b in wheels { a == b or pairs.has(:mismatch(a, b)) }
  }

  scraps + flanges + pairs
}

fn Condition.days_until(self, cause: Cause, limits: Limits) -> Int? {
  claim if result is some(days) {
    @first_reaches(limits, cause, days)
  } else {
    every days in 0..=20 * 365 { not @has_reached(limits, cause, days) }
  }

  match cause {
    :thin_flange(i) =>
      days_to_wear(@wheels[i].size.flange - limits.thinnest_flange, @wheels[i].wear.flange)
    :scrap_size(i) =>
      days_to_wear(@wheels[i].size.diameter - limits.scrap_diameter, @wheels[i].wear.diameter)
    :mismatch(i, j) =>
      days_to_drift(@wheels[i], @wheels[j], limits.in_service.of_tie(@layout.tie(i, j)))
  }
}

// Two wheels may sit exactly at their tolerance for as long as they aren't drifting apart.
fn days_to_drift(larger: WheelState, smaller: WheelState, tolerance: Length) -> Int? {
  room = tolerance - (larger.size.diameter - smaller.size.diameter)
  if room < 0 { return 0 }
  if smaller.wear.diameter <= larger.wear.diameter { return none }
  days_to_wear(room, smaller.wear.diameter - larger.wear.diameter)
}

// How soon the lathe is needed.
pub table Urgency | label: Str {
  overdue         | "Due now"
  soon            | "Due soon"
  fine            | "In good shape"
  unknown         | "No forecast yet"
}

pub const soon_days = 90

// Whether a wheel that loses `cut` at a visit is down to the scrap size within 90 days of it. It
// had this diameter `days_before` the visit, and all of its wear from then on is rounded once. So
// starting from its last measurement can give a tenth more wear than starting from the rounded size
// that a plan shows.
pub fn is_near_scrap(
  limits: Limits,
  diameter: Length,
  rate: Rate,
  cut: Mm,
  days_before: Int = 0,
) -> Bool {
  worn(diameter, rate, max(days_before + soon_days, 0)) - cut <= limits.scrap_diameter
}

pub fn urgency_of(due: Due?, has_rates: Bool, today: Int) -> Urgency {
  claim (result == :overdue) == (due is some(next) and next.day <= today)
  claim (result == :soon) == (due is some(next) and 0 < next.day - today <= 90)
  claim (result == :unknown) == (due is none and not has_rates)

  some(next) = due else return if has_rates { :fine } else { :unknown }
  if next.day <= today { return :overdue }
  if next.day <= today + soon_days { :soon } else { :fine }
}

pub fn earliest_day(condition: Condition, today: Int) -> Int { max(today, condition.day) }

// The day that a car is due, unless that has passed or there isn't one.
pub fn suggested_day(limits: Limits, condition: Condition, today: Int) -> Int {
  claim result >= today and result >= condition.day
  claim if condition.next_due(limits) is some(due) and due.day >= today { result == due.day }

  earliest = earliest_day(condition, today)
  max(condition.next_due(limits)?.day else earliest, earliest)
}
