// What's wanted at a lathe visit, and the cut that each wheel needs for its own sake.
import ./lathe { Cut }
import ./limits { Limits }
import ./spares { Spare }
import ./wheels { Length, Mm, Reading, Wheel, axle_of }

// Why a wheelset goes. One that's forced can't be kept, whatever staff ask.
pub table Reason | is_forced: Bool {
  // Staff have ticked its box, or it's suggested because a wheel would soon be scrap.
  asked          | false
  // It's suggested because the lightest cut to match would leave a wheel near the scrap size.
  near_scrap     | false
  // A wheel would leave the lathe below the scrap size.
  too_small      | true
  // The lightest cut to match would leave a wheel at the scrap size, or below it.
  unmatchable    | true
}

// An order can only give these reasons. The others are found when its plan is worked out.
pub type AskedReason = Reason where not it.is_forced

pub fn asked_if(is_wanted: Bool) -> AskedReason? {
  if is_wanted { :asked } else { none }
}

// What's wanted for one wheel. `damage` is the diameter that has to go to remove a flat or a crack.
pub data Job { reshape: Bool = false, replace: AskedReason? = none, damage: Length = 0 }

// `flange` is the thickness that reshaped wheels are brought back to. An axle that's replaced gets
// its entry in `spares` if that can be fitted and they leave no wheel stuck, and otherwise a new
// wheelset.
pub data Order { day: Int, flange: Length, jobs: List<Job>, spares: Map<Int, Spare> = Map() }

// Why the wheelset that has this wheel is asked to go, if either of its jobs asks for that.
pub fn Order.reason_asked(self, wheel: Wheel) -> Reason? {
  left = 2 * axle_of(wheel)
  if @jobs[left].replace is some(reason) { return reason }
  @jobs[left + 1].replace
}

// The cut that a wheel needs for its own sake, if it stays on the car.
pub fn cut_for(limits: Limits, size: Reading, job: Job, flange: Length) -> Cut {
  for_shape = if job.reshape { reshaping_cut(limits, size, flange) } else { 0 }
  for_damage = if job.damage > 0 { max(job.damage, limits.lightest_cut) } else { 0 }
  max(for_shape, for_damage)
}

// The cut that a spare's wheel needs for its own sake.
pub fn readying_cut(limits: Limits, size: Reading, flange: Length) -> Cut {
  if size.flange < flange { reshaping_cut(limits, size, flange) } else { 0 }
}

// This is rounded up, so that the flange does come back to `flange`.
fn reshaping_cut(limits: Limits, size: Reading, flange: Length) -> Cut {
  needed = Mm.units(((flange - size.flange).units * limits.cut_ratio.units).ceil_div(10))
  max(needed, limits.lightest_cut)
}

// Any cut wins back some flange, even one that was only made to match a partner.
pub fn flange_after(limits: Limits, flange: Length, cut: Mm) -> Length {
  claim every wanted: Length {
    if 10 * cut.units >= (wanted - flange).units * limits.cut_ratio.units {
      result >= min(wanted, limits.full_flange)
    }
  }

  regained = Mm.units(cut.units * 10 / limits.cut_ratio.units)
  max(flange, min(flange + regained, limits.full_flange))
}

// For claims: whether taking `cut` off a wheel of this size does all that's wanted for it.
pub spec fn Order.is_met(self, wheel: Wheel, limits: Limits, size: Reading, cut: Mm) -> Bool {
  job = @jobs[wheel]
  wins_the_flange = 10 * cut.units >= (@flange - size.flange).units * limits.cut_ratio.units
  cut >= job.damage
    and (job.damage == 0 or cut >= limits.lightest_cut)
    and (not job.reshape or (wins_the_flange and cut >= limits.lightest_cut))
}

// For claims: whether cutting this many tenths gives a spare's wheel the flange that's wanted.
pub spec fn Order.readies(self, limits: Limits, size: Reading, tenths: Int) -> Bool {
  wins_the_flange = 10 * tenths >= (@flange - size.flange).units * limits.cut_ratio.units
  tenths >= 0
    and (size.flange >= @flange or (wins_the_flange and tenths >= limits.lightest_cut.units))
}
