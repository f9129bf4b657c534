// A plan for one lathe visit: what's done to each wheel, and why.
import ./forecast { Condition, WheelState }
import ./lathe { Outcome }
import ./limits { Limits }
import ./misfits
import ./orders { Order, Reason }
import ./wheels { Layout, Length, Mm, Reading, Wheel, mate_of, share_an_axle }
import ./workpieces { Workpiece, requests_for }

pub data Step {
  wheel: Wheel,
  before: Reading,
  // What goes on the lathe, which is the replacement if there is one.
  start: Reading,
  after: Reading,
  // Why its wheelset is replaced, if it is.
  reason: Reason? = none,
  // The serial of the spare that it's replaced with, unless that's a new wheelset.
  spare: Text? = none,
  // The diameter that's taken off for the wheel's own sake, and then to match the wheel it follows.
  own_cut: Mm,
  forced_cut: Mm,
  follows: Wheel?,
  // It gets just the lightest cut, where less would have matched the wheel that it follows.
  is_deepened: Bool = false,
}

pub fn Step.is_replaced(self) -> Bool { @reason is not none }

pub fn Step.cut(self) -> Mm { @own_cut + @forced_cut }

pub fn metal(steps: [Step]) -> Mm { Mm.units(steps.sum(step => step.cut().units)) }

// `forced` counts the wheels that would have been left alone but for their partners. A replacement
// is counted only as a wheelset, however it's cut.
pub data Tally { reshaped: Int, forced: Int, wheelsets: Int }

pub fn tally(steps: [Step]) -> Tally {
  Tally {
    reshaped: steps.count(step => not step.is_replaced() and step.own_cut > 0),
    forced: steps.count(
      step => not step.is_replaced() and step.own_cut == 0 and step.forced_cut > 0
    ),
    wheelsets: steps.count(step => step.is_replaced()) / 2,
  }
}

pub fn steps_for(limits: Limits, condition: Condition, order: Order) -> List<Step> {
  require order.jobs.size == condition.wheels.size
  claim result.size == condition.wheels.size

  // The depot's rules are said again here, of the very figures that the page shows. No cut leaves a
  // wheel larger than it was measured, or than it's expected to be on the day, or below scrap.
  claim every i, step in result {
    step.wheel == i
      and limits.scrap_diameter <= step.after.diameter <= step.start.diameter
      and (step.is_replaced()
        or step.after.diameter <= step.before.diameter <= condition.wheels[i].size.diameter)
  }

  // Afterward every difference is within both sets of limits, even those of replacements.
  claim every a in result {
    every b in result {
      difference = a.after.diameter - b.after.diameter
      limits.off_lathe.allow(condition.layout, a.wheel, b.wheel, difference)
        and limits.in_service.allow(condition.layout, a.wheel, b.wheel, difference)
    }
  }

  // The cuts that are shown account for all of the metal that goes.
  claim every step in result {
    step.own_cut >= 0
      and step.forced_cut >= 0
      and step.start.diameter - step.cut() == step.after.diameter
  }

  // No wheel is cut by more than nothing and less than the lightest cut.
  claim every step in result {
    not (0 < step.start.diameter - step.after.diameter < limits.lightest_cut)
  }

  // Only a cut for its own sake, or a partner that has one, leaves a wheel at the scrap size.
  claim if every step in result { step.start.diameter - step.own_cut > limits.scrap_diameter } {
    every step in result { step.after.diameter > limits.scrap_diameter }
  }

  // The plan starts from the sizes that are expected on its day.
  claim every i, step in result { step.before == condition.sizes_on(order.day)[i] }

  // A replaced axle gets the order's spare just if that can be fitted and no wheel would be stuck,
  // left on the left.
  claim every i, step in result {
    if not step.is_replaced() {
      step.spare is none and step.start == step.before
    } else if order.spares.get(i / 2) is some(spare)
        and misfits.can_fit(limits, condition, order, i / 2, spare)
        and workpieces.stuck_wheel(limits, condition, order) is none {
      step.spare == spare.serial and step.start == if i % 2 == 0 { spare.left } else { spare.right }
    } else {
      step.spare is none
        and step.start == Reading { diameter: limits.new_diameter, flange: limits.full_flange }
        and step.own_cut == 0
    }
  }

  // A spare gets all of the cut that its flange needs, and a tenth less wouldn't do. So the old
  // wheel's job doesn't pass to it.
  claim every step in result {
    step.spare is none
      or (order.readies(limits, step.start, step.own_cut.units)
        and not order.readies(limits, step.start, step.own_cut.units - 1))
  }

  // A wheel that stays gets all of the cut that its job needs, and a tenth less wouldn't do.
  claim every i, step in result {
    step.is_replaced()
      or (order.is_met(i, limits, step.before, step.own_cut)
        and not order.is_met(i, limits, step.before, step.own_cut - 0.1))
  }

  // A wheelset goes just when that's asked for, or when even a cut down to the scrap size wouldn't
  // do the job of one of its wheels, or else when it can't be matched.
  claim every i, step in result {
    (step.is_replaced() and step.reason != Reason.unmatchable) == any j, other in result {
      share_an_axle(i, j)
        and (order.jobs[j].replace is not none
          or not order.is_met(
            j,
            limits,
            other.before,
            other.before.diameter - limits.scrap_diameter,
          ))
    }
  }

  // That takes a wheel of its own, or else a new one, that the lightest cut would scrap.
  claim every i, step in result {
    if step.reason == Reason.unmatchable {
      workpieces.may_get_stuck(limits, step.before, result[mate_of(i)].before)
    }
  }

  // And none goes for that reason if there's any way to cut the car that keeps them all.
  claim every others: List<Length> {
    if workpieces.could_end_at(
      limits,
      condition.layout,
      order,
      condition.sizes_on(order.day),
      others,
    ) {
      every step in result { step.reason != Reason.unmatchable }
    }
  }

  // Both wheels give the same reason. It's one that their jobs give, and it's forced just if they
  // give none.
  claim every i, step in result {
    (job, mate) = (order.jobs[i], order.jobs[mate_of(i)])
    step.reason == result[mate_of(i)].reason
      and if step.reason is some(reason) {
        if reason.is_forced {
          job.replace is none and mate.replace is none
        } else {
          job.replace == reason or mate.replace == reason
        }
      }
  }

  // No flange is left thinner than it was, or than a reshaping asked for, and nor is a spare's. A
  // new wheel has a full one, and is no larger than new.
  claim every i, step in result {
    if step.is_replaced() and step.spare is none {
      step.after.flange == limits.full_flange and step.after.diameter <= limits.new_diameter
    } else {
      step.after.flange >= step.start.flange
        and (not (order.jobs[i].reshape or step.is_replaced())
          or step.after.flange >= min(order.flange, limits.full_flange))
    }
  }

  // Nor is more flange promised than the cut wins back, or than a full one, which would put off
  // the next visit.
  claim every step in result {
    gain = step.after.flange - step.start.flange
    gain.units * limits.cut_ratio.units <= 10 * step.cut().units
      and step.after.flange <= max(step.start.flange, limits.full_flange)
  }

  // A wheel is only made smaller for a partner's sake if a tenth more would be too far from the
  // partner that's named, whose size is its own or comes from the lightest cut. A cut that's called
  // deepened is just the lightest, and without it the wheel would be too far from that partner.
  claim every i, step in result {
    if step.is_deepened {
      step.own_cut == 0
        and step.forced_cut == limits.lightest_cut
        and step.forced_cut > 0
        and step.after.diameter > limits.scrap_diameter
        and step.follows is some(j)
        and j < result.size
        and not limits.off_lathe.allow(
          condition.layout,
          i,
          j,
          step.start.diameter - result[j].after.diameter,
        )
    } else if step.follows is some(j) {
      j < result.size
        and (result[j].follows is none or result[j].is_deepened)
        and step.forced_cut > 0
        and not limits.off_lathe.allow(
          condition.layout,
          i,
          j,
          step.after.diameter + 0.1 - result[j].after.diameter,
        )
    } else {
      step.forced_cut == 0
    }
  }

  // This is what `takes_the_least` needs.
  claim every others: List<Length> {
    if could_stand_for(limits, condition.layout, result, others) {
      every i, step in result { others[i] <= step.after.diameter }
    }
  }

  sizes = condition.sizes_on(order.day)
  with_new = workpieces.without_spares(limits, condition.layout, order, sizes)
  fitted = workpieces.fit_spares(limits, condition, order, with_new)
  can_be_matched = lathe.stuck_wheel(limits, condition.layout, requests_for(fitted)) is none
  pieces = if can_be_matched { fitted } else { with_new }
  outcomes = lathe.propose(limits, condition.layout, requests_for(pieces))
  steps = List.filled_by(sizes.size, i => step_for(limits, i, sizes[i], pieces[i], outcomes[i]))

  // Whatever could stand for these steps would do for the lathe, which wastes no metal.
  prove every others: List<Length> {
    if could_stand_for(limits, condition.layout, steps, others) {
      lathe.would_do(limits, condition.layout, requests_for(pieces), others)
    }
  }

  steps
}

fn step_for(
  limits: Limits,
  wheel: Wheel,
  before: Reading,
  piece: Workpiece,
  outcome: Outcome,
) -> Step {
  cut: Mm = piece.size.diameter - outcome.diameter
  flange = orders.flange_after(limits, piece.size.flange, cut)
  Step {
    wheel,
    before,
    start: piece.size,
    after: Reading { diameter: outcome.diameter, flange },
    reason: piece.reason,
    spare: piece.spare,
    own_cut: piece.cut,
    forced_cut: cut - piece.cut,
    follows: outcome.follows,
    is_deepened: outcome.is_deepened,
  }
}

// The car as it would leave the lathe, with each position wearing as it did before.
pub fn condition_after(before: Condition, day: Int, steps: [Step]) -> Condition {
  claim result.day == day and result.layout == before.layout
  claim every i, wheel in result.wheels {
    wheel.size == steps[i].after and wheel.wear == before.wheels[steps[i].wheel].wear
  }

  wheels = steps.map(step => WheelState { ..before.wheels[step.wheel], size: step.after })
  Condition { ..before, day, wheels }
}

// No metal is wasted. Take any other diameters that do the job of each wheel that stays and of
// each replacement, by cuts that the lathe can make, and are within the off-the-lathe limits: none
// is above the plan's.
pub proof fn takes_the_least(
  limits: Limits,
  condition: Condition,
  order: Order,
  others: List<Length>,
) {
  require order.jobs.size == condition.wheels.size and others.size == condition.wheels.size
  require every i, a in others {
    every j, b in others { limits.off_lathe.allow(condition.layout, i, j, a - b) }
  }

  claim if steps_for(limits, condition, order) returns steps {
    would_do = every i, step in steps {
      if step.spare is not none {
        order.readies(limits, step.start, step.start.diameter.units - others[i].units)
      } else if step.is_replaced() {
        others[i] <= limits.new_diameter
      } else {
        order.is_met(i, limits, step.before, step.before.diameter - others[i])
      }
    }

    can_be_cut = every i, step in steps {
      others[i] == step.start.diameter or step.start.diameter - others[i] >= limits.lightest_cut
    }

    if would_do and can_be_cut {
      every i, step in steps { others[i] <= step.after.diameter }
    }
  }
}

// For claims: these diameters match, and give each wheel its own cut in a way that the lathe can.
spec fn could_stand_for(limits: Limits, layout: Layout, steps: [Step], sizes: [Length]) -> Bool {
  if sizes.size != steps.size or sizes.size != layout.wheel_count() { return false }
  every i, step in steps {
    cut = step.start.diameter - sizes[i]
    cut >= step.own_cut
      and (cut == 0 or cut >= limits.lightest_cut)
      and every j, other in sizes { limits.off_lathe.allow(layout, i, j, sizes[i] - other) }
  }
}
