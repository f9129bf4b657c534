// Decides which wheelsets go, and what's put on the lathe in each position.
import ./forecast { Condition }
import ./lathe { Cut, Request }
import ./limits { Limits }
import ./misfits
import ./orders { Order, Reason }
import ./wheels { Layout, Length, Reading, Wheel, axle_of, mate_of }

// A wheel that goes on the lathe, with the cut that it needs for its own sake.
pub data Workpiece { size: Reading, cut: Cut, reason: Reason? = none, spare: Text? = none }

pub fn Workpiece.is_replacement(self) -> Bool { @reason is not none }

pub fn requests_for(pieces: [Workpiece]) -> List<Request> {
  pieces.map(piece => Request { diameter: piece.size.diameter, cut: piece.cut })
}

// What goes on the lathe in each position, for a car that comes in at these sizes. Each wheelset
// that goes gives way to a new one here, so that the store has no say in which go.
pub fn without_spares(
  limits: Limits,
  layout: Layout,
  order: Order,
  sizes: [Reading],
) -> List<Workpiece> {
  require sizes.size == layout.wheel_count() and order.jobs.size == sizes.size
  claim result.size == sizes.size and lathe.are_sound(limits, layout, requests_for(result))
  claim lathe.needs_no_light_cut(limits, layout, requests_for(result))
  claim every i, piece in result {
    piece.spare is none
      and if piece.is_replacement() {
        piece.size == Reading { diameter: limits.new_diameter, flange: limits.full_flange }
          and piece.cut == 0
      } else {
        piece.size == sizes[i]
          and order.is_met(i, limits, sizes[i], piece.cut)
          and not order.is_met(i, limits, sizes[i], piece.cut - 0.1)
      }
  }

  claim every i, piece in result {
    (piece.is_replacement() and piece.reason != Reason.unmatchable)
      == (rules_out(limits, order, i, sizes[i])
        or rules_out(limits, order, mate_of(i), sizes[mate_of(i)]))
  }

  claim every i, piece in result {
    if piece.reason == Reason.unmatchable { may_get_stuck(limits, sizes[i], sizes[mate_of(i)]) }
  }

  claim every others: List<Length> {
    if could_end_at(limits, layout, order, sizes, others) {
      every piece in result { piece.reason != Reason.unmatchable }
    }
  }

  claim every i, piece in result {
    piece.reason == result[mate_of(i)].reason
      and if order.reason_asked(i) is some(given) {
        piece.reason == given
      } else {
        piece.reason is none | some(:too_small | :unmatchable)
      }
  }

  cuts =
    List.filled_by(sizes.size, i => orders.cut_for(limits, sizes[i], order.jobs[i], order.flange))
  is_too_small =
    List.filled_by(sizes.size, i => sizes[i].diameter - cuts[i] < limits.scrap_diameter)

  // Two wheels are pressed onto one axle, so they're replaced together.
  pieces = List.filled_by(sizes.size, i => if order.reason_asked(i) is some(reason) {
    new_wheel(limits, reason)
  } else if is_too_small[i] or is_too_small[mate_of(i)] {
    new_wheel(limits, :too_small)
  } else {
    Workpiece { size: sizes[i], cut: cuts[i] }
  })

  replace_stuck(limits, layout, pieces)
}

// Wheelsets that can't be matched go one at a time, as each may free the rest. If it's a new wheel
// that's stuck, they all go, since a car of new wheels needs no cut.
fn replace_stuck(limits: Limits, layout: Layout, given: List<Workpiece>) -> List<Workpiece> {
  proved require lathe.are_sound(limits, layout, requests_for(given))
  proved require every i, piece in given { piece.reason == given[mate_of(i)].reason }
  proved require every piece in given {
    if piece.reason is some(reason) { piece == new_wheel(limits, reason) }
  }

  claim lathe.needs_no_light_cut(limits, layout, requests_for(result))
  claim identical(result, given) or not lathe.can_be_matched(limits, layout, requests_for(given))
  claim only_loses_small_wheelsets(limits, given, result)

  var pieces = given
  loop {
    decreases pieces.count(piece => not piece.is_replacement())
    invariant only_loses_small_wheelsets(limits, given, pieces)

    stuck = lathe.stuck_wheel(limits, layout, requests_for(pieces)) else return pieces
    pieces = List.filled_by(pieces.size, i => {
      goes = axle_of(i) == axle_of(stuck) or pieces[stuck].is_replacement()
      if goes and not pieces[i].is_replacement() {
        new_wheel(limits, :unmatchable)
      } else {
        pieces[i]
      }
    })
  }
}

// Puts each of the order's spares that can be fitted in the place of its axle's new wheelset.
pub fn fit_spares(
  limits: Limits,
  condition: Condition,
  order: Order,
  pieces: [Workpiece],
) -> List<Workpiece> {
  require pieces.size == condition.wheels.size
  claim result.size == pieces.size
  claim every i, piece in result {
    if pieces[i].is_replacement()
        and order.spares.get(i / 2) is some(chosen)
        and misfits.can_fit(limits, condition, order, i / 2, chosen) {
      piece == Workpiece {
        ..pieces[i],
        size: chosen.size_at(i),
        cut: piece.cut,
        spare: chosen.serial,
      }
        and order.readies(limits, piece.size, piece.cut.units)
        and not order.readies(limits, piece.size, piece.cut.units - 1)
        and piece.size.diameter - piece.cut > limits.scrap_diameter
    } else {
      piece == pieces[i]
    }
  }

  List.filled_by(pieces.size, wheel => {
    axle = axle_of(wheel)
    if pieces[wheel].is_replacement()
        and order.spares.get(axle) is some(spare)
        and misfits.misfit_of(limits, condition, order, axle, spare) is none {
      size = spare.size_at(wheel)
      Workpiece {
        ..pieces[wheel],
        size,
        cut: orders.readying_cut(limits, size, order.flange),
        spare: spare.serial,
      }
    } else {
      pieces[wheel]
    }
  })
}

// A wheel that couldn't be cut to match with the order's spares on. It needn't be a spare's.
pub fn stuck_wheel(limits: Limits, condition: Condition, order: Order) -> Wheel? {
  with_new = without_spares(limits, condition.layout, order, condition.sizes_on(order.day))
  lathe.stuck_wheel(
    limits,
    condition.layout,
    requests_for(fit_spares(limits, condition, order, with_new)),
  )
}

fn new_wheel(limits: Limits, reason: Reason) -> Workpiece {
  size = Reading { diameter: limits.new_diameter, flange: limits.full_flange }
  Workpiece { size, cut: 0, reason }
}

// For claims: a wheel is asked to go, or even a cut down to the scrap size wouldn't do its job.
spec fn rules_out(limits: Limits, order: Order, wheel: Wheel, size: Reading) -> Bool {
  order.jobs[wheel].replace is not none
    or not order.is_met(wheel, limits, size, size.diameter - limits.scrap_diameter)
}

// For claims: the lightest cut would scrap one of these two wheels, or even a new one.
pub spec fn may_get_stuck(limits: Limits, wheel: Reading, mate: Reading) -> Bool {
  smallest = min(min(wheel.diameter, mate.diameter), limits.new_diameter)
  limits.lightest_cut > 0 and smallest - limits.lightest_cut <= limits.scrap_diameter
}

// For claims: the lathe could cut a car of these sizes to these diameters, all above the scrap
// size, with new wheelsets for just those that are ruled out.
pub spec fn could_end_at(
  limits: Limits,
  layout: Layout,
  order: Order,
  sizes: [Reading],
  diameters: [Length],
) -> Bool {
  count = layout.wheel_count()
  if order.jobs.size != count or sizes.size != count or diameters.size != count { return false }
  every i, diameter in diameters {
    is_new = rules_out(limits, order, i, sizes[i])
      or rules_out(limits, order, mate_of(i), sizes[mate_of(i)])
    cut = (if is_new { limits.new_diameter } else { sizes[i].diameter }) - diameter
    diameter > limits.scrap_diameter
      and (cut == 0 or cut >= limits.lightest_cut)
      and (is_new or order.is_met(i, limits, sizes[i], cut))
      and every j, other in diameters { limits.off_lathe.allow(layout, i, j, diameter - other) }
  }
}

// For claims: each wheelset is as it was, or has gone whole because the lightest cut would scrap
// one of its wheels, or a new one.
spec fn only_loses_small_wheelsets(
  limits: Limits,
  before: [Workpiece],
  after: [Workpiece],
) -> Bool {
  if after.size != before.size or before.size is not (4 | 8 | 12) { return false }
  every i, piece in after {
    has_gone = not before[i].is_replacement()
      and piece == new_wheel(limits, :unmatchable)
      and may_get_stuck(limits, before[i].size, before[mate_of(i)].size)
    piece.reason == after[mate_of(i)].reason and (piece == before[i] or has_gone)
  }
}
