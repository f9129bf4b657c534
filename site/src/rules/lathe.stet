// Works out how the cuts that some wheels need force cuts on the others.
//
// Each wheel has a ceiling, which is the largest that it could be if it had no partners. It then
// has to come within tolerance of every other wheel's ceiling. One pass is enough: a wheel that's
// dragged down never drags another further than the wheel that began it does.
//
// A wheel whose cut comes out too light to make has its ceiling lowered by the lightest cut. That
// can drag others down, so the pass is made again. No ceiling is lowered twice.
import ./limits { Limits, Tolerances }
import ./wheels { Layout, Length, Mm, Wheel }

// The diameter that a job needs taken off, which can be more than the wheel has.
pub type Cut = Mm where it >= 0

// A wheel that goes on the lathe, and the cut that it needs before its partners are considered.
pub data Request { diameter: Length, cut: Cut = 0 }

pub data Outcome {
  diameter: Length,
  // The wheel that this one has to be made smaller to match, if there is one.
  follows: Wheel? = none,
  // It gets just the lightest cut, where less would have matched the wheel that it follows.
  is_deepened: Bool = false,
}

// For claims: there's a request for each wheel, whose own cut can be made and doesn't scrap it.
pub spec fn are_sound(limits: Limits, layout: Layout, requests: [Request]) -> Bool {
  requests.size == layout.wheel_count() and every request in requests {
    request.diameter - request.cut >= limits.scrap_diameter
      and (request.cut == 0 or request.cut >= limits.lightest_cut)
  }
}

pub fn propose(limits: Limits, layout: Layout, requests: [Request]) -> List<Outcome> {
  proved require are_sound(limits, layout, requests)
  claim result.size == requests.size

  // Each wheel gets all of the cut that it needs, and none is taken below the scrap size.
  claim every i, outcome in result {
    limits.scrap_diameter <= outcome.diameter <= requests[i].diameter - requests[i].cut
  }

  // Afterward every difference is within both sets of limits.
  claim every i, a in result {
    every j, b in result {
      a.diameter - b.diameter <= limits.off_lathe.of_tie(layout.tie(i, j))
        and a.diameter - b.diameter <= limits.in_service.of_tie(layout.tie(i, j))
    }
  }

  // A cut is only left too light where the lightest would scrap the wheel.
  claim every i, outcome in result { not requests[i].is_to_deepen(limits, outcome) }

  // Unless a cut was deepened, the wheel that's blamed for it is exactly a tolerance smaller, and
  // has a ceiling of its own.
  claim every i, outcome in result {
    if outcome.is_deepened {
      requests[i].is_deepened_to(outcome, i, limits, layout, result)
    } else if outcome.follows is some(j) {
      j < result.size
        and (result[j].follows is none or result[j].is_deepened)
        and outcome.diameter < requests[i].diameter - requests[i].cut
        and outcome.diameter == result[j].diameter + limits.off_lathe.of_tie(layout.tie(i, j))
    } else {
      outcome.diameter == requests[i].diameter - requests[i].cut
    }
  }

  // No metal is wasted. Whatever other sizes would do, none of them leaves any wheel larger.
  claim every others: List<Length> {
    if would_do(limits, layout, requests, others) {
      every i, outcome in result { others[i] <= outcome.diameter }
    }
  }

  match_and_deepen(limits, layout, requests, [])
}

// No cut is deepened on a wheel that's `held_back`, so it may be left too light.
fn match_and_deepen(
  limits: Limits,
  layout: Layout,
  requests: [Request],
  held_back: [Wheel],
) -> List<Outcome> {
  proved require are_sound(limits, layout, requests)

  var ceilings = requests.map(request => Outcome { diameter: request.diameter - request.cut })
  loop {
    decreases ceilings.count(ceiling => not ceiling.is_deepened)
    invariant ceilings.size == requests.size
    invariant every i, ceiling in ceilings {
      if ceiling.is_deepened {
        requests[i].is_deepened_to(ceiling, i, limits, layout, ceilings)
      } else {
        ceiling.follows is none and ceiling.diameter == requests[i].diameter - requests[i].cut
      }
    }

    invariant every others: List<Length> {
      if would_do(limits, layout, requests, others) {
        every i, ceiling in ceilings { others[i] <= ceiling.diameter }
      }
    }

    sizes = match_sizes(limits.off_lathe, layout, ceilings)
    to_deepen = layout.wheels()
      .filter(i => requests[i].is_to_deepen(limits, sizes[i]) and not held_back.has(i))
    if to_deepen.is_empty() { return sizes }
    ceilings = List.filled_by(sizes.size, i => if to_deepen.has(i) {
      Outcome {
        ..sizes[i],
        diameter: requests[i].diameter - limits.lightest_cut,
        is_deepened: true,
      }
    } else {
      ceilings[i]
    })
  }
}

// The first wheel that has to be cut to match, but is too near the scrap size for the lightest cut.
pub fn stuck_wheel(limits: Limits, layout: Layout, requests: [Request]) -> Wheel? {
  proved require are_sound(limits, layout, requests)
  claim if propose(limits, layout, requests) returns proposed {
    (result is none)
      == every i, outcome in proposed { not requests[i].is_cut_too_lightly(limits, outcome) }
  }

  // No other way of cutting the car would have kept that wheel above the scrap size.
  claim if result is some(stuck) {
    stuck < requests.size
      and limits.lightest_cut > 0
      and requests[stuck].diameter - limits.lightest_cut <= limits.scrap_diameter
      and every others: List<Length> {
        if would_do(limits, layout, requests, others) { others[stuck] <= limits.scrap_diameter }
      }
  }

  if requests.all(request => request.can_take_lightest_cut(limits)) { return none }
  light_cuts(limits, layout, requests, []).first()
}

// The wheels that are left with a cut too light to make, when no cut is deepened on those that are
// `held_back`. One that's more closely tied to the wheel it follows comes first, since an axle that
// can't be matched in itself may be all that's dragging the others down.
pub fn light_cuts(
  limits: Limits,
  layout: Layout,
  requests: [Request],
  held_back: [Wheel],
) -> List<Wheel> {
  proved require are_sound(limits, layout, requests)

  // However the car is cut to match, each of them loses at least the lightest cut.
  claim every wheel in result {
    wheel < requests.size and limits.lightest_cut > 0 and every others: List<Length> {
      if would_do(limits, layout, requests, others) {
        others[wheel] <= requests[wheel].diameter - limits.lightest_cut
      }
    }
  }

  outcomes = match_and_deepen(limits, layout, requests, held_back)
  layout.wheels()
    .filter(i => requests[i].is_cut_too_lightly(limits, outcomes[i]))
    .sorted_by(
      i => Int(layout.tie(i, outcomes[i].follows else panic("a light cut is one to match")))
    )
}

pub spec fn needs_no_light_cut(limits: Limits, layout: Layout, requests: [Request]) -> Bool {
  if are_sound(limits, layout, requests) and propose(limits, layout, requests) returns outcomes {
    every i, outcome in outcomes { not requests[i].is_cut_too_lightly(limits, outcome) }
  }
}

fn Request.is_to_deepen(self, limits: Limits, outcome: Outcome) -> Bool {
  @is_cut_too_lightly(limits, outcome) and @can_take_lightest_cut(limits)
}

fn Request.is_cut_too_lightly(self, limits: Limits, outcome: Outcome) -> Bool {
  0 < @diameter - outcome.diameter < limits.lightest_cut
}

// A wheel that ended exactly at the scrap size would bring the car straight back.
fn Request.can_take_lightest_cut(self, limits: Limits) -> Bool {
  @diameter - limits.lightest_cut > limits.scrap_diameter
}

// The wheel gets just the lightest cut, and uncut it would be too far from the one it follows.
spec fn Request.is_deepened_to(
  self,
  outcome: Outcome,
  wheel: Wheel,
  limits: Limits,
  layout: Layout,
  sizes: [Outcome],
) -> Bool {
  @cut == 0
    and limits.scrap_diameter < outcome.diameter < @diameter
    and outcome.diameter == @diameter - limits.lightest_cut
    and outcome.follows is some(j)
    and j < sizes.size
    and @diameter > sizes[j].diameter + limits.off_lathe.of_tie(layout.tie(wheel, j))
}

// For claims: the sizes are within tolerance, and give each wheel its cut in a way that the lathe
// can.
pub spec fn would_do(limits: Limits, layout: Layout, requests: [Request], sizes: [Length]) -> Bool {
  if sizes.size != requests.size or sizes.size != layout.wheel_count() { return false }
  can_be_cut = every i, size in sizes {
    cut = requests[i].diameter - size
    cut >= requests[i].cut and (cut == 0 or cut >= limits.lightest_cut)
  }

  can_be_cut and every i, a in sizes {
    every j, b in sizes { a - b <= limits.off_lathe.of_tie(layout.tie(i, j)) }
  }
}

pub spec fn can_be_matched(limits: Limits, layout: Layout, requests: [Request]) -> Bool {
  any sizes: List<Length> {
    would_do(limits, layout, requests, sizes)
      and every size in sizes { size > limits.scrap_diameter }
  }
}

fn match_sizes(tolerances: Tolerances, layout: Layout, ceilings: [Outcome]) -> List<Outcome> {
  require ceilings.size <= 12
  claim result.size == ceilings.size
  claim every i, size in result { size.is_largest_for(i, tolerances, layout, ceilings) }
  claim every i, a in result {
    every j, b in result {
      a.diameter - b.diameter <= tolerances.of_tie(layout.tie(i, j))
    }
  }

  claim every i, size in result {
    if size != ceilings[i] and size.follows is some(j) { result[j] == ceilings[j] }
  }

  // The prover can do without this step, but it tells a reader why the claims hold.
  proof no_shortcuts(tolerances, layout)
  List.filled_by(ceilings.size, wheel => match_size(tolerances, layout, ceilings, wheel))
}

fn match_size(
  tolerances: Tolerances,
  layout: Layout,
  ceilings: [Outcome],
  wheel: Wheel,
) -> Outcome {
  require wheel < ceilings.size <= 12
  claim result.is_largest_for(wheel, tolerances, layout, ceilings)

  var size = ceilings[wheel]
  for other in 0..ceilings.size {
    allowed: Mm = ceilings[other].diameter + tolerances.of_tie(layout.tie(wheel, other))
    if allowed < size.diameter { size = Outcome { diameter: allowed, follows: other } }
  }

  size
}

// The size is within tolerance of every ceiling, and one of them stops it from being larger.
spec fn Outcome.is_largest_for(
  self,
  wheel: Wheel,
  tolerances: Tolerances,
  layout: Layout,
  ceilings: [Outcome],
) -> Bool {
  is_dragged = not @is_deepened
    and @follows is some(j)
    and j < ceilings.size
    and @diameter < ceilings[wheel].diameter
    and @diameter == ceilings[j].diameter + tolerances.of_tie(layout.tie(wheel, j))

  (self == ceilings[wheel] or is_dragged) and every k, other in ceilings {
    @diameter <= other.diameter + tolerances.of_tie(layout.tie(wheel, k))
  }
}

// Going by way of a third wheel never gives a tighter limit, which is why one pass is enough.
proof fn no_shortcuts(tolerances: Tolerances, layout: Layout) {
  claim every a: Wheel {
    every b: Wheel {
      every c: Wheel {
        tolerances.of_tie(layout.tie(a, c))
          <= tolerances.of_tie(layout.tie(a, b)) + tolerances.of_tie(layout.tie(b, c))
      }
    }
  }
}
