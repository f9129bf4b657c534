// Works out how the cuts that some wheels need force cuts on the others.
//
// Each wheel has a ceiling, which is the largest that it could be if it had no partners. It then
// has to come within tolerance of every other wheel's ceiling. One pass is enough: a wheel that's
// dragged down never drags another further than the wheel that began it does.
import ./limits { Limits, Tolerances }
import ./wheels { Layout, Length, Mm, Wheel, mate_of }

// The diameter that a job needs taken off, which can be more than the wheel has.
pub type Cut = Mm where it >= 0

// What's asked for one wheel, before its partners are considered.
pub data Request {
  diameter: Length,
  cut: Cut = 0,
  wants_replacing: Bool = false,
  // The diameter of the wheel that would take its place, after any cut of that wheel's own.
  replacement: Length,
}

pub data Outcome {
  // For a wheel that's replaced, this is the size that its replacement is cut to.
  diameter: Length,
  is_replaced: Bool,
  // The wheel that this one has to be made smaller to match, if there is one.
  follows: Wheel?,
}

pub fn propose(limits: Limits, layout: Layout, requests: [Request]) -> List<Outcome> {
  require requests.size == layout.wheel_count()
  require every request in requests { request.replacement >= limits.scrap_diameter }
  claim result.size == requests.size

  // No cut makes a wheel larger, or takes it below the scrap size.
  claim every i, outcome in result {
    outcome.diameter >= limits.scrap_diameter
      and (outcome.is_replaced or outcome.diameter <= requests[i].diameter)
  }

  // Afterward every difference is within both sets of limits, even those of replacements.
  claim every i, a in result {
    every j, b in result {
      a.diameter - b.diameter <= limits.off_lathe.of_tie(layout.tie(i, j))
        and a.diameter - b.diameter <= limits.in_service.of_tie(layout.tie(i, j))
    }
  }

  // A wheel that stays gets all of the cut that it needs, and so does a replacement.
  claim every i, outcome in result {
    outcome.diameter
      <= if outcome.is_replaced {
        requests[i].replacement
      } else {
        requests[i].diameter - requests[i].cut
      }
  }

  // A wheelset goes just when that's asked for, or one of its wheels has too little left to cut.
  claim every i, outcome in result {
    outcome.is_replaced == any j, request in requests {
      layout.tie(i, j) == :axle
        and (request.wants_replacing or request.diameter - request.cut < limits.scrap_diameter)
    }
  }

  // The wheel that's blamed for a cut is exactly a tolerance smaller, and isn't following another.
  claim every i, outcome in result {
    if outcome.follows is some(j) {
      j < result.size
        and result[j].follows is none
        and outcome.diameter == result[j].diameter + limits.off_lathe.of_tie(layout.tie(i, j))
    } else {
      outcome.diameter == ceiling(limits, requests, i)
    }
  }

  ceilings = List.filled_by(requests.size, wheel => ceiling(limits, requests, wheel))
  sizes = match_sizes(limits.off_lathe, layout, ceilings)
  List.filled_by(requests.size, wheel => Outcome {
    diameter: sizes[wheel].diameter,
    is_replaced: is_replaced(limits, requests, wheel),
    follows: sizes[wheel].follows,
  })
}

// No metal is wasted. Whatever other sizes would do, none of them leaves any wheel larger.
pub proof fn takes_the_least(limits: Limits, layout: Layout, requests: [Request], sizes: [Length]) {
  require requests.size == layout.wheel_count() and sizes.size == requests.size
  require every request in requests { request.replacement >= limits.scrap_diameter }
  require every i, size in sizes { size <= ceiling(limits, requests, i) }
  require every i, a in sizes {
    every j, b in sizes { a - b <= limits.off_lathe.of_tie(layout.tie(i, j)) }
  }

  claim every i, outcome in propose(limits, layout, requests) { sizes[i] <= outcome.diameter }
}

data Match { diameter: Length, follows: Wheel? }

fn match_sizes(tolerances: Tolerances, layout: Layout, ceilings: [Length]) -> List<Match> {
  require ceilings.size <= 12
  claim result.size == ceilings.size
  claim every i, size in result { size.is_largest_for(i, tolerances, layout, ceilings) }
  claim every i, a in result {
    every j, b in result {
      a.diameter - b.diameter <= tolerances.of_tie(layout.tie(i, j))
    }
  }

  claim every size in result {
    if size.follows is some(j) { result[j].follows is none }
  }

  // The prover can do without this step, but it tells a reader why the claims hold.
  proof no_shortcuts(tolerances, layout)
  List.filled_by(ceilings.size, wheel => match_size(tolerances, layout, ceilings, wheel))
}

fn match_size(tolerances: Tolerances, layout: Layout, ceilings: [Length], wheel: Wheel) -> Match {
  require wheel < ceilings.size <= 12
  claim result.is_largest_for(wheel, tolerances, layout, ceilings)

  var size = Match { diameter: ceilings[wheel], follows: none }
  for other in 0..ceilings.size {
    allowed: Mm = ceilings[other] + tolerances.of_tie(layout.tie(wheel, other))
    if allowed < size.diameter { size = Match { diameter: allowed, follows: other } }
  }

  size
}

// The size is within tolerance of every ceiling, and one of them stops it from being larger.
spec fn Match.is_largest_for(
  self,
  wheel: Wheel,
  tolerances: Tolerances,
  layout: Layout,
  ceilings: [Length],
) -> Bool {
  is_held = match @follows {
    some(j) => j < ceilings.size
      and @diameter < ceilings[wheel]
      and @diameter == ceilings[j] + tolerances.of_tie(layout.tie(wheel, j))
    none => @diameter == ceilings[wheel]
  }

  is_held
    and every j, other in ceilings { @diameter <= other + tolerances.of_tie(layout.tie(wheel, j)) }
}

// Going by way of a third wheel never gives a tighter limit, which is why one pass is enough.
proof fn no_shortcuts(tolerances: Tolerances, layout: Layout) {
  claim every a: Wheel {
    every b: Wheel {
      every c: Wheel {
        tolerances.of_tie(layout.tie(a, c))
          <= tolerances.of_tie(layout.tie(a, b)) + tolerances.of_tie(layout.tie(b, c))
      }
    }
  }
}

fn ceiling(limits: Limits, requests: [Request], wheel: Wheel) -> Length {
  if is_replaced(limits, requests, wheel) { return requests[wheel].replacement }
  requests[wheel].diameter - requests[wheel].cut
}

// Two wheels are pressed onto one axle, so they're replaced together.
fn is_replaced(limits: Limits, requests: [Request], wheel: Wheel) -> Bool {
  requests[wheel].has_to_go(limits) or requests[mate_of(wheel)].has_to_go(limits)
}

fn Request.has_to_go(self, limits: Limits) -> Bool {
  @wants_replacing or @diameter - @cut < limits.scrap_diameter
}
