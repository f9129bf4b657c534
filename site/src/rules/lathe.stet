// Works out how the cuts that some wheels need force cuts on the others.
//
// Each wheel has a ceiling, which is the largest that it could be if it had no partners. It then
// has to come within tolerance of every other wheel's ceiling. One pass is enough: a wheel that's
// dragged down never drags another further than the wheel that began it does.
import ./limits { Limits, Tolerances }
import ./wheels { Layout, Length, Mm, Wheel }

// The diameter that a job needs taken off, which can be more than the wheel has.
pub type Cut = Mm where it >= 0

// A wheel that goes on the lathe, and the cut that it needs before its partners are considered.
pub data Request { diameter: Length, cut: Cut = 0 }

pub data Outcome {
  diameter: Length,
  // The wheel that this one has to be made smaller to match, if there is one.
  follows: Wheel?,
}

pub fn propose(limits: Limits, layout: Layout, requests: [Request]) -> List<Outcome> {
  require requests.size == layout.wheel_count()
  require every request in requests { request.diameter - request.cut >= limits.scrap_diameter }
  claim result.size == requests.size

  // Each wheel gets all of the cut that it needs, and none is taken below the scrap size.
  claim every i, outcome in result {
    limits.scrap_diameter <= outcome.diameter <= requests[i].diameter - requests[i].cut
  }

  // Afterward every difference is within both sets of limits.
  claim every i, a in result {
    every j, b in result {
      a.diameter - b.diameter <= limits.off_lathe.of_tie(layout.tie(i, j))
        and a.diameter - b.diameter <= limits.in_service.of_tie(layout.tie(i, j))
    }
  }

  // The wheel that's blamed for a cut is exactly a tolerance smaller, and isn't following another.
  claim every i, outcome in result {
    if outcome.follows is some(j) {
      j < result.size
        and result[j].follows is none
        and outcome.diameter == result[j].diameter + limits.off_lathe.of_tie(layout.tie(i, j))
    } else {
      outcome.diameter == requests[i].diameter - requests[i].cut
    }
  }

  ceilings = requests.map(request => Length(request.diameter - request.cut))
  match_sizes(limits.off_lathe, layout, ceilings)
}

// No metal is wasted. Whatever other sizes would do, none of them leaves any wheel larger.
pub proof fn takes_the_least(limits: Limits, layout: Layout, requests: [Request], sizes: [Length]) {
  require requests.size == layout.wheel_count() and sizes.size == requests.size
  require every request in requests { request.diameter - request.cut >= limits.scrap_diameter }
  require every i, size in sizes { size <= requests[i].diameter - requests[i].cut }
  require every i, a in sizes {
    every j, b in sizes { a - b <= limits.off_lathe.of_tie(layout.tie(i, j)) }
  }

  claim every i, outcome in propose(limits, layout, requests) { sizes[i] <= outcome.diameter }
}

fn match_sizes(tolerances: Tolerances, layout: Layout, ceilings: [Length]) -> List<Outcome> {
  require ceilings.size <= 12
  claim result.size == ceilings.size
  claim every i, size in result { size.is_largest_for(i, tolerances, layout, ceilings) }
  claim every i, a in result {
    every j, b in result {
      a.diameter - b.diameter <= tolerances.of_tie(layout.tie(i, j))
    }
  }

  claim every size in result {
    if size.follows is some(j) { result[j].follows is none }
  }

  // The prover can do without this step, but it tells a reader why the claims hold.
  proof no_shortcuts(tolerances, layout)
  List.filled_by(ceilings.size, wheel => match_size(tolerances, layout, ceilings, wheel))
}

fn match_size(tolerances: Tolerances, layout: Layout, ceilings: [Length], wheel: Wheel) -> Outcome {
  require wheel < ceilings.size <= 12
  claim result.is_largest_for(wheel, tolerances, layout, ceilings)

  var size = Outcome { diameter: ceilings[wheel], follows: none }
  for other in 0..ceilings.size {
    allowed: Mm = ceilings[other] + tolerances.of_tie(layout.tie(wheel, other))
    if allowed < size.diameter { size = Outcome { diameter: allowed, follows: other } }
  }

  size
}

// The size is within tolerance of every ceiling, and one of them stops it from being larger.
spec fn Outcome.is_largest_for(
  self,
  wheel: Wheel,
  tolerances: Tolerances,
  layout: Layout,
  ceilings: [Length],
) -> Bool {
  is_held = match @follows {
    some(j) => j < ceilings.size
      and @diameter < ceilings[wheel]
      and @diameter == ceilings[j] + tolerances.of_tie(layout.tie(wheel, j))
    none => @diameter == ceilings[wheel]
  }

  is_held
    and every j, other in ceilings { @diameter <= other + tolerances.of_tie(layout.tie(wheel, j)) }
}

// Going by way of a third wheel never gives a tighter limit, which is why one pass is enough.
proof fn no_shortcuts(tolerances: Tolerances, layout: Layout) {
  claim every a: Wheel {
    every b: Wheel {
      every c: Wheel {
        tolerances.of_tie(layout.tie(a, c))
          <= tolerances.of_tie(layout.tie(a, b)) + tolerances.of_tie(layout.tie(b, c))
      }
    }
  }
}
