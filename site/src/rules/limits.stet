// The sizes that a depot works to. A value of these types always makes sense as a whole.
import json { Json }
import ./wheels { Layout, Length, Mm, Tie, Wheel, share_a_bogie, share_an_axle }

// How far apart two diameters may be. Wheels that are more closely tied never get more room.
pub data Tolerances { axle: Length, bogie: Length, car: Length } where axle <= bogie <= car

pub fn Tolerances.of_tie(self, tie: Tie) -> Length {
  match tie {
    :axle => @axle
    :bogie => @bogie
    :car => @car
  }
}

// The depot's rule about two wheels, for claims. It uses neither `tie` nor `of_tie`.
pub spec fn Tolerances.allow(self, layout: Layout, a: Wheel, b: Wheel, difference: Mm) -> Bool {
  difference <= @car
    and (difference <= @bogie or not share_a_bogie(layout, a, b))
    and (difference <= @axle or not share_an_axle(a, b))
}

// The one limit that the code picks for two wheels allows just what the rule does.
pub proof fn Tolerances.picks_the_right_limit(self, layout: Layout, a: Wheel, b: Wheel, gap: Mm) {
  claim (gap <= @of_tie(layout.tie(a, b))) == @allow(layout, a, b, gap)
}

pub fn Tolerances.is_within(self, other: Tolerances) -> Bool {
  @axle <= other.axle and @bogie <= other.bogie and @car <= other.car
}

// The millimeters of diameter that the lathe takes off to win back one of flange.
pub type CutRatio = Mm where 0.1 <= it <= 20

pub data Limits {
  new_diameter: Length,
  scrap_diameter: Length,
  full_flange: Length,
  thinnest_flange: Length,
  // In millimeters a year. Books that were saved without one get this default.
  least_flange_wear: Length = 1,
  cut_ratio: CutRatio,
  // Any cut takes at least this much, since on a lighter pass the tool only rubs the tread.
  lightest_cut: Length,
  // A car is due at the lathe when it reaches one of these.
  in_service: Tolerances,
  // It leaves the lathe within these, so that it has room to wear before it's due again.
  off_lathe: Tolerances,
}
  where scrap_diameter < new_diameter
    and thinnest_flange < full_flange
    and off_lathe.is_within(in_service)

pub Limits is Json

// For claims: a car that leaves the lathe has some room to drift before it's due again. A saved
// book may have limits that leave none, so this isn't part of the type.
pub spec fn Limits.leave_room(self) -> Bool {
  @off_lathe.axle < @in_service.axle
    and @off_lathe.bogie < @in_service.bogie
    and @off_lathe.car < @in_service.car
}

// Plausible for a passenger car, and there to be replaced by the depot's own.
pub const example_limits = Limits {
  new_diameter: 920,
  scrap_diameter: 840,
  full_flange: 32,
  thinnest_flange: 26,
  least_flange_wear: 1,
  cut_ratio: 2.5,
  lightest_cut: 2,
  in_service: Tolerances { axle: 2, bogie: 8, car: 16 },
  off_lathe: Tolerances { axle: 0.5, bogie: 4, car: 10 },
}
