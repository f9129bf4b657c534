// What's measured on a wheel, and where the wheels sit on a car.
import json { Json }

// Sizes are exact, to the tenth of a millimeter that a wheel gauge reads.
pub type Mm = Decimal(1)
pub type Length = Mm where 0 <= it <= 9999.9, "must be from 0 to 9999.9 mm"

// The flange is the rim that guides a wheel along the rail, and it's measured by its thickness.
pub data Reading { diameter: Length, flange: Length }
pub Reading is Json

// Every car stands on two bogies. Its wheels are numbered from 0 at the front, left before right.
pub table Layout | axles_per_bogie: Int | label: Str {
  two_axles      | 1                    | "2 axles"
  four_axles     | 2                    | "4 axles, on two bogies"
  six_axles      | 3                    | "6 axles, on two bogies"
}

pub type Wheel = Int where 0 <= it < 12

pub fn Layout.axle_count(self) -> Int { 2 * @axles_per_bogie }
pub fn Layout.wheel_count(self) -> Int { 2 * @axle_count() }

pub fn Layout.wheels(self) -> List<Wheel> { List.filled_by(@wheel_count(), wheel => Wheel(wheel)) }

pub fn axle_of(wheel: Wheel) -> Int { wheel / 2 }

// The wheel at the other end of the same axle.
pub fn mate_of(wheel: Wheel) -> Wheel {
  claim result != wheel and axle_of(result) == axle_of(wheel)

  if wheel % 2 == 0 { wheel + 1 } else { wheel - 1 }
}

// The name that's chalked on a wheel, such as 3L for the left one on the third axle.
pub fn wheel_name(wheel: Wheel) -> Text {
  side = if wheel % 2 == 0 { "L" } else { "R" }
  "{axle_of(wheel) + 1}{side}"
}

// The closest thing that two wheels share, which decides how far their diameters may differ.
pub type Tie = axle | bogie | car

pub fn Layout.tie(self, a: Wheel, b: Wheel) -> Tie {
  if axle_of(a) == axle_of(b) { return :axle }
  if @is_in_front(a) == @is_in_front(b) { :bogie } else { :car }
}

// Among the pairs of wheels that are tied in just this way. A bogie with one axle has no such pair.
pub fn Layout.largest_difference(self, tie: Tie, diameters: [Length]) -> Mm? {
  wheels = @wheels()
  wheels
    .flat_map(a => wheels.filter(b => @tie(a, b) == tie).map(b => diameters[a] - diameters[b]))
    .max()
}

fn Layout.is_in_front(self, wheel: Wheel) -> Bool { axle_of(wheel) < @axles_per_bogie }

expect [wheel_name(0), wheel_name(1), wheel_name(10)] == ["1L", "1R", "6L"]

test "wheels are tied by their axle, then their bogie, then their car" {
  expect List.filled_by(4, i => Layout.two_axles.tie(1, i)) == [:axle, :axle, :car, :car]
  expect List.filled_by(8, i => Layout.four_axles.tie(3, i))
    == [:bogie, :bogie, :axle, :axle, :car, :car, :car, :car]
  expect List.filled_by(12, i => Layout.six_axles.tie(6, i))
    == [:car, :car, :car, :car, :car, :car, :axle, :axle, :bogie, :bogie, :bogie, :bogie]
}

test "the largest difference is found for each tie" {
  diameters: List<Length> = [900, 901, 905, 904.5, 890, 892, 891, 891]
  expect Tie.all.map(tie => Layout.four_axles.largest_difference(tie, diameters)) == [2, 5, 15]
}
