// What's measured on a wheel, and where the wheels sit on a car.
import json { Json }

// Sizes are exact, to the tenth of a millimeter that a wheel gauge reads.
pub type Mm = Decimal(1)
pub type Length = Mm where 0 <= it <= 9999.9, "must be from 0 to 9999.9 mm"

// The flange is the rim that guides a wheel along the rail, and it's measured by its thickness.
pub data Reading { diameter: Length, flange: Length }
pub Reading is Json

// Every car stands on two bogies. Its wheels are numbered from 0 at the front, left before right.
pub table Layout | axles_per_bogie: Int | label: Str {
  two_axles      | 1                    | "2 axles"
  four_axles     | 2                    | "4 axles, on two bogies"
  six_axles      | 3                    | "6 axles, on two bogies"
}

pub type Wheel = Int where 0 <= it < 12

pub fn Layout.axle_count(self) -> Int { 2 * @axles_per_bogie }

pub fn Layout.wheel_count(self) -> Int {
  claim result == match self {
    :two_axles => 4
    :four_axles => 8
    :six_axles => 12
  }

  2 * @axle_count()
}

pub fn Layout.wheels(self) -> List<Wheel> {
  claim result.size == @wheel_count() and every i, wheel in result { wheel == i }

  List.filled_by(@wheel_count(), wheel => Wheel(wheel))
}

// These two are for claims. They're written out from a drawing of each car, and call none of the
// code, so that a slip in the code can't change them too.
pub spec fn share_an_axle(a: Wheel, b: Wheel) -> Bool {
  a == b or (min(a, b), max(a, b)) is (0, 1) | (2, 3) | (4, 5) | (6, 7) | (8, 9) | (10, 11)
}

pub spec fn share_a_bogie(layout: Layout, a: Wheel, b: Wheel) -> Bool {
  match layout {
    :two_axles => (a, b) is (0..=1, 0..=1) | (2.., 2..)
    :four_axles => (a, b) is (0..=3, 0..=3) | (4.., 4..)
    :six_axles => (a, b) is (0..=5, 0..=5) | (6.., 6..)
  }
}

pub fn axle_of(wheel: Wheel) -> Int { wheel / 2 }

// The wheel at the other end of the same axle.
pub fn mate_of(wheel: Wheel) -> Wheel {
  claim result != wheel and axle_of(result) == axle_of(wheel)
  claim share_an_axle(wheel, result)

  if wheel % 2 == 0 { wheel + 1 } else { wheel - 1 }
}

// The name that's chalked on a wheel, such as 3L for the left one on the third axle.
pub fn wheel_name(wheel: Wheel) -> Text {
  side = if wheel % 2 == 0 { "L" } else { "R" }
  "{axle_of(wheel) + 1}{side}"
}

// The closest thing that two wheels share, which decides how far their diameters may differ.
pub type Tie = axle | bogie | car

pub fn Layout.tie(self, a: Wheel, b: Wheel) -> Tie {
  claim (result == :axle) == share_an_axle(a, b)
  claim (result == :car) == not share_a_bogie(self, a, b)

  if axle_of(a) == axle_of(b) { return :axle }
  if @is_in_front(a) == @is_in_front(b) { :bogie } else { :car }
}

// Among the pairs of wheels that are tied in just this way. A bogie with one axle has no such pair.
pub fn Layout.largest_difference(self, tie: Tie, diameters: [Length]) -> Mm? {
  require diameters.size == @wheel_count()
  claim (result is none) == (self == :two_axles and tie == :bogie)
  claim if result is some(largest) {
    every a in 0..@wheel_count() {
      every b in 0..@wheel_count() { @tie(a, b) != tie or diameters[a] - diameters[b] <= largest }
    }
  }

  claim if result is some(largest) {
    any a in 0..@wheel_count() {
      any b in 0..@wheel_count() { @tie(a, b) == tie and diameters[a] - diameters[b] == largest }
    }
  }

  wheels = @wheels()
  differences = wheels.flat_map(
    a => wheels.filter(b => @tie(a, b) == tie).map(b => diameters[a] - diameters[b])
  )
  prove every a in wheels {
    every b in wheels {
      @tie(a, b) != tie or differences.has(diameters[a] - diameters[b])
    }
  }

  differences.max()
}

fn Layout.is_in_front(self, wheel: Wheel) -> Bool { axle_of(wheel) < @axles_per_bogie }

expect [wheel_name(0), wheel_name(1), wheel_name(10)] == ["1L", "1R", "6L"]

test "wheels are tied by their axle, then their bogie, then their car" {
  expect List.filled_by(4, i => Layout.two_axles.tie(1, i)) == [:axle, :axle, :car, :car]
  expect List.filled_by(8, i => Layout.four_axles.tie(3, i))
    == [:bogie, :bogie, :axle, :axle, :car, :car, :car, :car]
  expect List.filled_by(12, i => Layout.six_axles.tie(6, i))
    == [:car, :car, :car, :car, :car, :car, :axle, :axle, :bogie, :bogie, :bogie, :bogie]
}

// Each wheel has a row, with an a, b or c for each wheel that it shares an axle, bogie or car with.
fn tie_chart(layout: Layout) -> List<Text> {
  layout.wheels().map(a => layout.wheels().map(b => Text(layout.tie(a, b).name[..1])).join(""))
}

test "every two wheels of every layout have the tie that a drawing of the car gives them" {
  expect tie_chart(:two_axles) == ["aacc", "aacc", "ccaa", "ccaa"]
  expect tie_chart(:four_axles) == [
    "aabbcccc", "aabbcccc", "bbaacccc", "bbaacccc", "ccccaabb", "ccccaabb", "ccccbbaa", "ccccbbaa",
  ]
  expect tie_chart(:six_axles) == [
    "aabbbbcccccc", "aabbbbcccccc", "bbaabbcccccc", "bbaabbcccccc", "bbbbaacccccc", "bbbbaacccccc",
    "ccccccaabbbb", "ccccccaabbbb", "ccccccbbaabb", "ccccccbbaabb", "ccccccbbbbaa", "ccccccbbbbaa",
  ]
}

test "the largest difference is found for each tie" {
  diameters: List<Length> = [900, 901, 905, 904.5, 890, 892, 891, 891]
  expect Tie.all.map(tie => Layout.four_axles.largest_difference(tie, diameters)) == [2, 5, 15]
}
