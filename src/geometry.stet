// Distances and angles between atoms.
//
// Coordinates are exact decimals, so that shifting a model loses nothing. Every measurement starts
// from `squared_distance`, and nothing else may look at a coordinate to decide a result.
import json { Json }

// A length in ångströms, an angle in degrees, or a number of standard deviations.
pub type Quantity = Decimal(3)

pub type FineLength = Decimal(9)

// The range keeps a squared distance within 64 bits. It's 20 µm across, far more than any molecule.
pub type Coordinate = FineLength where -100_000 <= it <= 100_000

// No two points are further apart than this.
pub type Distance = Quantity where 0 <= it <= 350_000
pub type Degrees = Quantity where 0 <= it <= 180

// In millionths of a square ångström.
pub type SquaredDistance = Int where 0 <= it <= 120_000_000_000_000_000

pub data Point { x: Coordinate, y: Coordinate, z: Coordinate }

// In JSON a point is [x, y, z], with as many digits as the program that wrote it had.
pub Point is StandIn {
  rejection = "must have coordinates from -100000 to 100000"

  fn stand_in(self) -> [F64; 3] { [F64(@x), F64(@y), F64(@z)] }

  fn from_stand_in(take floats: [F64; 3]) -> Point? {
    Point.from_floats(floats[0], floats[1], floats[2])
  }
}

// Rounds to nine places. Returns none if a coordinate is out of range or isn't a number.
pub fn Point.from_floats(x: F64, y: F64, z: F64) -> Point? {
  Point { x: try coordinate(x), y: try coordinate(y), z: try coordinate(z) }
}

fn coordinate(angstroms: F64) -> Coordinate? {
  Coordinate.of(try FineLength.from_float(angstroms, :half_even))
}

fn squared_gap(a: Coordinate, b: Coordinate) -> i128 {
  gap = i128(a.units - b.units)
  gap * gap
}

// The square of the true distance by Pythagoras, in a coordinate's units.
pub spec fn exact_square(a: Point, b: Point) -> Int {
  (x, y, z) = (a.x.units - b.x.units, a.y.units - b.y.units, a.z.units - b.z.units)
  x * x + y * y + z * z
}

// Models are published with three places, which makes this a whole number with no rounding. If such
// a model is turned, its coordinates change in the ninth place, and rounding takes that out again.
pub fn squared_distance(a: Point, b: Point) -> SquaredDistance {
  // It's the true square, to the nearest millionth.
  claim -500_000_000_000 <= exact_square(a, b) - result * 1_000_000_000_000 < 500_000_000_000

  exact = squared_gap(a.x, b.x) + squared_gap(a.y, b.y) + squared_gap(a.z, b.z)
  Int((exact + 500_000_000_000) / 1_000_000_000_000)
}

// To the nearest thousandth of an ångström.
pub fn distance(a: Point, b: Point) -> Distance {
  spec squared = squared_distance(a, b)
  claim 4 * squared < (2 * result.units + 1) * (2 * result.units + 1)
  claim result == 0 or (2 * result.units - 1) * (2 * result.units - 1) <= 4 * squared

  doubled = (4 * squared_distance(a, b)).isqrt()
  Quantity.units((doubled + 1) / 2)
}

// Points that measure at most `thousandths` apart are at most one more apart along each axis.
pub proof fn no_axis_exceeds_distance(a: Point, b: Point, thousandths: Int) {
  require distance(a, b).units <= thousandths

  spec limit = (thousandths + 1) * 1_000_000
  claim -limit <= a.x.units - b.x.units <= limit
  claim -limit <= a.y.units - b.y.units <= limit
  claim -limit <= a.z.units - b.z.units <= limit

  prove squared_distance(a, b) <= thousandths * thousandths + thousandths
}

// A loose form of the triangle inequality, which needs no square roots. The 2 covers rounding.
pub proof fn two_steps_are_bounded(a: Point, b: Point, c: Point) {
  claim squared_distance(a, c) <= 2 * squared_distance(a, b) + 2 * squared_distance(b, c) + 2

  square_of_sum(a.x.units - b.x.units, b.x.units - c.x.units)
  square_of_sum(a.y.units - b.y.units, b.y.units - c.y.units)
  square_of_sum(a.z.units - b.z.units, b.z.units - c.z.units)
}

proof fn square_of_sum(a: Int, b: Int) { claim (a + b) * (a + b) <= 2 * a * a + 2 * b * b }

// The squares of a triangle's sides. The two arms meet at its vertex.
pub data Triangle { arm: SquaredDistance, other_arm: SquaredDistance, opposite: SquaredDistance }

pub fn triangle(first: Point, vertex: Point, last: Point) -> Triangle {
  Triangle {
    arm: squared_distance(first, vertex),
    other_arm: squared_distance(vertex, last),
    opposite: squared_distance(first, last),
  }
}

// The angle at the vertex by the law of cosines, to the nearest thousandth of a degree. An arm with
// no length has no direction, so its angle counts as fully collapsed.
pub fn Triangle.angle(self) -> Degrees {
  claim @checked_angle() == result

  @checked_angle() else panic("the arc tangent of a sine that isn't negative is from 0° to 180°")
}

// This is never none, though only tests show that. Claims call it since it's known to return.
pub fn Triangle.checked_angle(self) -> Degrees? {
  claim never panics
  claim terminates

  if @arm == 0 or @other_arm == 0 { return 0 }

  // Both are scaled by twice the product of the arms' lengths. Rounded sides can leave a straight
  // line with a square that's just below 0.
  cosine = i128(@arm + @other_arm - @opposite)
  sine_squared = max(4 * i128(@arm) * @other_arm - cosine * cosine, 0)
  degrees = F64(sine_squared).sqrt().atan2(F64(cosine)).to_degrees()
  Degrees.of(try Quantity.from_float(degrees, :half_even))
}
