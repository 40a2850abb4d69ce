const origin = Point { x: 0, y: 0, z: 0 }

fn angle(first: Point, vertex: Point, last: Point) -> Degrees {
  triangle(first, vertex, last).angle()
}

expect distance(origin, Point { x: 3, y: -4, z: 12 }) == 13
expect distance(origin, Point { x: 1, y: 1, z: 0 }) == 1.414
expect distance(origin, Point { x: 1, y: 2, z: 1.001 }) == 2.450

test "the furthest points can be measured" {
  low = Point { x: -100_000, y: -100_000, z: -100_000 }
  high = Point { x: 100_000, y: 100_000, z: 100_000 }
  expect distance(low, high) == 346_410.162
  expect angle(low, origin, high) == 180
  expect angle(low, high, low) == 0
}

test "familiar angles" {
  corner = Point { x: 1, y: 1, z: 1 }
  expect angle(corner, origin, Point { x: 1, y: -1, z: -1 }) == 109.471
  expect angle(corner, origin, Point { x: 2, y: -2, z: 0 }) == 90
  expect angle(corner, origin, Point { x: 2, y: 2, z: 2 }) == 0
}

test "an angle with an arm of no length is collapsed" {
  expect angle(origin, origin, Point { x: 1, y: 0, z: 0 }) == 0
  expect angle(origin, origin, origin) == 0
}

test "a measurement is the same from either end" (a: Point, b: Point, c: Point) {
  expect distance(a, b) == distance(b, a)
  expect angle(a, b, c) == angle(c, b, a)
}

// In thousandths of an ångström.
fn point_at(v: [i16; 3]) -> Point {
  [x, y, z] = v.map(n => FineLength.units(Int(n) * 1_000_000)) else panic("there are three")
  Point { x, y, z }
}

// The proofs take `checked_angle` as given, so it's compared with another formula over its range.
test "an angle is within half a thousandth of a degree" (u: [i16; 3], v: [i16; 3]) {
  (a, b) = (u.map(n => F64(n)), v.map(n => F64(n)))
  cross = [a[1] * b[2] - a[2] * b[1], a[2] * b[0] - a[0] * b[2], a[0] * b[1] - a[1] * b[0]]
  dot = 0.0 + a[0] * b[0] + a[1] * b[1] + a[2] * b[2]
  degrees = cross.sum(n => n * n).sqrt().atan2(dot).to_degrees()
  expect (F64(angle(point_at(u), origin, point_at(v))) - degrees).abs() <= 0.000_500_001
}

test "any three sides have an angle, even if they make no triangle" (sides: Triangle) {
  expect sides.checked_angle() is not none
}

test "a point is read from three numbers" {
  expect json.decode<Point>("[1.5, -99999.123, 0.30000000000000004]")
    == Point { x: 1.5, y: -99_999.123, z: 0.3 }
  expect json.decode<Point>(
    each("[1, 2]", "[1, 2, 3, 4]", "[0, 0, 100000.001]", "[1e300, 0, 0]")
  ) fails json.Error { .. }
  expect Point.from_floats(F64.nan(), 0.0, 0.0) is none
}
