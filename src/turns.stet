// Proves what turning does to the distances between points.
import ./geometry { Point, exact_square, squared_distance }

// In a proof these numbers have no limit.
pub spec data Vector { x: Int, y: Int, z: Int }

// A turn and then a shift, as a matrix and a vector of fractions with `scale` below the line.
pub spec data Move { x_to: Vector, y_to: Vector, z_to: Vector, shift: Vector, scale: Int }

pub spec fn dot(a: Vector, b: Vector) -> Int { a.x * b.x + a.y * b.y + a.z * b.z }

// The three axes keep their length, and stay at right angles.
pub spec fn Move.is_rigid(self) -> Bool {
  @scale > 0
    and dot(@x_to, @x_to) == @scale * @scale
    and dot(@y_to, @y_to) == @scale * @scale
    and dot(@z_to, @z_to) == @scale * @scale
    and dot(@x_to, @y_to) == 0
    and dot(@x_to, @z_to) == 0
    and dot(@y_to, @z_to) == 0
}

// The turn about the axis (x, y, z) through twice the angle whose cotangent is w over that axis's
// length. Large enough numbers come as close as you like to any axis and any angle.
pub spec fn turn_about(x: Int, y: Int, z: Int, w: Int, shift: Vector) -> Move {
  Move {
    x_to: Vector {
      x: w * w + x * x - y * y - z * z,
      y: 2 * (x * y + w * z),
      z: 2 * (x * z - w * y),
    },
    y_to: Vector {
      x: 2 * (x * y - w * z),
      y: w * w - x * x + y * y - z * z,
      z: 2 * (y * z + w * x),
    },
    z_to: Vector {
      x: 2 * (x * z + w * y),
      y: 2 * (y * z - w * x),
      z: w * w - x * x - y * y + z * z,
    },
    shift,
    scale: w * w + x * x + y * y + z * z,
  }
}

// So `is_rigid` doesn't ask too much.
pub proof fn every_turn_is_rigid(x: Int, y: Int, z: Int, w: Int, shift: Vector) {
  require x != 0 or y != 0 or z != 0
  claim turn_about(x, y, z, w, shift).is_rigid()
}

// The turned vector, times `scale`.
pub spec fn Move.turn(self, v: Vector) -> Vector {
  Vector {
    x: @x_to.x * v.x + @y_to.x * v.y + @z_to.x * v.z,
    y: @x_to.y * v.x + @y_to.y * v.y + @z_to.y * v.z,
    z: @x_to.z * v.x + @y_to.z * v.y + @z_to.z * v.z,
  }
}

// Whether the move takes one point to the other, give or take `slack` in the ninth place of each
// coordinate.
pub spec fn Move.takes(self, from: Point, to: Point, slack: Int) -> Bool {
  turned = @turn(Vector { x: from.x.units, y: from.y.units, z: from.z.units })
  -slack * @scale <= to.x.units * @scale - turned.x - @shift.x <= slack * @scale
    and -slack * @scale <= to.y.units * @scale - turned.y - @shift.y <= slack * @scale
    and -slack * @scale <= to.z.units * @scale - turned.z - @shift.z <= slack * @scale
}

spec fn gap(a: Point, b: Point) -> Vector {
  Vector { x: a.x.units - b.x.units, y: a.y.units - b.y.units, z: a.z.units - b.z.units }
}

proof fn turning_keeps_length(move: Move, v: Vector) {
  require move.is_rigid()
  claim dot(move.turn(v), move.turn(v)) == move.scale * move.scale * dot(v, v)
}

// A move that needs no rounding, such as a quarter turn, keeps every distance.
pub proof fn exact_move_keeps_distance(
  move: Move,
  a: Point,
  b: Point,
  moved_a: Point,
  moved_b: Point,
) {
  require move.is_rigid(), move.takes(a, moved_a, slack: 0), move.takes(b, moved_b, slack: 0)
  claim squared_distance(moved_a, moved_b) == squared_distance(a, b)

  (turned, after) = (move.turn(gap(a, b)), gap(moved_a, moved_b))
  turning_keeps_length(move, gap(a, b))
  prove dot(turned, turned) == move.scale * move.scale * dot(after, after)
  prove exact_square(moved_a, moved_b) == exact_square(a, b)
}

// As models are published.
pub spec fn has_three_places(point: Point) -> Bool {
  point.x.units % 1_000_000 == 0
    and point.y.units % 1_000_000 == 0
    and point.z.units % 1_000_000 == 0
}

// The square of 65 Å, in millionths. Rounding could change a distance that's much longer than this.
pub const far = 65_000 * 65_000

// Any other move has to be rounded. That changes no measurement between points of three places,
// unless they're far apart, and then they stay far apart.
pub proof fn rounded_move_keeps_distance(
  move: Move,
  a: Point,
  b: Point,
  moved_a: Point,
  moved_b: Point,
) {
  require has_three_places(a), has_three_places(b)
  require move.is_rigid(), move.takes(a, moved_a, slack: 1), move.takes(b, moved_b, slack: 1)
  claim squared_distance(moved_a, moved_b) == squared_distance(a, b)
    or min(squared_distance(moved_a, moved_b), squared_distance(a, b)) > far

  rounding_barely_changes_square(move, a, b, moved_a, moved_b)

  // The original square is a whole number of millionths, so a small change rounds back to it.
  three_places_need_no_rounding(a, b)
}

proof fn three_places_need_no_rounding(a: Point, b: Point) {
  require has_three_places(a), has_three_places(b)
  claim exact_square(a, b) == squared_distance(a, b) * 1_000_000_000_000

  // Each gap is a whole number of thousandths, so its square is a whole number of millionths.
  (x, y, z) = (gap(a, b).x / 1_000_000, gap(a, b).y / 1_000_000, gap(a, b).z / 1_000_000)
  prove gap(a, b) == Vector { x: x * 1_000_000, y: y * 1_000_000, z: z * 1_000_000 }
  prove exact_square(a, b) == (x * x + y * y + z * z) * 1_000_000_000_000
}

// A square changes by at most 1 part in `ratio`, plus a fixed amount that grows with `ratio`. This
// value makes the two about equal at `far`.
const ratio = 20_000_000_000

proof fn rounding_barely_changes_square(
  move: Move,
  a: Point,
  b: Point,
  moved_a: Point,
  moved_b: Point,
) {
  require move.is_rigid(), move.takes(a, moved_a, slack: 1), move.takes(b, moved_b, slack: 1)

  spec (before, after) = (exact_square(a, b), exact_square(moved_a, moved_b))
  claim ratio * (after - before).abs() <= before + 12 * ratio * (ratio + 1)

  (turned, moved, scale) = (move.turn(gap(a, b)), gap(moved_a, moved_b), move.scale)
  turning_keeps_length(move, gap(a, b))
  close_squares(turned.x, moved.x * scale, scale)
  close_squares(turned.y, moved.y * scale, scale)
  close_squares(turned.z, moved.z * scale, scale)
  prove ratio * (after - before) * (scale * scale)
    <= (before + 12 * ratio * (ratio + 1)) * (scale * scale)
  prove ratio * (before - after) * (scale * scale)
    <= (before + 12 * ratio * (ratio + 1)) * (scale * scale)
}

proof fn close_squares(exact: Int, rounded: Int, scale: Int) {
  require -2 * scale <= rounded - exact <= 2 * scale

  spec bound = exact * exact + 4 * ratio * (ratio + 1) * scale * scale
  claim -bound <= ratio * (rounded * rounded - exact * exact) <= bound

  error = rounded - exact
  prove error * error <= 4 * scale * scale
  square_is_not_negative(exact - ratio * error)
  square_is_not_negative(exact + ratio * error)
}

proof fn square_is_not_negative(n: Int) { claim n * n >= 0 }
