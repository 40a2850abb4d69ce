// Finds the bonds and angles that are too far from their ideals.
import ./criteria { Kind, Limits }
import ./finding { Deviation, Finding, is_flagged }
import ./geometry { Distance, Point, Quantity, Triangle }
import ./tables { Ideal }
import ./topology { Angle, Bond }

pub fn distorted_bonds(bonds: [Bond], positions: [Point], limits: Limits) -> List<Finding> {
  claim every found in result { found.kind == :bond }

  bonds.filter_map(bond => check_bond(bond, positions, limits))
}

pub fn distorted_angles(angles: [Angle], positions: [Point], limits: Limits) -> List<Finding> {
  claim every found in result { found.kind == :angle }

  with_triangles(angles, positions).filter_map(((angle, triangle)) => {
    distortion(
      :angle,
      [angle.first, angle.vertex, angle.last],
      triangle.angle(),
      angle.ideal,
      limits,
    )
  })
}

pub fn check_bond(bond: Bond, positions: [Point], limits: Limits) -> Finding? {
  length = geometry.distance(positions[bond.first], positions[bond.second])
  distortion(:bond, [bond.first, bond.second], length, bond.ideal, limits)
}

// This is a pass of its own, so that the floats in `Triangle.angle` stay out of the proof that
// moving a model changes nothing.
fn with_triangles(angles: [Angle], positions: [Point]) -> List<(Angle, Triangle)> {
  angles.map(
    angle => (
      angle,
      geometry.triangle(positions[angle.first], positions[angle.vertex], positions[angle.last]),
    )
  )
}

fn distortion(
  kind: Kind,
  atoms: [Size],
  measured: Distance,
  ideal: Ideal,
  limits: Limits,
) -> Finding? {
  // Too short counts as much as too long, and rounding never moves a value over the threshold.
  claim (result is not none)
    == (1000 * (measured.units - ideal.value.units).abs()
      >= limits.flag_at.units * ideal.sigma.units)

  deviation = sigmas_from_ideal(measured, ideal)
  if not is_flagged(deviation, limits) { return none }
  Finding { kind, atoms: copy atoms, measured, expected: ideal.value, deviation }
}

// This rounds down, so it reaches a threshold exactly when the true quotient does.
fn sigmas_from_ideal(measured: Distance, ideal: Ideal) -> Deviation {
  gap = (measured.units - ideal.value.units).abs()
  Quantity.units(1000 * gap / ideal.sigma.units)
}
