// Finds the bonds and angles that are too far from their ideals.
import ./criteria { Kind, Limits }
import ./finding { Deviation, Finding, count_at, is_flagged }
import ./geometry { Degrees, Distance, Point, Quantity, Triangle, distance, squared_distance }
import ./tables { Ideal }
import ./topology { Angle, Bond }

// What a distortion is. Too short counts as much as too long, and nothing is rounded.
pub spec fn is_distorted(measured: Distance, ideal: Ideal, limits: Limits) -> Bool {
  1000 * (measured.units - ideal.value.units).abs() >= limits.flag_at.units * ideal.sigma.units
}

// An angle is only distorted if none of its ideals accounts for it.
pub spec fn is_far_from_all(measured: Distance, ideals: [Ideal], limits: Limits) -> Bool {
  every ideal in ideals { is_distorted(measured, ideal, limits) }
}

// In thousandths, as a report prints it.
pub spec fn sigmas_between(measured: Distance, ideal: Ideal) -> Int {
  1000 * (measured.units - ideal.value.units).abs() / ideal.sigma.units
}

// The finding gives this measurement, this ideal, and how many sigmas lie between them.
pub spec fn states(found: Finding, measured: Distance, ideal: Ideal) -> Bool {
  found.measured == measured
    and found.expected == ideal.value
    and found.deviation.units == sigmas_between(measured, ideal)
}

// The finding states the ideal that's the fewest sigmas away, or the smallest of those that tie.
pub spec fn states_nearest(found: Finding, measured: Distance, ideals: [Ideal]) -> Bool {
  any ideal in ideals { states(found, measured, ideal) } and every other in ideals {
    sigmas = sigmas_between(measured, other)
    found.deviation.units < sigmas
      or (found.deviation.units == sigmas and found.expected <= other.value)
  }
}

// The measurements between the atoms at these indexes.
pub spec fn length_at(positions: [Point], i: Int, j: Int) -> Distance {
  if not (0 <= min(i, j) and max(i, j) < positions.size) { return 0 }
  distance(positions[i], positions[j])
}

pub spec fn angle_at(positions: [Point], i: Int, vertex: Int, j: Int) -> Degrees {
  if not (0 <= min(i, min(vertex, j)) and max(i, max(vertex, j)) < positions.size) { return 0 }
  sides = Triangle {
    arm: squared_distance(positions[i], positions[vertex]),
    other_arm: squared_distance(positions[vertex], positions[j]),
    opposite: squared_distance(positions[i], positions[j]),
  }

  sides.checked_angle() else 0
}

// The findings about bonds are those of the distorted ones in this list, each with its own numbers.
pub spec fn reports_bonds(
  findings: [Finding],
  bonds: [Bond],
  positions: [Point],
  limits: Limits,
) -> Bool {
  every i: Size, j: Size {
    count_at(findings, :bond, [i, j]) == bonds.count(bond => {
      bond.first == i
        and bond.second == j
        and is_distorted(length_at(positions, i, j), bond.ideal, limits)
    })
  }
    and every found in findings {
      found.kind != :bond or any bond in bonds {
        found.atoms == [bond.first, bond.second]
          and states(found, length_at(positions, bond.first, bond.second), bond.ideal)
      }
    }
}

pub spec fn reports_angles(
  findings: [Finding],
  angles: [Angle],
  positions: [Point],
  limits: Limits,
) -> Bool {
  every i: Size, v: Size, j: Size {
    count_at(findings, :angle, [i, v, j]) == angles.count(angle => {
      angle.first == i
        and angle.vertex == v
        and angle.last == j
        and is_far_from_all(angle_at(positions, i, v, j), angle.ideals.value, limits)
    })
  }
    and every found in findings {
      found.kind != :angle or any angle in angles {
        found.atoms == [angle.first, angle.vertex, angle.last]
          and states_nearest(
            found,
            angle_at(positions, angle.first, angle.vertex, angle.last),
            angle.ideals.value,
          )
      }
    }
}

pub fn distorted_bonds(bonds: [Bond], positions: [Point], limits: Limits) -> List<Finding> {
  proved require every bond in bonds { max(bond.first, bond.second) < positions.size }
  claim every found in result { found.kind == :bond }
  claim reports_bonds(result, bonds, positions, limits)

  bonds.filter_map(bond => check_bond(bond, positions, limits))
}

pub fn distorted_angles(angles: [Angle], positions: [Point], limits: Limits) -> List<Finding> {
  proved require every angle in angles {
    max(angle.first, max(angle.vertex, angle.last)) < positions.size
  }

  claim every found in result { found.kind == :angle }
  claim reports_angles(result, angles, positions, limits)
  claim result == angles.filter_map(angle => angle_finding(angle, positions, limits))

  proof angle_findings_are_right(angles, positions, limits)
  angles.filter_map(angle => check_angle(angle, positions, limits))
}

proof fn angle_findings_are_right(angles: [Angle], positions: [Point], limits: Limits) {
  claim reports_angles(
    angles.filter_map(angle => angle_finding(angle, positions, limits)),
    angles,
    positions,
    limits,
  )
}

// What `check_angle` gives. A proof about a list of angles needs a version that can't panic.
pub spec fn angle_finding(angle: Angle, positions: [Point], limits: Limits) -> Finding? {
  measured = angle_at(positions, angle.first, angle.vertex, angle.last)
  judge_angle(angle, measured, limits)
}

pub fn check_bond(bond: Bond, positions: [Point], limits: Limits) -> Finding? {
  length = distance(positions[bond.first], positions[bond.second])
  distortion(:bond, [bond.first, bond.second], length, bond.ideal, limits)
}

fn check_angle(angle: Angle, positions: [Point], limits: Limits) -> Finding? {
  claim result == angle_finding(angle, positions, limits)

  sides = geometry.triangle(positions[angle.first], positions[angle.vertex], positions[angle.last])
  judge_angle(angle, sides.angle(), limits)
}

fn judge_angle(angle: Angle, measured: Degrees, limits: Limits) -> Finding? {
  claim (result is not none) == is_far_from_all(measured, angle.ideals.value, limits)
  claim if result is some(found) {
    found.kind == :angle
      and found.atoms == [angle.first, angle.vertex, angle.last]
      and states_nearest(found, measured, angle.ideals.value)
  }

  nearest = angle.ideals.min_by(ideal => (sigmas_from_ideal(measured, ideal), ideal.value))
    else panic("a row has an ideal of its own")
  distortion(:angle, [angle.first, angle.vertex, angle.last], measured, nearest, limits)
}

fn distortion(
  kind: Kind,
  atoms: [Size],
  measured: Distance,
  ideal: Ideal,
  limits: Limits,
) -> Finding? {
  claim (result is not none) == is_distorted(measured, ideal, limits)
  claim if result is some(found) {
    found.kind == kind and found.atoms == atoms and states(found, measured, ideal)
  }

  deviation = sigmas_from_ideal(measured, ideal)
  if not is_flagged(deviation, limits) { return none }
  Finding { kind, atoms: copy atoms, measured, expected: ideal.value, deviation }
}

// This rounds down, so it reaches a threshold exactly when the true quotient does.
fn sigmas_from_ideal(measured: Distance, ideal: Ideal) -> Deviation {
  gap = (measured.units - ideal.value.units).abs()
  Quantity.units(1000 * gap / ideal.sigma.units)
}
