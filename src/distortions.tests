import ./fixtures { on_x_axis }
import ./geometry { Coordinate }

const limits = Limits { flag_at: 4, severe_at: 10, max_score: 100, min_percentile: 10 }

fn bond_findings(length: Coordinate) -> List<Finding> {
  bond = Bond { first: 0, second: 1, ideal: Ideal { value: 1.5, sigma: 0.02 } }
  distorted_bonds([bond], [on_x_axis(0), on_x_axis(length)], limits)
}

fn angle_findings(last: Point) -> List<Finding> {
  angle = Angle { first: 0, vertex: 1, last: 2, ideal: Ideal { value: 90, sigma: 2 } }
  distorted_angles([angle], [on_x_axis(1), on_x_axis(0), last], limits)
}

test "a bond is flagged from the threshold on, whether it's long or short" {
  expect bond_findings(each(1.421, 1.5, 1.579)) == []
  expect bond_findings(each(1.42, 1.58)).map(found => found.deviation) == [4]
  expect bond_findings(0)
    == [Finding { kind: :bond, atoms: [0, 1], measured: 0, expected: 1.5, deviation: 75 }]
}

test "an angle is flagged by its deviation in degrees" {
  expect angle_findings(Point { x: 0.1, y: 1, z: 0 }) == []
  expect angle_findings(Point { x: -1, y: 0, z: 1 })
    == [Finding { kind: :angle, atoms: [0, 1, 2], measured: 135, expected: 90, deviation: 22.5 }]
}
