import ./fixtures { on_x_axis }
import ./geometry { Coordinate }
import ./tables { IdealList }

const limits = Limits { flag_at: 4, severe_at: 10, max_score: 100, min_percentile: 10 }

fn bond_findings(length: Coordinate) -> List<Finding> {
  bond = Bond { first: 0, second: 1, ideal: Ideal { value: 1.5, sigma: 0.02 } }
  distorted_bonds([bond], [on_x_axis(0), on_x_axis(length)], limits)
}

fn angle_findings(
  last: Point,
  ideals: IdealList = [Ideal { value: 90, sigma: 2 }],
) -> List<Finding> {
  angle = Angle { first: 0, vertex: 1, last: 2, ideals: Frozen.of(ideals) }
  distorted_angles([angle], [on_x_axis(1), on_x_axis(0), last], limits)
}

test "a bond is flagged from the threshold on, whether it's long or short" {
  expect bond_findings(each(1.421, 1.5, 1.579)) == []
  expect bond_findings(each(1.42, 1.58)).map(found => found.deviation) == [4]
  expect bond_findings(0)
    == [Finding { kind: :bond, atoms: [0, 1], measured: 0, expected: 1.5, deviation: 75 }]
}

test "an angle is flagged by its deviation in degrees" {
  expect angle_findings(Point { x: 0.1, y: 1, z: 0 }) == []
  expect angle_findings(Point { x: -1, y: 0, z: 1 })
    == [Finding { kind: :angle, atoms: [0, 1, 2], measured: 135, expected: 90, deviation: 22.5 }]
}

// The ideal and the deviation of each finding for an angle of 135°, whichever ideal is given first.
fn judged_against(take ideals: IdealList) -> List<(Quantity, Quantity)> {
  if each(false, true) { ideals.reverse() }
  angle_findings(Point { x: -1, y: 0, z: 1 }, ideals)
    .map(found => (found.expected, found.deviation))
}

test "an angle is flagged only if it reaches the threshold from every ideal" {
  square = Ideal { value: 90, sigma: 2 }
  expect judged_against([square, Ideal { value: 142.999, sigma: 2 }]) == []
  expect judged_against([square, Ideal { value: 143, sigma: 2 }]) == [(143, 4)]
}

test "the nearest ideal goes by sigmas, and not by degrees" {
  expect judged_against([Ideal { value: 130, sigma: 1 }, Ideal { value: 180, sigma: 10 }])
    == [(180, 4.5)]
}

test "ideals tie if their deviations print the same, and the smaller one is taken" {
  square = Ideal { value: 89.996, sigma: 5 }  // 9.0008 sigmas away
  expect judged_against([square, Ideal { value: 180, sigma: 5 }]) == [(89.996, 9)]
  expect judged_against([square, Ideal { value: 179.999, sigma: 5 }]) == [(179.999, 8.999)]
}
