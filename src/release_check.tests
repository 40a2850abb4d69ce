import ./fixtures { carbon, model_of, on_x_axis, peer, simple_tables, usual_criteria }
import ./geometry { Coordinate }

// Ten separate bonds. All are ideal but the first, which has this length.
fn ten_bonds(length: Coordinate) -> Model {
  var model = model_of([carbon(1), carbon(2, on_x_axis(length))], [(1, 2)])
  for row in 1..10 {
    y = Coordinate(10 * row)
    model.atoms.push(carbon(2 * row + 1, Point { x: 0, y, z: 0 }))
    model.atoms.push(carbon(2 * row + 2, Point { x: 1.5, y, z: 0 }))
    model.bonds.push((2 * row + 1, 2 * row + 2))
  }

  model
}

fn outcome(
  model: Model,
  peers: [Peer] = [],
  criteria: Criteria = usual_criteria(),
) -> (Verdict, List<Objection>) {
  report = check(model, simple_tables(), peers, criteria)
  (report.verdict, report.objections)
}

fn flawless_peers() -> List<Peer> { ["a", "b", "c"].map(name => peer(name, 2, 0)) }

test "a model with no findings is released, ranked or not" {
  expect outcome(ten_bonds(1.5)) == (:release, [])
  expect outcome(ten_bonds(1.5), flawless_peers()) == (:release, [])
  expect outcome(model_of([carbon(1)])) == (:release, [])
}

test "a finding needs an explanation, and a severe one a revision" {
  expect outcome(ten_bonds(each(1.58, 1.699))) == (:release_with_explanations, [])
  expect outcome(ten_bonds(1.7)) == (:revise, [:severe_finding(:bond)])
}

test "a score may reach its limit, but not pass it" {
  var criteria = usual_criteria()
  expect check(ten_bonds(1.6), simple_tables(), [], criteria).scores.bonds
    == criteria.limits.bonds.max_score

  criteria.limits.bonds.max_score = 99.99
  expect outcome(ten_bonds(1.6), [], criteria) == (:revise, [:score_too_high(:bond)])
}

test "a low rank calls for a revision, but only if there's a ranking" {
  expect outcome(ten_bonds(1.6), flawless_peers()) == (:revise, [:rank_too_low(:bond)])
  expect outcome(ten_bonds(1.6), flawless_peers()[..2]) == (:release_with_explanations, [])
}

test "a rank may be as low as the minimum" {
  var criteria = usual_criteria()
  criteria.limits.bonds.min_percentile = 25
  peers = flawless_peers() + [peer("worse", 2, 500)]
  expect outcome(ten_bonds(1.6), peers, criteria) == (:release_with_explanations, [])
}
