import random
import ./fixtures {
  carbon, explanation_of, model_of, on_x_axis, peer, simple_tables, usual_criteria,
}
import ./generated { Inputs, random_inputs, shuffled }
import ./geometry { Coordinate }
import ./model { Atom }

// Ten separate bonds. All are ideal but the first, which has this length.
fn ten_bonds(length: Coordinate) -> Model {
  var model = model_of([carbon(1), carbon(2, on_x_axis(length))], [(1, 2)])
  for row in 1..10 {
    y = Coordinate(10 * row)
    model.atoms.push(carbon(2 * row + 1, Point { x: 0, y, z: 0 }))
    model.atoms.push(carbon(2 * row + 2, Point { x: 1.5, y, z: 0 }))
    model.bonds.push((2 * row + 1, 2 * row + 2))
  }

  model
}

fn outcome(
  model: Model,
  peers: [Peer] = [],
  criteria: Criteria = usual_criteria(),
  explanations: [Explanation] = [],
) -> (Verdict, List<Objection>) {
  report = check(model, simple_tables(), peers, criteria, explanations)
  (report.verdict, report.objections)
}

fn flawless_peers() -> List<Peer> { ["a", "b", "c"].map(name => peer(name, 2, 0)) }

test "a model with no findings is released, ranked or not" {
  expect outcome(ten_bonds(1.5)) == (:release, [])
  expect outcome(ten_bonds(1.5), flawless_peers()) == (:release, [])
  expect outcome(model_of([carbon(1)])) == (:release, [])
}

test "a finding needs an explanation, and a severe one a revision" {
  expect outcome(ten_bonds(each(1.58, 1.699))) == (:release_with_explanations, [])
  expect outcome(ten_bonds(1.7)) == (:revise, [:severe_finding(:bond)])
}

test "a score may reach its limit, but not pass it" {
  var criteria = usual_criteria()
  expect check(ten_bonds(1.6), simple_tables(), [], criteria).scores.bonds
    == criteria.limits.bonds.max_score

  criteria.limits.bonds.max_score = 99.99
  expect outcome(ten_bonds(1.6), [], criteria) == (:revise, [:score_too_high(:bond)])
}

test "a low rank calls for a revision, but only if there's a ranking" {
  expect outcome(ten_bonds(1.6), flawless_peers()) == (:revise, [:rank_too_low(:bond)])
  expect outcome(ten_bonds(1.6), flawless_peers()[..2]) == (:release_with_explanations, [])
}

test "a rank may be as low as the minimum" {
  var criteria = usual_criteria()
  criteria.limits.bonds.min_percentile = 25
  peers = flawless_peers() + [peer("worse", 2, 500)]
  expect outcome(ten_bonds(1.6), peers, criteria) == (:release_with_explanations, [])
}

test "a model is released once each of its spots is answered" {
  var model = ten_bonds(1.6), criteria = usual_criteria()
  model.atoms[3].position.x = 1.6
  criteria.limits.bonds.max_score = 200
  (first, also_first, second) =
    (explanation_of("A/ALA1"), explanation_of("A/ALA2"), explanation_of("A/ALA4"))
  expect outcome(model, [], criteria, [first, also_first]) == (:release_with_explanations, [])
  expect outcome(model, [], criteria, [second, second]) == (:release_with_explanations, [])
  expect outcome(model, [], criteria, [second, first]) == (:release, [])
}

test "an unused explanation changes no verdict" {
  unused = [explanation_of("A/ALA3")]
  expect outcome(ten_bonds(1.5), explanations: unused) == (:release, [])
  expect outcome(ten_bonds(1.6), explanations: unused) == (:release_with_explanations, [])
}

test "an explanation doesn't excuse a severe finding, a high score or a low rank" {
  explanations = [explanation_of("A/ALA1")]
  var strict = usual_criteria()
  strict.limits.bonds.max_score = 99.99
  expect outcome(ten_bonds(1.699), [], usual_criteria(), explanations) == (:release, [])
  expect outcome(ten_bonds(1.7), [], usual_criteria(), explanations)
    == (:revise, [:severe_finding(:bond)])
  expect outcome(ten_bonds(1.6), [], strict, explanations) == (:revise, [:score_too_high(:bond)])
  expect outcome(ten_bonds(1.6), flawless_peers(), usual_criteria(), explanations)
    == (:revise, [:rank_too_low(:bond)])
}

// As in a disulfide that's broken in one conformation. Atom 2 bridges atoms 1 and 4, and atom 3 is
// where it goes when it doesn't.
test "an atom isn't bonded by way of a conformation that it's never there with" {
  model = model_of(
    [
      carbon(1),
      Atom { ..carbon(2, on_x_axis(1.5)), alternate: "A" },
      Atom { ..carbon(3, Point { x: 0, y: 1.5, z: 0 }), alternate: "B" },
      carbon(4, Point { x: 1.5, y: 1.5, z: 0 }),
    ],
    [(1, 2), (1, 3), (2, 4)],
  )

  report = check(model, simple_tables(), [], usual_criteria())
  expect report.verdict == :revise
  expect report.spots.flat_map(spot => spot.findings)
    == [Finding { kind: :clash, atoms: [2, 3], measured: 1.5, expected: 3.4, deviation: 1.9 }]
}

test "the random models get every verdict, ranked and unranked" {
  var outcomes = Set<(Verdict, Bool)>()
  for seed in 0..200 {
    inputs = random_inputs(u64(seed))
    report = check(inputs.model, inputs.tables, inputs.peers, inputs.criteria)
    outcomes.add((report.verdict, report.ranking.ranks is none))
  }

  expect outcomes.size == 6
}

test "the random models get every verdict with a spot that's answered" {
  var verdicts = Set<Verdict>()
  for seed in 0..300 {
    Inputs { model, tables, peers, criteria, explanations } = random_inputs(u64(seed))
    report = check(model, tables, peers, criteria, explanations)
    if report.spots.any(spot => not spot.explanations.is_empty()) { verdicts.add(report.verdict) }
  }

  expect verdicts.size == 3
}

fn turn(a: F64, b: F64, radians: F64) -> (F64, F64) {
  (a * radians.cos() - b * radians.sin(), a * radians.sin() + b * radians.cos())
}

// Turns a point about each axis in turn, and then shifts it by up to 90,000 Å along each.
fn move_point(point: Point, turns: [u16; 3], shift: [i16; 3]) -> Point {
  (x1, y1) = turn(F64(point.x), F64(point.y), F64(turns[0]))
  (y2, z1) = turn(y1, F64(point.z), F64(turns[1]))
  (z2, x2) = turn(z1, x1, F64(turns[2]))
  offset = shift.map(steps => F64(steps) * 2.718281828459045)
  Point.from_floats(x2 + offset[0], y2 + offset[1], z2 + offset[2]) else panic("it's in range")
}

test "a model that's turned and shifted gets the same report" (
  seed: u64,
  turns: [u16; 3],
  shift: [i16; 3],
) {
  inputs = random_inputs(seed)
  var moved = copy inputs.model
  for edit atom in moved.atoms { atom.position = move_point(atom.position, turns, shift) }

  expect check(moved, inputs.tables, inputs.peers, inputs.criteria, inputs.explanations)
    == check(inputs.model, inputs.tables, inputs.peers, inputs.criteria, inputs.explanations)
}

test "the order of rows, and of a row's ideals, never changes a report" (seed: u64, order: u64) {
  inputs = random_inputs(seed)
  var rng = random.new(order), reordered = copy inputs.tables
  rng.shuffle(edit reordered.atom_types)
  rng.shuffle(edit reordered.lengths)
  rng.shuffle(edit reordered.angles)
  for edit row in reordered.angles { row = shuffled(edit rng, row) }

  expect check(inputs.model, reordered, inputs.peers, inputs.criteria, inputs.explanations)
    == check(inputs.model, inputs.tables, inputs.peers, inputs.criteria, inputs.explanations)
}

test "any values that the types allow get a report" (
  positions: [Point; 5],
  radius: tables.Radius,
  length: tables.LengthRow,
  angle: tables.AngleRow,
  criteria: Criteria,
  other: Peer,
) {
  model = model_of(List.filled_by(5, index => carbon(index, positions[index])), [(0, 1), (1, 2)])
  extreme = Tables {
    atom_types: [tables.AtomType { name: "C", radius }],
    lengths: [tables.LengthRow { ..length, types: ("C", "C") }],
    angles: [tables.AngleRow { ..angle, types: ("C", "C", "C") }],
  }

  expect check(model, extreme, [other], criteria).checked
    == PerKind { bonds: 2, angles: 1, clashes: 5 }
}
