// Random inputs that come close to the thresholds, so that every verdict turns up.
import random { Rng }
import ./criteria { Criteria, Hundredths, Limits, PerKind, Score }
import ./explanation { Explanation }
import ./fixtures { carbon, model_of, residue, simple_tables, usual_criteria }
import ./geometry { Degrees, FineLength, Point, Quantity }
import ./model { Atom, Model, Residue }
import ./ranking { Peer }
import ./tables { AngleRow, FurtherIdeal, LengthRow, Sigma, Tables }

pub data Inputs {
  model: Model,
  tables: Tables,
  peers: List<Peer>,
  criteria: Criteria,
  explanations: List<Explanation>,
}

const type_names: List<Text> = ["C", "N", "O", "W"]

pub fn random_inputs(seed: u64) -> Inputs {
  var rng = random.new(seed), criteria = usual_criteria()
  criteria.contacts.bonded_within = 1 + rng.below(4)
  criteria.comparison.min_peers = rng.below(5)
  criteria.limits = PerKind {
    bonds: varied(edit rng, criteria.limits.bonds),
    angles: varied(edit rng, criteria.limits.angles),
    clashes: varied(edit rng, criteria.limits.clashes),
  }

  peers = List.filled_by(rng.below(8), index => random_peer(edit rng, index))
  model = random_model(edit rng)
  tables = full_tables(edit rng)
  Inputs { model, tables, peers, criteria, explanations: random_explanations(edit rng, model) }
}

// Each is for the residue of some atom, which may be in no spot. A third of the lists are empty.
fn random_explanations(edit rng: Rng, model: Model) -> List<Explanation> {
  List.filled_by([0, 2, model.atoms.size][rng.below(3)], index => Explanation {
    residue: model.atoms[rng.below(model.atoms.size)].residue.label(),
    text: "Answer {index}.",
  })
}

// Each kind has its own limits, so the wrong kind's would show.
fn varied(edit rng: Rng, usual: Limits) -> Limits {
  Limits {
    flag_at: Quantity.units(usual.flag_at.units * (3 + rng.below(3)) / 4),
    severe_at: Quantity.units(usual.severe_at.units * (3 + rng.below(3)) / 4),
    max_score: random_score(edit rng) * 2,
    min_percentile: [0, 10, 25, 50][rng.below(4)],
  }
}

fn random_score(edit rng: Rng) -> Score { Hundredths(125 * rng.below(5)) }

fn random_peer(edit rng: Rng, index: Int) -> Peer {
  Peer {
    name: if index == 3 { "model" } else { "peer {index}" },
    resolution: Quantity.units(1625 + 125 * rng.below(7)),
    scores: PerKind {
      bonds: random_score(edit rng),
      angles: random_score(edit rng),
      clashes: random_score(edit rng),
    },
  }
}

// Each type has its own sigmas, so a wrong row would show. A row is given in one direction, in the
// other or in both.
fn full_tables(edit rng: Rng) -> Tables {
  var tables = Tables { ..simple_tables(), lengths: [], angles: [] }
  for i, first in type_names {
    for j, last in type_names[..i + 1] {
      var ends: List<(Text, Text)> = [(first, last), (last, first)]
      rng.shuffle(edit ends)
      ends.truncate(1 + rng.below(2))
      for (a, b) in ends {
        tables.lengths.push(LengthRow {
          types: (a, b),
          ideal: 1.5,
          sigma: Quantity.units(20 + 5 * (i + j)),
        })
      }

      for k, vertex in type_names {
        row = random_angle_row(edit rng, (first, vertex, last), Quantity(2 + i + j + 2 * k))
        for (a, b) in ends {
          tables.angles.push(AngleRow { ..shuffled(edit rng, row), types: (a, vertex, b) })
        }
      }
    }
  }

  tables
}

// Most rows have an ideal of 90°, and some have others. Those of 45° and 135° can tie.
fn random_angle_row(edit rng: Rng, types: (Text, Text, Text), sigma: Sigma) -> AngleRow {
  if rng.below(16) == 0 {
    return AngleRow { types, ideal: 45, sigma, also: [FurtherIdeal { ideal: 135, sigma }] }
  }

  var others: List<Degrees> = [0, 45, 100, 180]
  rng.shuffle(edit others)
  also =
    others[..rng.below(3)].map(ideal => FurtherIdeal { ideal, sigma: Quantity(1 + rng.below(9)) })
  AngleRow { types, ideal: 90, sigma, also }
}

// The same ideals in a random order, so any of them may be the row's own.
pub fn shuffled(edit rng: Rng, row: AngleRow) -> AngleRow {
  var ideals = row.also + [FurtherIdeal { ideal: row.ideal, sigma: row.sigma }]
  rng.shuffle(edit ideals)
  AngleRow { ..row, ideal: ideals[0].ideal, sigma: ideals[0].sigma, also: copy ideals[1..] }
}

// Atoms make residues in twos. Some residues differ only by an insertion code, or by their chain.
fn residue_of(serial: Int) -> Residue {
  Residue {
    ..residue(serial / 8),
    insertion: ["", "A"][serial / 2 % 2],
    chain: ["A", "B"][serial / 4 % 2],
  }
}

// A walk with square corners, whose steps are mostly bonds of about the ideal length.
fn random_model(edit rng: Rng) -> Model {
  var model = model_of([carbon(0)]), at = [0, 0, 0]
  for serial in 1..1 + rng.below(if rng.below(4) == 0 { 40 } else { 8 }) {
    is_bonded = rng.below(4) > 0
    step = if is_bonded { 1500 } else { 2000 + 250 * rng.below(12) }
    at[serial % 3] += if rng.below(2) == 0 { step } else { -step }
    if rng.below(5) == 0 { at[rng.below(3)] += 20 * rng.below(25) - 240 }

    (x, y, z) = (thousandths(at[0]), thousandths(at[1]), thousandths(at[2]))
    model.atoms.push(Atom {
      ..carbon(serial, Point { x, y, z }),
      residue: residue_of(serial),
      atom_type: type_names[rng.below(type_names.size)],
      alternate: ["", "", "", "", "A", "B"][rng.below(6)],
    })

    if is_bonded { add_bond(edit model, serial - 1, serial) }
    if rng.below(15) == 0 { add_bond(edit model, serial, rng.below(serial)) }
  }

  if rng.below(4) == 0 { add_twin(edit model) }
  rng.shuffle(edit model.atoms)
  model
}

// Adds a copy of the model, well apart from it, so that each spot ties with another.
fn add_twin(edit model: Model) {
  count = model.atoms.size
  model.bonds.append(model.bonds.map(bond => (bond.0 + count, bond.1 + count)))
  model.atoms.append(model.atoms.map(atom => Atom {
    ..atom,
    serial: atom.serial + count,
    residue: Residue { ..atom.residue, chain: "twin of {atom.residue.chain}" },
    position: Point { ..atom.position, x: atom.position.x + 200 },
  }))
}

fn thousandths(count: Int) -> FineLength { FineLength.units(count * 1_000_000) }

fn add_bond(edit model: Model, first: Int, second: Int) {
  alternates = model.atoms[first].alternate + model.atoms[second].alternate
  if alternates != "AB" and alternates != "BA" { model.bonds.push((first, second)) }
}
