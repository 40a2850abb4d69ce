// Small models that several modules' tests use.
import ./criteria { Comparison, Contacts, Criteria, Limits, PerKind, Score }
import ./explanation { Explanation, NonBlank }
import ./geometry { Coordinate, Point }
import ./model { Atom, Model, Residue, Resolution, SerialPair }
import ./ranking { Peer }
import ./tables { AngleRow, AtomType, LengthRow, Tables }
import ./topology { Topology }

pub fn point(x: Coordinate, y: Coordinate, z: Coordinate) -> Point { Point { x, y, z } }

pub fn on_x_axis(x: Coordinate) -> Point { Point { x, y: 0, z: 0 } }

pub fn residue(number: Int) -> Residue { Residue { chain: "A", number, name: "ALA" } }

// A carbon, in a residue of its own.
pub fn carbon(serial: Int, position: Point = on_x_axis(0)) -> Atom {
  Atom { serial, residue: residue(serial), name: "C", atom_type: "C", position }
}

pub fn model_of(atoms: List<Atom>, bonds: List<SerialPair> = []) -> Model {
  Model { name: "model", resolution: 2, atoms, bonds }
}

// Only carbons have bonds here. Their ideal angle is square, to keep coordinates simple.
pub fn simple_tables() -> Tables {
  Tables {
    atom_types: [
      AtomType { name: "C", radius: 1.7 },
      AtomType { name: "N", radius: 1.55, is_donor: true },
      AtomType { name: "O", radius: 1.5, is_acceptor: true },
      AtomType { name: "W", radius: 1.4, is_donor: true, is_acceptor: true },  // water
    ],
    lengths: [LengthRow { types: ("C", "C"), ideal: 1.5, sigma: 0.02 }],
    angles: [AngleRow { types: ("C", "C", "C"), ideal: 90, sigma: 2 }],
  }
}

pub fn topology_of(model: Model) -> Topology {
  Topology.of(model.identities(), model.bonds, simple_tables())
}

pub fn usual_criteria() -> Criteria {
  Criteria {
    limits: PerKind {
      bonds: Limits { flag_at: 4, severe_at: 10, max_score: 100, min_percentile: 10 },
      angles: Limits { flag_at: 4, severe_at: 10, max_score: 100, min_percentile: 10 },
      clashes: Limits { flag_at: 0.4, severe_at: 1, max_score: 100, min_percentile: 10 },
    },
    contacts: Contacts { bonded_within: 3, hydrogen_bond_allowance: 0.6 },
    comparison: Comparison { resolution_window: 0.25, min_peers: 3 },
  }
}

pub fn all_scores(score: Score) -> PerKind<Score> {
  PerKind { bonds: score, angles: score, clashes: score }
}

pub fn peer(name: Str, resolution: Resolution, score: Score) -> Peer {
  Peer { name, resolution, scores: all_scores(score) }
}

pub fn explanation_of(label: NonBlank) -> Explanation {
  Explanation { residue: label, text: "The density is clear." }
}
