// The library's entry point: `check` judges a model against an institute's release criteria.
import ./clashes
import ./criteria { Criteria, Kind, PerKind, Score }
import ./distortions
import ./finding { Finding }
import ./geometry { Point }
import ./model { Model, Resolution }
import ./ranking { Peer, Ranking }
import ./spots { Spot }
import ./tables { Tables }
import ./topology { Topology }
import ./verdict { Objection, Verdict }

pub data Report {
  verdict: Verdict,
  objections: List<Objection>,  // empty unless the verdict is to revise
  checked: PerKind<Size>,       // how many bonds, angles and atoms were checked
  found: PerKind<Size>,         // how many findings there are of each kind
  scores: PerKind<Score>,
  ranking: Ranking,
  spots: List<Spot>,  // the most important first
}

// Fails if the inputs contradict themselves, or if the tables don't cover the model.
pub fn check(model: Model, tables: Tables, peers: [Peer], criteria: Criteria) -> Report {
  topology = Topology.of(model.identities(), model.bonds, tables)
  findings = find_all(topology, model.positions(), criteria)
  assess(model.name, model.resolution, topology, findings, peers, criteria)
}

// This is the only step that sees coordinates.
fn find_all(topology: Topology, positions: [Point], criteria: Criteria) -> List<Finding> {
  distortions.distorted_bonds(topology.bonds, positions, criteria.limits.bonds)
    + distortions.distorted_angles(topology.angles, positions, criteria.limits.angles)
    + clashes.find_clashes(topology, positions, criteria)
}

fn assess(
  name: Str,
  resolution: Resolution,
  topology: Topology,
  findings: [Finding],
  peers: [Peer],
  criteria: Criteria,
) -> Report {
  checked: PerKind<Size> = PerKind {
    bonds: topology.bonds.size,
    angles: topology.angles.size,
    clashes: topology.atoms.size,
  }

  found = PerKind {
    bonds: count_of_kind(findings, :bond),
    angles: count_of_kind(findings, :angle),
    clashes: count_of_kind(findings, :clash),
  }

  scores = PerKind {
    bonds: ranking.score(found.bonds, checked.bonds),
    angles: ranking.score(found.angles, checked.angles),
    clashes: ranking.score(found.clashes, checked.clashes),
  }

  standing = ranking.rank_model(name, resolution, scores, peers, criteria.comparison)
  objections = verdict.objections(findings, scores, standing.ranks, criteria.limits)
  Report {
    verdict: verdict.decide(
      has_objections: not objections.is_empty(),
      has_findings: not findings.is_empty(),
    ),
    objections,
    checked,
    found,
    scores,
    ranking: standing,
    spots: spots.find_spots(findings, topology.atoms, criteria.limits),
  }
}

fn count_of_kind(findings: [Finding], kind: Kind) -> Size {
  findings.count(found => found.kind == kind)
}
