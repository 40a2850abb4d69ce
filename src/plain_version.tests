// A slow version of the whole check, by the rules in README.md. It calls none of the library's
// code, compares every pair and triple of atoms, and measures in floats.
import ./criteria { Kind, Limits }
import ./generated { Inputs, random_inputs }
import ./model { Atom, Model }
import ./release_check
import ./verdict { Verdict }

// The deviation is in thousandths.
data Fault { kind: Kind, atoms: List<Int>, deviation: Int }

fn nearest(value: F64) -> Int { value.round().to_int() else panic("it's finite") }

fn arrow(from: Atom, to: Atom) -> [F64; 3] {
  (a, b) = (from.position, to.position)
  [F64(b.x) - F64(a.x), F64(b.y) - F64(a.y), F64(b.z) - F64(a.z)]
}

fn dot(u: [F64; 3], v: [F64; 3]) -> F64 { u[0] * v[0] + u[1] * v[1] + u[2] * v[2] }
fn length(a: Atom, b: Atom) -> Int { nearest(1000.0 * dot(arrow(a, b), arrow(a, b)).sqrt()) }

fn angle(a: Atom, vertex: Atom, b: Atom) -> Int {
  (u, v) = (arrow(vertex, a), arrow(vertex, b))
  scale = (dot(u, u) * dot(v, v)).sqrt()
  if scale == 0.0 { return 0 }
  nearest(1000.0 * (dot(u, v) / scale).clamp(-1.0, 1.0).acos().to_degrees())
}

fn are_bonded(model: Model, a: Atom, b: Atom) -> Bool {
  model.bonds.has((a.serial, b.serial)) or model.bonds.has((b.serial, a.serial))
}

fn are_together(a: Atom, b: Atom) -> Bool { not ["AB", "BA"].has(a.alternate + b.alternate) }

fn serials_within(model: Model, atom: Atom, steps: Int) -> List<Int> {
  var reached: List<Int> = [atom.serial]
  for _ in 0..steps {
    touching = model.bonds.filter(bond => reached.has(bond.0) or reached.has(bond.1))
    for (a, b) in touching { reached.append([a, b]) }
  }

  reached
}

fn bond_faults(inputs: Inputs) -> List<Fault> {
  var faults = List<Fault>()
  for j, b in inputs.model.atoms {
    for i, a in inputs.model.atoms[..j] {
      if not are_bonded(inputs.model, a, b) { continue }
      row = inputs.tables.lengths.first_where(row => row.types == (a.atom_type, b.atom_type))
        else panic("the tables are full")
      deviation = 1000 * (length(a, b) - row.ideal.units).abs() / row.sigma.units
      faults.push(Fault { kind: :bond, atoms: [i, j], deviation })
    }
  }

  faults
}

fn angle_faults(inputs: Inputs) -> List<Fault> {
  var faults = List<Fault>()
  for v, vertex in inputs.model.atoms {
    for j, b in inputs.model.atoms {
      if not are_bonded(inputs.model, vertex, b) { continue }
      for i, a in inputs.model.atoms[..j] {
        if not (are_bonded(inputs.model, vertex, a) and are_together(a, b)) { continue }
        types = (a.atom_type, vertex.atom_type, b.atom_type)
        row = inputs.tables.angles.first_where(row => row.types == types)
          else panic("the tables are full")
        deviation = 1000 * (angle(a, vertex, b) - row.ideal.units).abs() / row.sigma.units
        faults.push(Fault { kind: :angle, atoms: [i, v, j], deviation })
      }
    }
  }

  faults
}

fn clash_faults(inputs: Inputs) -> List<Fault> {
  radii = Map.of(inputs.tables.atom_types, row => (row.name, row.radius.units))
  contacts = inputs.criteria.contacts
  var faults = List<Fault>()
  for j, b in inputs.model.atoms {
    bonded = serials_within(inputs.model, b, contacts.bonded_within)
    for i, a in inputs.model.atoms[..j] {
      if bonded.has(a.serial) or not are_together(a, b) { continue }
      var deviation = radii[a.atom_type] + radii[b.atom_type] - length(a, b)
      if ["NO", "ON"].has(a.atom_type + b.atom_type) {
        deviation -= contacts.hydrogen_bond_allowance.units
      }

      faults.push(Fault { kind: :clash, atoms: [i, j], deviation })
    }
  }

  faults
}

fn limits_for(inputs: Inputs, kind: Kind) -> Limits {
  limits = inputs.criteria.limits
  [limits.bonds, limits.angles, limits.clashes][Int(kind)]
}

fn is_severe(inputs: Inputs, fault: Fault) -> Bool {
  fault.deviation >= limits_for(inputs, fault.kind).severe_at.units
}

// Each fault swallows the groups that it shares a residue with.
fn grouped(model: Model, faults: [Fault]) -> List<List<Fault>> {
  var groups = List<List<Fault>>()
  for fault in faults {
    residues = fault.atoms.map(atom => model.atoms[atom].residue)
    var merged: List<Fault> = [fault], apart = List<List<Fault>>()
    for group in groups {
      is_linked =
        group.any(other => other.atoms.any(atom => residues.has(model.atoms[atom].residue)))
      if is_linked { merged.extend(group) } else { apart.push(group) }
    }

    groups = apart + [merged]
  }

  groups
}

fn importance(inputs: Inputs, group: [Fault]) -> (Int, Int) {
  weight = group.sum(fault => 1000 * fault.deviation / limits_for(inputs, fault.kind).flag_at.units)
  (group.count(fault => is_severe(inputs, fault)), weight)
}

fn canonical(groups: [List<Fault>]) -> List<List<Text>> {
  groups.map(group => group.map(fault => "{fault}").sorted()).sorted()
}

test "the library agrees with the plain version" (seed: u64) {
  inputs = random_inputs(seed)
  report = release_check.check(inputs.model, inputs.tables, inputs.peers, inputs.criteria)

  measured = [bond_faults(inputs), angle_faults(inputs), clash_faults(inputs)]
  faults = measured
    .flat_map(list => list)
    .filter(fault => fault.deviation >= limits_for(inputs, fault.kind).flag_at.units)
  spots = report.spots.map(spot => spot.findings.map(found => {
    Fault {
      kind: found.kind,
      atoms: found.atoms.map(atom => Int(atom)),
      deviation: found.deviation.units,
    }
  }))

  expect canonical(spots) == canonical(grouped(inputs.model, faults))
  expect spots.map(spot => importance(inputs, spot)).reversed().is_sorted()

  peers = inputs.peers.filter(peer => peer.name != "model" and 1.75 <= peer.resolution <= 2.25)
  is_ranked = peers.size >= inputs.criteria.comparison.min_peers and peers.size > 0
  var must_revise = faults.any(fault => is_severe(inputs, fault))
  for at, kind in Kind.all {
    checked = [measured[0].size, measured[1].size, inputs.model.atoms.size][at]
    found = faults.count(fault => fault.kind == kind)
    score = if found == 0 { 0 } else { (100_000 * found + checked - 1) / checked }
    expect (report.checked.get(kind), report.scores.get(kind).units) == (checked, score)
    if score > limits_for(inputs, kind).max_score.units { must_revise = true }

    ranks = report.ranking.ranks
    expect (ranks is not none) == is_ranked
    if ranks is some(given) {
      no_better = peers.count(
        peer => [peer.scores.bonds, peer.scores.angles, peer.scores.clashes][at].units >= score
      )
      expect given.get(kind).percentile == 100 * no_better / peers.size
      if 100 * no_better < limits_for(inputs, kind).min_percentile * peers.size {
        must_revise = true
      }
    }
  }

  verdict: Verdict = if must_revise {
    :revise
  } else if faults.is_empty() {
    :release
  } else {
    :release_with_explanations
  }

  expect report.verdict == verdict
}
