// A slow version of the whole check, by the rules in README.md and NOTES.md. It calls none of the
// library's code, compares every pair and triple of atoms, and measures in floats.
import ./criteria { Hundredths, Kind, Limits, PerKind, Score }
import ./explanation { Explanation }
import ./finding { Finding }
import ./generated { Inputs, random_inputs }
import ./geometry { Quantity }
import ./model { Atom, Model, Residue }
import ./ranking { Rank, Ranking }
import ./release_check { Report }
import ./spots { Spot }
import ./tables { AngleRow }
import ./verdict { Objection, Verdict }

// A measurement, whether it's flagged or not. The numbers are in thousandths.
data Fault { kind: Kind, atoms: List<Size>, measured: Int, expected: Int, deviation: Int }

fn nearest(value: F64) -> Int { value.round().to_int() else panic("it's finite") }

fn arrow(from: Atom, to: Atom) -> [F64; 3] {
  (a, b) = (from.position, to.position)
  [F64(b.x) - F64(a.x), F64(b.y) - F64(a.y), F64(b.z) - F64(a.z)]
}

fn dot(u: [F64; 3], v: [F64; 3]) -> F64 { u[0] * v[0] + u[1] * v[1] + u[2] * v[2] }
fn length(a: Atom, b: Atom) -> Int { nearest(1000.0 * dot(arrow(a, b), arrow(a, b)).sqrt()) }

fn angle(a: Atom, vertex: Atom, b: Atom) -> Int {
  (u, v) = (arrow(vertex, a), arrow(vertex, b))
  scale = (dot(u, u) * dot(v, v)).sqrt()
  if scale == 0.0 { return 0 }
  nearest(1000.0 * (dot(u, v) / scale).clamp(-1.0, 1.0).acos().to_degrees())
}

fn are_bonded(model: Model, a: Atom, b: Atom) -> Bool {
  model.bonds.has((a.serial, b.serial)) or model.bonds.has((b.serial, a.serial))
}

fn are_together(a: Atom, b: Atom) -> Bool { not ["AB", "BA"].has(a.alternate + b.alternate) }

fn serials_within(model: Model, atom: Atom, steps: Int) -> List<Int> {
  var reached: List<Int> = [atom.serial]
  for _ in 0..steps {
    touching = model.bonds.filter(bond => reached.has(bond.0) or reached.has(bond.1))
    for (a, b) in touching { reached.append([a, b]) }
  }

  reached
}

// The model with the atoms and bonds of just one conformation.
fn conformation_of(model: Model, alternate: Str) -> Model {
  atoms = model.atoms.filter(atom => atom.alternate == "" or atom.alternate == alternate)
  serials = atoms.map(atom => atom.serial)
  bonds = model.bonds.filter(bond => serials.has(bond.0) and serials.has(bond.1))
  Model { ..model, atoms, bonds }
}

fn bond_faults(inputs: Inputs) -> List<Fault> {
  var faults = List<Fault>()
  for i, a in inputs.model.atoms {
    for j, b in inputs.model.atoms {
      if not (i < j and are_bonded(inputs.model, a, b)) { continue }
      either_way = [(a.atom_type, b.atom_type), (b.atom_type, a.atom_type)]
      row = inputs.tables.lengths.first_where(row => either_way.has(row.types))
        else panic("the tables are full")
      (measured, expected) = (length(a, b), row.ideal.units)
      deviation = 1000 * (measured - expected).abs() / row.sigma.units
      faults.push(Fault { kind: :bond, atoms: [i, j], measured, expected, deviation })
    }
  }

  faults
}

// The deviation from each of the row's ideals, with that ideal. The one that counts comes first.
fn deviations(measured: Int, row: AngleRow) -> List<(Int, Int)> {
  ideals = row.also.map(other => (other.ideal, other.sigma)) + [(row.ideal, row.sigma)]
  ideals
    .map(((ideal, sigma)) => (1000 * (measured - ideal.units).abs() / sigma.units, ideal.units))
    .sorted()
}

fn angle_faults(inputs: Inputs) -> List<Fault> {
  var faults = List<Fault>()
  for v, vertex in inputs.model.atoms {
    for i, a in inputs.model.atoms {
      if not are_bonded(inputs.model, vertex, a) { continue }
      for j, b in inputs.model.atoms {
        if not (i < j and are_bonded(inputs.model, vertex, b) and are_together(a, b)) { continue }
        either_way = [
          (a.atom_type, vertex.atom_type, b.atom_type),
          (b.atom_type, vertex.atom_type, a.atom_type),
        ]
        row = inputs.tables.angles.first_where(row => either_way.has(row.types))
          else panic("the tables are full")
        measured = angle(a, vertex, b)
        (deviation, expected) = deviations(measured, row)[0]
        faults.push(Fault { kind: :angle, atoms: [i, v, j], measured, expected, deviation })
      }
    }
  }

  faults
}

fn clash_faults(inputs: Inputs) -> List<Fault> {
  radii = Map.of(inputs.tables.atom_types, row => (row.name, row.radius.units))
  contacts = inputs.criteria.contacts
  conformations = ["A", "B"].map(alternate => conformation_of(inputs.model, alternate))
  var faults = List<Fault>()
  for i, a in inputs.model.atoms {
    bonded = conformations.flat_map(one => serials_within(one, a, contacts.bonded_within))
    for j, b in inputs.model.atoms {
      if j <= i or bonded.has(b.serial) or not are_together(a, b) { continue }
      var expected = radii[a.atom_type] + radii[b.atom_type]
      if ["NO", "ON", "NW", "WN", "OW", "WO", "WW"].has(a.atom_type + b.atom_type) {
        expected -= contacts.hydrogen_bond_allowance.units
      }

      measured = length(a, b)
      deviation = expected - measured
      faults.push(Fault { kind: :clash, atoms: [i, j], measured, expected, deviation })
    }
  }

  faults
}

fn pick<T: Copy>(values: PerKind<T>, kind: Kind) -> T {
  [values.bonds, values.angles, values.clashes][Int(kind)]
}

fn per_kind<T: Owned>(value_of: fn(Kind) -> T) -> PerKind<T> {
  PerKind { bonds: value_of(:bond), angles: value_of(:angle), clashes: value_of(:clash) }
}

fn limits_for(inputs: Inputs, kind: Kind) -> Limits { pick(inputs.criteria.limits, kind) }

fn flagged_faults(inputs: Inputs) -> List<Fault> {
  (bond_faults(inputs) + angle_faults(inputs) + clash_faults(inputs)).filter(
    fault => fault.deviation >= limits_for(inputs, fault.kind).flag_at.units
  )
}

fn is_severe(inputs: Inputs, fault: Fault) -> Bool {
  fault.deviation >= limits_for(inputs, fault.kind).severe_at.units
}

// Each fault swallows the groups that it shares a residue with.
fn grouped(model: Model, faults: [Fault]) -> List<List<Fault>> {
  var groups = List<List<Fault>>()
  for fault in faults {
    residues = fault.atoms.map(atom => model.atoms[atom].residue)
    var merged: List<Fault> = [fault], apart = List<List<Fault>>()
    for group in groups {
      is_linked =
        group.any(other => other.atoms.any(atom => residues.has(model.atoms[atom].residue)))
      if is_linked { merged.extend(group) } else { apart.push(group) }
    }

    groups = apart + [merged]
  }

  groups
}

fn importance(inputs: Inputs, group: [Fault]) -> (Int, Int) {
  weight = group.sum(fault => 1000 * fault.deviation / limits_for(inputs, fault.kind).flag_at.units)
  (group.count(fault => is_severe(inputs, fault)), weight)
}

// Moves the most important to the front, one at a time. Of those that tie, the earliest goes first.
fn most_important_first(inputs: Inputs, take groups: List<List<Fault>>) -> List<List<Fault>> {
  var ordered = List<List<Fault>>()
  while not groups.is_empty() {
    var best = 0
    for at, group in groups {
      if importance(inputs, group) > importance(inputs, groups[best]) { best = at }
    }

    ordered.push(groups.remove(best))
  }

  ordered
}

fn finding_of(fault: Fault) -> Finding {
  Finding {
    kind: fault.kind,
    atoms: fault.atoms,
    measured: Quantity.units(fault.measured),
    expected: Quantity.units(fault.expected),
    deviation: Quantity.units(fault.deviation),
  }
}

// The random models' names have no digits or control characters, so they're printed as they are.
fn is_listed(explanation: Explanation, residues: [Residue]) -> Bool {
  residues.any(one => explanation.residue == "{one.chain}/{one.name}{one.number}{one.insertion}")
}

fn spot_of(inputs: Inputs, group: [Fault]) -> Spot {
  var residues = List<Residue>()
  for index, atom in inputs.model.atoms {
    if group.any(fault => fault.atoms.has(index)) { _ = residues.push_unique(atom.residue) }
  }

  singles = most_important_first(inputs, group.map(fault => List.filled(1, fault)))
  Spot {
    residues,
    findings: singles.map(single => finding_of(single[0])),
    explanations: inputs.explanations.filter(given => is_listed(given, residues)),
  }
}

fn plain_spots(inputs: Inputs, faults: [Fault]) -> List<Spot> {
  groups = grouped(inputs.model, faults)
  var in_order = List<List<Fault>>()
  for fault in faults {
    group = groups.first_where(group => group.has(fault)) else panic("each fault is in a group")
    _ = in_order.push_unique(faults.filter(other => group.has(other)))
  }

  most_important_first(inputs, in_order).map(group => spot_of(inputs, group))
}

fn plain_ranking(inputs: Inputs, scores: PerKind<Score>) -> Ranking {
  in_window = inputs.peers.filter(peer => 1.75 <= peer.resolution <= 2.25)
  peers = in_window.filter(peer => peer.name != "model")
  is_namesake_left_out = peers.size < in_window.size
  if peers.size < max(inputs.criteria.comparison.min_peers, 1) {
    return Ranking { comparable_count: peers.size, is_namesake_left_out, ranks: none }
  }

  ranks = per_kind(kind => {
    no_better = peers.count(peer => pick(peer.scores, kind) >= pick(scores, kind))
    Rank { place: 1 + peers.size - no_better, percentile: 100 * no_better / peers.size }
  })

  Ranking { comparable_count: peers.size, is_namesake_left_out, ranks }
}

fn plain_report(inputs: Inputs) -> Report {
  faults = flagged_faults(inputs)
  checked: PerKind<Size> = PerKind {
    bonds: bond_faults(inputs).size,
    angles: angle_faults(inputs).size,
    clashes: inputs.model.atoms.size,
  }

  found = per_kind<Size>(kind => faults.count(fault => fault.kind == kind))
  scores = per_kind<Score>(kind => {
    (count, total) = (pick(found, kind), pick(checked, kind))
    Hundredths.units(if count == 0 { 0 } else { (100_000 * count + total - 1) / total })
  })

  ranking = plain_ranking(inputs, scores)
  var objections = List<Objection>()
  for kind in Kind.all {
    limits = limits_for(inputs, kind)
    if faults.any(fault => fault.kind == kind and is_severe(inputs, fault)) {
      objections.push(:severe_finding(kind))
    }

    if pick(scores, kind) > limits.max_score { objections.push(:score_too_high(kind)) }
    if ranking.ranks is some(ranks) and pick(ranks, kind).percentile < limits.min_percentile {
      objections.push(:rank_too_low(kind))
    }
  }

  spots = plain_spots(inputs, faults)
  verdict: Verdict = if not objections.is_empty() {
    :revise
  } else if spots.all(spot => inputs.explanations.any(given => is_listed(given, spot.residues))) {
    :release
  } else {
    :release_with_explanations
  }

  Report {
    verdict,
    objections,
    checked,
    found,
    scores,
    ranking,
    spots,
    unused_explanations: inputs.explanations.filter(
      given => not spots.any(spot => is_listed(given, spot.residues))
    ),
  }
}

fn expect_agreement(inputs: Inputs) {
  Inputs { model, tables, peers, criteria, explanations } = inputs
  expect release_check.check(model, tables, peers, criteria, explanations) == plain_report(inputs)
  expect release_check.check(model, tables, peers, criteria)
    == plain_report(Inputs { ..inputs, explanations: [] })
}

test "the library agrees with the plain version" (seed: u64) {
  expect_agreement(random_inputs(seed))
}

// The comparison says nothing about a case that never turns up, and these are the rare ones.
test "the two agree on models that have ties, insertion codes, water, broken chains and further ideals" {
  var seen = Set<Text>()
  for seed in 0..300 {
    inputs = random_inputs(u64(seed))
    expect_agreement(inputs)

    faults = flagged_faults(inputs)
    groups = grouped(inputs.model, faults)
    if Set.of(groups.map(group => importance(inputs, group))).size < groups.size { seen.add("tie") }

    for fault in faults {
      (a, b) = (inputs.model.atoms[fault.atoms[0]], inputs.model.atoms[fault.atoms[1]])
      if a.residue.insertion == "A" and b.residue == Residue { ..a.residue, insertion: "" } {
        seen.add("insertion")
      }

      if fault.kind == :clash and a.atom_type == "W" and b.atom_type == "W" { seen.add("water") }

      if fault.kind == :angle and fault.expected == 180_000 { seen.add("further ideal") }
      if fault.kind == :angle and fault.measured == 90_000 and fault.expected == 45_000 {
        seen.add("tied ideals")
      }

      // Bonds would join these two, if it weren't for their conformations.
      joined = serials_within(inputs.model, a, inputs.criteria.contacts.bonded_within)
      if fault.kind == :clash and joined.has(b.serial) { seen.add("broken chain") }
    }
  }

  expect seen.keys().sorted()
    == ["broken chain", "further ideal", "insertion", "tie", "tied ideals", "water"]
}
