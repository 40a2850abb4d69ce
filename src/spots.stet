// Groups findings into trouble spots. Two findings are in one spot if they involve the same
// residue, or if a chain of findings links them that way.
import graph { UnionFind }
import ./criteria { Limits, PerKind }
import ./explanation { Explanation }
import ./finding { Finding, name_real_atoms }
import ./model { Identity, Residue }

pub data Spot {
  residues: List<Residue>,               // in the model's order
  findings: List<Finding>,               // the most important first
  explanations: List<Explanation> = [],  // those that answer it, in the order they were given
}

pub spec fn findings_in(spots: [Spot]) -> [Finding] { spots.flat_map(spot => spot.findings) }

// What importance is. Claims compare the order of spots with this, so it mustn't share the code
// below. Findings matter more if more of them are severe, and after that if they weigh more in all.
pub spec fn matters_more(these: [Finding], those: [Finding], limits: PerKind<Limits>) -> Bool {
  if severe_count(these, limits) != severe_count(those, limits) {
    return severe_count(these, limits) > severe_count(those, limits)
  }

  total_weight(these, limits) > total_weight(those, limits)
}

pub spec fn severe_count(findings: [Finding], limits: PerKind<Limits>) -> Int {
  findings.count(found => found.deviation >= limits.get(found.kind).severe_at)
}

pub spec fn total_weight(findings: [Finding], limits: PerKind<Limits>) -> Int {
  findings.sum(found => 1000 * found.deviation.units / limits.get(found.kind).flag_at.units)
}

// No spot matters more than one that's before it.
pub spec fn are_in_order(spots: [Spot], limits: PerKind<Limits>) -> Bool {
  every later in 0..spots.size, earlier in 0..later {
    not matters_more(spots[later].findings, spots[earlier].findings, limits)
  }
}

// Whether some finding of each list involves the same residue.
pub spec fn share_a_residue(these: [Finding], those: [Finding], atoms: [Identity]) -> Bool {
  any one in these, other in those { are_linked(one, other, atoms) }
}

pub spec fn are_linked(one: Finding, other: Finding, atoms: [Identity]) -> Bool {
  any a in one.atoms, b in other.atoms {
    max(a, b) < atoms.size and atoms[a].residue == atoms[b].residue
  }
}

// One region is never split between two spots.
pub spec fn share_no_residue(spots: [Spot], atoms: [Identity]) -> Bool {
  every i in 0..spots.size, j in 0..spots.size {
    i == j or not share_a_residue(spots[i].findings, spots[j].findings, atoms)
  }
}

// The spot lists the residues of its findings' atoms, and no others.
pub spec fn lists_its_residues(spot: Spot, atoms: [Identity]) -> Bool {
  every residue: Residue {
    spot.residues.has(residue) == involve(spot.findings, residue, atoms)
  }
}

pub spec fn involve(findings: [Finding], residue: Residue, atoms: [Identity]) -> Bool {
  any found in findings, atom in found.atoms {
    atom < atoms.size and atoms[atom].residue == residue
  }
}

fn importance(findings: [Finding], limits: PerKind<Limits>) -> (Int, i128) {
  claim never panics
  claim result.0 == severe_count(findings, limits) and result.1 == total_weight(findings, limits)

  var weight: i128 = 0
  for at, found in findings {
    invariant weight == total_weight(findings[..at], limits) and 0 <= weight <= at * (1 << 73)

    weight += found.weight(limits)
  }

  (findings.count(found => found.is_severe(limits)), weight)
}

fn highest_first(findings: [Finding], limits: PerKind<Limits>) -> (Int, i128) {
  (severe, weight) = importance(findings, limits)
  (-severe, -weight)
}

// Spots of equal importance keep the order of their first findings.
pub fn find_spots(findings: [Finding], atoms: [Identity], limits: PerKind<Limits>) -> List<Spot> {
  proved require name_real_atoms(findings, atoms.size), atoms.size < 1 << 32
  claim never panics
  claim is_permutation(findings_in(result), findings)
  claim every spot in result { not spot.findings.is_empty() }
  claim every spot in result {
    lists_its_residues(spot, atoms) and spot.explanations.is_empty()
  }

  claim are_in_order(result, limits)
  claim share_no_residue(result, atoms)

  groups = group_by_label(findings, link_residues(findings, atoms))
  spots = groups.map(group => spot_of(group, atoms, limits))
  prove every found: Finding {
    spots.sum(spot => spot.findings.count_of(found)) == groups.sum(group => group.count_of(found))
  }

  prove every i in 0..groups.size, j in 0..groups.size {
    i == j or not share_a_residue(groups[i], groups[j], atoms)
  }

  prove share_no_residue(spots, atoms)
  ordered = by_importance(spots, limits)
  proof permutation_all_pairs(
    spots,
    ordered,
    (a, b) => not share_a_residue(a.findings, b.findings, atoms),
  )
  prove every found: Finding {
    findings_in(ordered).count_of(found) == findings.count_of(found)
  } by {
    counts_add_up(ordered, found)
  }

  ordered
}

fn by_importance(spots: [Spot], limits: PerKind<Limits>) -> List<Spot> {
  claim is_permutation(result, spots)
  claim are_in_order(result, limits)

  spots.sorted_by(spot => highest_first(spot.findings, limits))
}

spec fn label_of(found: Finding, labels: [Size]) -> Size? { labels.get(try found.atoms.first()) }

fn group_by_label(findings: [Finding], labels: [Size]) -> List<List<Finding>> {
  proved require name_real_atoms(findings, labels.size)
  claim never panics
  claim every group in result {
    every found in group { findings.has(found) }
  }

  claim every found: Finding {
    result.sum(group => group.count_of(found)) == findings.count_of(found)
  }

  claim every group in result { not group.is_empty() }
  claim every i in 0..result.size, j in 0..result.size {
    i == j or every one in result[i], other in result[j] {
      label_of(one, labels) != label_of(other, labels)
    }
  }

  var groups = Map<Size, List<Finding>>()
  for at, found in findings {
    invariant every other: Finding {
      groups.values().sum(group => group.count_of(other)) == findings[..at].count_of(other)
    }

    invariant every _, group in groups { not group.is_empty() }
    invariant every label, group in groups {
      every other in group { label_of(other, labels) == label }
    }

    invariant every _, group in groups {
      every other in group { findings.has(other) }
    }

    groups.get_or_insert(labels[found.atoms[0]], []).push(found)
  }

  groups.values()
}

// Returns a label for each atom. Among the findings' atoms, those of one spot share a label.
fn link_residues(findings: [Finding], atoms: [Identity]) -> List<Size> {
  proved require name_real_atoms(findings, atoms.size), atoms.size < 1 << 32
  claim never panics
  claim result.size == atoms.size
  claim every one in findings, other in findings {
    if are_linked(one, other, atoms) { label_of(one, result) == label_of(other, result) }
  }

  var regions = UnionFind.new(), first_seen = Map<Residue, Size>()
  for at, found in findings {
    invariant every _, seen in first_seen { seen < atoms.size }

    // Each finding so far is joined to the first atom that was seen of each of its residues.
    invariant every done in findings[..at], atom in done.atoms {
      first_seen.get(atoms[atom].residue) is some(seen)
        and regions.smallest_in_set(seen) == regions.smallest_in_set(done.atoms[0])
    }

    for step, atom in found.atoms {
      invariant every done in findings[..at], other in done.atoms {
        first_seen.get(atoms[other].residue) is some(seen)
          and regions.smallest_in_set(seen) == regions.smallest_in_set(done.atoms[0])
      }

      invariant every other in found.atoms[..step] {
        first_seen.get(atoms[other].residue) is some(seen)
          and regions.smallest_in_set(seen) == regions.smallest_in_set(found.atoms[0])
      }

      _ = regions.union(atom, found.atoms[0])
      _ = regions.union(atom, first_seen.get_or_insert(atoms[atom].residue, atom))
    }
  }

  regions.labels(atoms.size)
}

fn spot_of(findings: [Finding], atoms: [Identity], limits: PerKind<Limits>) -> Spot {
  proved require name_real_atoms(findings, atoms.size)
  claim never panics
  claim lists_its_residues(result, atoms) and result.explanations.is_empty()
  claim result.findings.size == findings.size
  claim every found in result.findings { findings.has(found) }
  claim every found: Finding { result.findings.count_of(found) == findings.count_of(found) }

  Spot {
    residues: residues_of(findings, atoms),
    findings: findings.sorted_by(found => highest_first([found], limits)),
  }
}

fn residues_of(findings: [Finding], atoms: [Identity]) -> List<Residue> {
  proved require name_real_atoms(findings, atoms.size)
  claim never panics
  claim every residue: Residue { result.has(residue) == involve(findings, residue, atoms) }

  involved = findings.flat_map(found => found.atoms).sorted()
  Set.of(involved.map(atom => atoms[atom].residue)).keys()
}

proof fn counts_add_up(spots: [Spot], found: Finding) {
  claim findings_in(spots).count_of(found) == spots.sum(spot => spot.findings.count_of(found))
}
