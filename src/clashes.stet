// Finds the pairs of atoms that overlap.
import ./criteria { Contacts, Criteria }
import ./finding { Finding, count_at, is_flagged }
import ./geometry { Point, Quantity, distance }
import ./grid { Grid, Reach }
import ./model { IndexPair, are_rivals }
import ./tables { AtomType }
import ./topology { Topology }

// What a clash is in a topology. Claims compare the search with this, so it mustn't share the code
// below. findings_match_rules.stet proves that it's the same as `rules.is_clash` in the model.
pub spec fn is_clash(
  topology: Topology,
  positions: [Point],
  criteria: Criteria,
  i: Size,
  j: Size,
) -> Bool {
  if not (i < j < positions.size) { return false }
  overlap = contact_in(topology, criteria, i, j) - distance(positions[i], positions[j]).units
  overlap >= criteria.limits.clashes.flag_at.units
    and not are_rivals(topology.atoms[i], topology.atoms[j])
    and not topology.bonding.has_chain(topology.atoms, i, j, criteria.contacts.bonded_within)
}

// In thousandths.
pub spec fn contact_in(topology: Topology, criteria: Criteria, i: Size, j: Size) -> Int {
  a = topology.atom_types.get(i) else return 0
  b = topology.atom_types.get(j) else return 0
  is_hydrogen_bond = (a.is_donor and b.is_acceptor) or (b.is_donor and a.is_acceptor)
  allowance = if is_hydrogen_bond { criteria.contacts.hydrogen_bond_allowance.units } else { 0 }
  a.radius.units + b.radius.units - allowance
}

// The findings about clashes are those of the overlapping pairs, each with its own numbers.
pub spec fn reports_clashes(
  findings: [Finding],
  topology: Topology,
  positions: [Point],
  criteria: Criteria,
) -> Bool {
  every i: Size, j: Size {
    count_at(findings, :clash, [i, j]) == Int(is_clash(topology, positions, criteria, i, j))
  }
    and every found in findings {
      if found.kind == :clash {
        found.atoms is [i, j]
          and i < j < positions.size
          and found.measured == distance(positions[i], positions[j])
          and found.expected.units == contact_in(topology, criteria, i, j)
          and found.deviation.units == found.expected.units - found.measured.units
      }
    }
}

// One finding for each overlapping pair, in the order of their atoms.
pub fn find_clashes(topology: Topology, positions: [Point], criteria: Criteria) -> List<Finding> {
  require positions.size == topology.atoms.size
  claim never panics except ["deep recursion"]
  claim every found in result { found.kind == :clash }
  claim reports_clashes(result, topology, positions, criteria)

  clashing_pairs(topology, positions, criteria)
    .map(pair => describe(topology, positions, criteria.contacts, pair))
}

// Each pair has its lower index first.
pub fn clashing_pairs(
  topology: Topology,
  positions: [Point],
  criteria: Criteria,
) -> List<IndexPair> {
  require positions.size == topology.atoms.size
  claim never panics except ["deep recursion"]
  claim every pair: IndexPair {
    result.has(pair) == is_clash(topology, positions, criteria, pair.0, pair.1)
  }

  claim result.strictly_sorted((a, b) => a < b)

  grid = Grid.of(positions, longest_contact(topology.atom_types))
  var pairs = List<IndexPair>()
  for first, position in positions {
    invariant every pair: IndexPair {
      pairs.has(pair)
        == (pair.0 < first and is_clash(topology, positions, criteria, pair.0, pair.1))
    }

    invariant pairs.all_distinct(pair => pair)

    partners = grid.near(position)
      .filter(second => first < second and do_clash(topology, positions, criteria, (first, second)))
    pairs.append(partners.map(second => (first, second)))
  }

  pairs.sort()
  pairs
}

// No two atoms touch from further apart than this.
fn longest_contact(atom_types: [AtomType]) -> Reach {
  claim every atom_type in atom_types { 2 * atom_type.radius.units <= result.units }

  largest = atom_types.max_by(atom_type => atom_type.radius) else return 0
  largest.radius * 2
}

fn do_clash(topology: Topology, positions: [Point], criteria: Criteria, pair: IndexPair) -> Bool {
  (first, second) = pair
  overlap = contact_distance(topology, criteria.contacts, pair)
    - distance(positions[first], positions[second])
  is_flagged(overlap, criteria.limits.clashes)
    and topology.atoms[first].coexists_with(topology.atoms[second])
    and not topology.bonding.are_within(
      topology.atoms, first, second, criteria.contacts.bonded_within,
    )
}

// How close two atoms can come before they overlap.
fn contact_distance(topology: Topology, contacts: Contacts, pair: IndexPair) -> Quantity {
  first = topology.atom_types[pair.0]
  second = topology.atom_types[pair.1]
  radii = first.radius + second.radius
  if first.can_hydrogen_bond(second) { radii - contacts.hydrogen_bond_allowance } else { radii }
}

fn describe(
  topology: Topology,
  positions: [Point],
  contacts: Contacts,
  pair: IndexPair,
) -> Finding {
  measured = distance(positions[pair.0], positions[pair.1])
  expected = contact_distance(topology, contacts, pair)
  Finding {
    kind: :clash,
    atoms: [pair.0, pair.1],
    measured,
    expected,
    deviation: expected - measured,
  }
}
