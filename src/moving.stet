// Proves that moving a whole model never changes its report.
part of release_check

// Every two atoms are as far apart after the move as they were before it.
spec fn keeps_distances(before: [Point], after: [Point]) -> Bool {
  before.size == after.size and every i in 0..before.size, j in 0..before.size {
    geometry.squared_distance(before[i], before[j]) == geometry.squared_distance(after[i], after[j])
  }
}

spec fn differs_only_in_positions(model: Model, moved: Model) -> Bool {
  model.name == moved.name
    and model.resolution == moved.resolution
    and model.identities() == moved.identities()
    and model.bonds == moved.bonds
}

// Wherever its atoms are, a model is refused exactly when the original is.
pub proof fn moving_keeps_a_model_acceptable(
  model: Model,
  moved: Model,
  tables: Tables,
  peers: [Peer],
) {
  require differs_only_in_positions(model, moved)
  claim rules.are_acceptable(moved, tables, peers) == rules.are_acceptable(model, tables, peers)
}

pub proof fn moving_keeps_the_report(
  model: Model,
  moved: Model,
  tables: Tables,
  peers: [Peer],
  criteria: Criteria,
) {
  require differs_only_in_positions(model, moved)
  require keeps_distances(model.positions(), moved.positions())
  claim if check(model, tables, peers, criteria) returns report
      and check(moved, tables, peers, criteria) returns moved_report {
    moved_report == report
  }

  if topology_of(model, tables) returns topology {
    moving_keeps_findings(topology, model.positions(), moved.positions(), criteria)
  }
}

// A shift by any amount is such a move. The amounts are in a coordinate's units.
pub proof fn shifting_keeps_distances(before: [Point], after: [Point], x: Int, y: Int, z: Int) {
  require before.size == after.size
  require every i, point in before {
    after[i].x.units == point.x.units + x
      and after[i].y.units == point.y.units + y
      and after[i].z.units == point.z.units + z
  }

  claim keeps_distances(before, after)
}

// So is any turn that needs no rounding, with or without a shift.
pub proof fn exact_turning_keeps_distances(before: [Point], after: [Point], move: Move) {
  require before.size == after.size, move.is_rigid()
  require every i, point in before { move.takes(point, after[i], slack: 0) }
  claim keeps_distances(before, after)

  prove every i in 0..before.size, j in 0..before.size {
    geometry.squared_distance(before[i], before[j]) == geometry.squared_distance(after[i], after[j])
  } by {
    turns.exact_move_keeps_distance(move, before[i], before[j], after[i], after[j])
  }
}

proof fn moving_keeps_findings(
  topology: Topology,
  before: [Point],
  after: [Point],
  criteria: Criteria,
) {
  require before.size == topology.atoms.size, keeps_distances(before, after)
  claim if find_all(topology, before, criteria) returns first
      and find_all(topology, after, criteria) returns second {
    first == second
  }

  moving_keeps_angles(topology.angles, before, after, criteria.limits.angles)
  moving_keeps_bonds(topology.bonds, before, after, criteria.limits.bonds)
  moving_keeps_clashes(topology, before, after, criteria)
}

proof fn moving_keeps_bonds(bonds: [Bond], before: [Point], after: [Point], limits: Limits) {
  require keeps_distances(before, after)
  require every bond in bonds { max(bond.first, bond.second) < before.size }
  claim bonds.filter_map(bond => check_bond(bond, before, limits))
    == bonds.filter_map(bond => check_bond(bond, after, limits))

  if bonds.last() is some(last) {
    moving_keeps_bonds(bonds[..bonds.size - 1], before, after, limits)
  }
}

proof fn moving_keeps_angles(angles: [Angle], before: [Point], after: [Point], limits: Limits) {
  require keeps_distances(before, after)
  require every angle in angles {
    max(angle.first, max(angle.vertex, angle.last)) < before.size
  }

  claim angles.filter_map(angle => angle_finding(angle, before, limits))
    == angles.filter_map(angle => angle_finding(angle, after, limits))

  if angles.last() is some(last) {
    moving_keeps_angles(angles[..angles.size - 1], before, after, limits)
  }
}

proof fn moving_keeps_clashes(
  topology: Topology,
  before: [Point],
  after: [Point],
  criteria: Criteria,
) {
  require before.size == topology.atoms.size, keeps_distances(before, after)
  claim if clashes.find_clashes(topology, before, criteria) returns first
      and clashes.find_clashes(topology, after, criteria) returns second {
    first == second
  }

  same_members_sorted(
    clashes.clashing_pairs(topology, before, criteria),
    clashes.clashing_pairs(topology, after, criteria),
    (a, b) => a < b,
  )
}
