// Proves that moving a whole model never changes its report.
part of release_check

// Every two atoms are as far apart after the move as they were before it.
spec fn keeps_distances(before: [Point], after: [Point]) -> Bool {
  before.size == after.size and every i in 0..before.size, j in 0..before.size {
    geometry.squared_distance(before[i], before[j]) == geometry.squared_distance(after[i], after[j])
  }
}

spec fn differs_only_in_positions(model: Model, moved: Model) -> Bool {
  model.name == moved.name
    and model.resolution == moved.resolution
    and model.identities() == moved.identities()
    and model.bonds == moved.bonds
}

// Wherever its atoms are, a model is refused exactly when the original is.
pub proof fn moving_keeps_a_model_acceptable(
  model: Model,
  moved: Model,
  tables: Tables,
  peers: [Peer],
) {
  require differs_only_in_positions(model, moved)
  claim rules.are_acceptable(moved, tables, peers) == rules.are_acceptable(model, tables, peers)
}

pub proof fn moving_keeps_the_report(
  model: Model,
  moved: Model,
  tables: Tables,
  peers: [Peer],
  criteria: Criteria,
  explanations: [Explanation],
) {
  require differs_only_in_positions(model, moved)
  require keeps_distances(model.positions(), moved.positions())
  claim if check(model, tables, peers, criteria, explanations) returns report
      and check(moved, tables, peers, criteria, explanations) returns moved_report {
    moved_report == report
  }

  if topology_of(model, tables) returns topology {
    moving_keeps_findings(topology, model.positions(), moved.positions(), criteria)
  }
}

// A shift by any amount is such a move. The amounts are in a coordinate's units.
pub proof fn shifting_keeps_distances(before: [Point], after: [Point], x: Int, y: Int, z: Int) {
  require before.size == after.size
  require every i, point in before {
    after[i].x.units == point.x.units + x
      and after[i].y.units == point.y.units + y
      and after[i].z.units == point.z.units + z
  }

  claim keeps_distances(before, after)
}

// So is any turn that needs no rounding, with or without a shift.
pub proof fn exact_turning_keeps_distances(before: [Point], after: [Point], move: Move) {
  require before.size == after.size, move.is_rigid()
  require every i, point in before { move.takes(point, after[i], slack: 0) }
  claim keeps_distances(before, after)

  prove every i in 0..before.size, j in 0..before.size {
    geometry.squared_distance(before[i], before[j]) == geometry.squared_distance(after[i], after[j])
  } by {
    turns.exact_move_keeps_distance(move, before[i], before[j], after[i], after[j])
  }
}

// Any other turn has to be rounded, which may change the distance between atoms that are far apart.
// But those are never bonded, and never clash, so a model of any size keeps its report.
pub proof fn turning_keeps_the_report(
  model: Model,
  moved: Model,
  move: Move,
  tables: Tables,
  peers: [Peer],
  criteria: Criteria,
  explanations: [Explanation],
) {
  require differs_only_in_positions(model, moved), is_molecular(model, tables), move.is_rigid()
  require every i, atom in model.atoms {
    turns.has_three_places(atom.position)
      and move.takes(atom.position, moved.atoms[i].position, slack: 1)
  }

  claim if check(model, tables, peers, criteria, explanations) returns report
      and check(moved, tables, peers, criteria, explanations) returns moved_report {
    moved_report == report
  }

  (before, after) = (model.positions(), moved.positions())
  prove keeps_short_distances(before, after) by {
    prove every i in 0..before.size, j in 0..before.size {
      is_kept(before, after, i, j) or stays_far(before, after, i, j)
    } by {
      turns.rounded_move_keeps_distance(move, before[i], before[j], after[i], after[j])
    }
  }

  if topology_of(model, tables) returns topology {
    only_short_distances_matter(model, tables, topology, after)
    moving_keeps_findings(topology, before, after, criteria)
  }
}

// No bond is longer than 30 Å, and no radius is. Real ones are under a tenth of that.
spec fn is_molecular(model: Model, tables: Tables) -> Bool {
  every row in tables.atom_types { row.radius <= 30 } and every a in model.atoms, b in model.atoms {
    if model.bonds.has((a.serial, b.serial)) { geometry.distance(a.position, b.position) <= 30 }
  }
}

spec fn is_kept(before: [Point], after: [Point], i: Int, j: Int) -> Bool {
  0 <= min(i, j)
    and max(i, j) < min(before.size, after.size)
    and geometry.squared_distance(before[i], before[j])
      == geometry.squared_distance(after[i], after[j])
}

spec fn stays_far(before: [Point], after: [Point], i: Int, j: Int) -> Bool {
  0 <= min(i, j)
    and max(i, j) < min(before.size, after.size)
    and geometry.squared_distance(before[i], before[j]) > turns.far
    and geometry.squared_distance(after[i], after[j]) > turns.far
}

spec fn keeps_short_distances(before: [Point], after: [Point]) -> Bool {
  before.size == after.size and every i in 0..before.size, j in 0..before.size {
    is_kept(before, after, i, j) or stays_far(before, after, i, j)
  }
}

spec fn keeps_bonds(bonds: [Bond], before: [Point], after: [Point]) -> Bool {
  every bond in bonds { is_kept(before, after, bond.first, bond.second) }
}

spec fn keeps_angles(angles: [Angle], before: [Point], after: [Point]) -> Bool {
  every angle in angles {
    is_kept(before, after, angle.first, angle.vertex)
      and is_kept(before, after, angle.vertex, angle.last)
      and is_kept(before, after, angle.first, angle.last)
  }
}

// Every two atoms keep their distance, or else don't touch before the move or after it.
spec fn keeps_contacts(topology: Topology, before: [Point], after: [Point]) -> Bool {
  before.size == topology.atoms.size
    and after.size == before.size
    and every i in 0..before.size, j in 0..before.size {
      radii = topology.atom_types[i].radius.units + topology.atom_types[j].radius.units
      is_kept(before, after, i, j)
        or (geometry.distance(before[i], before[j]).units >= radii
          and geometry.distance(after[i], after[j]).units >= radii)
    }
}

proof fn only_short_distances_matter(
  model: Model,
  tables: Tables,
  topology: Topology,
  after: [Point],
) {
  spec before = model.positions()

  require topology.describes(model.identities(), model.bonds, tables)
  require is_molecular(model, tables), keeps_short_distances(before, after)

  claim keeps_bonds(topology.bonds, before, after)
  claim keeps_angles(topology.angles, before, after)
  claim keeps_contacts(topology, before, after)

  prove every bond in topology.bonds { is_kept(before, after, bond.first, bond.second) } by {
    prove count_bond(topology.bonds, bond.first, bond.second) > 0
  }

  prove every angle in topology.angles {
    is_kept(before, after, angle.first, angle.vertex)
      and is_kept(before, after, angle.vertex, angle.last)
      and is_kept(before, after, angle.first, angle.last)
  } by {
    prove count_angle(topology.angles, angle.first, angle.vertex, angle.last) > 0
    bonds_are_short(model, tables, angle.first, angle.vertex)
    bonds_are_short(model, tables, angle.vertex, angle.last)
    geometry.two_steps_are_bounded(before[angle.first], before[angle.vertex], before[angle.last])
  }

  prove every i in 0..before.size, j in 0..before.size {
    if stays_far(before, after, i, j) {
      geometry.distance(before[i], before[j]) >= 60 and geometry.distance(after[i], after[j]) >= 60
    }
  }
}

proof fn bonds_are_short(model: Model, tables: Tables, i: Size, j: Size) {
  require is_molecular(model, tables), max(i, j) < model.atoms.size
  require bonding.is_listed(model.bonds, model.identities()[i], model.identities()[j])
  claim geometry.squared_distance(model.positions()[i], model.positions()[j]) <= 31_000 * 31_000
}

proof fn moving_keeps_findings(
  topology: Topology,
  before: [Point],
  after: [Point],
  criteria: Criteria,
) {
  require keeps_bonds(topology.bonds, before, after), keeps_angles(topology.angles, before, after)
  require keeps_contacts(topology, before, after)
  claim if find_all(topology, before, criteria) returns first
      and find_all(topology, after, criteria) returns second {
    first == second
  }

  moving_keeps_angles(topology.angles, before, after, criteria.limits.angles)
  moving_keeps_bonds(topology.bonds, before, after, criteria.limits.bonds)
  moving_keeps_clashes(topology, before, after, criteria)
}

proof fn moving_keeps_bonds(bonds: [Bond], before: [Point], after: [Point], limits: Limits) {
  require keeps_bonds(bonds, before, after)
  claim bonds.filter_map(bond => check_bond(bond, before, limits))
    == bonds.filter_map(bond => check_bond(bond, after, limits))

  if bonds.last() is some(last) {
    moving_keeps_bonds(bonds[..bonds.size - 1], before, after, limits)
  }
}

proof fn moving_keeps_angles(angles: [Angle], before: [Point], after: [Point], limits: Limits) {
  require keeps_angles(angles, before, after)

  claim angles.filter_map(angle => angle_finding(angle, before, limits))
    == angles.filter_map(angle => angle_finding(angle, after, limits))

  if angles.last() is some(last) {
    moving_keeps_angles(angles[..angles.size - 1], before, after, limits)
  }
}

proof fn moving_keeps_clashes(
  topology: Topology,
  before: [Point],
  after: [Point],
  criteria: Criteria,
) {
  require keeps_contacts(topology, before, after)
  claim if clashes.find_clashes(topology, before, criteria) returns first
      and clashes.find_clashes(topology, after, criteria) returns second {
    first == second
  }

  same_members_sorted(
    clashes.clashing_pairs(topology, before, criteria),
    clashes.clashing_pairs(topology, after, criteria),
    (a, b) => a < b,
  )
}
