// Proves that what's found in a model's topology is what the rules call for in the model itself.
part of release_check

proof fn bonds_are_the_models(
  findings: [Finding],
  model: Model,
  tables: Tables,
  criteria: Criteria,
  topology: Topology,
) {
  require topology.describes(model.identities(), model.bonds, tables)
  require reports_bonds(findings, topology.bonds, model.positions(), criteria.limits.bonds)
  claim rules.has_the_bonds(findings, model, tables, criteria)
}

proof fn angles_are_the_models(
  findings: [Finding],
  model: Model,
  tables: Tables,
  criteria: Criteria,
  topology: Topology,
) {
  require topology.describes(model.identities(), model.bonds, tables)
  require reports_angles(findings, topology.angles, model.positions(), criteria.limits.angles)
  claim rules.has_the_angles(findings, model, tables, criteria)

  prove every i: Size, v: Size, j: Size {
    count_at(findings, :angle, [i, v, j])
      == Int(rules.is_distorted_angle(model, tables, criteria, i, v, j))
  } by {
    if ideal_angles(model.identities(), tables, i, v, j) is some(ideals) {
      angle_is_judged_once(
        topology.angles,
        model.positions(),
        criteria.limits.angles,
        i,
        v,
        j,
        ideals,
      )
    }
  }
}

proof fn clashes_are_the_models(
  findings: [Finding],
  model: Model,
  tables: Tables,
  criteria: Criteria,
  topology: Topology,
) {
  require topology.describes(model.identities(), model.bonds, tables)
  require reports_clashes(findings, topology, model.positions(), criteria)
  claim rules.has_the_clashes(findings, model, tables, criteria)

  chains_are_the_models(model, topology.bonding, criteria.contacts.bonded_within)
}

proof fn chains_are_the_models(model: Model, bonding: Bonding, steps: Int) {
  require bonding.follows(model.identities(), model.bonds)
  claim every conformation: Text, from: Size, to: Size {
    bonding.has_chain_in(model.identities(), conformation, from, to, steps)
      == rules.are_chained_in(model, conformation, from, to, steps)
  }

  if steps > 0 { chains_are_the_models(model, bonding, steps - 1) }
}

proof fn a_bond_is_no_clash(model: Model, tables: Tables, criteria: Criteria, i: Size, j: Size) {
  require max(i, j) < model.atoms.size

  spec (a, b) = (model.identities()[i], model.identities()[j])
  claim if bonding.is_listed(model.bonds, a, b) {
    not rules.is_clash(model, tables, criteria, i, j)
  }

  // A listed bond is a chain of one bond, and `bonded_within` is at least 1.
  conformation = if a.alternate == "" { b.alternate } else { a.alternate }
  prove if bonding.is_listed(model.bonds, a, b) and a.coexists_with(b) {
    rules.are_chained_in(model, conformation, i, j, criteria.contacts.bonded_within)
  }
}

proof fn order_is_ignored(
  findings: [Finding],
  reordered: [Finding],
  model: Model,
  tables: Tables,
  criteria: Criteria,
) {
  require is_permutation(reordered, findings)
  require rules.has_the_bonds(findings, model, tables, criteria)
  require rules.has_the_angles(findings, model, tables, criteria)
  require rules.has_the_clashes(findings, model, tables, criteria)
  claim rules.has_the_clashes(reordered, model, tables, criteria)
  claim rules.has_the_bonds(reordered, model, tables, criteria)
  claim rules.has_the_angles(reordered, model, tables, criteria)
}

proof fn angle_is_judged_once(
  angles: [Angle],
  positions: [Point],
  limits: Limits,
  i: Size,
  v: Size,
  j: Size,
  ideals: [Ideal],
) {
  require every angle in angles {
    if angle.first == i and angle.vertex == v and angle.last == j { angle.ideals.value == ideals }
  }

  claim angles.count(angle => {
    angle.first == i
      and angle.vertex == v
      and angle.last == j
      and distortions.is_far_from_all(
        distortions.angle_at(positions, i, v, j),
        angle.ideals.value,
        limits,
      )
  })
    == if distortions.is_far_from_all(distortions.angle_at(positions, i, v, j), ideals, limits) {
      count_angle(angles, i, v, j)
    } else {
      0
    }
}

proof fn bonds_are_all_counted(model: Model, tables: Tables, topology: Topology) {
  require topology.describes(model.identities(), model.bonds, tables)
  claim topology.bonds.size == rules.bond_count(model)

  (bonds, size) = (topology.bonds, model.atoms.size)
  count_by_index(bonds, size, _ => true, bond => bond.first)
  prove every i in 0..size {
    bonds.count(bond => bond.first == i) == rules.bonds_from(model, i)
  } by {
    count_by_index(bonds, size, bond => bond.first == i, bond => bond.second)
  }
}

proof fn angles_are_all_counted(model: Model, tables: Tables, topology: Topology) {
  require topology.describes(model.identities(), model.bonds, tables)
  claim topology.angles.size == rules.angle_count(model)

  (angles, size) = (topology.angles, model.atoms.size)
  count_by_index(angles, size, _ => true, angle => angle.first)
  prove every i in 0..size {
    angles.count(angle => angle.first == i)
      == range_list(0, size).sum(v => rules.angles_from(model, i, v))
  } by {
    count_by_index(angles, size, angle => angle.first == i, angle => angle.vertex)
    prove every v in 0..size {
      angles.count(angle => angle.first == i and angle.vertex == v)
        == rules.angles_from(model, i, v)
    } by {
      corners_are_all_counted(model, angles, i, v)
    }
  }
}

proof fn corners_are_all_counted(model: Model, angles: [Angle], i: Size, v: Size) {
  require every angle in angles { angle.last < model.atoms.size }
  require every j: Size {
    count_angle(angles, i, v, j) == Int(is_angle(model.identities(), model.bonds, i, v, j))
  }

  claim angles.count(angle => angle.first == i and angle.vertex == v)
    == rules.angles_from(model, i, v)

  count_by_index(
    angles,
    model.atoms.size,
    angle => angle.first == i and angle.vertex == v,
    angle => angle.last,
  )
}

// A count can be split up by an index that each item has.
proof fn count_by_index<T: Exact>(
  items: [T],
  size: Int,
  passes: fn(T) -> Bool,
  index: fn(T) -> Int,
) {
  require every item in items { 0 <= index(item) < size }
  claim items.count(passes)
    == range_list(0, size).sum(i => items.count(item => passes(item) and index(item) == i))

  if items.last() is some(last) {
    rest = items[..items.size - 1]
    count_by_index(rest, size, passes, index)
    sum_differs_at(
      range_list(0, size),
      index(last),
      i => items.count(item => passes(item) and index(item) == i),
      i => rest.count(item => passes(item) and index(item) == i),
    )
  }
}
