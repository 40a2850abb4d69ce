// Proves that a bad model is never released, and a sound one never held back. The first three
// claims speak of atoms and rows as the inputs give them. Of rules.stet they use only
// `are_chained`, so they'd share a mistake there.
part of release_check

// A gap that reaches a threshold has to have its effect. Thresholds count in units of `scale`.
spec fn is_strict_enough(verdict: Verdict, gap: Int, scale: Int, limits: Limits) -> Bool {
  (1000 * gap < limits.flag_at.units * scale or verdict != :release)
    and (1000 * gap < limits.severe_at.units * scale or verdict == :revise)
}

// Take any listed bond, and any row for its types.
pub proof fn no_bad_bond_is_released(
  model: Model,
  tables: Tables,
  peers: [Peer],
  criteria: Criteria,
  i: Size,
  j: Size,
  row: LengthRow,
) {
  require i < j < model.atoms.size

  spec (a, b) = (model.atoms[i], model.atoms[j])

  require model.bonds.has((a.serial, b.serial)) or model.bonds.has((b.serial, a.serial))
  require tables.lengths.has(row),
    row.types == (a.atom_type, b.atom_type) or row.types == (b.atom_type, a.atom_type)

  claim if check(model, tables, peers, criteria) returns report {
    gap = (geometry.distance(a.position, b.position).units - row.ideal.units).abs()
    is_strict_enough(report.verdict, gap, row.sigma.units, criteria.limits.bonds)
  }

  if check(model, tables, peers, criteria) returns report {
    prove topology.ideal_length(model.identities(), tables, i, j)
      == Ideal { value: row.ideal, sigma: row.sigma }
    prove topology.is_bond(model.identities(), model.bonds, i, j)
    gap = (geometry.distance(a.position, b.position).units - row.ideal.units).abs()
    findings_take_effect(report, criteria, :bond, [i, j], gap, row.sigma.units)
  }
}

// Take any two listed bonds that meet, with ends in one conformation, and any row for their types.
// The verdict is at least as strict as one of the row's ideals calls for.
pub proof fn no_bad_angle_is_released(
  model: Model,
  tables: Tables,
  peers: [Peer],
  criteria: Criteria,
  i: Size,
  vertex: Size,
  j: Size,
  row: AngleRow,
) {
  require i < j < model.atoms.size, vertex < model.atoms.size

  spec (a, b, c) = (model.atoms[i], model.atoms[vertex], model.atoms[j])

  require model.bonds.has((a.serial, b.serial)) or model.bonds.has((b.serial, a.serial))
  require model.bonds.has((c.serial, b.serial)) or model.bonds.has((b.serial, c.serial))
  require a.alternate == c.alternate or a.alternate == "" or c.alternate == ""
  require tables.angles.has(row),
    row.types == (a.atom_type, b.atom_type, c.atom_type)
      or row.types == (c.atom_type, b.atom_type, a.atom_type)

  spec measured = distortions.angle_at(model.positions(), i, vertex, j).units
  spec limits = criteria.limits.angles
  claim if check(model, tables, peers, criteria) returns report {
    is_strict_enough(report.verdict, (measured - row.ideal.units).abs(), row.sigma.units, limits)
      or any other in row.also {
        is_strict_enough(
          report.verdict,
          (measured - other.ideal.units).abs(),
          other.sigma.units,
          limits,
        )
      }
  }

  if check(model, tables, peers, criteria) returns _ {
    prove ideal_angles(model.identities(), tables, i, vertex, j) is some(ideals)
      and are_same_ideals(ideals, row.ideals())
    prove is_angle(model.identities(), model.bonds, i, vertex, j)
  }
}

// Take two atoms of one conformation that no short chain joins, and any rows for their types. Even
// if they're given the whole allowance for a hydrogen bond, what overlap remains counts.
pub proof fn no_bad_overlap_is_released(
  model: Model,
  tables: Tables,
  peers: [Peer],
  criteria: Criteria,
  i: Size,
  j: Size,
  rows: (AtomType, AtomType),
) {
  require i < j < model.atoms.size

  spec (a, b) = (model.atoms[i], model.atoms[j])

  require not rules.are_chained(model, i, j, criteria.contacts.bonded_within)
  require a.alternate == b.alternate or a.alternate == "" or b.alternate == ""
  require tables.atom_types.has(rows.0), rows.0.name == a.atom_type
  require tables.atom_types.has(rows.1), rows.1.name == b.atom_type

  spec overlap = rows.0.radius.units
    + rows.1.radius.units
    - geometry.distance(a.position, b.position).units
    - criteria.contacts.hydrogen_bond_allowance.units
  claim if check(model, tables, peers, criteria) returns report {
    is_strict_enough(report.verdict, overlap, 1000, criteria.limits.clashes)
  }

  if check(model, tables, peers, criteria) returns report {
    prove type_in(tables.atom_types, a.atom_type) == rows.0
      and type_in(tables.atom_types, b.atom_type) == rows.1
    prove if overlap >= criteria.limits.clashes.flag_at.units {
      rules.is_clash(model, tables, criteria, i, j)
    }

    findings_take_effect(report, criteria, :clash, [i, j], overlap, 1000)
  }
}

// A model is released outright exactly when it has no fault, whatever its peers are.
pub proof fn only_sound_models_are_released(
  model: Model,
  tables: Tables,
  peers: [Peer],
  criteria: Criteria,
) {
  claim if check(model, tables, peers, criteria) returns report {
    (report.verdict == :release) == every i: Size, v: Size, j: Size {
      not rules.is_distorted_bond(model, tables, criteria, i, j)
        and not rules.is_distorted_angle(model, tables, criteria, i, v, j)
        and not rules.is_clash(model, tables, criteria, i, j)
    }
  }

  if check(model, tables, peers, criteria) returns report
      and report.findings().first() is some(found) {
    prove count_at(report.findings(), found.kind, found.atoms) > 0
    prove match found.kind {
      :bond => found.atoms is [i, j] and rules.is_distorted_bond(model, tables, criteria, i, j)
      :angle =>
        found.atoms is [i, v, j] and rules.is_distorted_angle(model, tables, criteria, i, v, j)
      :clash => found.atoms is [i, j] and rules.is_clash(model, tables, criteria, i, j)
    }
  }
}

proof fn findings_take_effect(
  report: Report,
  criteria: Criteria,
  kind: Kind,
  atoms: [Size],
  gap: Int,
  scale: Int,
) {
  require is_fair(report, criteria), scale > 0
  require if 1000 * gap >= criteria.limits.get(kind).flag_at.units * scale {
    count_at(report.findings(), kind, atoms) > 0
  }

  require every found in report.findings() {
    if found.kind == kind and found.atoms == atoms { found.deviation.units >= 1000 * gap / scale }
  }

  claim is_strict_enough(report.verdict, gap, scale, criteria.limits.get(kind))
}
