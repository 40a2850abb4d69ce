// Proves that the order of the tables' rows, and of a row's ideals, never changes what's found.
part of release_check

// Each table has the other's rows, however they and their ideals are ordered or repeated.
spec fn differ_only_in_order(tables: Tables, reordered: Tables) -> Bool {
  has_rows_of(tables, reordered) and has_rows_of(reordered, tables)
}

spec fn has_rows_of(tables: Tables, other: Tables) -> Bool {
  every row in other.atom_types { tables.atom_types.has(row) }
    and every row in other.lengths { tables.lengths.has(row) }
    and has_angle_rows_of(tables.angles, other.angles)
}

spec fn has_angle_rows_of(rows: [AngleRow], others: [AngleRow]) -> Bool {
  every other in others {
    any row in rows {
      row.types == other.types and are_same_ideals(row.ideals(), other.ideals())
    }
  }
}

pub proof fn reordering_keeps_inputs_acceptable(
  model: Model,
  tables: Tables,
  reordered: Tables,
  peers: [Peer],
) {
  require differ_only_in_order(tables, reordered), rules.are_acceptable(model, tables, peers)
  claim rules.are_acceptable(model, reordered, peers)

  reordering_keeps_lookups(tables, reordered)
}

// Each finding of one report is in the other, with the same measurement, ideal and deviation.
pub proof fn reordering_keeps_the_findings(
  model: Model,
  tables: Tables,
  reordered: Tables,
  peers: [Peer],
  criteria: Criteria,
  explanations: [Explanation],
  found: Finding,
) {
  require differ_only_in_order(tables, reordered)
  claim if check(model, tables, peers, criteria, explanations) returns report
      and check(model, reordered, peers, criteria, explanations) returns other_report
      and report.findings().has(found) {
    other_report.findings().has(found)
  }

  if check(model, tables, peers, criteria, explanations) returns report
      and check(model, reordered, peers, criteria, explanations) returns other_report
      and report.findings().has(found) {
    reordering_keeps_lookups(tables, reordered)
    (findings, others) = (report.findings(), other_report.findings())
    match found.kind {
      :bond => bond_is_kept(model, tables, reordered, criteria, findings, others, found)
      :angle => angle_is_kept(model, tables, reordered, criteria, findings, others, found)
      :clash => clash_is_kept(model, tables, reordered, criteria, findings, others, found)
    }
  }
}

spec fn have_same_types(tables: Tables, reordered: Tables) -> Bool {
  every name: Text {
    type_in(tables.atom_types, name) == type_in(reordered.atom_types, name)
  }
}

spec fn have_same_lengths(tables: Tables, reordered: Tables) -> Bool {
  every a: Text, b: Text {
    length_in(tables.lengths, a, b) == length_in(reordered.lengths, a, b)
  }
}

spec fn have_same_angles(tables: Tables, reordered: Tables) -> Bool {
  every a: Text, vertex: Text, b: Text {
    if angle_in(tables.angles, a, vertex, b) is some(ideals) {
      angle_in(reordered.angles, a, vertex, b) is some(others) and are_same_ideals(ideals, others)
    }
  }
}

proof fn reordering_keeps_lookups(tables: Tables, reordered: Tables) {
  require differ_only_in_order(tables, reordered), tables.are_consistent()
  claim reordered.are_consistent()
  claim have_same_types(tables, reordered)
  claim have_same_lengths(tables, reordered)
  claim have_same_angles(tables, reordered)
}

proof fn bond_is_kept(
  model: Model,
  tables: Tables,
  reordered: Tables,
  criteria: Criteria,
  findings: [Finding],
  others: [Finding],
  found: Finding,
) {
  require have_same_lengths(tables, reordered), findings.has(found), found.kind == :bond
  require rules.has_the_bonds(findings, model, tables, criteria)
  require rules.has_the_bonds(others, model, reordered, criteria)
  claim others.has(found)

  prove count_at(others, :bond, found.atoms) > 0
}

proof fn angle_is_kept(
  model: Model,
  tables: Tables,
  reordered: Tables,
  criteria: Criteria,
  findings: [Finding],
  others: [Finding],
  found: Finding,
) {
  require have_same_angles(tables, reordered), findings.has(found), found.kind == :angle
  require rules.has_the_angles(findings, model, tables, criteria)
  require rules.has_the_angles(others, model, reordered, criteria)
  claim others.has(found)

  prove count_at(findings, :angle, found.atoms) > 0

  if found.atoms is [i, v, j]
      and ideal_angles(model.identities(), tables, i, v, j) is some(ideals)
      and ideal_angles(model.identities(), reordered, i, v, j) is some(other_ideals) {
    measured = distortions.angle_at(model.positions(), i, v, j)
    nearest_ignores_order(found, measured, ideals, other_ideals, criteria.limits.angles)
    prove rules.is_distorted_angle(model, reordered, criteria, i, v, j)
    prove count_at(others, :angle, [i, v, j]) > 0
  }
}

// Ties are broken by the ideals' values, so one list of ideals gives what the other does.
proof fn nearest_ignores_order(
  found: Finding,
  measured: Degrees,
  ideals: [Ideal],
  others: [Ideal],
  limits: Limits,
) {
  require are_same_ideals(ideals, others), distortions.states_nearest(found, measured, ideals)
  claim distortions.is_far_from_all(measured, ideals, limits)
    == distortions.is_far_from_all(measured, others, limits)
  claim every other: Finding {
    if distortions.states_nearest(other, measured, others) {
      other.measured == found.measured
        and other.expected == found.expected
        and other.deviation == found.deviation
    }
  }
}

proof fn clash_is_kept(
  model: Model,
  tables: Tables,
  reordered: Tables,
  criteria: Criteria,
  findings: [Finding],
  others: [Finding],
  found: Finding,
) {
  require have_same_types(tables, reordered), findings.has(found), found.kind == :clash
  require rules.has_the_clashes(findings, model, tables, criteria)
  require rules.has_the_clashes(others, model, reordered, criteria)
  claim others.has(found)

  prove count_at(others, :clash, found.atoms) > 0
}
