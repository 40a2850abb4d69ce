// Proves that a bad model is never released, and a sound one never held back. The first three
// claims speak of atoms and rows as the inputs give them. Of rules.stet they use only
// `are_chained`, so they'd share a mistake there.
part of release_check

// A gap that reaches a threshold has to have its effect, and no explanation excuses a severe one.
// Thresholds count in units of `scale`.
spec fn is_strict_enough(
  verdict: Verdict,
  explanations: [Explanation],
  gap: Int,
  scale: Int,
  limits: Limits,
) -> Bool {
  (1000 * gap < limits.flag_at.units * scale or verdict != :release or explanations.size > 0)
    and (1000 * gap < limits.severe_at.units * scale or verdict == :revise)
}

// Take any listed bond, and any row for its types.
pub proof fn no_bad_bond_is_released(
  model: Model,
  tables: Tables,
  peers: [Peer],
  criteria: Criteria,
  explanations: [Explanation],
  i: Size,
  j: Size,
  row: LengthRow,
) {
  require i < j < model.atoms.size

  spec (a, b) = (model.atoms[i], model.atoms[j])

  require model.bonds.has((a.serial, b.serial)) or model.bonds.has((b.serial, a.serial))
  require tables.lengths.has(row),
    row.types == (a.atom_type, b.atom_type) or row.types == (b.atom_type, a.atom_type)

  claim if check(model, tables, peers, criteria, explanations) returns report {
    gap = (geometry.distance(a.position, b.position).units - row.ideal.units).abs()
    is_strict_enough(report.verdict, explanations, gap, row.sigma.units, criteria.limits.bonds)
  }

  if check(model, tables, peers, criteria, explanations) returns report {
    prove topology.ideal_length(model.identities(), tables, i, j)
      == Ideal { value: row.ideal, sigma: row.sigma }
    prove topology.is_bond(model.identities(), model.bonds, i, j)
    gap = (geometry.distance(a.position, b.position).units - row.ideal.units).abs()
    findings_take_effect(report, criteria, explanations, :bond, [i, j], gap, row.sigma.units)
  }
}

// Take any two listed bonds that meet, with ends in one conformation, and any row for their types.
// Their angle is a finding exactly when it misses every ideal of that row.
pub proof fn no_bad_angle_is_released(
  model: Model,
  tables: Tables,
  peers: [Peer],
  criteria: Criteria,
  explanations: [Explanation],
  i: Size,
  vertex: Size,
  j: Size,
  row: AngleRow,
) {
  require i < j < model.atoms.size, vertex < model.atoms.size

  spec (a, b, c) = (model.atoms[i], model.atoms[vertex], model.atoms[j])

  require model.bonds.has((a.serial, b.serial)) or model.bonds.has((b.serial, a.serial))
  require model.bonds.has((c.serial, b.serial)) or model.bonds.has((b.serial, c.serial))
  require a.alternate == c.alternate or a.alternate == "" or c.alternate == ""
  require tables.angles.has(row),
    row.types == (a.atom_type, b.atom_type, c.atom_type)
      or row.types == (c.atom_type, b.atom_type, a.atom_type)

  spec measured = distortions.angle_at(model.positions(), i, vertex, j)
  spec is_flagged = misses_every_ideal(measured, row, criteria.limits.angles.flag_at.units)
  spec is_severe = misses_every_ideal(measured, row, criteria.limits.angles.severe_at.units)
  claim if check(model, tables, peers, criteria, explanations) returns report {
    count_at(report.findings(), :angle, [i, vertex, j]) == Int(is_flagged)
      and (not is_flagged or report.verdict != :release or explanations.size > 0)
      and (not is_severe or report.verdict == :revise)
  }

  if check(model, tables, peers, criteria, explanations) returns report {
    a_severe_finding_is_revised(report, criteria)
    prove is_angle(model.identities(), model.bonds, i, vertex, j)
    prove ideal_angles(model.identities(), tables, i, vertex, j) is some(ideals)
      and are_same_ideals(ideals, row.ideals())
    if ideal_angles(model.identities(), tables, i, vertex, j) is some(ideals) {
      row_has_the_ideals(row, ideals, measured, criteria.limits.angles.flag_at.units)
      row_has_the_ideals(row, ideals, measured, criteria.limits.angles.severe_at.units)
      prove count_at(report.findings(), :angle, [i, vertex, j]) == Int(is_flagged)
      prove if is_severe { is_flagged }
      prove if is_flagged {
        any found in report.findings() { found.kind == :angle and found.atoms == [i, vertex, j] }
      }

      prove every found in report.findings() {
        if is_severe and found.kind == :angle and found.atoms == [i, vertex, j] {
          found.deviation >= criteria.limits.angles.severe_at
        }
      } by {
        deviation_reaches(found, measured, ideals, criteria.limits.angles.severe_at.units)
      }
    }
  }
}

// Whether the angle is at least `sigmas` thousandths of a sigma from each ideal of the row.
spec fn misses_every_ideal(measured: Degrees, row: AngleRow, sigmas: Int) -> Bool {
  1000 * (measured.units - row.ideal.units).abs() >= sigmas * row.sigma.units
    and every other in row.also {
      1000 * (measured.units - other.ideal.units).abs() >= sigmas * other.sigma.units
    }
}

proof fn row_has_the_ideals(row: AngleRow, ideals: [Ideal], measured: Degrees, sigmas: Int) {
  require are_same_ideals(ideals, row.ideals())
  claim misses_every_ideal(measured, row, sigmas) == every ideal in ideals {
    1000 * (measured.units - ideal.value.units).abs() >= sigmas * ideal.sigma.units
  }

  prove every other in row.also { ideals.has(Ideal { value: other.ideal, sigma: other.sigma }) }
}

proof fn deviation_reaches(found: Finding, measured: Degrees, ideals: [Ideal], sigmas: Int) {
  claim if distortions.states_nearest(found, measured, ideals) and every ideal in ideals {
    1000 * (measured.units - ideal.value.units).abs() >= sigmas * ideal.sigma.units
  } {
    found.deviation.units >= sigmas
  }
}

// Take two atoms of one conformation that no short chain joins, and any rows for their types. Even
// if they're given the whole allowance for a hydrogen bond, what overlap remains counts.
pub proof fn no_bad_overlap_is_released(
  model: Model,
  tables: Tables,
  peers: [Peer],
  criteria: Criteria,
  explanations: [Explanation],
  i: Size,
  j: Size,
  rows: (AtomType, AtomType),
) {
  require i < j < model.atoms.size

  spec (a, b) = (model.atoms[i], model.atoms[j])

  require not rules.are_chained(model, i, j, criteria.contacts.bonded_within)
  require a.alternate == b.alternate or a.alternate == "" or b.alternate == ""
  require tables.atom_types.has(rows.0), rows.0.name == a.atom_type
  require tables.atom_types.has(rows.1), rows.1.name == b.atom_type

  spec overlap = rows.0.radius.units
    + rows.1.radius.units
    - geometry.distance(a.position, b.position).units
    - criteria.contacts.hydrogen_bond_allowance.units
  claim if check(model, tables, peers, criteria, explanations) returns report {
    is_strict_enough(report.verdict, explanations, overlap, 1000, criteria.limits.clashes)
  }

  if check(model, tables, peers, criteria, explanations) returns report {
    prove type_in(tables.atom_types, a.atom_type) == rows.0
      and type_in(tables.atom_types, b.atom_type) == rows.1
    prove if overlap >= criteria.limits.clashes.flag_at.units {
      rules.is_clash(model, tables, criteria, i, j)
    }

    findings_take_effect(report, criteria, explanations, :clash, [i, j], overlap, 1000)
  }
}

// With no explanations, a model is released exactly when it has no fault, whatever its peers are.
// One that has no fault is released with any explanations too.
pub proof fn only_sound_models_are_released(
  model: Model,
  tables: Tables,
  peers: [Peer],
  criteria: Criteria,
  explanations: [Explanation],
) {
  claim if check(model, tables, peers, criteria, explanations) returns report {
    is_sound = every i: Size, v: Size, j: Size {
      not rules.is_distorted_bond(model, tables, criteria, i, j)
        and not rules.is_distorted_angle(model, tables, criteria, i, v, j)
        and not rules.is_clash(model, tables, criteria, i, j)
    }

    if is_sound {
      report.verdict == :release
    } else {
      report.verdict != :release or explanations.size > 0
    }
  }

  if check(model, tables, peers, criteria, explanations) returns report
      and report.findings().first() is some(found) {
    prove count_at(report.findings(), found.kind, found.atoms) > 0
    prove match found.kind {
      :bond => found.atoms is [i, j] and rules.is_distorted_bond(model, tables, criteria, i, j)
      :angle =>
        found.atoms is [i, v, j] and rules.is_distorted_angle(model, tables, criteria, i, v, j)
      :clash => found.atoms is [i, j] and rules.is_clash(model, tables, criteria, i, j)
    }
  }
}

proof fn findings_take_effect(
  report: Report,
  criteria: Criteria,
  explanations: [Explanation],
  kind: Kind,
  atoms: [Size],
  gap: Int,
  scale: Int,
) {
  require is_revised_for_true_reasons(report, criteria), is_released_once_answered(report)
  require places_every_explanation(report, explanations), scale > 0
  require if 1000 * gap >= criteria.limits.get(kind).flag_at.units * scale {
    count_at(report.findings(), kind, atoms) > 0
  }

  require every found in report.findings() {
    if found.kind == kind and found.atoms == atoms { found.deviation.units >= 1000 * gap / scale }
  }

  claim is_strict_enough(report.verdict, explanations, gap, scale, criteria.limits.get(kind))

  a_severe_finding_is_revised(report, criteria)
}

proof fn a_severe_finding_is_revised(report: Report, criteria: Criteria) {
  require is_revised_for_true_reasons(report, criteria)
  claim every found in report.findings() {
    if found.deviation >= criteria.limits.get(found.kind).severe_at { report.verdict == :revise }
  } by {
    prove report.objections.has(:severe_finding(found.kind))
      == applies(:severe_finding(found.kind), report, criteria)
  }
}
