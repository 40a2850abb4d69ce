// The library's entry point: `check` judges a model against an institute's release criteria.
part explaining, findings_match_rules, moving, no_bad_model_is_released, reordering

import ./answers
import ./bonding { Bonding }
import ./clashes { reports_clashes }
import ./criteria { Criteria, Kind, Limits, PerKind, Score }
import ./distortions { angle_finding, check_bond, reports_angles, reports_bonds }
import ./explanation { Explanation }
import ./finding { Finding, count_at, name_real_atoms }
import ./geometry { Degrees, Point }
import ./model { Model, Resolution }
import ./ranking { Peer, Ranking }
import ./rules
import ./spots { Spot }
import ./tables {
  AngleRow, AtomType, Ideal, LengthRow, Tables, angle_in, are_same_ideals, length_in, type_in,
}
import ./topology { Angle, Bond, Topology, count_angle, count_bond, ideal_angles, is_angle }
import ./turns { Move }
import ./verdict { Objection, Verdict }

pub data Report {
  verdict: Verdict,
  objections: List<Objection>,  // empty unless the verdict is to revise
  checked: PerKind<Size>,       // how many bonds, angles and atoms were checked
  found: PerKind<Size>,         // how many findings there are of each kind
  scores: PerKind<Score>,
  ranking: Ranking,
  spots: List<Spot>,                       // the most important first
  unused_explanations: List<Explanation>,  // those that answer no spot
}

// The findings of all the spots.
pub spec fn Report.findings(self) -> [Finding] { spots.findings_in(@spots) }

// Fails if the inputs contradict themselves, or if the tables don't cover the model.
pub fn check(
  model: Model,
  tables: Tables,
  peers: [Peer],
  criteria: Criteria,
  explanations: [Explanation] = [],
) -> Report {
  // First, the rules of SPEC.md. Its other one is that moving the whole model never changes its
  // verdict, which compares two calls, and is claimed in moving.stet.
  //
  // Each overlapping pair of atoms is counted exactly once, and no other pair is.
  claim if succeeds {
    rules.has_the_clashes(result.findings(), model, tables, criteria)
  }

  // Bonded atoms never count as a clash, whatever the criteria are.
  claim if succeeds {
    every i in 0..model.atoms.size, j in 0..model.atoms.size {
      if bonding.is_listed(model.bonds, model.atoms[i].identity(), model.atoms[j].identity()) {
        count_at(result.findings(), :clash, [i, j]) == 0
      }
    }
  }

  // No ranking is given when there are fewer comparable models than the minimum. With enough, the
  // places and percentiles are true.
  claim if succeeds {
    comparable = ranking.comparable_peers(peers, model.name, model.resolution, criteria.comparison)
    ranking.is_ranking(result.ranking, result.scores, comparable, criteria.comparison.min_peers)
  }

  // The rest follow the work, from the inputs to the verdict.
  //
  // Acceptable inputs get a verdict. What's excepted can't really happen: a recursion that's at
  // most 4 deep running out of stack, an angle outside 0° to 180°, and a score of 92 trillion
  // findings.
  claim succeeds == rules.are_acceptable(model, tables, peers)
  claim never panics except ["deep recursion", geometry.Triangle.angle, ranking.score]
  claim terminates

  // Each distorted bond and angle is reported exactly once, against its own row of the tables.
  claim if succeeds {
    rules.has_the_bonds(result.findings(), model, tables, criteria)
  }

  claim if succeeds {
    rules.has_the_angles(result.findings(), model, tables, criteria)
  }

  // Each score is the findings per 1,000 of all that the model has.
  claim if succeeds { counts_the_whole_model(result, model) }
  claim if succeeds { counts_its_findings(result) }
  claim if succeeds { has_true_scores(result) }

  // The report says so exactly when a peer is left out for its name alone.
  claim if succeeds {
    result.ranking.is_namesake_left_out
      == ranking.has_namesake(peers, model.name, model.resolution, criteria.comparison)
  }

  // The spots are separate regions, in order, and each has the explanations that answer it.
  claim if succeeds { has_ordered_spots(result, criteria) }
  claim if succeeds { spots.share_no_residue(result.spots, model.identities()) }
  claim if succeeds {
    every spot in result.spots { spots.lists_its_residues(spot, model.identities()) }
  }

  claim if succeeds { places_every_explanation(result, explanations) }

  // A model is revised for a reason, or else released once every spot is answered. One with no
  // findings is always released, and with no explanations only such a model is.
  claim if succeeds { is_revised_for_true_reasons(result, criteria) }
  claim if succeeds { is_released_once_answered(result) }
  claim if succeeds { is_released_if_flawless(result) }
  claim if succeeds and explanations.is_empty() {
    (result.verdict == :release) == result.findings().is_empty()
  }

  topology = topology_of(model, tables)
  findings = find_all(topology, model.positions(), criteria)
  report = assess(model.name, model.resolution, topology, findings, peers, criteria, explanations)
  proof bonds_are_the_models(findings, model, tables, criteria, topology)
  proof angles_are_the_models(findings, model, tables, criteria, topology)
  proof clashes_are_the_models(findings, model, tables, criteria, topology)
  proof bonds_are_all_counted(model, tables, topology)
  proof angles_are_all_counted(model, tables, topology)
  proof order_is_ignored(findings, report.findings(), model, tables, criteria)
  proof a_finding_needs_an_explanation(report, explanations)

  prove every i in 0..model.atoms.size, j in 0..model.atoms.size {
    if bonding.is_listed(model.bonds, model.atoms[i].identity(), model.atoms[j].identity()) {
      not rules.is_clash(model, tables, criteria, i, j)
    }
  } by {
    a_bond_is_no_clash(model, tables, criteria, i, j)
  }

  report
}

spec fn counts_the_whole_model(report: Report, model: Model) -> Bool {
  report.checked.bonds == rules.bond_count(model)
    and report.checked.angles == rules.angle_count(model)
    and report.checked.clashes == model.atoms.size
}

spec fn counts_its_findings(report: Report) -> Bool {
  every kind: Kind {
    report.found.get(kind) == report.findings().count(found => found.kind == kind)
  }
}

spec fn has_true_scores(report: Report) -> Bool {
  every kind: Kind {
    ranking.is_score(report.scores.get(kind), report.found.get(kind), report.checked.get(kind))
  }
}

// The most important spot comes first, and none is empty.
spec fn has_ordered_spots(report: Report, criteria: Criteria) -> Bool {
  spots.are_in_order(report.spots, criteria.limits)
    and every spot in report.spots { spot.findings.size > 0 }
}

spec fn places_every_explanation(report: Report, explanations: [Explanation]) -> Bool {
  answers.are_sorted_out(explanations, report.spots, report.unused_explanations)
}

// A model has to be revised exactly when there's a reason, and the report gives every true one.
spec fn is_revised_for_true_reasons(report: Report, criteria: Criteria) -> Bool {
  (report.verdict == :revise) == (report.objections.size > 0) and every objection: Objection {
    report.objections.has(objection) == applies(objection, report, criteria)
  }
}

spec fn is_released_once_answered(report: Report) -> Bool {
  (report.verdict == :release)
    == (report.objections.is_empty() and every spot in report.spots { spot.explanations.size > 0 })
}

spec fn is_released_if_flawless(report: Report) -> Bool {
  report.verdict == :release or not report.findings().is_empty()
}

spec fn applies(objection: Objection, report: Report, criteria: Criteria) -> Bool {
  match objection {
    :severe_finding(kind) => any found in report.findings() {
      found.kind == kind and found.deviation >= criteria.limits.get(kind).severe_at
    }
    :score_too_high(kind) => report.scores.get(kind) > criteria.limits.get(kind).max_score
    :rank_too_low(kind) => report.ranking.ranks is some(ranks)
      and ranks.get(kind).percentile < criteria.limits.get(kind).min_percentile
  }
}

fn topology_of(model: Model, tables: Tables) -> Topology {
  Topology.of(model.identities(), model.bonds, tables)
}

// This is the only step that sees coordinates.
fn find_all(topology: Topology, positions: [Point], criteria: Criteria) -> List<Finding> {
  require positions.size == topology.atoms.size
  claim name_real_atoms(result, topology.atoms.size)
  claim reports_bonds(result, topology.bonds, positions, criteria.limits.bonds)
  claim reports_angles(result, topology.angles, positions, criteria.limits.angles)
  claim reports_clashes(result, topology, positions, criteria)

  distortions.distorted_bonds(topology.bonds, positions, criteria.limits.bonds)
    + distortions.distorted_angles(topology.angles, positions, criteria.limits.angles)
    + clashes.find_clashes(topology, positions, criteria)
}

// The claims of `check` are proved from this body. Those here are just what that needs help with.
fn assess(
  name: Str,
  resolution: Resolution,
  topology: Topology,
  findings: [Finding],
  peers: [Peer],
  criteria: Criteria,
  explanations: [Explanation],
) -> Report {
  proved require name_real_atoms(findings, topology.atoms.size)
  proved require every found in findings {
    (found.kind != :bond or topology.bonds.size > 0)
      and (found.kind != :angle or topology.angles.size > 0)
  }

  claim never panics except [ranking.score]
  claim if succeeds { is_permutation(result.findings(), findings) }
  claim if succeeds { counts_its_findings(result) }
  claim if succeeds { is_released_if_flawless(result) }

  checked: PerKind<Size> = PerKind {
    bonds: topology.bonds.size,
    angles: topology.angles.size,
    clashes: topology.atoms.size,
  }

  found = PerKind {
    bonds: count_of_kind(findings, :bond),
    angles: count_of_kind(findings, :angle),
    clashes: count_of_kind(findings, :clash),
  }

  scores = PerKind {
    bonds: ranking.score(found.bonds, checked.bonds),
    angles: ranking.score(found.angles, checked.angles),
    clashes: ranking.score(found.clashes, checked.clashes),
  }

  standing = ranking.rank_model(name, resolution, scores, peers, criteria.comparison)
  objections = verdict.objections(findings, scores, standing.ranks, criteria.limits)
  var trouble_spots = spots.find_spots(findings, topology.atoms, criteria.limits)
  unused_explanations = answers.answer_spots(edit trouble_spots, explanations)
  Report {
    verdict: verdict.decide(
      has_objections: not objections.is_empty(),
      has_unanswered_spot: trouble_spots.any(spot => spot.explanations.is_empty()),
    ),
    objections,
    checked,
    found,
    scores,
    ranking: standing,
    spots: trouble_spots,
    unused_explanations,
  }
}

fn count_of_kind(findings: [Finding], kind: Kind) -> Size {
  findings.count(found => found.kind == kind)
}
