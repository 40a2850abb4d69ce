// Proves what explanations can't do: hide anything, or release what they don't answer.
part of release_check

// But for the explanations themselves, all that they can change is a verdict of release with
// explanations, into release.
pub proof fn explanations_hide_nothing(
  model: Model,
  tables: Tables,
  peers: [Peer],
  criteria: Criteria,
  explanations: [Explanation],
) {
  claim if check(model, tables, peers, criteria) returns bare
      and check(model, tables, peers, criteria, explanations) returns explained {
    answers.are_same_spots(explained.spots, bare.spots)
      and explained.checked == bare.checked
      and explained.found == bare.found
      and explained.scores == bare.scores
      and explained.ranking == bare.ranking
      and explained.objections == bare.objections
      and (explained.verdict == bare.verdict
        or (bare.verdict == :release_with_explanations and explained.verdict == :release))
  }
}

// Take any spot of a released model. One of the depositor's explanations gives the residue of an
// atom that's at fault there.
pub proof fn no_unanswered_spot_is_released(
  model: Model,
  tables: Tables,
  peers: [Peer],
  criteria: Criteria,
  explanations: [Explanation],
  spot: Spot,
) {
  claim if check(model, tables, peers, criteria, explanations) returns report
      and report.verdict == :release
      and report.spots.has(spot) {
    any given in explanations, found in spot.findings, atom in found.atoms {
      atom < model.atoms.size and given.residue == model.atoms[atom].residue.printed_label()
    }
  }

  if check(model, tables, peers, criteria, explanations) returns report
      and report.verdict == :release
      and report.spots.has(spot) {
    prove spot.explanations.size > 0
    given = spot.explanations[0]
    prove explanations.has(given) and answers.is_answer(given, spot)
    prove every residue in spot.residues {
      spots.involve(spot.findings, residue, model.identities())
    }
  }
}

proof fn a_finding_needs_an_explanation(report: Report, explanations: [Explanation]) {
  require is_released_once_answered(report), places_every_explanation(report, explanations)
  claim if explanations.is_empty() and report.verdict == :release { report.findings().is_empty() }
}
