// Writes a report for people to read.
import printf
import unicode
import ./criteria { Criteria, Kind }
import ./finding { Finding }
import ./model { Model }
import ./pdb_bonds { Gap }
import ./release_check { Report }
import ./spots { Spot }
import ./verdict { Objection, Verdict }

// `model` and `criteria` have to be those that the report was made from. Only a model that was
// read from a PDB file has `gaps`.
pub fn render(report: Report, model: Model, criteria: Criteria, gaps: [Gap] = []) -> Text {
  var text = "{printable(model.name)}: {verdict_words(report.verdict)}\n"
  for objection in report.objections { text.add("- {objection_words(objection, criteria)}\n") }

  text.add("\n{score_table(report)}{ranking_line(report, model, criteria)}\n")
  if report.ranking.is_namesake_left_out {
    text.add("Left out: 1 earlier model with this model's name.\n")  // No two peers share a name.
  }

  for gap in gaps {
    text.add("Gap in the chain: {gap.before.printed_label()} to {gap.after.printed_label()}.\n")
  }

  for explanation in report.unused_explanations {
    text.add("Unused explanation: {printable(explanation.residue)}.\n")
  }

  for index, spot in report.spots {
    text.add("\nSpot {index + 1}: {spot_lines(spot, model, criteria)}")
  }

  text
}

// Names and explanations come from the depositor, who mustn't be able to add lines to the report.
fn printable(text: Str) -> Text { printf.replace_control_chars(text) }

table verdict_words(verdict: Verdict) -> Str {
  :release                   => "release"
  :release_with_explanations => "release with explanations"
  :revise                    => "revise"
}

fn objection_words(objection: Objection, criteria: Criteria) -> Text {
  match objection {
    :severe_finding(kind) => "there's a severe finding among the {kind.plural}"
    :score_too_high(kind) =>
      "the score for {kind.plural} is over {criteria.limits.get(kind).max_score}"
    :rank_too_low(kind) =>
      "the percentile for {kind.plural} is under {criteria.limits.get(kind).min_percentile}"
  }
}

fn score_table(report: Report) -> Text {
  var rows: List<List<Text>> = [["", "checked", "found", "score"]]
  if report.ranking.ranks is not none { rows[0].append(["place", "percentile"]) }

  for kind in Kind.all {
    var row: List<Text> = [
      kind.plural,
      "{report.checked.get(kind)}",
      "{report.found.get(kind)}",
      "{report.scores.get(kind)}",
    ]
    if report.ranking.ranks is some(ranks) {
      row.append(["{ranks.get(kind).place}", "{ranks.get(kind).percentile}"])
    }

    rows.push(row)
  }

  unicode.format_table(rows, [:left, :right, :right, :right, :right, :right])
}

fn ranking_line(report: Report, model: Model, criteria: Criteria) -> Text {
  count = report.ranking.comparable_count.with_noun("earlier model", "earlier models")
  peers =
    "{count} within {criteria.comparison.resolution_window} Å of {model.resolution} Å resolution"
  if report.ranking.ranks is not none { return "Ranked against {peers}." }
  "Not ranked: {peers}, and it takes {max(criteria.comparison.min_peers, 1)}."
}

fn spot_lines(spot: Spot, model: Model, criteria: Criteria) -> Text {
  var text = spot.residues.map(residue => residue.printed_label()).join(", ") + "\n"
  for found in spot.findings {
    severity = if found.is_severe(criteria.limits) { "severe " } else { "" }
    atoms = printable(found.atoms.map(index => model.atoms[index].label()).join(" "))
    text.add("  {severity}{found.kind.name} {atoms}: {measurement(found)}\n")
  }

  for explanation in spot.explanations {
    text.add("  explained {printable(explanation.residue)}: {printable(explanation.text)}\n")
  }

  text
}

fn measurement(found: Finding) -> Text {
  match found.kind {
    :bond => "{found.measured} Å, {found.deviation} σ from {found.expected} Å"
    :angle => "{found.measured}°, {found.deviation} σ from {found.expected}°"
    :clash => "{found.measured} Å apart, overlapping by {found.deviation} Å"
  }
}
